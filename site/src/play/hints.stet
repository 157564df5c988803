// Advice for whoever has the turn.
import ../computer/atlas { Atlas }
import ../computer/baker
import ../computer/goose
import ../computer/planner
import ../rules/game { Game, Move, Position }
import ./commentary

pub data Hint { game: Game, move: Move, is_last_resort: Bool = false }

// A move of a winning round, and the turns that the round still takes, counting this one.
data Leg { move: Move, turns_needed: Int }

// It remembers the round that it last found. A fresh search on each turn could change its mind for
// ever, and lead the baker in circles.
pub type Adviser { plan: Map<Position, Leg> }

pub fn Adviser.new() -> Adviser { Adviser { plan: Map() } }

pub fn Adviser.advise(edit self, game: Game) -> Hint {
  require not game.is_over()

  var atlas = Atlas()
  if game.turn == :goose { return Hint { game, move: goose.choose(game, edit atlas) } }
  if @planned_move(game) is none { @plan = plan_from(game, edit atlas) }
  if @planned_move(game) is some(move) { return Hint { game, move } }
  Hint { game, move: baker.choose(game, 0, edit atlas), is_last_resort: true }
}

// A position can come round again when it's too late for the round that was found there.
fn Adviser.planned_move(self, game: Game) -> Move? {
  leg = try @plan.get(game.position())
  if leg.turns_needed <= game.turns_left(:baker) { leg.move } else { none }
}

// The baker's move in each position along a winning round. It's empty if none is found.
fn plan_from(start: Game, edit atlas: Atlas) -> Map<Position, Leg> {
  var plan = Map<Position, Leg>(), game = copy start
  moves = planner.winning_moves(start) else []
  for made, move in moves {
    plan[game.position()] = Leg { move, turns_needed: moves.size - made }
    game = planner.after_reply(game, move, edit atlas)
  }

  plan
}

pub fn Hint.words(self, can_undo: Bool) -> Text {
  advice = commentary.label(@game, @move)
  if not @is_last_resort { return "Hint: {advice}." }
  "No win found from here. {advice}{if can_undo { ", or undo" } else { "" }}."
}
