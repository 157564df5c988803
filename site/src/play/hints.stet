// Advice for whoever has the turn.
import ../computer/atlas { Atlas }
import ../computer/baker
import ../computer/goose
import ../computer/planner
import ../rules/game { Game, Move, Position }
import ./commentary

pub data Hint { game: Game, move: Move, is_last_resort: Bool = false }

// It remembers the round that it last found. A fresh search on each turn could change its mind for
// ever, and lead the baker in circles.
pub type Adviser { plan: Map<Position, Move> }

pub fn Adviser.new() -> Adviser { Adviser { plan: Map() } }

pub fn Adviser.advise(edit self, game: Game) -> Hint {
  require not game.is_over()

  var atlas = Atlas()
  if game.turn == :goose { return Hint { game, move: goose.choose(game, edit atlas) } }
  if not @plan.has(game.position()) { @plan = plan_from(game, edit atlas) }
  if @plan.get(game.position()) is some(move) { return Hint { game, move } }
  Hint { game, move: baker.choose(game, 0, edit atlas), is_last_resort: true }
}

// The baker's move in each position along a winning round. It's empty if none is found.
fn plan_from(start: Game, edit atlas: Atlas) -> Map<Position, Move> {
  var plan = Map<Position, Move>(), game = copy start
  for move in planner.winning_moves(start) else [] {
    plan[game.position()] = move
    game = planner.after_reply(game, move, edit atlas)
  }

  plan
}

pub fn Hint.words(self, can_undo: Bool) -> Text {
  advice = commentary.label(@game, @move)
  if not @is_last_resort { return "Hint: {advice}." }
  "No win found from here. {advice}{if can_undo { ", or undo" } else { "" }}."
}
