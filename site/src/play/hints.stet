// Advice for whoever has the turn.
import ../computer/atlas { Atlas }
import ../computer/baker
import ../computer/goose
import ../computer/observations { fresh_eyes }
import ../computer/planner
import ../rules/game { Game, Move, Position }
import ../rules/traps { leaves_baker_trapped }
import ./commentary

pub data Hint { game: Game, move: Move, is_last_resort: Bool = false }

// A move of a winning round, and the turns that the round still takes, counting this one.
data Leg { move: Move, turns_needed: Int, needs_crust: Bool }

// It remembers the round that it last found. A fresh search on each turn could change its mind for
// ever, and lead the baker in circles.
pub type Adviser { plan: Map<Position, Leg> }

pub fn Adviser.new() -> Adviser { Adviser { plan: Map() } }

pub fn Adviser.advise(edit self, game: Game) -> Hint {
  require not game.is_over()

  // A hint that has found no win is red only if all of the baker's moves are.
  claim if result.is_last_resort { game.turn == :baker and game.allows(result.move) }
  claim if result.is_last_resort and leaves_baker_trapped(game, result.move) { is_all_red(game) }

  var atlas = Atlas()
  if game.turn == :goose { return Hint { game, move: goose.choose(game, edit atlas) } }

  // A remembered round with a toss still to come only stands while none is found without.
  if @planned(game)?.needs_crust != false { @look_for_round(game, edit atlas, may_toss: false) }
  if @planned(game) is none and game.crust == :in_basket {
    @look_for_round(game, edit atlas, may_toss: true)
  }

  if @planned(game) is some(leg) { return Hint { game, move: leg.move } }
  move = baker.best_of(safest_moves(game), game, fresh_eyes, edit atlas)
  Hint { game, move, is_last_resort: true }
}

// The moves that aren't red, or all of them if there are none.
fn safest_moves(game: Game) -> List<Move> {
  claim result.is_empty() == game.is_over()
  claim every move in result { game.allows(move) }
  claim every move in result {
    if leaves_baker_trapped(game, move) { is_all_red(game) }
  }

  moves = game.moves()
  prove every move: Move {
    if game.allows(move) { moves.has(move) }
  }

  if moves.all(move => leaves_baker_trapped(game, move)) { return moves }
  moves.filter(move => not leaves_baker_trapped(game, move))
}

spec fn is_all_red(game: Game) -> Bool {
  every move: Move {
    if game.allows(move) { leaves_baker_trapped(game, move) }
  }
}

// A position can come round again when it's too late for the round that was found there.
fn Adviser.planned(self, game: Game) -> Leg? {
  leg = try @plan.get(game.position())
  if leg.turns_needed <= game.turns_left(:baker) { leg } else { none }
}

// If it finds a winning round, it remembers the baker's move in each position along it.
fn Adviser.look_for_round(edit self, start: Game, edit atlas: Atlas, may_toss: Bool) {
  moves = planner.search(start, edit atlas, may_toss: may_toss) else return
  var game = copy start
  @plan = Map()
  for made, move in moves {
    needs_crust = moves[made..].any(later => later is :toss(_))
    @plan[game.position()] = Leg { move, turns_needed: moves.size - made, needs_crust }
    game = planner.after_reply(game, move, edit atlas)
  }
}

pub fn Hint.words(self, can_undo: Bool) -> Text {
  advice = commentary.label(@game, @move)
  if not @is_last_resort { return "Hint: {advice}." }
  "No win found from here. {advice}{if can_undo { ", or undo" } else { "" }}."
}
