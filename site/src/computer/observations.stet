// What the computer's baker has noticed in a bout. It's worked out afresh from the turns so far, so
// he forgets whatever is undone.
import ../play/bout { Bout }
import ../rules/grid { Corner }
import ../rules/trail { Trail }

pub data Observations {
  // The turns that he has had since his last delivery.
  idle_turns: Size,
  // The corner where the goose last waited, unless it has since chosen a step that doesn't lead
  // back.
  post: Corner?,
  // The corners where the goose has started more than one turn since the last delivery.
  haunts: List<Corner>,
}

// He's as keen as at the start of a chase, and knows nothing of the goose's habits.
pub const fresh_eyes = Observations { idle_turns: 0, post: none, haunts: [] }

pub fn Observations.new(bout: Bout) -> Observations {
  Observations { idle_turns: idle_turns(bout), post: post(bout), haunts: haunts(bout) }
}

fn idle_turns(bout: Bout) -> Size {
  bout.turns.count(turn => turn.before.turn == :baker and turn.before.loaves == bout.game.loaves)
}

fn post(bout: Bout) -> Corner? {
  var waited_at: Corner? = none
  for turn in bout.turns {
    game = turn.before
    if game.turn == :baker or game.is_lured() { continue }
    if turn.move == :wait { waited_at = game.goose }
    if turn.move is :step(to) and waited_at is some(corner) {
      if not Trail(game.village, corner).leads(game.goose, to) { waited_at = none }
    }
  }

  waited_at
}

fn haunts(bout: Bout) -> List<Corner> {
  lately =
    bout.turns.filter(turn => turn.before.turn == :goose and turn.before.loaves == bout.game.loaves)
  grid.all_corners.filter(corner => lately.count(turn => turn.before.goose == corner) > 1)
}
