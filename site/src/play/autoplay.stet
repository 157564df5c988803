// The moves that no person makes: the computer's, and the only move of a person's lured goose.
import ../computer/atlas { Atlas }
import ../computer/baker
import ../computer/goose
import ../computer/observations { Observations }
import ../rules/game { Move }
import ./bout { Bout }
import ./chase

// This lets one piece finish moving before the other sets off.
const move_pause = 450ms

// The chase's panel calls this, so that the chase stands still while someone is drawing.
pub fn make_due_move() {
  await sleep(move_pause)
  if due_move(chase.bout) is some(move) { chase.play(move) }
}

fn due_move(bout: Bout) -> Move? {
  if not bout.awaits_computer() { return bout.automatic_move() }
  var atlas = Atlas()
  match bout.game.turn {
    :baker => baker.choose(bout.game, Observations(bout), edit atlas)
    :goose => goose.choose(bout.game, edit atlas)
  }
}
