// The bout that's being played, and the computer's part in it.
import ../computer/atlas { Atlas }
import ../computer/baker
import ../computer/goose
import ../rules/game { Move }
import ../rules/postcode
import ../rules/village { Village }
import ./bout { Bout, Side }

// The generator made this one from seed 12. It's fixed so that the first screen needs no search.
pub const first_village =
  postcode.decode("MVafXHDRBUFWRhVFSUQFFUVYAkQUkREU") else panic("it's a whole village")

// This lets one piece finish moving before the other sets off.
const computer_pause = 450ms

pub var bout = Bout(first_village, :baker)

pub fn start_in(village: Village) { @bout = Bout(village, @bout.side) }

pub fn start_over() { start_in(@bout.village()) }

pub fn change_side(side: Side) {
  if side != @bout.side { @bout = Bout(@bout.village(), side) }
}

// A person's move. It's ignored if it isn't their turn, or isn't allowed.
pub fn attempt(move: Move) {
  if @bout.awaits_person() { play(move) }
}

pub fn undo() { @bout.undo() }

fn play(move: Move) { _ = @bout.play(move) }

task computer_turn {
  run while @bout.awaits_computer()
  restart on @bout

  await sleep(computer_pause)
  play(computer_choice())
}

fn computer_choice() -> Move {
  var atlas = Atlas()
  match @bout.game.turn {
    :baker => baker.choose(@bout.game, @bout.idle_turns(), edit atlas)
    :goose => goose.choose(@bout.game, edit atlas)
  }
}
