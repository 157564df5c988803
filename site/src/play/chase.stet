// The bout that's being played, and each way in which it changes.
import ../rules/game { Move }
import ../rules/village { Village }
import ../villages/address
import ./advice
import ./aim
import ./bout { Bout, Side }
import ./par
import ./sounds

pub var bout = Bout(address.linked_village(), :baker)
pub live village = @bout.village()

// This drops the last hint, and drops par too if the village is another one.
pub fn start_in(village: Village) {
  if village != @village { par.forget() }
  advice.forget()
  begin(village, @bout.side)
}

pub fn start_over() { start_in(@village) }

// Unlike starting over, this keeps the last hint, which is as good whoever is playing.
pub fn change_side(side: Side) {
  if side != @bout.side { begin(@village, side) }
}

fn begin(village: Village, side: Side) {
  @bout = Bout(village, side)
  aim.stop()
}

// A person's move. It's ignored if it isn't their turn, or isn't allowed.
pub fn attempt(move: Move) {
  if @bout.awaits_person() { play(move) }
}

// Anyone's move. A button or a key calls `attempt`, so that it can't move for the computer.
pub fn play(move: Move) {
  if not @bout.play(move) { return }
  aim.stop()
  if @bout.turns.last() is some(turn) { sounds.announce(turn) }
}

pub fn undo() {
  @bout.undo()
  aim.stop()
}
