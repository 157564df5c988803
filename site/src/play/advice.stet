// The hint that's on show. hints.stet works it out.
import ./aim
import ./chase
import ./hints { Adviser, Hint }

var adviser = Adviser()
var last_hint: Hint? = none

// A hint only shows in the position that it was given for.
pub live hint = if @last_hint?.game == chase.bout.game and chase.bout.awaits_person() {
  @last_hint
} else {
  none
}

pub fn ask() {
  if not chase.bout.awaits_person() { return }
  @last_hint = @adviser.advise(chase.bout.game)

  // The ring that it points to has to be on show.
  if @last_hint?.move is some(:toss(_)) { aim.start() } else { aim.stop() }
}

pub fn forget() { @last_hint = none }
