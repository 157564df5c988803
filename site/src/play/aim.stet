// Whether a person is choosing where to toss the crust. Meanwhile the baker's rings are for that.
import ./chase

pub var is_on = false

pub live can_toss =
  chase.bout.awaits_person() and chase.bout.game.moves().any(move => move is :toss(_))

pub fn start() { @is_on = @can_toss }

pub fn stop() { @is_on = false }

pub fn toggle() {
  if @is_on { stop() } else { start() }
}
