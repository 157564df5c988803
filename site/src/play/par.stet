// Par for the village that's being played.
import ../computer/planner
import ../rules/game { Game }
import ./chase

// The search takes a moment, so a village is drawn before it starts.
const search_pause = 400ms

// The turns in the best round that the planner finds against the computer's goose.
pub var turns: Int? = none

// The chase's panel calls this, so that no search holds up someone who's drawing.
pub fn find() {
  await sleep(search_pause)
  if @turns is none { @turns = planner.winning_moves(Game(chase.village))?.size }
}

pub fn forget() { @turns = none }
