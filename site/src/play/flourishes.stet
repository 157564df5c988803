// What appears over the map when the goose honks, and when the game ends.
import ../map/figures { Portrait }
import ../map/layout { Point, position }
import ../villages/places
import ./chase
import ./commentary
import ./par

// This is as long as the honk's animation.
const honk_time = 1.3s

pub view Honk() {
  game = chase.bout.game

  // A honk that ended in a draw would look like the goose's win.
  if game.is_draw() { return }

  if chase.bout.turns.last()?.move is some(:honk(_)) or game.winner() == :goose {
    <Bubble at={position(game.goose)}/>
  }
}

// A timer takes it away, since there's no animation to fade it when motion is reduced.
view Bubble(at: Point) {
  var is_showing = true

  task expire {
    await sleep(honk_time)
    @is_showing = false
  }

  if @is_showing {
    <div
      class="honk"
      aria-hidden="true"
      style.left="{at.percent_across()}%"
      style.top="{at.percent_down()}%"
    >
      "HONK!"
    </div>
  }
}

pub view Ending() {
  if not chase.bout.game.is_over() { return }

  // The card takes the half of the map where the finish didn't happen.
  <div class="ending card" class.high={position(chase.bout.game.baker).percent_down() > 50.0}>
    <Portrait game={chase.bout.game}/>
    <div class="stack">
      <p>{commentary.epilogue(chase.bout, par.turns)}</p>
      <div class="row">
        <button class="primary" on.click={chase.start_over()}>"Play again"</button>
        <button aria-busy={places.find_new_village.running} on.click={places.find_new_village()}>
          "Next village"
        </button>
      </div>
    </div>
  </div>
}
