// The rings on the map, one for each move that a person can make.
import ../map/layout { Point, middle, position }
import ../map/target { Target }
import ../rules/game { Game, Move }
import ../rules/grid { Corner, Lane, lane_between }
import ../rules/traps { leaves_baker_trapped }
import ./advice
import ./aim
import ./chase
import ./commentary
import ./tags

pub view MoveTargets() {
  if not chase.bout.awaits_person() { return }

  game = chase.bout.game
  sides = tags.sides(game, game.moves().filter_map(move => gate_of(game, move)))

  for move in game.moves() key commentary.label(game, move) {
    if (move is :toss(_)) != aim.is_on { continue }
    at = place(game, move) else continue
    is_risky = leaves_baker_trapped(game, move)
    <Target
      at={at}
      id={if move is :toss(to) { toss_ring(to) }}
      class="move"
      class.at-gate={move is :step_and_shut(_) | :honk(_)}
      class.toss={move is :toss(_)}
      class.hinted={advice.hint?.move == move}
      class.risky={is_risky}
      aria-label={commentary.label(game, move)}
      aria-description={if is_risky { commentary.caution }}
      on.click={chase.attempt(move)}
    >
      if gate_of(game, move) is some(gate) {
        <span data-side={sides.get(gate)?.name}>
          if move is :honk(_) { "Honk" } else { "Shut" }
        </span>
      }
    </Target>
  }
}

fn gate_of(game: Game, move: Move) -> Lane? {
  match move {
    :step_and_shut(to) => lane_between(game.baker, to)
    :honk(lane) => lane
    else => none
  }
}

fn toss_ring(to: Corner) -> HtmlName { "toss-{grid.name(to)}" }

// Saves someone at the keyboard from tabbing all the way back to the map.
pub fn focus_a_toss() {
  if not aim.is_on { return }
  tosses = chase.bout.game.moves().filter(move => move is :toss(_))
  if tosses.min_by(move => advice.hint?.move != move) is some(:toss(to)) {
    Window.focus(toss_ring(to))
  }
}

fn place(game: Game, move: Move) -> Point? {
  match move {
    :step(to) | :toss(to) => position(to)
    :step_and_shut(to) => position(game.baker).toward(position(to), 0.5)
    :honk(lane) => middle(lane)
    :eat | :wait => none
  }
}
