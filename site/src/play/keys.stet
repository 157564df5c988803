// The chase from the keyboard. The six keys round S point the same ways as the six streets.
import widgets/shortcuts { Command }
import ../map/layout { middle, position }
import ../rules/grid { Direction }
import ./advice
import ./aim
import ./chase
import ./move_targets

pub type Action =
  | step(Direction)
  | step_and_shut(Direction)
  | toss
  | cancel
  | honk
  | wait
  | hint
  | undo

table key_for(direction: Direction) -> Str {
  :northwest => "w"
  :northeast => "e"
  :west      => "a"
  :east      => "d"
  :southwest => "z"
  :southeast => "x"
}

pub const other_commands: List<Command<Action>> = [
  Command { id: Action.wait, label: "Wait", keys: "s" },
  Command { id: Action.toss, label: "Toss the crust, with Tab and Enter to say where", keys: "t" },
  Command { id: Action.cancel, label: "Cancel a toss", keys: "escape" },
  Command { id: Action.honk, label: "Honk the nearest shut gate open", keys: "h" },
  Command { id: Action.hint, label: "Hint", keys: "?" },
  Command { id: Action.undo, label: "Undo", keys: "mod+z" },
]

pub const commands = other_commands + Direction.all.flat_map(step_commands)

fn step_commands(way: Direction) -> List<Command<Action>> {
  [
    Command { id: Action.step(way), label: "Step {way.name}", keys: key_for(way) },
    Command { id: Action.step_and_shut(way), label: "Step and shut", keys: "shift+{key_for(way)}" },
  ]
}

pub fn run(chosen: Action, is_repeat: Bool) {
  // By the time that a held key repeats, it's another turn, and perhaps another player's.
  if is_repeat and chosen != :undo { return }

  from = chase.bout.game.mover()
  match chosen {
    // Someone who's aiming would mean these for the crust, and lose a turn.
    :step(_) | :step_and_shut(_) if aim.is_on => {}
    :step(way) => chase.attempt(:step(grid.neighbor(from, way) else return))
    :step_and_shut(way) => chase.attempt(:step_and_shut(grid.neighbor(from, way) else return))
    :toss => {
      aim.toggle()
      move_targets.focus_a_toss()
    }
    :cancel => aim.stop()
    :honk => honk_nearest_gate()
    :wait => chase.attempt(:wait)
    :hint => {
      advice.ask()
      move_targets.focus_a_toss()
    }
    :undo => chase.undo()
  }
}

fn honk_nearest_gate() {
  goose = position(chase.bout.game.goose)
  gates = chase.bout.game.village.lanes_with(:shut_gate)
  chase.attempt(:honk(gates.min_by(gate => middle(gate).distance_to(goose)) else return))
}
