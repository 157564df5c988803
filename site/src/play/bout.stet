// A game together with who is playing it and how it has gone so far.
import ../rules/game { Game, Move, Role }
import ../rules/village { Village }

// The roles that people are playing. The computer takes any other.
pub table Side | label: Str {
  baker        | "Baker"
  goose        | "Goose"
  both         | "Both"
}

pub table plays(side: Side, role: Role) -> Bool {
  :baker | :goose => false
  :goose | :baker => false
  _      | _      => true
}

pub data Turn { before: Game, move: Move }

pub type Bout {
  pub readonly side: Side,
  pub readonly game: Game,
  pub readonly turns: List<Turn> = [],
}

pub fn Bout.new(village: Village, side: Side) -> Bout { Bout { side, game: Game(village) } }

// The village as it was before anyone touched a gate.
pub fn Bout.village(self) -> Village { (@turns.first()?.before else @game).village }

pub fn Bout.awaits_person(self) -> Bool { @game.winner() is none and plays(@side, @game.turn) }

pub fn Bout.awaits_computer(self) -> Bool {
  @game.winner() is none and not plays(@side, @game.turn)
}

// Returns false, and changes nothing, if the move isn't allowed.
pub fn Bout.play(edit self, move: Move) -> Bool {
  before = copy @game
  if not @game.play(move) { return false }
  @turns.push(Turn { before, move })
  true
}

pub fn Bout.can_undo(self) -> Bool { @last_turn_by_person() is not none }

// Takes back a person's last move, along with the computer's reply.
pub fn Bout.undo(edit self) {
  at = @last_turn_by_person() else return
  @game = @turns[at].before
  @turns.truncate(at)
}

fn Bout.last_turn_by_person(self) -> Int? {
  @turns.find_last_where(turn => plays(@side, turn.before.turn))
}

pub fn Bout.turns_taken(self, role: Role) -> Size { @turns.count(turn => turn.before.turn == role) }

// The turns that the baker has had since his last delivery.
pub fn Bout.idle_turns(self) -> Size {
  @turns.count(turn => turn.before.turn == :baker and turn.before.loaves == @game.loaves)
}

pub fn Turn.is_delivery(self) -> Bool { @before.after(@move).loaves < @before.loaves }
