// A game together with who is playing it and how it has gone so far.
import ../rules/game { Game, Move, Role }
import ../rules/village { Village }

// The roles that people are playing. The computer takes any other.
pub table Side | label: Str {
  baker        | "Baker"
  goose        | "Goose"
  both         | "Both"
}

pub table plays(side: Side, role: Role) -> Bool {
  :baker | :goose => false
  :goose | :baker => false
  _      | _      => true
}

// Whether it's for a person to choose the next move. A lured goose that has only one needs nobody.
fn chooses(side: Side, game: Game) -> Bool { plays(side, game.turn) and game.forced_move() is none }

pub data Turn { before: Game, move: Move }

pub type Bout {
  pub readonly side: Side,
  pub readonly game: Game,
  pub readonly turns: List<Turn> = [],
}
  // The turns are a run of allowed moves, from a new game to the one in progress. So whatever
  // `Game.play` promises of one move holds of a whole bout, however much of it was undone.
  claim is_new(game_after(0, @turns, @game))
  claim every at in 0..@turns.size { @turns[at].leads_to(game_after(at + 1, @turns, @game)) }
  // The game has counted just the turns that haven't been undone, so a bout can't outlast the
  // limit.
  claim every at in 0..=@turns.size { turns_in(game_after(at, @turns, @game)) == at }
  claim @turns.size <= 120

// The game as it stood after the first `count` turns.
spec fn game_after(count: Int, turns: [Turn], latest: Game) -> Game {
  if count < turns.size { turns[count].before } else { latest }
}

spec fn turns_in(game: Game) -> Int { game.turns_taken(:baker) + game.turns_taken(:goose) }

spec fn is_new(game: Game) -> Bool { game == Game(game.village) }

spec fn Turn.leads_to(self, next: Game) -> Bool {
  @before.allows(@move) and @before.after(@move) == next
}

pub fn Bout.new(village: Village, side: Side) -> Bout {
  claim result.game == Game(village) and result.side == side and result.turns.is_empty()

  Bout { side, game: Game(village) }
}

// The village as it was before anyone touched a gate.
pub fn Bout.village(self) -> Village {
  claim result == game_after(0, @turns, @game).village

  (@turns.first()?.before else @game).village
}

pub fn Bout.awaits_person(self) -> Bool { not @game.is_over() and chooses(@side, @game) }

pub fn Bout.awaits_computer(self) -> Bool { not @game.is_over() and not plays(@side, @game.turn) }

// The move that the page is to make for a person's goose.
pub fn Bout.automatic_move(self) -> Move? {
  claim result == if @side == :baker { none } else { @game.forced_move() }

  // It uses exactly one of the goose's turns, and then the baker has his.
  claim if result is some(move) {
    @game.allows(move)
      and @game.after(move).turns_taken(:goose) == @game.turns_taken(:goose) + 1
      and @game.after(move).turns_taken(:baker) == @game.turns_taken(:baker)
      and @game.after(move).turn == :baker
  }

  // It never moves the baker, or a goose that isn't lured.
  claim if result is some(move) {
    @game.turn == :goose and @game.is_lured() and @game.after(move).baker == @game.baker
  }

  // Until the end, each turn is for exactly one of a person, the computer and the page.
  claim [@awaits_person(), @awaits_computer(), result is not none].count(it => it)
    == if @game.is_over() { 0 } else { 1 }

  if plays(@side, :goose) { @game.forced_move() } else { none }
}

// Returns false, and changes nothing, if the move isn't allowed.
pub fn Bout.play(edit self, move: Move) -> Bool {
  claim result == (old @game).allows(move)
  claim if result {
    @game == (old @game).after(move) and @turns == old @turns + [Turn { before: old @game, move }]
  } else {
    identical(self, old self)
  }

  claim @side == old @side and @village() == old @village()

  before = copy @game
  if not @game.play(move) { return false }
  @turns.push(Turn { before, move })
  true
}

pub fn Bout.can_undo(self) -> Bool {
  claim result == any turn in @turns { chooses(@side, turn.before) }

  @last_turn_by_person() is not none
}

// Takes back a person's last move, along with those that the computer and the page have made since.
pub fn Bout.undo(edit self) {
  // The whole game comes back as it stood then, with its gates, loaves, crust and turns.
  claim @turns.size <= old @turns.size and @turns == (old @turns)[..@turns.size]
  claim @game == game_after(@turns.size, old @turns, old @game)
  claim @side == old @side and @village() == old @village()

  // The first move that's taken back is a person's, and no other is.
  claim if old @can_undo() {
    @turns.size < old @turns.size and @awaits_person()
  } else {
    identical(self, old self)
  }

  claim every at in @turns.size + 1..old @turns.size { not chooses(@side, (old @turns)[at].before) }

  at = @last_turn_by_person() else return
  @game = @turns[at].before
  @turns.truncate(at)
}

fn Bout.last_turn_by_person(self) -> Int? {
  @turns.find_last_where(turn => chooses(@side, turn.before))
}

pub fn Turn.is_delivery(self) -> Bool { @before.after(@move).loaves < @before.loaves }
