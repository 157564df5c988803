// The rules of the chase. Only `Game.play` can change a game.
import ./deliveries { Fed, after_visit, hungry_count, is_fed }
import ./grid { Corner, Lane, lane_between }
import ./trail { Trail, can_reach, is_a_step_nearer }
import ./village { House, Village, bakery, house_count, pond }

// Each side has this many turns.
pub const turn_limit = 60

pub type Role = baker | goose
pub type Move = step(Corner) | step_and_shut(Corner) | toss(Corner) | honk(Lane) | eat | wait
pub type Crust = in_basket | on_ground(Corner) | eaten

pub type Game {
  // The village has its gates as they stand now.
  pub readonly village: Village,
  pub readonly baker: Corner,
  pub readonly goose: Corner,
  pub readonly turn: Role = :baker,
  pub readonly fed: Fed = deliveries.nobody,
  pub readonly loaves: Int = house_count,
  pub readonly crust: Crust = :in_basket,
  baker_turns: Size = 0,
  goose_turns: Size = 0,
}
  // The baker has the first turn of each pair.
  claim @baker_turns == @goose_turns + if @turn == :goose { 1 } else { 0 }
  // Nobody gets a 61st turn.
  claim @baker_turns <= 60 and @goose_turns <= 60
  // The basket has one loaf for each house that's still waiting, so no house has taken two.
  claim @loaves == hungry_count(@fed)
  // The baker never stands at a door without having delivered there.
  claim after_visit(@village, @fed, @baker) == @fed
  // They can't both have won.
  claim @baker != @goose or @loaves > 0

// How a game stands, however many turns it took to get there.
pub data Position {
  village: Village,
  baker: Corner,
  goose: Corner,
  turn: Role,
  fed: Fed,
  crust: Crust,
}

pub fn Game.new(village: Village) -> Game {
  claim identical(result.village, village)
  claim result.baker == village.sites[bakery] and result.goose == village.sites[pond]
  claim result.turn == :baker and not result.is_over()
  claim result.loaves == 5 and every house: House { not is_fed(result.fed, house) }
  claim result.crust == :in_basket
  claim every role: Role { result.turns_taken(role) == 0 }

  Game { village, baker: village.sites[bakery], goose: village.sites[pond] }
}

pub fn Game.position(self) -> Position {
  Position {
    village: @village,
    baker: @baker,
    goose: @goose,
    turn: @turn,
    fed: @fed,
    crust: @crust,
  }
}

pub fn Game.turns_taken(self, role: Role) -> Size {
  if role == :baker { @baker_turns } else { @goose_turns }
}

pub fn Game.turns_left(self, role: Role) -> Size {
  claim result == 60 - @turns_taken(role)

  turn_limit - @turns_taken(role)
}

pub fn Game.winner(self) -> Role? {
  claim (result == :goose) == (@baker == @goose)
  claim (result == :baker) == every house: House { is_fed(@fed, house) }

  if @baker == @goose { :goose } else if @loaves == 0 { :baker } else { none }
}

// A win on either side's last turn still counts.
pub fn Game.is_draw(self) -> Bool {
  claim result == (@turns_taken(:goose) == 60 and @baker != @goose and @loaves > 0)

  @turns_left(:goose) == 0 and @winner() is none
}

pub fn Game.is_over(self) -> Bool {
  // It ends in exactly one of a delivery of every loaf, a catch and a draw.
  claim [@loaves == 0, @baker == @goose, @is_draw()].count(ending => ending)
    == if result { 1 } else { 0 }

  // It never goes on with someone who has no turn to take.
  claim result or @turns_left(@turn) > 0

  @winner() is not none or @is_draw()
}

// The corner of whoever has the turn.
pub fn Game.mover(self) -> Corner {
  claim result == match @turn {
    :baker => @baker
    :goose => @goose
  }

  if @turn == :baker { @baker } else { @goose }
}

// The corner that the crust lies on, if it's on the ground.
pub fn Game.crust_corner(self) -> Corner? {
  claim every corner: Corner { (result == corner) == (@crust == :on_ground(corner)) }

  if @crust is :on_ground(corner) { corner } else { none }
}

// Whether the goose could walk to the crust, with the gates as they stand.
pub fn Game.is_lured(self) -> Bool {
  claim result == (@crust is :on_ground(crust) and can_reach(@village, @goose, crust))

  @lure() is not none
}

// The ways to the crust, if the goose is lured.
fn Game.lure(self) -> Trail? {
  trail = Trail(@village, try @crust_corner())
  if trail.steps_from(@goose) is none { none } else { trail }
}

// The lure has no say in the baker's moves.
fn Game.binding_lure(self) -> Trail? {
  if @turn == :goose { @lure() } else { none }
}

pub fn Game.allows(self, move: Move) -> Bool {
  claim terminates
  claim never panics

  // Nothing is allowed once the game is over.
  claim if @is_over() { not result }

  spec is_free = @turn == :baker or not @is_lured()

  // The steps that are allowed are just the ones that the solver considers.
  claim if not @is_over() and is_free and move is :step(to) {
    result == (to != @mover() and to != @goose and @village.is_within_a_step(@mover(), to))
  }

  // A lured goose may take any shortest way to the crust, or catch a baker who's a step away, until
  // it's on the crust.
  claim if not @is_over() and not is_free and move is :step(to) and @crust is :on_ground(crust) {
    result
      == (@goose != crust
        and (is_a_step_nearer(@village, @goose, to, crust)
          or (to == @baker and @village.is_within_a_step(@goose, to))))
  }

  // Only the baker tosses, and only once. The crust goes one or two streets, past no shut gate, and
  // lands on neither of them.
  claim if not @is_over() and move is :toss(to) {
    result
      == (@turn == :baker
        and @crust == :in_basket
        and to != @baker
        and to != @goose
        and @village.is_within_two_steps(@baker, to))
  }

  // Only the goose eats, when it starts its turn on the crust.
  claim if not @is_over() and move == :eat {
    result == (@turn == :goose and @crust == :on_ground(@goose))
  }

  // Only the baker shuts a gate, by going through an open one that the goose isn't behind.
  claim if not @is_over() and move is :step_and_shut(to) {
    result
      == (@turn == :baker and to != @goose and @village.street_between(@baker, to) == :open_gate)
  }

  // Only the goose honks, at any gate that's shut, however far away, unless it's lured.
  claim if not @is_over() and move is :honk(lane) {
    result == (@turn == :goose and is_free and @village.street(lane) == :shut_gate)
  }

  // Anyone but a lured goose may wait.
  claim if not @is_over() and move == :wait { result == is_free }

  @permits(move, @binding_lure())
}

// It's given the lure so that a list of moves needs that worked out only once.
fn Game.permits(self, move: Move, lure: Trail?) -> Bool {
  if @is_over() { return false }
  if lure is some(trail) {
    if @goose == trail.goal { return move == :eat }
    :step(to) = move else return false
    return @village.street_between(@goose, to).is_passable
      and (to == @baker or trail.leads(@goose, to))
  }

  match move {
    :step(to) => to != @goose and @village.street_between(@mover(), to).is_passable
    :step_and_shut(to) =>
      @turn == :baker and to != @goose and @village.street_between(@baker, to) == :open_gate
    :toss(to) =>
      @has_toss() and to != @baker and to != @goose and @village.is_within_two_steps(@baker, to)
    :honk(lane) => @turn == :goose and @village.street(lane) == :shut_gate
    :eat => false
    :wait => true
  }
}

fn Game.has_toss(self) -> Bool { @turn == :baker and @crust == :in_basket }

// Returns false, and changes nothing, if the move isn't allowed.
pub fn Game.play(edit self, move: Move) -> Bool {
  claim never panics
  claim result == old @allows(move)
  claim if result { @turn != old @turn } else { identical(self, old self) }
  claim if old @turn == :baker { @goose == old @goose } else { @baker == old @baker }

  // Every kind of move uses one turn of whoever makes it, and none of the other's.
  claim every role: Role {
    @turns_taken(role) == old @turns_taken(role) + if result and role == old @turn { 1 } else { 0 }
  }

  // Nobody passes a shut gate, or leaves the streets.
  claim @baker == old @baker
    or (old @village).street_between(old @baker, @baker) is :paved | :open_gate
  claim @goose == old @goose
    or (old @village).street_between(old @goose, @goose) is :paved | :open_gate

  // Nobody loses by their own move. So the baker never walks into the goose, by any kind of move.
  claim if result and @winner() is some(winner) { winner == old @turn }

  // A house is fed when the baker first reaches it, and stays fed.
  claim @village.sites == old @village.sites
  claim every house: House {
    is_fed(@fed, house) == (is_fed(old @fed, house) or @village.sites[house] == @baker)
  }

  // A loaf leaves the basket just when he reaches a house that has had none.
  claim match @village.house_at(@baker) {
    some(house) if not is_fed(old @fed, house) => @loaves == old @loaves - 1
    else => @loaves == old @loaves
  }

  // Each move does what it says.
  claim if result {
    match move {
      :step(to) => to == if old @turn == :baker { @baker } else { @goose }
      :step_and_shut(to) => @baker == to and @village.street_between(old @baker, to) == :shut_gate
      :honk(lane) => @village.street(lane) == :open_gate
      :toss(_) | :eat | :wait => @baker == old @baker and @goose == old @goose
    }
  }

  // The crust stays where it is until it's tossed or eaten, and never goes back in the basket.
  claim @crust == match move {
    :toss(to) if result => Crust.on_ground(to)
    :eat if result => Crust.eaten
    else => old @crust
  }

  // Each turn of a lured goose takes it one step nearer the crust, eats it or catches the baker.
  claim if result and old @turn == :goose and old @is_lured() and old @crust is :on_ground(crust) {
    if old @goose == crust {
      @crust == :eaten and @winner() is none
    } else {
      is_a_step_nearer(old @village, old @goose, @goose, crust) or @goose == @baker
    }
  }

  // A street changes only when the baker shuts its gate behind him, or the goose honks it open.
  claim every lane: Lane {
    match ((old @village).street(lane), @village.street(lane)) {
      (:open_gate, :shut_gate) => move == :step_and_shut(@baker) and lane.joins(old @baker, @baker)
      (:shut_gate, :open_gate) =>
        move == :honk(lane) and old @turn == :goose and @goose == old @goose
      (before, after) => before == after
    }
  }

  if not @allows(move) { return false }
  match move {
    :step(to) if @turn == :goose => @goose = to
    :step(to) => @walk_baker(to)
    :step_and_shut(to) => {
      @village.set_street(lane_between(@baker, to) else panic("a gate is on a lane"), :shut_gate)
      @walk_baker(to)
    }
    :toss(to) => @crust = :on_ground(to)
    :honk(lane) => @village.set_street(lane, :open_gate)
    :eat => @crust = :eaten
    :wait => {}
  }

  if @turn == :baker { @baker_turns += 1 } else { @goose_turns += 1 }
  @turn = if @turn == :baker { :goose } else { :baker }
  true
}

fn Game.walk_baker(edit self, to: Corner) {
  proved require to != @goose

  fed = after_visit(@village, @fed, to)
  if fed != @fed { @loaves -= 1 }
  @fed = fed
  @baker = to
}

// The game as it would be after a move.
pub fn Game.after(self, move: Move) -> Game {
  require @allows(move)
  claim terminates
  claim never panics

  var next = copy self
  _ = next.play(move)
  next
}

// Every move that's allowed now.
pub fn Game.moves(self) -> List<Move> {
  claim every move in result { @allows(move) }
  claim every to: Corner {
    if @allows(:step(to)) { result.has(:step(to)) }
  }

  claim every to: Corner {
    if @allows(:step_and_shut(to)) { result.has(:step_and_shut(to)) }
  }

  claim every to: Corner {
    if @allows(:toss(to)) { result.has(:toss(to)) }
  }

  claim every lane: Lane {
    if @allows(:honk(lane)) { result.has(:honk(lane)) }
  }

  claim if @allows(:eat) { result.has(:eat) }
  claim if @allows(:wait) { result.has(:wait) }

  // Nobody is ever left without a move, not even a lured goose.
  claim result.is_empty() == @is_over()

  proof grid.lists_are_complete()
  proof someone_can_always_move(self)
  lure = @binding_lure()
  candidates(grid.neighbors[@mover()], @village.lanes_with(:shut_gate), @has_toss())
    .filter(move => @permits(move, lure))
}

// The move of a lured goose that has the turn and no choice.
pub fn Game.forced_move(self) -> Move? {
  claim every move: Move {
    (result == move) == (@turn == :goose and @is_lured() and is_only_move(self, move))
  }

  // A meal is always forced.
  claim if @allows(:eat) { result == :eat }

  // It never passes up a catch.
  claim if result is some(move) and @allows(:step(@baker)) { move == :step(@baker) }

  if @binding_lure() is none { return none }
  moves = @moves()
  first = try moves.first()
  if moves.all(move => move == first) { first } else { none }
}

spec fn is_only_move(game: Game, move: Move) -> Bool {
  every other: Move { game.allows(other) == (other == move) }
}

proof fn someone_can_always_move(game: Game) {
  claim game.is_over()
    or game.allows(:wait)
    or game.allows(:eat)
    or any to: Corner { game.allows(:step(to)) }

  if game.lure() is some(ways) and game.goose != ways.goal { trail.a_way_goes_on(ways, game.goose) }
}

fn candidates(corners: [Corner], gates: [Lane], has_toss: Bool) -> List<Move> {
  claim every to in corners { result.has(:step(to)) and result.has(:step_and_shut(to)) }
  claim every lane in gates { result.has(:honk(lane)) }
  claim result.has(:eat) and result.has(:wait)
  claim every to: Corner {
    if has_toss { result.has(:toss(to)) }
  }

  var moves = List<Move>()
  for to in corners { moves.extend([:step(to), :step_and_shut(to)]) }

  for lane in gates { moves.push(:honk(lane)) }

  moves.extend([:eat, :wait])
  if has_toss {
    for to in 0..grid.corner_count { moves.push(:toss(to)) }
  }

  moves
}
