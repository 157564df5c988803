// Villages and games for the other tests to use.
import random
import ./game { Game, Move, turn_limit }
import ./grid { Corner, Lane, lane_between }
import ./postcode
import ./village { Street, Village, landmark_count }

pub fn lane(a: Corner, b: Corner) -> Lane { lane_between(a, b) else panic("they aren't neighbors") }

pub fn pave(edit village: Village, path: [Corner]) {
  for i in 1..path.size { village.set_street(lane(path[i - 1], path[i]), :paved) }
}

// A loop of four with a gate across it, and two tails. The baker starts at 14, the goose at 17,
// and the houses are at 8, 21, 13, 6 and 0.
//
//      0
//     /
//    6       8
//     \     / \
//     13--14-g-15--16--17
//           \ /
//           21
pub fn hamlet() -> Village {
  var village = Village.on_grass([8, 21, 13, 6, 0, 14, 17]) else panic("the sites are distinct")
  pave(edit village, [0, 6, 13, 14, 8, 15, 16, 17])
  pave(edit village, [14, 21, 15])
  village.set_street(lane(14, 15), :open_gate)
  village
}

// A generated village, with a street to every corner and six gates. The page opens on it.
pub fn town() -> Village {
  postcode.decode("MVafXHDRBUFWRhVFSUQFFUVYAkQUkREU") else panic("it's a whole village")
}

// One street winds through all 32 corners, with the pond at one end and the houses at the other.
pub fn ribbon() -> Village {
  var village = Village.on_grass([27, 28, 29, 30, 31, 15, 0]) else panic("the sites are distinct")
  pave(edit village, [0, 1, 2, 3, 4, 5, 12, 11, 10, 9, 8, 7, 6, 13, 14, 15, 16, 17, 18])
  pave(edit village, [18, 25, 24, 23, 22, 21, 20, 19, 26, 27, 28, 29, 30, 31])
  village
}

pub fn played(village: Village, moves: [Move]) -> Game {
  var game = Game(village)
  for move in moves { game = game.after(move) }
  game
}

// Any village that someone could draw, whether or not its streets join up.
pub fn scribble(seed: u32) -> Village {
  var rng = random.new(seed)
  var village = Village.on_grass(rng.sample(grid.all_corners, landmark_count))
    else panic("a sample has no repeats")
  streets: List<Street> = [:grass, :grass, :paved, :paved, :paved, :open_gate, :shut_gate]
  for place in grid.all_lanes { village.set_street(place, streets[rng.below(streets.size)]) }
  village
}

// The moves that don't shut a gate, honk or toss. They're the ones that the shading counts on.
pub fn plain_moves(game: Game) -> List<Move> {
  game.moves().filter(move => move is :step(_) | :eat | :wait)
}

// The moves of both sides waiting this many times each.
pub fn waits(turns: Size) -> List<Move> { List.filled(2 * turns, Move.wait) }

// How many moves a game can have had, if it isn't over.
pub type MoveCount = Int where 0 <= it < 2 * turn_limit

// A game after some random moves, none of which ends it. Left to chance, the crust would be gone
// within a few turns, so it's kept until the last few.
pub fn wandered(seed: u32, turns: MoveCount) -> Game {
  var rng = random.new(seed), game = Game(scribble(seed))
  first_toss = turns - Int(seed % 12)
  for made in 0..turns {
    moves = game.moves().filter(move => made >= first_toss or move is not :toss(_))
    next = game.after(rng.choice(moves) else panic("there's always a move"))
    if not next.is_over() { game = next }
  }

  game
}

// What the generator makes of the seeds from 0 to 19, which would be slow to work out in each test.
pub fn generated() -> List<Village> {
  codes = [
    "XCcaAPfVBQVUFVYRIRVBVYhQZVYAEERE",
    "VFTDdSfEVAFBUhRElhBRRUURSkEVSFUV",
    "GdZbCLTSFRRRFRSBJRUBVkVRkEAURJVB",
    "CFTXAPcVYElEFRBFBBVQZEWQWlVRAFFQ",
    "TMbCOQGRIFFhBVARQUUEGVFQRVQllWEF",
    "cMeATJRFUBlFVhUWQRERBUEAVRJhFRCV",
    "AFDcNQaEFlQlBBFBUWUkUVURQAEUhlVU",
    "WCLfTHbURQlVgVkFQRUZVUgUVQEAEYRF",
    "cNFfBXDBRZUEZFFhFUUAGVUQlVBRJQAV",
    "BFdNJRZEBUFYFZRQUJFQJFWlVBAFAVUV",
    "GdLUZDIRFlWFAlBQVQUVQJRlBBlUAFVE",
    "fdFADUPFVQVQFJRQBJVEFRQmZElURRQE",
    "MVafXHDRBUFWRhVFSUQFFUVYAkQUkREU",
    "CaFZdHQZRARFUFFEQUUYBVUmVEGUFURC",
    "FTYcAKCZRQVARBQBgFVkVVUAYFGRQkVV",
    "TfECMHVBEUFBUlUSUlZUQAVQEVARZZUU",
    "AFfCQcTEFEVZRlUCBBFRJBVBUJUUFBhV",
    "TAFfbWDUVEUFRQFWFWGVEAREBUlRYYQU",
    "fcJLTAXlEFVBVAhJUBUZQpVFVAFFUQEF",
    "GTbfWLIVBhFEEUBUFVGAZhFVVZBQAWFF",
  ]
  codes.map(code => postcode.decode(code) else panic("it's a whole village"))
}
