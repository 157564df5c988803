// Looks for a way to deliver every loaf against the computer's goose. That gives hints, sets par,
// and shows that a generated village can be won. It keeps only the likeliest lines, so it can miss
// a win.
import ../rules/game { Game, Move, Position }
import ../rules/grid
import ./atlas { Atlas }
import ./goose
import ./routes { distances, hungry_doors }

const lines_kept = 40

// A drawn village can have dozens of gates, and each arrangement of them has to be solved.
const most_charts = 200

// A search with the crust follows one without, and together they may take only twice as long.
const extra_charts = 60

// A line has as many as 18 tosses, so only the likeliest few lines try them.
const lines_that_toss = 4

type Line { game: Game, moves: List<Move> }

// Returns the baker's moves, in order. They fit in the turns that he has left, and none is a toss.
pub fn winning_moves(game: Game) -> List<Move>? {
  require game.turn == :baker

  var atlas = Atlas()
  search(game, edit atlas, may_toss: false)
}

// The same, except that it may be allowed the crust. A second search can reuse the first's atlas.
pub fn search(game: Game, edit atlas: Atlas, may_toss: Bool) -> List<Move>? {
  require game.turn == :baker

  walks = grid.all_corners.map(from => distances(game.village, from, shut_gates: :ignored))
  chart_limit = most_charts + if may_toss { extra_charts } else { 0 }
  var seen = Set<Position>()
  var lines: List<Line> = [Line { game, moves: [] }]
  for _ in 0..game.turns_left(:baker) {
    var longer = List<Line>()
    for rank, line in lines {
      if atlas.chart_count() > chart_limit { return none }
      for next in line.continuations(edit atlas, may_toss: may_toss and rank < lines_that_toss) {
        if next.game.winner() == :baker { return next.moves }
        if seen.add(next.game.position()) { longer.push(next) }
      }
    }

    lines = longer.sorted_by(line => walk_left(line.game, walks))
    if may_toss {
      // A toss loses a turn, so lines that have made one would be crowded out by those that
      // haven't.
      lines = likeliest(lines, has_crust: true) + likeliest(lines, has_crust: false)
    }

    lines.truncate(lines_kept)
  }

  none
}

fn likeliest(lines: [Line], has_crust: Bool) -> List<Line> {
  var kept = lines.filter(line => (line.game.crust == :in_basket) == has_crust)
  kept.truncate(lines_kept / 2)
  kept
}

// Each move that the baker survives, with the goose's reply played.
fn Line.continuations(self, edit atlas: Atlas, may_toss: Bool) -> List<Line> {
  @game.moves().filter(move => may_toss or move is not :toss(_)).filter_map(move => {
    game = after_reply(@game, move, edit atlas)
    if game.winner() == :goose { none } else { Line { game, moves: @moves + [move] } }
  })
}

// The game after a move of the baker's and the computer's reply to it.
pub fn after_reply(game: Game, move: Move, edit atlas: Atlas) -> Game {
  next = game.after(move)
  if next.is_over() { next } else { next.after(goose.choose(next, edit atlas)) }
}

// The length of the rest of his round, if he always went to the nearest door and met no goose.
fn walk_left(game: Game, walks: [List<Int>]) -> Int {
  var doors = hungry_doors(game), at = game.baker, total = 0
  while doors.min_by(door => walks[at][door]) is some(nearest) {
    total += walks[at][nearest]
    at = nearest
    doors.retain(door => door != at)
  }

  total
}
