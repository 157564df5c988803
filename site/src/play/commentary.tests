import ../rules/samples { hamlet, lane }

test "a whole bout is told as it happened" {
  var bout = Bout(hamlet(), :baker)
  moves: List<Move> = [
    :step_and_shut(15), :honk(lane(14, 15)), :step(21), :step(16), :wait, :step(15), :wait,
    :step(21),
  ]
  for move in moves { expect bout.play(move) }
  expect bout.turns.map(report) == [
    "The baker shut a gate behind him.",
    "The goose honked a gate open.",
    "The baker went southwest and fed the blue house.",
    "The goose went west.",
    "The baker waited.",
    "The goose went west.",
    "The baker waited.",
    "The goose pounced.",
  ]
  expect headline(bout) == "Honk! The baker is caught."
  expect verdict(bout, none) == "The goose wins in 4 turns."
}
