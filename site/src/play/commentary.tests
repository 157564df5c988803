import ../rules/samples { hamlet, lane }

test "a whole bout is told as it happened" {
  var bout = Bout(hamlet(), :baker)
  moves: List<Move> = [
    :step_and_shut(15), :honk(lane(14, 15)), :step(21), :step(16), :wait, :step(15), :wait,
    :step(21),
  ]
  for move in moves { expect bout.play(move) }
  expect bout.turns.map(report) == [
    "The baker shut a gate behind him.",
    "The goose honked a gate open.",
    "The baker went southwest and fed the blue house.",
    "The goose went west.",
    "The baker waited.",
    "The goose went west.",
    "The baker waited.",
    "The goose pounced.",
  ]
  expect headline(bout) == "The baker is caught!"
  expect verdict(bout, none) == "The goose wins in 4 turns."
}

test "a win is measured against par" {
  var bout = Bout(hamlet(), :baker)
  route: List<Corner> = [8, 14, 21, 14, 13, 6, 0]
  for corner in route {
    expect bout.play(:step(corner))
    _ = bout.play(:wait)
  }

  expect epilogue(bout, 9) == "The whole village has its bread, 2 under par."
  expect epilogue(bout, 6) == "The whole village has its bread, 1 over par."
  expect epilogue(bout, none) == "The whole village has its bread."
}
