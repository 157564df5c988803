import ../rules/samples { hamlet, lane }

fn bout_after(side: Side, moves: [Move]) -> Bout {
  var bout = Bout(hamlet(), side)
  for move in moves { _ = bout.play(move) }
  bout
}

fn undone(side: Side, moves: [Move]) -> Bout {
  var bout = bout_after(side, moves)
  bout.undo()
  bout
}

test "a refused move isn't recorded" {
  expect bout_after(:both, [:step(31)]) == Bout(hamlet(), :both)
}

test "undo goes back to the person's last turn" {
  moves: List<Move> = [:step(8), :step(16), :step(14), :step(15)]
  expect undone(:baker, moves) == bout_after(:baker, moves[..2])
  expect undone(:baker, moves[..3]) == bout_after(:baker, moves[..2])
  expect undone(:goose, moves[..3]) == bout_after(:goose, moves[..1])
  expect undone(:both, moves) == bout_after(:both, moves[..3])
}

test "the computer's opening move can't be undone" {
  expect not bout_after(:goose, [:step(8)]).can_undo()
  expect undone(:goose, [:step(8)]).game.baker == 8
}

test "undo gives back a meal, and a toss" {
  moves: List<Move> = [:toss(16), :step(16), :wait, :eat]
  expect bout_after(:both, moves).game.crust == :eaten
  expect undone(:both, moves).game.crust == :on_ground(16)
  expect undone(:baker, moves[..2]).game.crust == :in_basket
}

test "undo takes back the page's moves along with the person's last" {
  moves: List<Move> = [:wait, :wait, :toss(16), :step(16), :wait, :eat, :wait]
  expect undone(:both, moves[..each(3, 4)]) == bout_after(:both, moves[..2])
  expect undone(:both, moves[..each(5, 6)]) == bout_after(:both, moves[..4])
  expect undone(:goose, moves) == bout_after(:goose, moves[..1])
  expect not bout_after(:goose, moves[2..]).can_undo()
}

test "undo stops at a lured goose's own choice" {
  side = each(Side.goose, Side.both)
  moves: List<Move> = [:toss(8), :step(16), :wait, :step(15), :wait, :step(8)]
  expect undone(side, moves) == bout_after(side, moves[..5])
}

test "undo opens the gate again, and puts the loaf back in the basket" {
  moves: List<Move> = [:step_and_shut(15), :wait, :step(8)]
  expect bout_after(:both, moves).village() == hamlet()
  expect undone(:both, moves).game.loaves == 5
  expect undone(:both, moves).game.village.lanes_with(:shut_gate) == [lane(14, 15)]
  expect undone(:baker, moves[..2]).game == Game(hamlet())
}
