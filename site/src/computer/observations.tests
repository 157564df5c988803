import ../rules/game { Move }
import ../rules/samples { hamlet }

fn seen_after(moves: [Move]) -> Observations {
  var bout = Bout(hamlet(), :both)
  for move in moves { expect bout.play(move) }
  Observations(bout)
}

expect seen_after([]) == fresh_eyes

test "idle turns count from the last delivery" {
  expect seen_after([:wait, :wait, :wait, :wait]).idle_turns == 2
  expect seen_after([:wait, :wait, :step(8), :wait]).idle_turns == 0
  expect seen_after([:step(8), :wait, :step(14), :wait, :step(8)]).idle_turns == 2
}

test "the goose's post is where it last waited, until it chooses to go somewhere else" {
  lured: List<Move> = [:wait, :wait, :toss(16), :step(16), :wait, :eat, :wait]
  expect seen_after([:wait, :step(16)]).post is none
  expect seen_after(lured).post == 17
  expect seen_after(lured + [Move.step(17)]).post == 17
  expect seen_after(lured + [Move.wait]).post == 16
  expect seen_after(lured + [Move.step(15)]).post is none
}

test "the goose's haunts are the corners that it has kept to since the last delivery" {
  pacing: List<Move> = [:wait, :step(16), :wait, :step(17)]
  expect seen_after(pacing).haunts == []
  expect seen_after(pacing + pacing[..2]).haunts == [17]
  expect seen_after(pacing + pacing).haunts == [16, 17]
  expect seen_after(pacing + pacing + [Move.step(8), :wait]).haunts == []
}
