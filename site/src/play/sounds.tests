import test_tabs { open_tab }
import ../rules/game { Game, Move }
import ../rules/samples { hamlet, lane, played, town, waits }

test "a shut, a honk and a delivery each have a tune, and the doorbell takes the latch's place" {
  turns: List<(Move, List<Note>)> = [
    (:step_and_shut(13), latch), (:honk(lane(7, 13)), honk),  // C1
    (:step(14), []), (:wait, []),                             // C2
    (:step(21), doorbell), (:wait, []),                       // D3
    (:step(28), []), (:wait, []),                             // E3
    (:step(22), []), (:wait, []),                             // D4
    (:step(29), []), (:wait, []),                             // E4
    (:step(30), []), (:wait, []),                             // E5
    (:step_and_shut(23), doorbell),                           // D5
  ]
  var game = Game(town())
  for (move, notes) in turns {
    expect (move, tune(Turn { before: game, move })) == (move, notes)
    game = game.after(move)
  }
}

test "a draw has no tune, even if it ends on a honk" {
  move = Move.honk(lane(14, 15))
  shut = [Move.step_and_shut(15)]
  expect tune(Turn { before: played(hamlet(), waits(58) + shut), move }) == honk
  expect tune(Turn { before: played(hamlet(), waits(59) + shut), move }) == []
}

test "the sound stays off after a reload" with test_tabs {
  tab = open_tab("/")
  tab.click("Mute")
  tab.reload()
  tab.click("Unmute")
  expect tab.is_visible("Mute")
}
