import test_tabs { open_tab }
import ../rules/game { Move }
import ../rules/samples { hamlet, lane, played, waits }

test "a draw has no tune, even if it ends on a honk" {
  move = Move.honk(lane(14, 15))
  shut = [Move.step_and_shut(15)]
  expect tune(Turn { before: played(hamlet(), waits(58) + shut), move }) == honk
  expect tune(Turn { before: played(hamlet(), waits(59) + shut), move }) == []
}

test "the sound stays off after a reload" with test_tabs {
  tab = open_tab("/")
  tab.click("Mute")
  tab.reload()
  tab.click("Unmute")
  expect tab.is_visible("Mute")
}
