// Hints: first the advice itself, and then what the page makes of it.
import test_tabs { BrowserTab, css, open_tab }
import ../rules/game { Role }
import ../rules/samples { played, scribble, town, waits }
import ../screen {
  crust, expect_draw, open_for_two, open_hamlet, pieces, play, press_each, wait_out_pause,
}

// In five turns each, the crust is tossed and eaten, and the goose goes back to the pond.
const spent_crust: List<Move> = [
  :toss(8), :step(9), :wait, :step(8), :wait, :eat, :wait, :step(9), :wait, :step(3),
]

// Par in the town is 20, so after 40 turns each there's just time for it.
test "a hint's round wins even on the last turn, and isn't offered a turn later" {
  set_time_limit(2m)
  var adviser = Adviser(), game = played(town(), spent_crust + waits(35))
  while not game.is_over() {
    hint = adviser.advise(game)
    expect not hint.is_last_resort

    // The adviser has this very position in its plan, but he has lost a turn.
    if game.turn == :baker {
      var same_adviser = copy adviser
      late = game.after(:wait).after(:wait)
      expect late.is_over() or same_adviser.advise(late).is_last_resort
    }

    game = game.after(hint.move)
  }

  expect game.winner() == :baker and game.turns_taken(:baker) == 60
}

// The moves that both sides make by following their hints to the end, and who wins.
fn followed(edit adviser: Adviser, start: Game) -> (List<Move>, Role?) {
  var game = copy start, moves = List<Move>()
  while not game.is_over() {
    hint = adviser.advise(game)
    expect not hint.is_last_resort
    moves.push(hint.move)
    game = game.after(hint.move)
  }

  (moves, game.winner())
}

test "a round has a toss only when there's none without, whatever was offered before" {
  set_time_limit(2m)
  var adviser = Adviser()

  // With the crust, the town can be won in 17 turns.
  for (turns_gone, tosses) in [(43, 1), (40, 0)] {
    (moves, winner) = followed(edit adviser, played(town(), waits(turns_gone)))
    expect winner == :baker and moves.count(move => move is :toss(_)) == tosses
  }
}

test "a remembered round with a toss gives way to one without, once there's time for that" {
  set_time_limit(2m)
  var adviser = Adviser()
  _ = adviser.advise(played(town(), waits(43)))
  (moves, winner) = followed(edit adviser, Game(town()))
  expect winner == :baker and moves.size == 39 and moves.all(move => move is not :toss(_))
}

test "a round with a toss isn't offered once it no longer fits" {
  set_time_limit(2m)
  var adviser = Adviser()
  expect not adviser.advise(played(town(), waits(43))).is_last_resort
  expect adviser.advise(played(town(), waits(44))).is_last_resort
}

test "a hint keeps out of a trap that's too slow for the computer's baker to notice" {
  set_time_limit(2m)
  game = Game(scribble(each(33, 170)))
  var adviser = Adviser(), atlas = Atlas()
  expect leaves_baker_trapped(game, baker.choose(game, fresh_eyes, edit atlas))
  hint = adviser.advise(game)
  expect hint.is_last_resort and not leaves_baker_trapped(game, hint.move)
}

test "following the hints delivers every loaf, in par" with test_tabs {
  set_time_limit(2m)
  tab = open_tab("/")
  for _ in 0..20 {
    tab.click("Hint")
    play(tab, [if tab.is_visible("Hint: Wait.") { "Wait" } else { css(".hinted") }])
    expect tab.count(css(".basket .gone")) == tab.count(css(".house.fed"))
  }

  expect tab.texts(css(".turns, .par")) == ["20 of 60", "20"]
  expect tab.count(css(".house.fed")) == 5
  expect tab.texts(css(".verdict")) == ["The baker wins in 20 turns."]
  expect tab.is_visible("The whole village has its bread, right on par.")
  expect tab.attribute(css(".spare"), "aria-label") == "In the basket"
  expect tab.is_disabled("Hint") and tab.count(css(".move")) == 0
}

test "a person who plays the goose can herd the baker into a dead end" with test_tabs {
  tab = open_hamlet()
  play(tab, ["Goose"])
  for _ in 0..30 {
    if tab.is_disabled("Hint") { break }
    play(tab, ["Hint", css(".hinted")])
  }

  expect tab.is_visible("The baker is caught!")
}

test "whatever a hint suggests can be done, whoever is playing" with test_tabs {
  set_time_limit(2m)
  tab = open_hamlet()
  play(tab, ["Mute", each("Baker", "Goose", "Both")])
  for _ in 0..8 {
    if tab.is_disabled("Hint") { break }
    tab.click("Hint")
    words = tab.texts(css(".latest")).join("")
    advice = words.replace("Hint: ", "").replace("No win found from here. ", "").replace(".", "")
    controls = advice.replace("undo", "Undo").split_text(", or ").list()
    expect controls.filter(control => not tab.is_enabled(control)) == []
    play(tab, controls[..1])
  }
}

test "a hint for a toss shows its ring, and a hint for a step ends his aim" with test_tabs {
  set_time_limit(2m)
  tab = open_for_two(waits: 43)
  press_each(tab, "t?")
  expect tab.is_visible("Hint: Step southeast.") and tab.count(css(".toss")) == 0
  press_each(tab, "xz?")
  expect tab.is_visible("Hint: Toss the crust to A1.") and tab.is_focused(css(".hinted"))
  tab.press("enter")
  expect crust(tab) == "Tossed A1"
}

test "a hint goes once a move is made, and owns up when there's no win" with test_tabs {
  tab = open_tab("/")
  tab.click("Hint")
  expect tab.count(css(".hinted")) == 1
  play(tab, ["Step southwest"])
  expect tab.count(css(".hinted")) == 0
  play(tab, ["Step southwest", "Wait", "Wait", "Hint"])
  expect tab.is_visible("No win found from here. Wait, or undo.")
}

test "a hint outlasts a change of sides and an undo, but not starting over" with test_tabs {
  set_time_limit(2m)
  tab = open_tab("/")
  for (control, words, rings) in [
    ("Hint", "Hint: Step southeast.", 1),
    ("Both", "Hint: Step southeast.", 1),
    ("Wait", "The baker waited.", 0),
    ("Undo", "Hint: Step southeast.", 1),
    ("Wait", "The baker waited.", 0),
    ("Start over", "Five houses want bread. Press a ring to step there.", 0),
  ] {
    tab.click(control)
    expect tab.texts(css(".latest")) == [words] and tab.count(css(".hinted")) == rings
    expect tab.count(css(".hinted[aria-label='Step southeast']")) == rings
  }
}

test "a hint doesn't say to undo before the first move" with test_tabs {
  tab = open_hamlet()
  tab.click("Hint")
  expect tab.is_disabled("Undo")
  expect tab.texts(css(".latest")) == ["No win found from here. Step east and shut the gate."]
}

test "a hint says that no win was found once the round no longer fits" with test_tabs {
  set_time_limit(2m)
  tab = open_for_two(waits: 35)

  // The crust would make a shorter round, so the goose eats it and goes back to the pond.
  play(tab, ["Toss", "Toss the crust to B3", "Wait", "Wait"])
  press_each(tab, "sdse")
  tab.click("Hint")
  expect tab.is_visible("Hint: Step southeast.")
  press_each(tab, "ss")
  expect tab.count(css(".hinted")) == 0
  tab.click("Hint")
  expect tab.has_text(css(".latest"), "No win found from here.")
  press_each(tab, "ss".repeat(9) + "?")
  expect tab.has_text(css(".latest"), "No win found from here.")
}

// He goes C1, D1 and waits twice, while the goose goes B4, B3, C2, D2. Then he asks for a hint.
fn open_at_bay(waits: Size) -> BrowserTab {
  tab = open_for_two(waits: waits)
  press_each(tab, "zzzaszsz")
  expect pieces(tab) == "D1 D2"
  tab.click("Hint")
  tab
}

test "a hint that has found no win gives a toss that forces a draw, and not a red move"
    with test_tabs {
  set_time_limit(2m)
  (waits, corners) = each((54, "C1 C2"), (53, "C2"))
  tab = open_at_bay(waits)
  tosses = corners.words().list().map(corner => "Toss the crust to {corner}")
  expect tosses.any(
    toss => tab.texts(css(".latest")) == ["No win found from here. {toss}, or undo."]
  )
  expect tosses.has(tab.name_of(css(".hinted:not(.risky)")))
  while tab.count(css(".ending")) == 0 {
    if tab.is_disabled("Hint") {
      wait_out_pause()
    } else {
      tab.click("Hint")
      tab.click(if tab.count(css(".hinted")) == 1 { css(".hinted") } else { "Wait" })
    }
  }

  expect_draw(tab, "5 loaves")
}

test "a hint still gives a move when all of them are red" with test_tabs {
  set_time_limit(2m)
  tab = open_at_bay(52)
  expect tab.texts(css(".latest")) == ["No win found from here. Wait, or undo."]
  expect tab.texts(css(".buttons .risky")) == ["Wait"]
  for _ in 0..2 {
    expect tab.count(css(".move")) > 0 and tab.count(css(".move:not(.risky)")) == 0
    tab.click("Toss")
  }
}
