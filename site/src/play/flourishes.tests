import test_tabs { css, open_tab, wait }
import ../screen { gap, open_hamlet, play }

with test_tabs

test "with reduced motion, a honk stops hiding the gates while the baker chooses" {
  set_time_limit(2m)
  tab = open_tab("/?village=MVafXHWRBUFWRhVFTUQFFcWYAkQUkREU")
  tab.set_reduced_motion(true)
  play(tab, ["Mute", "Both"])
  for gate in ["B4-C4", "C3-D4"] {
    play(tab, ["Wait"])
    tab.click("Honk open the gate at {gate}")
    expect gap(tab, ".honk", "[data-gate=C3-D4]") < 0.0

    // It doesn't grow or bounce.
    box = tab.bounding_box(css(".honk"))
    for _ in 0..5 {
      wait(100ms)
      expect tab.bounding_box(css(".honk")) == box
    }

    wait(1500ms)
    expect tab.texts(css(".honk")) == [] and tab.is_visible("Your move, baker")
  }
}

// Ways to a honk or a catch in the hamlet, by a person, the computer and the page, and back to one.
const noisy_plays: List<List<Text>> = [
  ["Both", "Step east and shut the gate", "Honk open the gate at C2-C3"],
  ["Both", "Step east", "Step west", "Wait", "Catch the baker"],
  ["Step east", "Step west and shut the gate"],
  ["Both", "Toss", "Toss the crust to C1", "Step east"],
  ["Both", "Step east and shut the gate", "Honk open the gate at C2-C3", "Wait", "Undo"],
  ["Step east", "Wait", "Draw a village", "Chase"],
]

test "each honk and catch shows, and is gone within two seconds, whether or not things may move" {
  set_time_limit(4m)
  tab = open_hamlet()
  tab.set_reduced_motion(each(true, false))
  play(tab, ["Mute"])
  for controls in noisy_plays {
    play(tab, ["Baker"])
    tab.press_in("Start over", "enter")
    for control in controls { play(tab, [control]) }
    expect (controls, tab.texts(css(".honk"))) == (controls, ["HONK!"])
    wait(1500ms)
    expect (controls, tab.texts(css(".honk"))) == (controls, [])
  }
}
