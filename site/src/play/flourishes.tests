import test_tabs { BrowserTab, css, open_tab, wait }
import ../screen { gap, play }

with test_tabs

test "with reduced motion, a honk stops hiding the gates while the baker chooses" {
  set_time_limit(2m)
  tab = open_tab("/?village=MVafXHWRBUFWRhVFTUQFFcWYAkQUkREU")
  tab.set_reduced_motion(true)
  play(tab, ["Mute", "Both"])
  for gate in ["B4-C4", "C3-D4"] {
    play(tab, ["Wait"])
    tab.click("Honk open the gate at {gate}")
    expect gap(tab, ".honk", "[data-gate=C3-D4]") < 0.0

    // It doesn't grow or bounce.
    box = tab.bounding_box(css(".honk"))
    for _ in 0..5 {
      wait(100ms)
      expect tab.bounding_box(css(".honk")) == box
    }

    wait(1500ms)
    expect tab.texts(css(".honk")) == [] and tab.is_visible("Your move, baker")
  }
}
