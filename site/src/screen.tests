// Ways for the page tests to read the map.
import test_tabs { BrowserTab, css, open_tab, wait }
import ./rules/postcode
import ./rules/samples
import ./rules/grid

// Opens the hamlet that's drawn in rules/samples.tests. Its corners have these names:
//
//      A1
//     /
//    B1      B3
//     \     / \
//     C1--C2-g-C3--C4--C5
//           \ /
//           D3
pub fn open_hamlet() -> BrowserTab { open_tab("/?village={postcode.encode(samples.hamlet())}") }

// The corners where the baker and the goose are drawn.
pub fn pieces(tab: BrowserTab) -> Text {
  corners =
    ["baker", "goose"].map(role => tab.attribute(css("[data-role={role}]"), "data-at") else "?")
  corners.join(" ")
}

// Each shaded corner, with the number that's written on it.
pub fn shaded(tab: BrowserTab) -> Text {
  var found = List<Text>()
  for corner in grid.all_corners {
    for turns in tab.texts(css("[data-trap={grid.name(corner)}]")) {
      found.push("{grid.name(corner)}:{turns}")
    }
  }

  found.join(" ")
}

// Presses each control, and gives the computer time to reply.
pub fn play(tab: BrowserTab, labels: [Str]) {
  for label in labels {
    tab.click(label)
    wait(500ms)
  }
}
