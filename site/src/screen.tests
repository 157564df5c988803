// Ways for the page tests to read the map.
import test_tabs { BrowserTab, css, wait }
import ./rules/grid

// The corners where the baker and the goose are drawn.
pub fn pieces(tab: BrowserTab) -> Text {
  corners =
    ["baker", "goose"].map(role => tab.attribute(css("[data-role={role}]"), "data-at") else "?")
  corners.join(" ")
}

// Each shaded corner, with the number that's written on it.
pub fn shaded(tab: BrowserTab) -> Text {
  var found = List<Text>()
  for corner in grid.all_corners {
    for turns in tab.texts(css("[data-trap={grid.name(corner)}]")) {
      found.push("{grid.name(corner)}:{turns}")
    }
  }

  found.join(" ")
}

// Presses each control, and gives the computer time to reply.
pub fn play(tab: BrowserTab, labels: [Str]) {
  for label in labels {
    tab.click(label)
    wait(500ms)
  }
}
