// What the page tests share: ways to open the page, to read it and to play.
import test_tabs { BrowserTab, css, open_tab, wait }
import ./map/layout { Point, outline, position }
import ./rules/deliveries { is_fed }
import ./rules/game { Game, Move }
import ./rules/grid { Corner }
import ./rules/postcode
import ./rules/samples
import ./rules/traps { leaves_baker_trapped, shading }
import ./rules/village { Village, house_count, pond }

// The page waits this long before it moves for the computer or for a lured goose.
pub const pause = 450ms

// What `shaded` reads at the start of a chase in the first village.
pub const first_traps = "A5:1 A6:2 B4:1 B7:3 E1:5 E2:5"

pub fn open_village(village: Village) -> BrowserTab {
  open_tab("/?village={postcode.encode(village)}")
}

// Opens the hamlet that's drawn in rules/samples.tests. Its corners have these names:
//
//      A1
//     /
//    B1      B3
//     \     / \
//     C1--C2-g-C3--C4--C5
//           \ /
//           D3
pub fn open_hamlet() -> BrowserTab { open_village(samples.hamlet()) }

// Opens a chase as Both, with the sound off, in which each side has waited this many times.
pub fn open_for_two(address: Str = "/", waits: Size = 0) -> BrowserTab {
  tab = open_tab(address)
  play(tab, ["Mute", "Both"])
  press_each(tab, "ss".repeat(waits))
  tab
}

pub fn open_easel(village: Village) -> BrowserTab {
  tab = open_village(village)
  tab.click("Draw a village")
  tab
}

// The corners where the baker and the goose are drawn.
pub fn pieces(tab: BrowserTab) -> Text {
  corners =
    ["baker", "goose"].map(role => tab.attribute(css("[data-role={role}]"), "data-at") else "?")
  corners.join(" ")
}

// Where the pieces are, whose move it is, and the tally of turns.
pub fn standing(tab: BrowserTab) -> List<Text> {
  [pieces(tab)] + tab.texts(css(".news h2, .turns"))
}

// Where the map and the tally each say that the crust is.
pub fn crust(tab: BrowserTab) -> Text {
  tally = tab.attribute(css(".spare"), "aria-label") else "?"
  if tab.count(css("[data-crust]")) == 0 { return tally }
  "{tally} {tab.attribute(css("[data-crust]"), "data-crust") else "?"}"
}

// Each shaded corner, with the number that's written on it.
pub fn shaded(tab: BrowserTab) -> Text {
  var found = List<Text>()
  for corner in grid.all_corners {
    for turns in tab.texts(css("[data-trap={grid.name(corner)}]")) {
      found.push("{grid.name(corner)}:{turns}")
    }
  }

  found.join(" ")
}

// Reads the whole map back. `shading` is proved, so it can say what the page should show.
pub fn expect_map(tab: BrowserTab, game: Game) {
  village = game.village
  traps = shading(game)
  expect shaded(tab)
    == grid.all_corners.filter_map(corner => "{grid.name(corner)}:{try traps[corner]}").join(" ")
  expect pieces(tab) == "{grid.name(game.baker)} {grid.name(game.goose)}"

  // A screen reader is told of the same traps.
  names = grid.all_corners.filter(corner => traps[corner] is not none).map(grid.name)
  (_, spoken) = (tab.attribute(css(".board > svg"), "aria-label") else "").cut_text("Traps: ")
  expect spoken == if names.is_empty() { "none." } else { "{names.join(", ")}." }

  crust = game.crust_corner().map(corner => "[data-crust={grid.name(corner)}]")
  expect_only(tab, "[data-crust]", [crust].filter_map(it => it))

  streets = grid.all_lanes.filter(lane => village.street(lane) != :grass)
  expect tab.count(css(".streets[d='{outline(streets)}']")) == 2
  gates = village.lanes_with(:open_gate).map(lane => "[data-gate={lane.name()}] .gate:not(.shut)")
    + village.lanes_with(:shut_gate).map(lane => "[data-gate={lane.name()}] .gate.shut")
  expect_only(tab, ".board .gate", gates)

  houses = List.filled_by(house_count, house => {
    state = if is_fed(game.fed, house) { ".fed" } else { ":not(.fed)" }
    "[data-site={grid.name(village.sites[house])}] .house{state}"
  })

  expect_only(tab, ".board .house", houses)
  expect_only(tab, ".pond", ["[data-site={grid.name(village.sites[pond])}] .pond"])
  expect_only(tab, "[data-site]", village.sites.map(site => "[data-site={grid.name(site)}]"))
}

// The page has an element for each of these selectors, and no more of that kind.
pub fn expect_only(tab: BrowserTab, kind: Str, selectors: [Text]) {
  expect selectors.filter(selector => tab.count(css(selector)) != 1) == []
  expect tab.count(css(kind)) == selectors.size
}

// A step's name and its key, by how much it adds to the corner's number.
pub fn heading(from: Corner, to: Corner) -> (Str, Str) {
  match to - from {
    -7 => ("northwest", "w")
    -6 => ("northeast", "e")
    -1 => ("west", "a")
    1 => ("east", "d")
    6 => ("southwest", "z")
    else => ("southeast", "x")
  }
}

// The name of a move's control. It doesn't ask the page's own `commentary.label`.
pub fn control_for(game: Game, move: Move) -> Text {
  match move {
    :step(to) if to == game.baker => "Catch the baker"
    :step(to) => "Step {heading(game.mover(), to).0}"
    :step_and_shut(to) => "Step {heading(game.mover(), to).0} and shut the gate"
    :toss(to) => "Toss the crust to {grid.name(to)}"
    :honk(lane) => "Honk open the gate at {lane.name()}"
    :eat => "Eat"
    :wait => "Wait"
  }
}

// The map has a ring for each of these moves, and for no other.
pub fn expect_rings(tab: BrowserTab, game: Game, moves: [Move]) {
  rings = moves.filter(move => move is not :wait | :eat).map(move => {
    color = if leaves_baker_trapped(game, move) { ".risky" } else { ":not(.risky)" }
    ".move{color}[aria-label='{control_for(game, move)}']"
  })

  expect_only(tab, ".move", rings)

  // Whatever kind of control a move has, it warns of a trap just when there is one.
  risky = moves.filter(move => leaves_baker_trapped(game, move))
  warned =
    moves.filter(move => tab.attribute(control_for(game, move), "aria-description") is not none)
  expect warned == risky
  expect tab.count(css(".risky")) == risky.size
}

// The page moves a lured goose that has no choice.
pub fn needs_no_press(game: Game) -> Bool {
  game.turn == :goose and game.is_lured() and game.moves().size == 1
}

// Reads back the map, the status, the tally and the controls of a chase that's played as Both.
pub fn expect_chase(tab: BrowserTab, game: Game) {
  expect_map(tab, game)
  expect tab.count(css(".basket .gone")) == 5 - game.loaves
  expect (tab.count(css(".spare .gone")) == 0) == (game.crust == :in_basket)
  expect tab.has_text(css(".verdict"), "lured") == (game.is_lured() and not game.is_over())
  expect tab.is_visible("The goose follows the crust…") == needs_no_press(game)
  offered = if needs_no_press(game) { List<Move>() } else { game.moves() }
  expect_rings(tab, game, offered.filter(move => move is not :toss(_)))

  buttons = [
    ("Wait", offered.has(:wait)),
    ("Eat", false),
    ("Toss", offered.any(move => move is :toss(_))),
    ("Hint", not offered.is_empty()),
  ]
  for (name, is_allowed) in buttons {
    expect (name, tab.is_visible(name) and tab.is_enabled(name)) == (name, is_allowed)
  }

  verdict = match (game.winner(), shading(game)[game.baker]) {
    (some(winner), _) => "The {winner.name} wins"
    (none, some(turns)) => "can catch him in {turns} turn"
    (none, none) => "the baker can get away"
  }

  expect tab.has_text(css(".verdict"), verdict)
}

// Who is pictured in the status, and on the end card.
pub fn portraits(tab: BrowserTab) -> List<Text> {
  [".news", ".ending"].map(
    place => tab.attribute(css("{place} [data-portrait]"), "data-portrait") else "?"
  )
}

pub fn expect_draw(tab: BrowserTab, loaves: Str) {
  words = "It's a draw, with {loaves} left."
  expect tab.texts(css(".news h2, .verdict")) == ["The bread has gone cold", words]
  expect tab.texts(css(".ending p")) == ["The bread has gone cold. {words}"]
  expect portraits(tab) == ["loaf", "loaf"] and tab.texts(css(".turns")) == ["60 of 60"]
  expect tab.count(css("[data-trap], .move, .risky, .trapped, .honk")) == 0
  expect tab.count(css(".verdict.drawn")) == 1
  expect tab.is_disabled("Wait") and tab.is_disabled("Hint")
}

// These are all that the mover can do.
pub fn expect_moves(tab: BrowserTab, labels: [Str]) {
  buttons = ["Wait", "Eat", "Toss"].filter(name => tab.is_visible(name) and tab.is_enabled(name))
  expect labels.filter(label => not tab.is_enabled(label)) == []
  expect tab.count(css(".move")) + buttons.size == labels.size
}

// The pixels between two elements' boxes. It's negative if they overlap.
pub fn gap(tab: BrowserTab, one: Str, other: Str) -> F64 {
  (a, b) = (tab.bounding_box(css(one)), tab.bounding_box(css(other)))
  across = max(a.x - b.x - b.width, b.x - a.x - a.width)
  down = max(a.y - b.y - b.height, b.y - a.y - a.height)
  max(across, down)
}

// Gives the page time to make a move that's due, and not the one after it.
pub fn wait_out_pause() { wait(pause + 50ms) }

// Presses each control, and gives the computer time to reply.
pub fn play(tab: BrowserTab, labels: [Str]) {
  for label in labels {
    tab.click(label)
    wait_out_pause()
  }
}

pub fn press_each(tab: BrowserTab, keys: Str) {
  for letter in keys.chars { tab.press("{letter}") }
}

// The goose has yet to reply.
pub fn toss(tab: BrowserTab, corner: Str) {
  play(tab, ["Toss"])
  tab.click("Toss the crust to {corner}")
}

// A small edit of the first village, made at the easel. It leaves the traps as they were.
pub fn hang_a_gate(tab: BrowserTab) {
  tab.click("Gate")
  tab.press_in("Street A4-A5", "enter")
}

// Where a corner is, in pixels from the top left of the map, while a brush is in use.
pub fn brush_point(tab: BrowserTab, corner: Corner) -> Point {
  scale = tab.bounding_box(css(".brush")).width / layout.width
  Point { x: position(corner).x * scale, y: position(corner).y * scale }
}

// Moves the pointer to a corner, while a brush is in use.
pub fn point_at(tab: BrowserTab, corner: Corner) {
  at = brush_point(tab, corner)
  tab.point_at(css(".brush"), at.x, at.y)
}
