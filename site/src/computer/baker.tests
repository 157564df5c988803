// The computer's baker: first his choices, and then whole chases against him on the page.
import random { Rng }
import test_tabs { BrowserTab, css, open_tab }
import ../play/bout { Bout }
import ../rules/game { turn_limit }
import ../rules/postcode
import ../rules/samples { generated, hamlet, played, scribble, town }
import ../rules/traps { shading }
import ../rules/village { Village, bakery, pond }
import ../screen { crust, open_village, pieces, play, wait_out_pause }
import ./goose

fn choice(game: Game, idle_turns: Size) -> Move {
  var atlas = Atlas()
  choose(game, Observations { ..observations.fresh_eyes, idle_turns }, edit atlas)
}

expect [foresight(0), foresight(2), foresight(10), foresight(500)] == [6, 5, 1, 1]

test "he shuts a gate to keep a loop, and passes up a door to do it" {
  expect choice(played(hamlet(), [:step(15), :step(16)]), 0) == :step_and_shut(14)
}

test "once the bread is cold, he risks the door" {
  expect choice(played(hamlet(), [:step(15), :step(16)]), 20) == :step(8)
}

test "however cold the bread is, he doesn't stop beside the goose" {
  game = played(hamlet(), [:step(13), :step(16), :step(14), :step(15)])
  expect choice(game, 500) == :step(13)
}

test "he doesn't shut himself off from a house just to hold the goose up" {
  // The gate is the only way between the two halves, and the goose and one house are east of it.
  var village = Village.on_grass([14, 13, 6, 0, 25, 15, 18]) else panic("the sites are distinct")
  samples.pave(edit village, [0, 6, 13, 14, 15, 16, 17, 18, 25])
  village.set_street(samples.lane(14, 15), :open_gate)
  expect choice(Game(village), 20) == :step(14)
}

fn move_baker(edit bout: Bout, edit atlas: Atlas) {
  expect bout.play(choose(bout.game, Observations(bout), edit atlas))
}

// It catches him if it can, and otherwise heads for its post whenever it's free, and waits there.
fn sitters_move(game: Game, post: Corner, edit rng: Rng) -> Move {
  moves = game.moves()
  if moves.has(:step(game.baker)) { return :step(game.baker) }
  costs = distances(game.village, post, shut_gates: :impassable)
  ways =
    moves.filter(move => game.is_lured() or (move is :step(to) and costs[to] < costs[game.goose]))
  rng.choice(ways) else :wait
}

test "he beats a goose that sits on a doorstep or at the pond, nine times out of ten" {
  set_time_limit(8m)
  var rng = random.new(1), wins = List.filled(village.landmark_count, 0)
  for place in generated() {
    var atlas = Atlas()
    for landmark, post in place.sites {
      if landmark == bakery { continue }
      var bout = Bout(place, :goose)
      while not bout.game.is_over() {
        move_baker(edit bout, edit atlas)
        if not bout.game.is_over() { expect bout.play(sitters_move(bout.game, post, edit rng)) }
      }

      if bout.game.winner() == :baker { wins[landmark] += 1 }
    }
  }

  for landmark, count in wins { expect landmark == bakery or count >= 18 }
}

test "a goose that follows its hints catches him at least four times out of ten" {
  set_time_limit(8m)
  var catches = 0, tosses = 0
  for place in generated() {
    var bout = Bout(place, :goose), atlas = Atlas()
    while not bout.game.is_over() {
      move_baker(edit bout, edit atlas)
      if not bout.game.is_over() { expect bout.play(goose.choose(bout.game, edit atlas)) }
    }

    if bout.game.winner() == :goose { catches += 1 }
    if bout.game.crust != :in_basket { tosses += 1 }
  }

  expect catches >= 8 and tosses > 0
}

// The goose waits whenever it may, and otherwise tries every move but a catch.
fn expect_win_against_waiting(take start: Bout, edit atlas: Atlas) {
  var bout = start
  move_baker(edit bout, edit atlas)
  if bout.game.winner() == :baker { return }
  moves = bout.game.moves().filter(move => move != :step(bout.game.baker))
  expect not moves.is_empty()
  for move in moves {
    if moves.has(:wait) and move != :wait { continue }
    var next = copy bout
    expect next.play(move)
    expect_win_against_waiting(next, edit atlas)
  }
}

test "he gets past a goose that waits whenever it may, whichever way it goes to the crust" {
  place = postcode.decode("fdFADUPFVQVQFJRQBJVEFRQmZElURRQE") else panic("it's a whole village")
  var atlas = Atlas()
  expect_win_against_waiting(Bout(place, :goose), edit atlas)
}

test "he keeps his crust if a sitting goose isn't in his way" {
  var bout = Bout(town(), :goose), atlas = Atlas()
  while not bout.game.is_over() {
    move_baker(edit bout, edit atlas)
    _ = bout.play(:wait)
  }

  expect bout.game.winner() == :baker and bout.game.crust == :in_basket
}

test "he goes the long way round a shut gate, while the goose paces in a far corner" {
  code = each("HGNOTAfxBBBBRFEEEAQBAAAAAAAAAAAQ", "HGNOTAfxBBBBRFEEEAQBAAAAQAAAAAUV")
  var bout = Bout(postcode.decode(code) else panic("it's a whole village"), :goose), atlas = Atlas()
  while not bout.game.is_over() {
    move_baker(edit bout, edit atlas)
    _ = bout.play(:step(if bout.game.goose == 31 { 30 } else { 31 }))
  }

  expect bout.game.winner() == :baker and bout.game.turns_taken(:baker) <= 16

  // He went by A6 and B6.
  expect [5, 11].all(corner => bout.turns.any(turn => turn.before.baker == corner))
}

// Its open streets join up, mostly by one way only, and many of the shortcuts have a shut gate.
fn maze(seed: u32) -> Village {
  var rng = random.new(seed), place = scribble(seed)
  for lane in grid.all_lanes { place.set_street(lane, :grass) }
  for lane in rng.sample(grid.all_lanes, grid.all_lanes.size) {
    if distances(place, lane.low, shut_gates: :impassable)[lane.high] == unreachable
        or rng.below(12) == 0 {
      place.set_street(lane, :paved)
    } else if rng.below(3) == 0 {
      place.set_street(lane, :shut_gate)
    }
  }

  place
}

// The streets to the nearest waiting house, by an open way that's never a step from these corners.
fn clear_way(game: Game, geese: [Corner]) -> Int {
  near = grid.all_corners.filter(at => geese.any(other => game.village.is_within_a_step(other, at)))
  costs = distances(game.village, game.baker, shut_gates: :impassable, corners: :forbidden(near))
  hungry_doors(game).map(door => costs[door]).min() else 0
}

fn is_beside_trap(game: Game, turns: Int) -> Bool {
  traps = shading(game)
  game.moves().any(move => move is :step(to) and traps[to] is some(needed) and needed <= turns)
}

// The goose paces beside the pond, and may wait between its steps. Returns how many of the baker's
// moves were judged.
fn expect_him_to_press_on(place: Village, dawdles: Bool) -> Int {
  var bout = Bout(place, :goose), atlas = Atlas(), judged = 0
  home = bout.game.goose
  away = grid.neighbors[home].first_where(to => place.is_within_a_step(home, to)) else home
  while not bout.game.is_over() and bout.game.crust == :in_basket {
    (before, idle_turns) = (copy bout.game, Observations(bout).idle_turns)
    move_baker(edit bout, edit atlas)

    // If the goose can get at him, it takes him five turns to learn where it paces, and until his
    // bread is cold he may shy from a trap.
    is_bold = distances(before.village, home, shut_gates: :impassable)[before.baker] == unreachable
      or idle_turns >= 10
      or (idle_turns >= 5 and not is_beside_trap(before, foresight(idle_turns)))
    way = clear_way(before, [home, away])
    if is_bold and way < unreachable and bout.game.loaves == before.loaves {
      expect clear_way(bout.game, [home, away]) < way
      judged += 1
    }

    is_resting = dawdles and bout.game.turns_taken(:goose) % 2 == 0
    if is_resting or not bout.play(:step(if bout.game.goose == home { away } else { home })) {
      _ = bout.play(:wait)
    }
  }

  judged
}

test "if an open way to a waiting house is clear of the goose, each move takes him nearer" {
  set_time_limit(8m)
  (is_shut_in, dawdles) = (each(true, false), each(false, true))
  var judged = 0
  for seed in 0..60 {
    var place = maze(u32(seed))
    if is_shut_in { shut_in_pond(edit place) }
    judged += expect_him_to_press_on(place, dawdles: dawdles)
  }

  expect judged > 50
}

// It leaves the goose one street to pace, and shuts a gate on each of the others.
fn shut_in_pond(edit place: Village) {
  home = place.sites[pond]
  away = grid.neighbors[home].first_where(to => not place.sites.has(to)) else home
  for lane in grid.all_lanes {
    ends = [lane.low, lane.high].count(end => end == home or end == away)
    if ends > 0 {
      place.set_street(lane, if ends == 2 { :paved } else { :shut_gate })
    }
  }
}

// Plays the goose to the end by pressing these keys in turn, and returns where the baker went.
fn play_as_goose(tab: BrowserTab, keys: [Str]) -> Text {
  play(tab, ["Mute", "Goose"])
  var corners = List<Text>()
  for turn in 0..=turn_limit {
    corners.push(pieces(tab).cut(' ').0)
    if tab.count(css(".ending")) > 0 { break }
    tab.press(keys[turn % keys.size])
    wait_out_pause()
  }

  corners.join(" ")
}

test "in the first village, he beats a goose that waits in 19 turns" with test_tabs {
  set_time_limit(2m)
  tab = open_tab("/")
  expect play_as_goose(tab, ["s"]) == "C2 D3 C2 D2 E2 E1 D2 C2 D3 E3 D4 E4 D5 E5 E6 D6 C5 B6 B7"
  expect tab.texts(css(".verdict")) == ["The baker wins in 19 turns."]
  expect tab.texts(css(".ending p")) == ["The whole village has its bread."]
  expect tab.count(css(".par")) == 0
}

test "in the first village, he beats a goose that paces in 22 turns" with test_tabs {
  set_time_limit(2m)
  tab = open_tab("/")
  expect play_as_goose(tab, ["z", "e"])
    == "C2 D3 C2 C1 D2 C1 D2 E2 E1 D2 C2 D3 E3 D4 E4 D5 E5 E6 D6 C5 B6 B7"
  expect tab.texts(css(".verdict")) == ["The baker wins in 22 turns."]
}

test "the computer's baker doesn't wait for the goose to open a gate" with test_tabs {
  set_time_limit(2m)
  tab = open_tab("/?village=HGNOTAfxBBBBRFEEEAQBAAAAAAAAAAAQ")
  _ = play_as_goose(tab, ["a", "d"])
  expect tab.texts(css(".verdict")) == ["The baker wins in 15 turns."]
}

test "nor for a goose that paces beside the short way to go off, if there's a long one"
    with test_tabs {
  set_time_limit(2m)
  var place = Village.on_grass([4, 5, 11, 12, 18, 0, 9]) else panic("the sites are distinct")
  samples.pave(edit place, [
    16, 9, 3, 2, 1, 0, 6, 13, 19, 26, 27, 28, 29, 30, 31, 25, 18, 12, 5, 4, 3,
  ])
  samples.pave(edit place, [5, 11])
  tab = open_village(place)
  _ = play_as_goose(tab, ["x", "w"])
  expect tab.texts(css(".verdict")).join("").starts_with("The baker wins")
}

test "the computer's baker lures a waiting goose from the pond, and delivers every loaf"
    with test_tabs {
  set_time_limit(2m)
  tab = open_tab("/?village=fdFADUPFVQVQFJRQBJVEFRQmZElURRQE")
  play(tab, ["Mute", "Goose"])
  ways =
    ["northwest", "northeast", "west", "east", "southwest", "southeast"].map(way => "Step {way}")
  while tab.count(css(".ending")) == 0 {
    if tab.is_visible("The goose follows the crust…") or tab.is_visible("The baker hurries on…") {
      wait_out_pause()
      continue
    }

    control = (["Wait"].map(name => "{name}") + ways).first_where(
      name => tab.is_visible(name) and tab.is_enabled(name)
    )
    play(tab, [control else panic("there's always a move")])
  }

  expect tab.count(css(".fed")) == 5 and crust(tab) == "Eaten"
}
