import ./samples { hamlet, lane, scribble }

test "any village reads back the same" (seed: u32) {
  expect decode(encode(scribble(seed))) == scribble(seed)
}

test "links that have been sent go on meaning the same village" {
  village = decode("ABCDEFf5AAAAAAAAAAAAAAAAAAAAAAAA") else panic("it's a whole village")
  expect village.sites == [0, 1, 2, 3, 4, 5, 31]
  expect village.lanes_with(:paved) == [lane(0, 1)]
  expect village.lanes_with(:open_gate) == [lane(0, 6)]
  expect village.lanes_with(:shut_gate) == [lane(0, 7)]
}

test "a damaged code is refused" {
  code = encode(hamlet())
  expect decode("") is none and decode(code[1..]) is none and decode("{code}A") is none
  expect decode("{code[..30]}é") is none
  expect decode("AA{code[2..]}") is none  // Two houses share a corner.
  expect decode("g{code[1..]}") is none   // A house is off the grid.
}
