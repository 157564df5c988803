import ../rules/samples { MoveCount, wandered }

// The baker checks a move before he makes it, which would hide a search that broke the rules.
test "any move that it finds is allowed" (seed: u32, moves: MoveCount) {
  game = wandered(seed, moves)
  if game.turn == :baker and way_round(game, game.goose) is some(move) { expect game.allows(move) }
}
