import ./samples { Seed, english, one_to_one, plain_reachable }

test "a puzzle can be solved exactly if one of its middles can" (seed: Seed) {
  puzzle = seed.puzzle()
  expect plain_reachable(puzzle.board, puzzle.start).has(puzzle.finish)
    == find(puzzle).any(middle => plain_reachable(puzzle.board, middle.start).has(middle.finish))
}

test "the English game has four first jumps and four last ones" {
  middles = find(one_to_one(english(), 17, 17))
  expect Set.of(middles.map(middle => middle.start)).size == 4
  expect Set.of(middles.map(middle => middle.finish)).size == 4
  expect middles.size == 16 and middles.all(middle => middle.outer_jumps.size == 2)
}
