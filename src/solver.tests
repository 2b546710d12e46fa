import ./samples { Seed, plain_reachable }

test "every verdict agrees with the plain model" (seed: Seed) {
  puzzle = seed.puzzle()
  is_solvable = plain_reachable(puzzle.board, puzzle.start).has(puzzle.finish)
  verdict = decide(puzzle, 1 << 30, () => 1 << 30)
  expect if is_solvable { verdict is :solved(_) } else { verdict is :blocked(_) | :exhausted(_) }
}
