import ./samples { Seed, plain_reachable }

test "every verdict agrees with the plain model" (seed: Seed) {
  puzzle = seed.puzzle()
  is_solvable = plain_reachable(puzzle.board, puzzle.start).has(puzzle.finish)
  verdict = decide(puzzle, 1 << 30, () => 1 << 30)
  expect if is_solvable { verdict is :solved(_) } else { verdict is :blocked(_) | :exhausted(_) }
}

test "a puzzle that the shortcut misses is solved by the full search" {
  seed = Seed { grid: :triangular, width: 5, gaps: 0, start: 0, finish: 0, choices: [] }
  puzzle = Puzzle { ..seed.puzzle(), finish: 0b11_0010_1111_1001 }
  expect shortcut.run(puzzle, 1 << 30) is none
  expect decide(puzzle, 1 << 30, () => 1 << 30) is :solved(_)
}
