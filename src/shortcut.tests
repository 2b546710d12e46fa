import ./samples { Seed, diamond, drawn, long_cross, one_to_one, plain_reachable }

const plenty = 1 << 30

test "what it decides agrees with the plain model" (seed: Seed) {
  puzzle = seed.puzzle()
  is_solvable = plain_reachable(puzzle.board, puzzle.start).has(puzzle.finish)
  match run(puzzle, plenty) {
    some(:solved(jumps)) => expect is_solvable and puzzle.is_solved_by(jumps)
    some(:no_tally) => expect not is_solvable
    none => {}  // It's left to the full search.
  }
}

test "a tally shows the way through a puzzle that's too tight for the scouts" {
  puzzle = one_to_one(diamond(), 2, 4)
  expect run(puzzle, plenty) is some(:solved(jumps)) and puzzle.is_solved_by(jumps)
}

test "the census gets enough turns to rule out the hardest puzzles" {
  puzzle = each(one_to_one(diamond(), 2, 40), one_to_one(long_cross(), 2, 2))
  expect run(puzzle, plenty) is some(:no_tally)
}

test "with no memory, it decides nothing" { expect run(one_to_one(diamond(), 2, 19), 0) is none }

test "it solves the smallest puzzles, and those whose parts are drawn far apart" {
  between = each("/", " ".repeat(4001), "/".repeat(4000))
  puzzle = each(
    drawn(:square, "o", "o"),
    drawn(:square, "o o .", ". . o"),
    drawn(:square, "o o .{between}. o o", ". . o{between}o . ."),
  )
  expect run(puzzle, plenty) is some(:solved(jumps)) and puzzle.is_solved_by(jumps)
}
