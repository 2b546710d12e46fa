import ./samples { Seed, one_to_one, plain_reachable, triangle }

const plenty = 1 << 30

test "it solves exactly the puzzles that the plain model does" (seed: Seed) {
  puzzle = seed.puzzle()
  is_solvable = plain_reachable(puzzle.board, puzzle.start).has(puzzle.finish)
  match run(puzzle, plenty) {
    :solved(jumps) => expect is_solvable and puzzle.is_solved_by(jumps)
    :exhausted(_) => expect not is_solvable
    :out_of_memory => panic("a small puzzle ran out of memory")
  }
}

test "the 15-hole triangle's published endings from a corner" {
  board = triangle(5)
  holes = List.filled_by(15, hole => hole + 1)
  expect holes.filter(last => run(one_to_one(board, 1, last), plenty) is :solved(_))
    == [1, 7, 10, 13]
}

test "too little memory never makes a solvable puzzle impossible" {
  puzzle = one_to_one(triangle(5), 1, 1)
  expect run(puzzle, 0) is :out_of_memory
  for memory in 0..60_000 by 2500 { expect run(puzzle, memory) is not :exhausted(_) }
  expect run(puzzle, 60_000) is :solved(_)
}

// Generated puzzles are seldom symmetric, and these often are.
test "it agrees with the plain model on every one-peg ending of two small boards" {
  board = each(triangle(5), samples.rectangle(4, 4))
  vacancy = each(1, 2, 5)
  reachable = plain_reachable(board, one_to_one(board, vacancy, 1).start)
  for last in 1..=board.size() {
    puzzle = one_to_one(board, vacancy, last)
    match run(puzzle, plenty) {
      :solved(jumps) => expect puzzle.is_solved_by(jumps)
      other => expect other is :exhausted(_) and not reachable.has(puzzle.finish)
    }
  }
}

test "when the fronts run out of memory, a last beam may still find a solution" {
  puzzle = one_to_one(samples.english(), 17, 17)
  expect run(puzzle, 400_000) is :solved(jumps) and puzzle.is_solved_by(jumps)
}
