import ./board { Puzzle, only }
import ./obstacle { Obstacle }
import ./samples { Seed, all_holes, english, one_to_one, rectangle }

fn find_for(puzzle: Puzzle) -> Weights? { find(puzzle.board, puzzle.start, puzzle.finish) }

test "two pegs can't cross a row" { expect find(rectangle(1, 6), 0b000011, 0b100000) is not none }

test "the usual English game has no pagoda function against it" {
  expect find_for(one_to_one(english(), 17, 17)) is none
}

// Conway's soldiers: the weights have to grow as fast as the Fibonacci numbers.
test "a full row of 61 pegs can't reach the third hole beyond it" {
  puzzle = Puzzle { board: rectangle(1, 64), start: only(61) - 1, finish: only(63) }
  expect find_for(puzzle) is some(weights) and Obstacle.pagoda(weights).blocks(puzzle)
}

test "weights that are found pass their check" (seed: Seed) {
  puzzle = seed.puzzle()
  if find_for(puzzle) is some(weights) { expect Obstacle.pagoda(weights).blocks(puzzle) }
}

test "if small weights would do, some weights are found" (start: u8, finish: u8) {
  board = rectangle(1, 5)
  puzzle = Puzzle { board, start: start & all_holes(board), finish: finish & all_holes(board) }
  if find_for(puzzle) is not none { return }
  for code in 0..1024 {
    weights = List.filled_by(5, hole => ((code >> (2 * hole)) & 3) - 1)
    expect not Obstacle.pagoda(weights).blocks(puzzle)
  }
}

test "looking for fractions first doesn't change what's found" (seed: Seed) {
  Puzzle { board, start, finish } = seed.puzzle()
  expect find(board, start, finish) == find_exactly(board, start, finish)
}
