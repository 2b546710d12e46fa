import ./board { Board, Jump }
import ./samples { Seed, drawn, english, one_to_one, rectangle, triangle }

fn count_for(board: Board) -> Int { find(Puzzle { board, start: 0, finish: 0 }).size }

test "boards have the symmetries of their shapes" {
  hexagon = drawn(:triangular, " o o/o o o/ o o", " o o/o o o/ o o").board
  expect [english(), rectangle(4, 6), rectangle(1, 9), triangle(6), hexagon].map(
    board => count_for(board)
  ) == [8, 4, 2, 6, 12]
}

test "the start and the finish both have to stay as they are" {
  board = english()
  expect find(one_to_one(board, 17, 17)).size == 8
  expect find(one_to_one(board, 17, 2)).size == 2 and find(one_to_one(board, 2, 17)).size == 2
  expect find(one_to_one(board, 2, 14)).size == 1
}

test "symmetries take jumps to jumps, and one after another is a third" (seed: Seed) {
  board = seed.puzzle().board
  symmetries = find(Puzzle { board, start: 0, finish: 0 })
  for image in symmetries {
    for jump in board.jumps {
      expect board.jumps.has(Jump {
        from: image[jump.from],
        over: image[jump.over],
        to: image[jump.to],
      })
    }

    for other in symmetries { expect symmetries.has(image.map(hole => other[hole])) }
  }
}

fn pass_their_check(board: Board, symmetries: [Symmetry]) -> Bool {
  are_sound(board, symmetries.map(symmetry => Shuffle.to_targets(symmetry)))
}

test "the symmetries that are found pass their check" (seed: Seed) {
  puzzle = seed.puzzle()
  expect pass_their_check(puzzle.board, find(puzzle)[1..])
  expect pass_their_check(puzzle.board, find(Puzzle { ..puzzle, start: 0, finish: 0 })[1..])
}

test "the check refuses a set that lacks one, or one that bends a line" {
  board = each(english(), triangle(6))
  mirrors = find(Puzzle { board, start: 0, finish: 0 })[1..]
  expect pass_their_check(board, mirrors)
  for missing in 0..mirrors.size {
    expect not pass_their_check(board, mirrors[..missing] + mirrors[missing + 1..])
  }

  expect not pass_their_check(board, [[1, 0]])
}
