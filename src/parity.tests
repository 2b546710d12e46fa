import ./obstacle { Obstacle }
import ./samples { Seed, english, french, one_to_one, rectangle, triangle }

test "boards have the known numbers of classes" {
  expect basis(english()).size == 4 and basis(rectangle(8, 8)).size == 4
  expect basis(triangle(5)).size == 2 and basis(rectangle(1, 64)).size == 2
  expect basis(rectangle(2, 2)).size == 4
}

test "the usual English game can only end in five holes" {
  board = english()
  holes = List.filled_by(33, hole => hole + 1)
  expect holes.filter(last => find(one_to_one(board, 17, last)) is none) == [2, 14, 17, 20, 32]
}

test "the French game from the center can't end with one peg" {
  board = french()
  for last in 1..=37 { expect find(one_to_one(board, 19, last)) is not none }
}

test "a class that's found passes its check" (seed: Seed, finish: u16) {
  board = seed.puzzle().board
  puzzle = Puzzle { ..seed.puzzle(), finish: finish & samples.all_holes(board) }
  if find(puzzle) is some(class) { expect Obstacle.parity(class).blocks(puzzle) }
}

// An answer from a search says that no class rules the puzzle out.
test "if any set of holes would do, a class is found" (seed: Seed, finish: u16) {
  board = seed.puzzle().board
  puzzle = Puzzle { ..seed.puzzle(), finish: finish & samples.all_holes(board) }
  lines = board.jumps.map(jump => jump.holes())
  would_do = any class in 0..1 << board.size() {
    (u64(class) & (puzzle.start ^ puzzle.finish)).count_ones() % 2 == 1
      and lines.all(line => (u64(class) & line).count_ones() % 2 == 0)
  }

  expect (find(puzzle) is not none) == would_do
}
