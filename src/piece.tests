import ./samples { Seed, all_holes, drawn, plain_pieces }

test "it finds the first of the plain model's pieces that's emptied" (seed: Seed) {
  board = seed.puzzle().board
  (start, finish) = (all_holes(board) & u64(seed.start), all_holes(board) & u64(seed.finish))
  emptied = plain_pieces(board).filter(piece => start & piece != 0 and finish & piece == 0)
  expect find_emptied(Puzzle { board, start, finish }) == emptied.first()
}

test "pieces go by their lowest holes, and not by their lowest pegs" {
  puzzle = drawn(:square, ". o/o o/o o", ". ./. ./. .")
  expect find_emptied(puzzle) == 0b01_01_01
}

test "a piece may be joined up only by its last row, and reach the 64th hole" {
  rows = "o   o/".repeat(30) + "o o o o"
  puzzle = drawn(:square, rows, rows.replace("o", "."))
  expect find_emptied(puzzle) == ~u64(0)
}
