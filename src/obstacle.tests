import ./samples

fn row(start: Str, finish: Str) -> Puzzle { samples.drawn(:square, start, finish) }

test "a puzzle needs pegs to spare, a first jump and a last one" {
  expect Obstacle.too_few_pegs.blocks(row("o o .", ". o o"))
  expect Obstacle.no_first_jump.blocks(row("o . o", ". . o"))
  expect Obstacle.no_last_jump.blocks(row("o o .", ". o ."))
  for obstacle in [Obstacle.too_few_pegs, :no_first_jump, :no_last_jump] {
    expect not obstacle.blocks(row("o o .", ". . o"))
    expect not obstacle.blocks(row("o o o", "o o o"))
  }
}

test "a parity class has to hold for every jump, and tell the start from the finish" {
  puzzle = row("o o . .", ". . . o")
  expect Obstacle.parity(0b1011).blocks(puzzle)
  expect not Obstacle.parity(0b0011).blocks(row("o o . .", "o . . ."))
  expect not Obstacle.parity(0b0110).blocks(row("o o . .", ". . o ."))
}

// A hole that's off the board couldn't be shown in the picture.
test "a parity class can only have holes that can be marked" {
  expect not Obstacle.parity(0b1_1011).blocks(row("o o . .", ". . . o"))
}

test "a weighting has to hold for every jump, and favor the finish" {
  puzzle = row("o o . . .", ". . . . o")
  expect Obstacle.pagoda([0, 1, 1, 1, 2]).blocks(puzzle)
  expect not Obstacle.pagoda([0, 1, 1, 1, 3]).blocks(puzzle)
  expect not Obstacle.pagoda([0, 1, 1, 1, 1]).blocks(puzzle)
  expect not Obstacle.pagoda([0, 1, 1, 1]).blocks(puzzle)
}

test "a piece has to hold for every jump, and lose all of its pegs" {
  puzzle = row("o o ./o o .", ". . o/. . .")
  expect Obstacle.piece(0b111_000).blocks(puzzle)
  for holes in [u64(0), 0b011_000, 0b111_001, 0b000_111, 0b111_111, 0b1_111_000] {
    expect not Obstacle.piece(holes).blocks(puzzle)
  }

  expect not Obstacle.piece(0b111_000).blocks(row("o o ./. . .", ". . o/. . ."))
}
