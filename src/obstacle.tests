import ./samples

fn row(start: Str, finish: Str) -> Puzzle { samples.drawn(:square, start, finish) }

test "a puzzle needs pegs to spare, a first jump and a last one" {
  expect Obstacle.too_few_pegs.blocks(row("o o .", ". o o"))
  expect Obstacle.no_first_jump.blocks(row("o . o", ". . o"))
  expect Obstacle.no_last_jump.blocks(row("o o .", ". o ."))
  for obstacle in [Obstacle.too_few_pegs, :no_first_jump, :no_last_jump] {
    expect not obstacle.blocks(row("o o .", ". . o"))
    expect not obstacle.blocks(row("o o o", "o o o"))
  }
}

test "a parity class has to hold for every jump, and tell the start from the finish" {
  puzzle = row("o o . .", ". . . o")
  expect Obstacle.parity([1, 1, 0, 1]).blocks(puzzle)
  expect not Obstacle.parity([1, 1, 0, 0]).blocks(row("o o . .", "o . . ."))
  expect not Obstacle.parity([0, 1, 1, 0]).blocks(row("o o . .", ". . o ."))
}

// It would be printed as the class with only hole 4, which a jump touches once.
test "a parity class can only have weights that can be marked" {
  expect not Obstacle.parity([3, -1, 0, 1]).blocks(row("o o . .", ". . . o"))
}

test "a weighting has to hold for every jump, and favor the finish" {
  puzzle = row("o o . . .", ". . . . o")
  expect Obstacle.pagoda([0, 1, 1, 1, 2]).blocks(puzzle)
  expect not Obstacle.pagoda([0, 1, 1, 1, 3]).blocks(puzzle)
  expect not Obstacle.pagoda([0, 1, 1, 1, 1]).blocks(puzzle)
  expect not Obstacle.pagoda([0, 1, 1, 1]).blocks(puzzle)
}

test "a piece has to hold for every jump, and lose all of its pegs" {
  puzzle = row("o o ./o o .", ". . o/. . .")
  expect Obstacle.piece(0b111_000).blocks(puzzle)
  for holes in [u64(0), 0b011_000, 0b111_001, 0b000_111, 0b111_111, 0b1_111_000] {
    expect not Obstacle.piece(holes).blocks(puzzle)
  }

  expect not Obstacle.piece(0b111_000).blocks(row("o o ./. . .", ". . o/. . ."))
}
