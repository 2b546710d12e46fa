fn row_of(size: Int) -> Board {
  Board(:square, List.filled_by(size, i => Place { row: 0, column: 2 * i }))
}

fn triangle(side: Int) -> Board {
  var places = List<Place>()
  for row in 0..side {
    for i in 0..=row { places.push(Place { row, column: side - row + 2 * i }) }
  }

  Board(:triangular, places)
}

test "boards have the known numbers of jumps" {
  chessboard = Board(:square, List.filled_by(64, i => Place { row: i / 8, column: 2 * (i % 8) }))
  expect chessboard.jumps.size == 192
  expect triangle(5).jumps.size == 36
  expect row_of(64).jumps.size == 124
  expect row_of(2).jumps.is_empty()
}

test "a peg can't jump over a gap" {
  expect Board(:square, [0, 2, 6, 8].map(column => Place { row: 0, column })).jumps.is_empty()
}

test "a solution has to be legal, and end at the finish" {
  puzzle = Puzzle { board: row_of(4), start: 0b1011, finish: 0b0010 }
  first = Jump { from: 0, over: 1, to: 2 }
  second = Jump { from: 3, over: 2, to: 1 }
  expect puzzle.is_solved_by([first, second])
  expect not puzzle.is_solved_by([first])
  expect not puzzle.is_solved_by([second, first])

  crooked = Jump { from: 0, over: 3, to: 2 }
  expect not Puzzle { ..puzzle, finish: 0b0110 }.is_solved_by([crooked])
}
