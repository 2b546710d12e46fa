import ./board { only }
import ./samples {
  Seed, all_holes, diamond, english, long_cross, one_to_one, plain_reachable, play_counted,
  triangle,
}

fn first_finding(puzzle: Puzzle) -> Finding {
  var census = Census(puzzle), credit = 10_000_000
  census.advance(puzzle.board, edit credit)
}

test "a puzzle that the plain model solves has a tally" (seed: Seed) {
  puzzle = seed.puzzle()
  match first_finding(puzzle) {
    :no_tally => expect not plain_reachable(puzzle.board, puzzle.start).has(puzzle.finish)
    other => expect other is :promising(_)
  }
}

test "so does a long game on a large board, however often it's asked" (
  choices: [u8; 40],
  vacancy: u8,
) {
  board = each(english(), triangle(6))
  start = all_holes(board) ^ only(Int(vacancy) % board.size())
  (_, finish) = play_counted(board, start, choices)
  var census = Census(Puzzle { board, start, finish })
  for _ in 0..3 {
    var credit = 20_000
    expect census.advance(board, edit credit) is not :no_tally
  }
}

// Both are known to be impossible. The second needs the exit rules.
test "it rules out puzzles that are too large to search in a gigabyte" {
  expect first_finding(one_to_one(diamond(), 2, 40)) is :no_tally
  expect first_finding(one_to_one(long_cross(), 2, 2)) is :no_tally
}

test "it stops when its credit runs out, and goes on from there" {
  puzzle = one_to_one(diamond(), 2, 40)
  var census = Census(puzzle), turns = 0, finding = Finding.nothing_yet
  while finding is :nothing_yet {
    var credit = 10_000
    finding = census.advance(puzzle.board, edit credit)
    turns += 1
  }

  expect finding is :no_tally and turns > 5
}
