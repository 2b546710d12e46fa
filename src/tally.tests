import ./board { only }
import ./parity
import ./search
import ./samples {
  Seed, all_holes, diamond, english, long_cross, one_to_one, plain_reachable, play_counted,
  rectangle, triangle,
}

fn first_finding(puzzle: Puzzle) -> Finding {
  var census = Census(puzzle), credit = 10_000_000
  census.advance(puzzle.board, edit credit)
}

test "a puzzle that the plain model solves has a tally" (seed: Seed) {
  puzzle = seed.puzzle()
  match first_finding(puzzle) {
    :no_tally => expect not plain_reachable(puzzle.board, puzzle.start).has(puzzle.finish)
    other => expect other is :promising(_)
  }
}

test "so does a long game on a large board, however often it's asked" (
  choices: [u8; 40],
  vacancy: u8,
) {
  board = each(english(), triangle(6))
  start = all_holes(board) ^ only(Int(vacancy) % board.size())
  (_, finish) = play_counted(board, start, choices)
  var census = Census(Puzzle { board, start, finish })
  for _ in 0..3 {
    var credit = 20_000
    expect census.advance(board, edit credit) is not :no_tally
  }
}

// Both are known to be impossible. The second needs the exit rules.
test "it rules out puzzles that are too large to search in a gigabyte" {
  expect first_finding(one_to_one(diamond(), 2, 40)) is :no_tally
  expect first_finding(one_to_one(long_cross(), 2, 2)) is :no_tally
}

test "it stops when its credit runs out, and goes on from there" {
  puzzle = one_to_one(diamond(), 2, 40)
  var census = Census(puzzle), turns = 0, finding = Finding.nothing_yet
  while finding is :nothing_yet {
    var credit = 10_000
    finding = census.advance(puzzle.board, edit credit)
    turns += 1
  }

  expect finding is :no_tally and turns > 5
}

// Finding a tally in one case would hide another case that had been lost.
test "the cases of nested splits cover every pair of counts once" (counts: [u8; 4]) {
  puzzle = one_to_one(triangle(4), 2, 3)
  middle = Middle { start: puzzle.start, finish: puzzle.finish, outer_jumps: [] }
  ledger = Ledger.between(puzzle.board, puzzle.start, puzzle.finish)
  var inquiry = Inquiry { middle, rules: [], ledger, relaxation: Relaxation(ledger.jump_count) }
  var covered = List<(Int, Int)>()
  loop {
    depth = inquiry.splits.size
    if depth < 4 and inquiry.split(depth % 2, F64(counts[depth]) / 25.0) is :going_on { continue }
    (first, second) = (inquiry.ledger.ranges[0], inquiry.ledger.ranges[1])
    for a in first.low..=first.high {
      for b in second.low..=second.high { covered.push((a, b)) }
    }

    if inquiry.next_case() is :refuted { break }
  }

  expect covered.sorted() == List.filled_by(81, both => (both / 9, both % 9))
  expect inquiry.ledger.ranges == ledger.ranges
}

// Generated puzzles are seldom this tight.
test "it agrees with the full search on the one-peg endings of whole boards" {
  var ruled_out = 0
  for board in [triangle(5), rectangle(4, 4), rectangle(4, 5), rectangle(3, 8), rectangle(3, 9)] {
    for vacancy in [1, 2, 5, 12] {
      for survivor in 1..=board.size() {
        puzzle = one_to_one(board, vacancy, survivor)
        if parity.find(puzzle) is not none or first_finding(puzzle) is not :no_tally { continue }
        expect search.run(puzzle, 1 << 30) is :exhausted(_)
        ruled_out += 1
      }
    }
  }

  expect ruled_out >= 10
}
