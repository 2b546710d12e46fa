import ./board { Puzzle }
import ./samples { Seed, all_holes, english, play_counted, rectangle, triangle }

fn broken_by(board: Board, start: Holes, finish: Holes, counts: [Int]) -> List<Rule> {
  fractions = counts.map(count => F64(count))
  rules(board, start, finish).filter(rule => rule.breach(fractions) > 0.0)
}

test "a game that was played breaks no rule" (seed: Seed) {
  Puzzle { board, start, .. } = seed.puzzle()
  (counts, finish) = play_counted(board, start, seed.choices)
  expect broken_by(board, start, finish, counts).is_empty()
}

test "nor does any part of a long game on a large board" (choices: [u8; 40], vacancy: u8) {
  for board in [english(), triangle(7)] {
    opening = all_holes(board) ^ only(Int(vacancy) % board.size())
    for (first, last) in [(0, 40), (0, 1), (3, 4), (3, 5), (6, 20)] {
      (_, start) = play_counted(board, opening, choices[..first])
      (counts, finish) = play_counted(board, start, choices[first..last])
      expect broken_by(board, start, finish, counts).is_empty()
    }
  }
}

// The jumps are 1 over 2 to 3, 2 over 3 to 4, 3 over 2 to 1 and 4 over 3 to 2.
test "counts that add up, but that have no first jump, break a rule" {
  broken = broken_by(rectangle(1, 4), 0b1111, 0b0110, [1, 0, 0, 1])
  expect not broken.is_empty()
  expect broken.all(rule => rule.terms.sum(term => [1, 0, 0, 1][term.jump]) < rule.least)
}
