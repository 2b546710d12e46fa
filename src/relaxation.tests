import ./board { Puzzle }
import ./ledger { Range, Term }
import ./samples { Seed, english, one_to_one, rectangle, triangle }

fn ledger_of(puzzle: Puzzle) -> Ledger { Ledger.between(puzzle.board, puzzle.start, puzzle.finish) }

fn expect_sound(edit relaxation: Relaxation, ledger: Ledger) {
  match relaxation.solve(ledger) {
    :met => {
      denominator = relaxation.determinant.round()
      counts = relaxation.counts().map(count => (count * denominator).round().to_int_clamped())
      expect ledger.is_met_by(counts, denominator.to_int_clamped(1))
    }
    :refuted(weights) => expect ledger.is_refuted_by(weights)
    :stuck => panic("a small ledger wasn't decided")
  }
}

test "its proposals pass their checks, as ranges change and sums are added" (
  seed: Seed,
  changes: List<(u8, u8)>,
) {
  var ledger = ledger_of(seed.puzzle())
  var relaxation = Relaxation(ledger.jump_count)
  expect_sound(edit relaxation, ledger)
  if ledger.jump_count == 0 { return }
  for (which, how) in changes.first_items(8) {
    jump = Int(which) % ledger.jump_count
    range = Range { low: Int(how % 2), high: Int(how % 2 + how / 2 % 4) }
    if how < 128 {
      ledger.set_range(jump, range)
    } else {
      ledger.add_sum([Term { jump, factor: 1 }, Term { jump: jump / 2, factor: 1 }], range)
    }

    expect_sound(edit relaxation, ledger)
  }
}

test "it finds fractions on large boards, but not against a pagoda function" {
  expect finds_fractions(ledger_of(one_to_one(english(), 17, 17)))
  expect finds_fractions(ledger_of(one_to_one(triangle(10), 2, 3)))
  expect finds_fractions(ledger_of(one_to_one(rectangle(8, 8), 3, 11)))
  expect not finds_fractions(Ledger.between(rectangle(1, 6), 0b000011, 0b100000))
}
