import ./board { Puzzle }
import ./samples { Seed, play_counted, rectangle }

test "a game that was played meets its ledger, and no weights refute that" (
  seed: Seed,
  weights: [i8; 16],
) {
  Puzzle { board, start, .. } = seed.puzzle()
  (counts, finish) = play_counted(board, start, seed.choices)
  ledger = Ledger.between(board, start, finish)
  expect ledger.is_met_by(counts, 1) and ledger.is_met_by(counts.map(count => 3 * count), 3)
  expect not ledger.is_refuted_by(weights[..board.size()].map(weight => Int(weight)))
  if start != finish { expect not ledger.is_met_by(counts, 2) }
}

test "a pagoda function refutes a ledger, with either sign" {
  ledger = Ledger.between(rectangle(1, 6), 0b000011, 0b100000)
  weights = [-1, 1, 0, 1, 1, 2]
  expect ledger.is_refuted_by(weights) and ledger.is_refuted_by(weights.map(weight => -weight))
  expect not ledger.is_refuted_by([1; 6])
}

test "narrower ranges and more sums count too" {
  var ledger = Ledger.between(rectangle(1, 3), 0b011, 0b100)
  expect ledger.is_met_by([1, 0], 1) and not ledger.is_refuted_by([1, 0, 0])
  ledger.add_sum([Term { jump: 1, factor: 1 }], Range { low: 1, high: 1 })
  expect not ledger.is_met_by([1, 0], 1)
  expect ledger.is_refuted_by([1, -1, 0, 2])
  ledger.set_range(0, Range { low: 0, high: 0 })
  expect ledger.is_refuted_by([1, 0, 0, 0])
}
