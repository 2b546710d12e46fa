part of ledger

// Adds up each weight times its value.
spec fn dot(weights: [Int], values: [Int]) -> Int {
  if weights.size == 0 { return 0 }
  last = weights.size - 1
  dot(weights[..last], values) + weights[last] * item(values, last)
}

spec fn totals(sums: [List<Term>], counts: [Int]) -> [Int] {
  sums.map(terms => total(terms, counts))
}

proof fn dot_after_change(weights: [Int], values: [Int], index: Int, change: Int) {
  require 0 <= index < weights.size
  claim dot(weights.with_item_at(index, weights[index] + change), values)
    == dot(weights, values) + change * item(values, index)

  last = weights.size - 1
  if index < last { dot_after_change(weights[..last], values, index, change) }
}
