fn at_least(least: Int, coefficients: [Int]) -> Constraint {
  Constraint { coefficients: copy coefficients, least }
}

test "the best corner may be a fraction" {
  // x = 2/5 and y = 1/5.
  expect minimize_sum(2, [at_least(1, [2, 1]), at_least(1, [1, 3])]) == [2, 1]
}

test "constraints that contradict each other have no answer" {
  expect minimize_sum(2, [at_least(1, [1, -1]), at_least(0, [-1, 1])]) is none
}

test "constraints that zero meets cost nothing" {
  expect minimize_sum(2, [at_least(0, [1, -1])]) == [0, 0]
}

test "a multiple is divided exactly" (quotient: Int, value: Int) {
  if value > 0 {
    expect Divisor(value).divide(i128(quotient) * value) == quotient
  }
}

test "a small multiple is too" (quotient: i32, value: i32) {
  if value > 0 {
    expect Divisor(value).divide_small(Int(quotient) * value) == quotient
  }
}

test "a quotient is confirmed only if nothing was left over" (multiple: i32, value: i32) {
  if value <= 0 { return }
  divisor = Divisor(value)
  expect divisor.confirms(multiple, divisor.divide_small(multiple)) == (multiple % value == 0)
}

test "rows of small and of large entries are eliminated alike" {
  large = each(1 << 29, (1 << 30) - 1, 1 << 30, 1 << 33)
  var row: List<Int> = [large, -large, 0]
  eliminate(edit row, [large, large, -large], 0, Divisor(large))
  expect row == [large, -2 * large, large]
}
