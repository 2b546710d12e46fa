// Solves small linear programs exactly, by the dual simplex method.
//
// Every entry of the tableau is a whole number over one common denominator, and each is a
// determinant of part of the input (Edmonds's integer pivoting). So nothing is rounded, and
// Hadamard's bound says how large the entries can get.

// The coefficients times the variables have to add up to at least `least`.
pub data Constraint { coefficients: List<Int>, least: Int }

// Row i says that `denominator * basic[i] == row[0] + the sum of row[j + 1] * nonbasic[j]`. The
// caller's variables are numbered first, and then each constraint's surplus.
type Tableau {
  rows: List<List<Int>>,
  cost: List<Int>,
  basic: List<Int>,
  nonbasic: List<Int>,
  denominator: Int = 1,
}

// Finds variables that aren't negative, meet the constraints and have the least sum. Returns their
// numerators over some common denominator, or none if the constraints can't be met.
pub fn minimize_sum(variable_count: Size, constraints: [Constraint]) -> List<Int>? {
  var tableau = Tableau {
    rows: constraints.map(constraint => with_constant(-constraint.least, constraint.coefficients)),
    cost: with_constant(0, List.filled(variable_count, 1)),
    basic: List.filled_by(constraints.size, row => variable_count + row),
    nonbasic: List.filled_by(variable_count, column => column),
  }

  var is_stalled = false
  while tableau.violated_row(is_stalled) is some(row) {
    column = try tableau.cheapest_column(row)
    is_stalled = tableau.cost[column] == 0
    tableau.pivot(row, column)
  }

  var values = List.filled(variable_count, 0)
  for row, variable in tableau.basic {
    if variable < variable_count { values[variable] = tableau.rows[row][0] }
  }

  values
}

fn with_constant(constant: Int, coefficients: [Int]) -> List<Int> {
  var row: List<Int> = [constant]
  row.extend(coefficients)
  row
}

// The worst violation usually leads to the answer soonest, but could cycle while the cost stands
// still. The lowest-numbered variable can't (Bland's rule).
fn Tableau.violated_row(self, is_stalled: Bool) -> Int? {
  var best: Int? = none
  for index, row in @rows {
    if row[0] >= 0 { continue }
    if best is some(other) {
      is_better = if is_stalled { @basic[index] < @basic[other] } else { row[0] < @rows[other][0] }
      if not is_better { continue }
    }

    best = index
  }

  best
}

// Finds the variable that mends the row at the least cost. Ties go to the lowest-numbered one.
fn Tableau.cheapest_column(self, row: Int) -> Int? {
  entries = @rows[row]
  var best: Int? = none
  for column in 1..entries.size {
    if entries[column] <= 0 { continue }
    if best is some(other) {
      extra = i128(@cost[column]) * entries[other] - i128(@cost[other]) * entries[column]
      if extra > 0 or (extra == 0 and @nonbasic[column - 1] > @nonbasic[other - 1]) { continue }
    }

    best = column
  }

  best
}

simd fn Tableau.pivot(edit self, row: Int, column: Int) {
  var source = copy @rows[row]
  divisor = Divisor(@denominator)
  for index, edit other in @rows {
    if index != row { eliminate(edit other, source, column, divisor) }
  }

  eliminate(edit @cost, source, column, divisor)
  pivot = source[column]
  for edit entry in source { entry = -entry }
  source[column] = @denominator
  @rows[row] = source
  @denominator = pivot
  swap(edit @basic[row], edit @nonbasic[column - 1])
}

inline fn eliminate(edit row: [Int], source: [Int], column: Int, divisor: Divisor) {
  require source.size == row.size

  factor = row[column]
  pivot = source[column]
  if factor == 0 and pivot == divisor.value { return }
  if are_small(row) and are_small(source) {
    // With no product over 2^60, there's no need for wider numbers, and this loop can use vectors.
    (small_pivot, small_factor) = (Small(pivot), Small(factor))
    var is_exact = true
    for index, edit entry in row {
      multiple = Small(entry) * small_pivot - small_factor * Small(source[index])
      entry = divisor.divide_small(multiple)
      is_exact = is_exact & divisor.confirms(multiple, entry)
    }

    if not is_exact { panic("a tableau's entry isn't a whole Int") }
  } else {
    for index, edit entry in row {
      entry = divisor.divide(i128(entry) * pivot - i128(factor) * source[index])
    }
  }

  row[column] = factor
}

type Small = Int where -(1 << 30) <= it < 1 << 30

inline fn are_small(entries: [Int]) -> Bool {
  var bits = 0
  for entry in entries { bits |= entry ^ (entry >> 63) }
  bits < 1 << 30
}

// `value` is an odd number times 2^`twos`, and that odd number times `inverse` is 1 modulo 2^64.
// A quotient up to `safe_quotient` can be multiplied back without leaving an Int.
type Divisor { value: Int, twos: Shift, inverse: u64, safe_quotient: Int }

type Shift = Int where 0 <= it < 64

fn Divisor.new(value: Int) -> Divisor {
  require value > 0

  twos = value.trailing_zeros()
  odd = u64(value >> twos)

  // An odd number is its own inverse modulo 8, and each of Newton's steps doubles the correct bits.
  var inverse = odd
  for _ in 0..5 { inverse = inverse *% (2 -% odd *% inverse) }
  Divisor { value, twos, inverse, safe_quotient: Int.max_value() / value }
}

// Divides by multiplying, which is faster. That only works if nothing is left over and the
// quotient fits in an Int, so the answer is multiplied back to make sure.
inline fn Divisor.divide(self, multiple: i128) -> Int {
  quotient = Int.wrap(u64.wrap(multiple >> @twos) *% @inverse)
  if i128(quotient) * @value != multiple { panic("a tableau's entry isn't a whole Int") }
  quotient
}

// The same for a multiple that's an Int itself. `confirms` makes sure of the answer.
inline fn Divisor.divide_small(self, multiple: Int) -> Int {
  Int.wrap(u64.wrap(multiple >> @twos) *% @inverse)
}

// The product is right modulo 2^64, and can't have wrapped if the quotient is safe.
inline fn Divisor.confirms(self, multiple: Int, quotient: Int) -> Bool {
  (quotient <= @safe_quotient) & (~quotient < @safe_quotient) & (quotient *% @value == multiple)
}
