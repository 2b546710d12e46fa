// Looks for counts that meet a ledger, allowing fractions, by the dual simplex method. It works in
// floating point, so its answers are only proposals for the ledger to check. It keeps its tableau,
// so after a small change to the ledger it needs just a few pivots.
import random
import ./ledger { Ledger, Range }

// Anything smaller than `noise` is taken for a rounded 0. `tolerance` is for making decisions.
const noise = 1e-11
const tolerance = 1e-6

// There's nothing to minimize, which is quickest, but the method can then cycle. So it stops after
// this many pivots for each row.
const pivots_per_row = 20

// Besides its pivots, a solution takes about as long as updating this many rows.
const work_per_solve = 64

const weight_scale = 1 << 30
const max_denominator = 1 << 36

const lanes = 8
type Block = [F64; lanes]

// The variables are numbered as the ledger's ranges are. A row says that its variable is the sum of
// each entry times that column's variable. `length_squared` is 1 plus the entries' squares.
type Row { variable: Size, value: F64, entries: List<Block>, length_squared: F64 }

// A column's variable is at one end of its range. Its freedom is 1 if it can rise, -1 if it can
// fall, and otherwise 0. Its bias is a random number near 1, which settles close choices.
pub type Relaxation {
  rows: List<Row> = [],
  variables: List<Size>,
  values: List<F64>,
  freedoms: List<Block>,
  biases: List<Block>,
  determinant: F64 = 1.0,
  pub readonly work: Int = 0,  // in blocks that it has updated
}

// `refuted` has a weight for each of the ledger's sums.
pub type Proposal = met | refuted(List<Int>) | stuck

pub fn Relaxation.new(jump_count: Size) -> Relaxation {
  zeros = List.filled(jump_count.ceil_div(lanes), [0.0; lanes])
  var relaxation = Relaxation {
    variables: List.filled_by(jump_count, jump => Size(jump)),
    values: List.filled(jump_count, 0.0),
    freedoms: zeros,
    biases: zeros,
  }

  relaxation.draw_biases(0)
  relaxation
}

// Other biases lead to other counts.
pub fn Relaxation.draw_biases(edit self, seed: Int) {
  var rng = random.new(seed)
  for column in 0..@variables.size { cell(edit @biases, column) = 1.0 + rng.float() / 2.0 }
}

inline fn cell(edit blocks: [Block], column: Size) -> edit F64 {
  blocks[column / lanes][column % lanes]
}

inline fn read_cell(blocks: [Block], column: Size) -> F64 { blocks[column / lanes][column % lanes] }

// The ledger may have new ranges and more sums than at the last call, but no other changes.
pub fn Relaxation.solve(edit self, ledger: Ledger) -> Proposal {
  while @rows.size < ledger.sums.size { @add_row(ledger) }
  @move_into_ranges(ledger)
  @work += work_per_solve * @biases.size
  for _ in 0..pivots_per_row * @rows.size {
    (row, target) = @worst_row(ledger) else return :met
    column = @best_column(row, target) else return :refuted(@weights_from(row))
    @pivot(row, column, target)
    cell(edit @freedoms, column) = freedom(target, ledger.ranges[@variables[column]])
  }

  :stuck
}

// Writes the ledger's next sum in terms of the columns' variables.
simd fn Relaxation.add_row(edit self, ledger: Ledger) {
  var entries = List.filled(@biases.size, [0.0; lanes]), value = 0.0
  for term in ledger.sums[@rows.size] {
    factor = F64(term.factor)
    if @column_of(term.jump) is some(column) {
      cell(edit entries, column) += factor
      value += factor * @values[column]
    } else {
      row = @rows.first_where(row => row.variable == term.jump) else panic("a variable was lost")
      _ = add_multiple(edit entries, row.entries, factor)
      value += factor * row.value
    }
  }

  length_squared = add_multiple(edit entries, @biases, 0.0)
  @rows.push(Row { variable: ledger.jump_count + @rows.size, value, entries, length_squared })
}

// Before the first pivot, each jump is in the column with its own number.
fn Relaxation.column_of(self, jump: Size) -> Int? {
  if @variables[jump] == jump { jump } else { @variables.find(jump) }
}

// Returns 1 plus the squares of the new entries.
inline fn add_multiple(edit entries: [Block], source: [Block], factor: F64) -> F64 {
  require source.size == entries.size

  var squares = [0.0; lanes]
  for index, edit block in entries {
    var sums = block
    added = source[index]
    for lane in 0..lanes { sums[lane] += factor * added[lane] }
    for lane in 0..lanes { squares[lane] += sums[lane] * sums[lane] }
    block = sums
  }

  1.0 + total(squares)
}

inline fn total(block: Block) -> F64 {
  var halves = [0.0; 4]
  for lane in 0..4 { halves[lane] = block[lane] + block[lane + 4] }
  (halves[0] + halves[2]) + (halves[1] + halves[3])
}

fn Relaxation.move_into_ranges(edit self, ledger: Ledger) {
  for column, variable in @variables {
    range = ledger.ranges[variable]
    value = F64(if @values[column] == F64(range.high) { range.high } else { range.low })
    cell(edit @freedoms, column) = freedom(value, range)
    change = value - replace(edit @values[column], value)
    if change == 0.0 { continue }
    for edit row in @rows { row.value += change * read_cell(row.entries, column) }
  }
}

inline fn freedom(value: F64, range: Range) -> F64 {
  F64(Int(value < F64(range.high)) - Int(value > F64(range.low)))
}

// Finds the row that's furthest out of its range for its length, and the nearer end of that range.
fn Relaxation.worst_row(self, ledger: Ledger) -> (Int, F64)? {
  var worst: (Int, F64)? = none, worst_score = 0.0
  for index, row in @rows {
    range = ledger.ranges[row.variable]
    target = row.value.clamp(F64(range.low), F64(range.high))
    excess = (row.value - target).abs()
    if (excess > tolerance) & (excess * excess > worst_score * row.length_squared) {
      (worst, worst_score) = ((index, target), excess * excess / row.length_squared)
    }
  }

  worst
}

// Finds the column that moves the row toward the target the most.
simd fn Relaxation.best_column(self, row: Int, target: F64) -> Int? {
  sign = (target - @rows[row].value).sign()
  var scores = [0.0; lanes], places = [0.0; lanes]
  for index, entries in @rows[row].entries {
    freedoms = @freedoms[index]
    biases = @biases[index]
    place = F64(index)
    for lane in 0..lanes {
      score = sign * entries[lane] * freedoms[lane] * biases[lane]
      places[lane] = if score > scores[lane] { place } else { places[lane] }
      scores[lane] = if score > scores[lane] { score } else { scores[lane] }
    }
  }

  var best = 0
  for lane in 1..lanes {
    if scores[lane] > scores[best] { best = lane }
  }

  if scores[best] > tolerance { lanes * (try places[best].to_int()) + best } else { none }
}

// Moves the row's variable to the target, and swaps it with the column's.
simd fn Relaxation.pivot(edit self, row: Int, column: Size, target: F64) {
  var source = replace(edit @rows[row].entries, [])
  pivot = replace(edit cell(edit source, column), -1.0)
  change = (target - @rows[row].value) / pivot
  scale = -1.0 / pivot
  for edit block in source {
    for lane in 0..lanes {
      block[lane] = if block[lane].abs() < noise { 0.0 } else { scale * block[lane] }
    }
  }

  for index, edit other in @rows {
    if index == row { continue }
    factor = replace(edit cell(edit other.entries, column), 0.0)
    if factor.abs() < noise { continue }
    other.value += change * factor
    other.length_squared = add_multiple(edit other.entries, source, factor)
    @work += source.size
  }

  @determinant *= pivot.abs()
  edit pivot_row = @rows[row]
  pivot_row.entries = source
  pivot_row.length_squared /= pivot * pivot
  pivot_row.value = replace(edit @values[column], target) + change
  swap(edit pivot_row.variable, edit @variables[column])
}

// A row that no column can mend is a weighted total of the sums that can't come out right.
fn Relaxation.weights_from(self, row: Int) -> List<Int> {
  jump_count = @variables.size
  var weights = List.filled(@rows.size, 0.0), largest = 1.0
  if @rows[row].variable >= jump_count { weights[@rows[row].variable - jump_count] = -1.0 }
  for column, variable in @variables {
    if variable < jump_count { continue }
    weights[variable - jump_count] = read_cell(@rows[row].entries, column)
    largest = largest.max_ignoring_nan(weights[variable - jump_count].abs())
  }

  scale = F64(weight_scale) / largest
  weights.map(weight => (scale * weight).to_int_clamped(-weight_scale, weight_scale))
}

// Returns each jump's count, as of the last call of `solve`.
pub fn Relaxation.counts(self) -> List<F64> {
  var counts = List.filled(@variables.size, 0.0)
  for column, variable in @variables {
    if variable < counts.size { counts[variable] = @values[column] }
  }

  for row in @rows {
    if row.variable < counts.size { counts[row.variable] = row.value }
  }

  counts
}

// Of the jumps whose counts aren't whole, finds the one that's hardest to round either way. Both of
// its cases are then likely to be refuted soon.
pub simd fn Relaxation.hardest_fraction(self) -> Size? {
  var hardest: Size? = none, best_score = 0.0
  for row in @rows {
    part = row.value - row.value.floor()
    distances = part * (1.0 - part)
    if row.variable >= @variables.size or distances < 10.0 * tolerance { continue }
    var ups = [tolerance; lanes], downs = [tolerance; lanes]
    for index, entries in row.entries {
      freedoms = @freedoms[index]
      for lane in 0..lanes {
        pull = entries[lane] * freedoms[lane]
        ups[lane] += if pull > 0.0 { pull * pull } else { 0.0 }
        downs[lane] += if pull < 0.0 { pull * pull } else { 0.0 }
      }
    }

    score = distances * distances / (total(ups) * total(downs))
    if hardest is none or score > best_score { (hardest, best_score) = (row.variable, score) }
  }

  hardest
}

// If this is true, there are fractions that meet the ledger exactly. Rounding may hide them.
pub fn finds_fractions(ledger: Ledger) -> Bool {
  var relaxation = Relaxation(ledger.jump_count)
  if relaxation.solve(ledger) is not :met { return false }

  // By Cramer's rule, the determinant is a common denominator.
  denominator = relaxation.determinant.round().to_int(1, max_denominator) else return false
  numerators = relaxation.counts().map(count => {
    (count * F64(denominator)).round().to_int_clamped(0, 64 * max_denominator)
  })

  ledger.is_met_by(numerators, denominator)
}
