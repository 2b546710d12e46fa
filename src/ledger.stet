// A ledger says what's known about how many times each jump is made in a solution, whatever their
// order. Other modules propose that it can't be met, and this one decides, in whole numbers.
part proofs/ledger

import ./board { Board, Holes, Jump, has, jump_changes_three_holes }
import ./game { is_game, is_made, joins, length_is_known }

pub data Range { low: Int, high: Int }

// `jump` is an index into the board's jumps.
pub data Term { jump: Size, factor: Int }

// `ranges` has one for each jump's count, and then one for each of the sums.
pub type Ledger {
  pub readonly jump_count: Size,
  pub readonly sums: List<List<Term>>,
  pub readonly ranges: List<Range>,
}
  claim @ranges.size == @jump_count + @sums.size

// Each hole loses as many pegs as the jumps take from it, less those that they put in it.
pub fn Ledger.between(board: Board, start: Holes, finish: Holes) -> Ledger {
  claim result.jump_count == board.jumps.size
  claim every path: List<Holes> {
    if joins(board, path, start, finish) { result.allows(counts_in(board, path)) }
  }

  sums = sums_by_hole(board)
  length = max(start.count_ones() - finish.count_ones(), 0)
  var ranges = List.filled(board.jumps.size, Range { low: 0, high: length })
  for hole in 0..board.size() {
    invariant ranges.size == board.jumps.size + hole
    invariant every index in 0..board.jumps.size { ranges[index] == Range { low: 0, high: length } }
    invariant every done in 0..hole {
      ranges[board.jumps.size + done].has(Int(has(start, done)) - Int(has(finish, done)))
    }

    loss = Int(has(start, hole)) - Int(has(finish, hole))
    ranges.push(Range { low: loss, high: loss })
  }

  ledger = Ledger { jump_count: board.jumps.size, sums, ranges }
  prove every path: List<Holes> {
    if joins(board, path, start, finish) { ledger.allows(counts_in(board, path)) }
  } by {
    length_is_known(board, path)
    prove every hole in 0..board.size() {
      total(ledger.sums[hole], counts_in(board, path))
        == Int(has(start, hole)) - Int(has(finish, hole))
    } by {
      losses_add_up(board, ledger.sums[hole], hole, path)
    }
  }

  ledger
}

fn sums_by_hole(board: Board) -> List<List<Term>> {
  claim result.size == board.size()
  claim every hole in 0..board.size() { counts_losses(board, result[hole], hole) }

  var sums = List.filled(board.size(), List<Term>())
  for index, jump in board.jumps {
    invariant every hole in 0..board.size() {
      every other in 0..board.jumps.size {
        factor_of(sums[hole], other)
          == if other < index { loss_by(board.jumps[other], hole) } else { 0 }
      }
    }

    sums[jump.from].push(Term { jump: index, factor: 1 })
    sums[jump.over].push(Term { jump: index, factor: 1 })
    sums[jump.to].push(Term { jump: index, factor: -1 })
  }

  sums
}

pub fn Ledger.add_sum(edit self, take terms: List<Term>, range: Range) {
  claim @jump_ranges() == (old self).jump_ranges()
  claim every counts: List<Int> {
    if (old self).sums_allow(counts) and range.has(total(terms, counts)) { @sums_allow(counts) }
  }

  @sums.push(terms)
  @ranges.push(range)
}

pub fn Ledger.set_range(edit self, jump: Size, range: Range) {
  require jump < @jump_count
  claim @jump_ranges() == (old self).jump_ranges().with_item_at(jump, range)
  claim every counts: List<Int> {
    if (old self).sums_allow(counts) { @sums_allow(counts) }
  }

  @ranges[jump] = range
}

// Whether the counts meet the ledger, once they've been divided by the denominator.
pub fn Ledger.is_met_by(self, counts: [Int], denominator: Int) -> Bool {
  require counts.size == @jump_count, denominator > 0

  totals = @sums.map(terms => terms.sum(term => term.factor * counts[term.jump]))
  for index, range in @ranges {
    value = if index < counts.size { counts[index] } else { totals[index - counts.size] }
    if not range.low * denominator <= value <= range.high * denominator { return false }
  }

  true
}

// Takes a weight for each sum. Their weighted total can also be added up jump by jump, and if the
// two ways can't agree, no counts meet the ledger. Weights on the holes alone are a pagoda
// function.
pub fn Ledger.is_refuted_by(self, weights: [Int]) -> Bool {
  require weights.size == @sums.size
  claim every counts: List<Int> {
    if result { not @allows(counts) }
  }

  of_jumps = weighted_total(@weights_by_jump(weights), @ranges[..@jump_count])
  of_sums = weighted_total(weights, @ranges[@jump_count..])
  prove every counts: List<Int> {
    if @allows(counts) { are_within(totals(@sums, counts), @ranges[@jump_count..]) }
  }

  of_jumps.high < of_sums.low or of_sums.high < of_jumps.low
}

fn Ledger.weights_by_jump(self, weights: [Int]) -> List<Int> {
  require weights.size == @sums.size
  claim result.size == @jump_count
  claim every counts: List<Int> {
    if counts.size == @jump_count { dot(result, counts) == dot(weights, totals(@sums, counts)) }
  }

  var by_jump = List.filled(@jump_count, 0)
  for index, terms in @sums { add_terms(edit by_jump, terms, weights[index]) }

  by_jump
}

inline fn add_terms(edit by_jump: [Int], terms: [Term], weight: Int) {
  claim every counts: List<Int> {
    dot(by_jump, counts) == dot(old by_jump, counts) + weight * total(terms, counts)
  }

  for term in terms {
    spec before = by_jump
    by_jump[term.jump] += weight * term.factor
    prove every counts: List<Int> {
      dot(by_jump, counts) == dot(before, counts) + weight * (term.factor * item(counts, term.jump))
    } by {
      dot_after_change(before, counts, term.jump, weight * term.factor)
    }
  }
}

fn weighted_total(weights: [Int], ranges: [Range]) -> Range {
  claim every values: List<Int> {
    if are_within(values, ranges) { result.has(dot(weights, values)) }
  }

  var low = 0, high = 0
  for index, weight in weights {
    (one, other) = (weight * ranges[index].low, weight * ranges[index].high)
    low += min(one, other)
    high += max(one, other)
  }

  Range { low, high }
}

pub spec fn Range.has(self, value: Int) -> Bool { @low <= value <= @high }

pub spec fn are_within(values: [Int], ranges: [Range]) -> Bool {
  values.size == ranges.size and every index in 0..values.size { ranges[index].has(values[index]) }
}

// What a sum comes to, if each jump is made this many times.
pub spec fn total(terms: [Term], counts: [Int]) -> Int {
  terms.sum(term => term.factor * item(counts, term.jump))
}

pub spec fn item(numbers: [Int], index: Int) -> Int {
  if 0 <= index < numbers.size { numbers[index] } else { 0 }
}

// Whether each jump's count is in its range, and so is each sum.
pub spec fn Ledger.allows(self, counts: [Int]) -> Bool {
  are_within(counts, @jump_ranges()) and @sums_allow(counts)
}

pub spec fn Ledger.jump_ranges(self) -> [Range] { @ranges[..@jump_count] }

pub spec fn Ledger.sums_allow(self, counts: [Int]) -> Bool {
  every index in 0..@sums.size {
    @ranges[@jump_count + index].has(total(@sums[index], counts))
  }
}

// How much a sum rises each time that a jump is made.
pub spec fn factor_of(terms: [Term], jump: Int) -> Int {
  terms.sum(term => if term.jump == jump { term.factor } else { 0 })
}

// How many times a game makes each of the board's jumps.
pub spec fn counts_in(board: Board, path: [Holes]) -> [Int] {
  claim result.size == board.jumps.size
  claim every count in result { 0 <= count < max(path.size, 1) }

  if path.size <= 1 { return board.jumps.map(_ => 0) }
  later = counts_in(board, path[1..])
  first = board.jumps.find_where(jump => is_made(jump, path[0], path[1])) else return later
  later.with_item_at(first, later[first] + 1)
}
