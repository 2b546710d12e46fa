// A ledger says what's known about how many times each jump is made in a solution, whatever their
// order. Other modules propose that it can't be met, and this one decides, in whole numbers.
import ./board { Board, Holes, has }

pub data Range { low: Int, high: Int }

// `jump` is an index into the board's jumps.
pub data Term { jump: Size, factor: Int }

// `ranges` has one for each jump's count, and then one for each of the sums.
pub type Ledger {
  pub readonly jump_count: Size,
  pub readonly sums: List<List<Term>>,
  pub readonly ranges: List<Range>,
}

// Each hole loses as many pegs as the jumps take from it, less those that they put in it.
pub fn Ledger.between(board: Board, start: Holes, finish: Holes) -> Ledger {
  var sums = List.filled(board.size(), List<Term>())
  for index, jump in board.jumps {
    sums[jump.from].push(Term { jump: index, factor: 1 })
    sums[jump.over].push(Term { jump: index, factor: 1 })
    sums[jump.to].push(Term { jump: index, factor: -1 })
  }

  length = max(start.count_ones() - finish.count_ones(), 0)
  var ranges = List.filled(board.jumps.size, Range { low: 0, high: length })
  for hole in 0..board.size() {
    loss = Int(has(start, hole)) - Int(has(finish, hole))
    ranges.push(Range { low: loss, high: loss })
  }

  Ledger { jump_count: board.jumps.size, sums, ranges }
}

pub fn Ledger.add_sum(edit self, take terms: List<Term>, range: Range) {
  @sums.push(terms)
  @ranges.push(range)
}

pub fn Ledger.set_range(edit self, jump: Size, range: Range) {
  require jump < @jump_count

  @ranges[jump] = range
}

// Whether the counts meet the ledger, once they've been divided by the denominator.
pub fn Ledger.is_met_by(self, counts: [Int], denominator: Int) -> Bool {
  require counts.size == @jump_count, denominator > 0

  totals = @sums.map(terms => terms.sum(term => term.factor * counts[term.jump]))
  for index, range in @ranges {
    value = if index < counts.size { counts[index] } else { totals[index - counts.size] }
    if not range.low * denominator <= value <= range.high * denominator { return false }
  }

  true
}

// Takes a weight for each sum. Their weighted total can also be added up jump by jump, and if the
// two ways can't agree, no counts meet the ledger. Weights on the holes alone are a pagoda
// function.
pub fn Ledger.is_refuted_by(self, weights: [Int]) -> Bool {
  require weights.size == @sums.size

  var by_jump = List.filled(@jump_count, 0)
  for index, terms in @sums {
    for term in terms { by_jump[term.jump] += weights[index] * term.factor }
  }

  of_jumps = weighted_total(by_jump, @ranges[..@jump_count])
  of_sums = weighted_total(weights, @ranges[@jump_count..])
  of_jumps.high < of_sums.low or of_sums.high < of_jumps.low
}

fn weighted_total(weights: [Int], ranges: [Range]) -> Range {
  var low = 0, high = 0
  for index, weight in weights {
    (one, other) = (weight * ranges[index].low, weight * ranges[index].high)
    low += min(one, other)
    high += max(one, other)
  }

  Range { low, high }
}
