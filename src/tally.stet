// A tally says how many times each jump is made, in any order. Every solution has one, and there
// are far fewer tallies than positions, so a search through them can rule out in a millisecond what
// would take hundreds of millions of positions.
//
// It's a branch and bound. Where the relaxation makes a jump two and a half times, one case has at
// least three and the other at most two. A case is only dropped once its ledger has been refuted.
import ./board { Board, Holes, Jump, Puzzle, max_holes }
import ./exits { Rule }
import ./game { can_reach, joins, length_is_known }
import ./ledger { Ledger, Range, are_within, counts_in }
import ./opening { Middle }
import ./relaxation { Relaxation }

// More would make the tableau larger, for little gain.
const rules_at_once = 4
const least_breach = 0.005

// `base` has no exit rules, which only hold for one middle. Each middle starts from a copy of it.
pub type Census {
  waiting: Deque<Middle>,
  base: Relaxation,
  inquiry: Inquiry? = none,
  attempts: Int = 0,
}

pub type Finding =
  | no_tally               // so the puzzle is impossible
  | promising(List<Jump>)  // the jumps of a tally, which may or may not have a playable order
  | nothing_yet

// The search of one middle. The ledger has the current case, and `rules` has those that haven't
// been added to it yet.
type Inquiry {
  middle: Middle,
  rules: List<Rule>,
  ledger: Ledger,
  relaxation: Relaxation,
  splits: List<Split> = [],
}

// A jump's range before it was split, and the part that's still to be tried.
type Split { jump: Size, whole: Range, untried: Range? }

type Progress = refuted | found(List<Jump>) | stuck | going_on

pub fn Census.new(puzzle: Puzzle) -> Census {
  claim if can_reach(puzzle.board, puzzle.start, puzzle.finish) {
    result.has_a_solution(puzzle.board)
  }

  middles = opening.find(puzzle)
  var waiting = Deque<Middle>()
  spec all = middles
  for done, middle in take middles {
    invariant waiting.items() == all[..done]

    waiting.push_back(middle)
  }

  Census { waiting, base: Relaxation(puzzle.board.jumps.size) }
}

// Goes on until it has found something, or used up `credit`, in the relaxation's units of work.
pub fn Census.advance(edit self, board: Board, edit credit: Int) -> Finding {
  // Whether it's stuck, out of credit or anything else, it never loses the last solution.
  claim if (old self).has_a_solution(board) { @has_a_solution(board) and result is not :no_tally }

  while credit > 0 {
    invariant if (old self).has_a_solution(board) { @has_a_solution(board) }

    var inquiry = @inquiry.take()
      else @begin(board, @waiting.pop_front() else return :no_tally, edit credit)
      else continue
    before = inquiry.relaxation.work
    progress = inquiry.step(board)
    credit -= inquiry.relaxation.work - before
    match progress {
      :going_on => @inquiry = inquiry
      :refuted => {}

      // A middle that wasn't refuted gets another turn later, with other biases.
      :stuck => @waiting.push_back(inquiry.middle)
      :found(jumps) => {
        @waiting.push_back(inquiry.middle)
        return :promising(jumps)
      }
    }
  }

  :nothing_yet
}

// Returns none if a pagoda function refutes the middle as it stands.
fn Census.begin(edit self, board: Board, take middle: Middle, edit credit: Int) -> Inquiry? {
  claim if middle.is_solvable(board) { result is some(inquiry) and inquiry.has_a_solution(board) }
  claim identical(@waiting, old @waiting) and identical(@inquiry, old @inquiry)

  ledger = Ledger.between(board, middle.start, middle.finish)
  prove every path: List<Holes> {
    if joins(board, path, middle.start, middle.finish) {
      path.size <= max_holes + 1 and ledger.allows(counts_in(board, path))
    }
  } by {
    length_is_known(board, path)
  }

  @base.draw_biases(@attempts)
  @attempts += 1
  before = @base.work
  proposal = @base.solve(ledger)
  credit -= @base.work - before
  if proposal is :refuted(weights) and ledger.is_refuted_by(weights) { return none }
  rules = exits.rules(board, middle.start, middle.finish)
  Inquiry { middle, rules, ledger, relaxation: @base }
}

fn Inquiry.step(edit self, board: Board) -> Progress {
  claim @middle == old @middle
  claim every counts: List<Int> {
    if (old self).allows(counts) { @allows(counts) and result is not :refuted }
  }

  match @relaxation.solve(@ledger) {
    :refuted(weights) => if @ledger.is_refuted_by(weights) { @next_case() } else { :stuck }
    :met => @narrow(board)
    :stuck => :stuck
  }
}

fn Inquiry.next_case(edit self) -> Progress {
  claim @middle == old @middle
  claim every counts: List<Int> {
    if (old self).allows_later(counts) { @allows(counts) and result is not :refuted }
  }

  while @splits.pop() is some(split) {
    invariant every counts: List<Int> {
      if (old self).allows_later(counts) { @allows_later(counts) }
    }

    @ledger.set_range(split.jump, split.untried else split.whole)
    if split.untried is not none {
      @splits.push(Split { ..split, untried: none })
      return :going_on
    }
  }

  :refuted
}

// Rules out the relaxation's counts, by exit rules or by a split, unless they're a tally.
fn Inquiry.narrow(edit self, board: Board) -> Progress {
  counts = @relaxation.counts()
  if @add_broken_rules(counts) { return :going_on }
  if @relaxation.hardest_fraction() is some(jump) { return @split(jump, counts[jump]) }
  var jumps = copy @middle.outer_jumps
  for index, jump in board.jumps {
    if counts[index] > 0.5 { jumps.push(jump) }
  }

  :found(jumps)
}

// Returns whether there were any. A rule holds in every case, so it's never taken out again.
fn Inquiry.add_broken_rules(edit self, counts: [F64]) -> Bool {
  claim @middle == old @middle
  claim every tally: List<Int> {
    if (old self).allows(tally) { @allows(tally) }
  }

  var breaches = @rules.map(rule => rule.breach(counts))
  for added in 0..rules_at_once {
    worst = breaches.find_max_by(breach => breach) else return added > 0
    if breaches.swap_remove(worst) < least_breach { return added > 0 }
    Rule { terms, least } = @rules.swap_remove(worst)
    @ledger.add_sum(terms, Range { low: least, high: max_holes })
  }

  true
}

// The two parts cover the jump's range, wherever the count is.
fn Inquiry.split(edit self, jump: Size, count: F64) -> Progress {
  claim @middle == old @middle and result is not :refuted
  claim every counts: List<Int> {
    if (old self).allows(counts) { @allows(counts) }
  }

  whole = @ledger.ranges[jump]
  if whole.low == whole.high { return :stuck }
  below = count.to_int_clamped(whole.low, whole.high - 1)
  @splits.push(Split { jump, whole, untried: Range { low: whole.low, high: below } })
  @ledger.set_range(jump, Range { low: below + 1, high: whole.high })
  :going_on
}

// Whether a middle that can be solved is still waiting, or is being searched and has a tally left.
pub spec fn Census.has_a_solution(self, board: Board) -> Bool {
  (any middle in @waiting.items() { middle.is_solvable(board) })
    or (@inquiry is some(inquiry) and inquiry.has_a_solution(board))
}

spec fn Inquiry.has_a_solution(self, board: Board) -> Bool {
  @middle.is_solvable(board) and any counts: List<Int> { @allows(counts) }
}

// Whether the counts are in the current case, or in one that's still to be tried.
spec fn Inquiry.allows(self, counts: [Int]) -> Bool {
  (@keeps_rules(counts) and are_within(counts, @ledger.jump_ranges())) or @allows_later(counts)
}

spec fn Inquiry.allows_later(self, counts: [Int]) -> Bool {
  @keeps_rules(counts) and is_untried(counts, @ledger.jump_ranges(), @splits)
}

spec fn Inquiry.keeps_rules(self, counts: [Int]) -> Bool {
  @ledger.sums_allow(counts) and every rule in @rules { rule.allows(counts) }
}

// Undoes the splits from the last to the first, and looks for the counts in each untried part.
spec fn is_untried(counts: [Int], ranges: [Range], splits: [Split]) -> Bool {
  split = splits.last() else return false
  if split.jump >= ranges.size { return false }
  (split.untried is some(part) and are_within(counts, ranges.with_item_at(split.jump, part)))
    or is_untried(counts, ranges.with_item_at(split.jump, split.whole), splits[..splits.size - 1])
}
