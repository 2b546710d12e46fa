// A tally says how many times each jump is made, in any order. Every solution has one, and there
// are far fewer tallies than positions, so a search through them can rule out in a millisecond what
// would take hundreds of millions of positions.
//
// It's a branch and bound. Where the relaxation makes a jump two and a half times, one case has at
// least three and the other at most two. A case is only dropped once its ledger has been refuted.
import ./board { Board, Jump, Puzzle, max_holes }
import ./exits { Rule }
import ./ledger { Ledger, Range }
import ./opening { Middle }
import ./relaxation { Relaxation }

// More would make the tableau larger, for little gain.
const rules_at_once = 4
const least_breach = 0.005

// `base` has no exit rules, which only hold for one middle. Each middle starts from a copy of it.
pub type Census {
  pub readonly positions: Int,
  waiting: Deque<Middle>,
  base: Relaxation,
  inquiry: Inquiry? = none,
  attempts: Int = 0,
}

pub type Finding =
  | no_tally               // so the puzzle is impossible
  | promising(List<Jump>)  // the jumps of a tally, which may or may not have a playable order
  | nothing_yet

// The search of one middle. The ledger has the current case, and `rules` has those that haven't
// been added to it yet.
type Inquiry {
  middle: Middle,
  rules: List<Rule>,
  ledger: Ledger,
  relaxation: Relaxation,
  splits: List<Split> = [],
}

// A jump's range before it was split, and the part that's still to be tried.
type Split { jump: Size, whole: Range, untried: Range? }

type Progress = refuted | found(List<Jump>) | stuck | going_on

pub fn Census.new(puzzle: Puzzle) -> Census {
  openings = opening.find(puzzle)
  var waiting = Deque<Middle>()
  for middle in take openings.middles { waiting.push_back(middle) }
  Census { positions: openings.positions, waiting, base: Relaxation(puzzle.board.jumps.size) }
}

// Goes on until it has found something, or used up `credit`, in the relaxation's units of work.
pub fn Census.advance(edit self, board: Board, edit credit: Int) -> Finding {
  while credit > 0 {
    var inquiry = @inquiry.take()
      else @begin(board, @waiting.pop_front() else return :no_tally, edit credit)
      else continue
    before = inquiry.relaxation.work
    progress = inquiry.step(board)
    credit -= inquiry.relaxation.work - before
    match progress {
      :going_on => @inquiry = inquiry
      :refuted => {}

      // A middle that wasn't refuted gets another turn later, with other biases.
      :stuck => @waiting.push_back(inquiry.middle)
      :found(jumps) => {
        @waiting.push_back(inquiry.middle)
        return :promising(jumps)
      }
    }
  }

  :nothing_yet
}

// Returns none if a pagoda function refutes the middle as it stands.
fn Census.begin(edit self, board: Board, take middle: Middle, edit credit: Int) -> Inquiry? {
  ledger = Ledger.between(board, middle.start, middle.finish)
  @base.draw_biases(@attempts)
  @attempts += 1
  before = @base.work
  proposal = @base.solve(ledger)
  credit -= @base.work - before
  if proposal is :refuted(weights) and ledger.is_refuted_by(weights) { return none }
  rules = exits.rules(board, middle.start, middle.finish)
  Inquiry { middle, rules, ledger, relaxation: @base }
}

fn Inquiry.step(edit self, board: Board) -> Progress {
  match @relaxation.solve(@ledger) {
    :refuted(weights) => if @ledger.is_refuted_by(weights) { @next_case() } else { :stuck }
    :met => @narrow(board)
    :stuck => :stuck
  }
}

fn Inquiry.next_case(edit self) -> Progress {
  while @splits.pop() is some(split) {
    @ledger.set_range(split.jump, split.untried else split.whole)
    if split.untried is not none {
      @splits.push(Split { ..split, untried: none })
      return :going_on
    }
  }

  :refuted
}

// Rules out the relaxation's counts, by exit rules or by a split, unless they're a tally.
fn Inquiry.narrow(edit self, board: Board) -> Progress {
  counts = @relaxation.counts()
  if @add_broken_rules(counts) { return :going_on }
  if @relaxation.hardest_fraction() is some(jump) { return @split(jump, counts[jump]) }
  var jumps = copy @middle.outer_jumps
  for index, jump in board.jumps {
    if counts[index] > 0.5 { jumps.push(jump) }
  }

  :found(jumps)
}

// Returns whether there were any. A rule holds in every case, so it's never taken out again.
fn Inquiry.add_broken_rules(edit self, counts: [F64]) -> Bool {
  var breaches = @rules.map(rule => rule.breach(counts))
  for added in 0..rules_at_once {
    worst = breaches.find_max_by(breach => breach) else return added > 0
    if breaches.swap_remove(worst) < least_breach { return added > 0 }
    Rule { terms, least } = @rules.swap_remove(worst)
    @ledger.add_sum(terms, Range { low: least, high: max_holes })
  }

  true
}

// The two parts cover the jump's range, wherever the count is.
fn Inquiry.split(edit self, jump: Size, count: F64) -> Progress {
  whole = @ledger.ranges[jump]
  if whole.low == whole.high { return :stuck }
  below = count.to_int_clamped(whole.low, whole.high - 1)
  @splits.push(Split { jump, whole, untried: Range { low: whole.low, high: below } })
  @ledger.set_range(jump, Range { low: below + 1, high: whole.high })
  :going_on
}
