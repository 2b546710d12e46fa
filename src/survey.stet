// Tries each hole of a board in turn, and keeps a mark for each answer.
import ./board { Board, Hole, Jump, Puzzle, leads, only }
import ./choice { has_all_but, has_only, with_empty, with_last }
import ./memory { Budget }
import ./obstacle { Obstacle, is_impossible }
import ./search
import ./solver { Verdict }
import ./symmetry { are_alike }

// These are in the legend's order.
pub table Mark | symbol: Str | words: Str {
  solved       | "o"         | "solved"
  counting     | "c"         | "impossible, by counting pegs"
  no_jump      | "j"         | "impossible, with no first or last jump"
  parity       | "."         | "impossible, by a parity class"
  pagoda       | "p"         | "impossible, by a pagoda function"
  searched     | "s"         | "impossible, by a complete search"
  undecided    | "?"         | "undecided, out of memory"
}

pub table mark_of(verdict: Verdict) -> Mark {
  :solved(_)                                     => :solved
  :blocked(:too_few_pegs) or :blocked(:piece(_)) => :counting
  :blocked(:no_first_jump) or :blocked(:no_last_jump) => :no_jump
  :blocked(:parity(_))                           => :parity
  :blocked(:pagoda(_))                           => :pagoda
  :no_tally or :exhausted(_)                     => :searched
  :undecided(_)                                  => :undecided
}

// What one map answers.
pub type Question =
  | which_empty
  | which_last
  | which_last_with(empty: Hole, alike: List<Hole>)  // the holes in `alike` share this map

// What comes of letting the last peg end anywhere. If no hole is solved, each has a mark.
pub type Ending = found(last: Hole, jumps: List<Jump>) | not_found(marks: List<Mark>)

// Asks where the last peg can end for each empty hole, but only for the lowest of those that are
// alike.
pub fn all_questions(board: Board) -> List<Question> {
  claim leave_nothing_out(board, result)

  symmetries = symmetry.find(Puzzle { board, start: 0, finish: 0 })
  var questions = List<Question>(), covered = Set<Hole>()
  for empty in 0..board.size() {
    invariant every question in questions { question.is_shared_fairly(board) }
    invariant every hole in 0..board.size() {
      if hole < empty or covered.has(hole) {
        any question in questions { question.names(hole) }
      }
    }

    if covered.has(empty) { continue }
    var alike = List<Hole>()
    for other in empty + 1..board.size() {
      if symmetries.any(images => images[empty] == other) { alike.push(other) }
    }

    covered.extend(alike)
    questions.push(:which_last_with(empty, alike))
  }

  questions
}

// Returns the puzzle whose mark goes in this hole.
pub fn Question.puzzle_at(self, puzzle: Puzzle, hole: Hole) -> Puzzle {
  claim result.board == puzzle.board and match self {
    :which_empty => has_all_but(puzzle.board, result.start, hole) and result.finish == puzzle.finish
    :which_last => result.start == puzzle.start and has_only(result.finish, hole)
    :which_last_with(empty, _) =>
      has_all_but(puzzle.board, result.start, empty) and has_only(result.finish, hole)
  }

  match self {
    :which_empty => with_empty(puzzle, hole)
    :which_last => with_last(puzzle, hole)
    :which_last_with(empty, _) => with_last(with_empty(puzzle, empty), hole)
  }
}

// The puzzles are decided one at a time, so that each has all of the memory. Even those that mirror
// each other are, since the full search can run out of memory on just one.
pub fn Question.marks(self, puzzle: Puzzle, budget: Budget) -> List<Mark> {
  claim result.size == puzzle.board.size()
    and every hole, mark in result { mark == mark_for(@puzzle_at(puzzle, hole), budget) }

  List.filled_by(puzzle.board.size(), hole => mark_for(@puzzle_at(puzzle, hole), budget))
}

// Tries the holes in rising order, and stops at the first where the last peg is shown to end. An
// undecided hole doesn't stop it. The marks are kept so that no puzzle has to be decided twice.
pub fn find_ending(puzzle: Puzzle, budget: Budget) -> Ending {
  // The jumps are that hole's own, and no lower hole is solved. The marks are the survey's.
  claim if result is :found(last, jumps) {
    last < puzzle.board.size()
      and verdict_for(with_last(puzzle, last), budget) == :solved(jumps)
      and every lower in 0..last {
        verdict_for(with_last(puzzle, lower), budget) is not :solved(_)
      }
  }

  claim if result is :not_found(marks) { not marks.has(:solved) }
  claim if Question.which_last.marks(puzzle, budget) returns surveyed {
    if result is :not_found(marks) { marks == surveyed }
  }

  // The jumps can be played. If there are none, and no hole is undecided, no game leaves one peg.
  claim if result is :found(last, jumps) { leads(puzzle.board, puzzle.start, jumps, only(last)) }
  claim if result is :not_found(marks) { marks.has(:undecided) or never_leaves_one_peg(puzzle) }

  // It does no more work than the survey, and stops at the hole that it finds.
  claim solver.decide.calls.size
    == if result is :found(last, _) { last + 1 } else { puzzle.board.size() }

  var marks = List<Mark>()
  for last in 0..puzzle.board.size() {
    invariant marks.size == last and every hole, mark in marks {
      mark == mark_for(with_last(puzzle, hole), budget) and mark is not :solved
    }

    verdict = verdict_for(with_last(puzzle, last), budget)
    if verdict is :solved(jumps) { return :found(last, jumps) }
    marks.push(mark_of(verdict))
  }

  :not_found(marks)
}

fn mark_for(puzzle: Puzzle, budget: Budget) -> Mark {
  claim result == mark_of(verdict_for(puzzle, budget))

  // What the legend says of it is true.
  claim result.is_true_of(puzzle)
  claim (result is :undecided) == search.run returned :out_of_memory

  mark_of(verdict_for(puzzle, budget))
}

fn verdict_for(puzzle: Puzzle, budget: Budget) -> Verdict {
  // It's the solver's own verdict, with the whole budget.
  claim before solver.decide(decided, allowed) { decided == puzzle and allowed == budget }
  claim before search.run(_, allowed) { allowed == budget.search }
  claim any solver.decide returned verdict { result == verdict }

  solver.decide(puzzle, budget, unchanged => unchanged)
}

// Whether every hole has a map, or is listed on the map of one that it really is alike to.
pub spec fn leave_nothing_out(board: Board, questions: [Question]) -> Bool {
  (every question in questions { question.is_shared_fairly(board) })
    and every hole in 0..board.size() {
      any question in questions { question.names(hole) }
    }
}

pub spec fn never_leaves_one_peg(puzzle: Puzzle) -> Bool {
  every last in 0..puzzle.board.size() { is_impossible(Puzzle { ..puzzle, finish: only(last) }) }
}

spec fn Question.names(self, hole: Int) -> Bool {
  self is :which_last_with(empty, alike) and (hole == empty or any other in alike { other == hole })
}

spec fn Question.is_shared_fairly(self, board: Board) -> Bool {
  self is :which_last_with(empty, alike)
    and empty < board.size()
    and every other in alike { empty < other and are_alike(board, empty, other) }
}

spec fn Mark.is_true_of(self, puzzle: Puzzle) -> Bool {
  (self is :solved | :undecided or is_impossible(puzzle)) and match self {
    :solved => any jumps: List<Jump> { leads(puzzle.board, puzzle.start, jumps, puzzle.finish) }
    :counting => any found: Obstacle {
      found is :too_few_pegs | :piece(_) and found.is_true_of(puzzle)
    }
    :no_jump =>
      Obstacle.no_first_jump.is_true_of(puzzle) or Obstacle.no_last_jump.is_true_of(puzzle)
    :parity => any found: Obstacle { found is :parity(_) and found.is_true_of(puzzle) }
    :pagoda => any found: Obstacle { found is :pagoda(_) and found.is_true_of(puzzle) }
    :searched | :undecided => true
  }
}
