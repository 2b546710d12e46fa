// Tries each hole of a board in turn, and keeps a mark for each answer.
import ./board { Board, Hole, Puzzle }
import ./choice { with_empty, with_last }
import ./memory { Megabytes }
import ./solver { Verdict }
import ./symmetry

// These are in the legend's order.
pub table Mark | symbol: Str | words: Str {
  solved       | "o"         | "solved"
  too_few_pegs | "c"         | "impossible, by counting pegs"
  no_jump      | "j"         | "impossible, with no first or last jump"
  parity       | "."         | "impossible, by a parity class"
  pagoda       | "p"         | "impossible, by a pagoda function"
  searched     | "s"         | "impossible, by a complete search"
  undecided    | "?"         | "undecided, out of memory"
}

pub table mark_of(verdict: Verdict) -> Mark {
  :solved(_)                 => :solved
  :blocked(:too_few_pegs)    => :too_few_pegs
  :blocked(:no_first_jump) or :blocked(:no_last_jump) => :no_jump
  :blocked(:parity(_))       => :parity
  :blocked(:pagoda(_))       => :pagoda
  :no_tally or :exhausted(_) => :searched
  :undecided                 => :undecided
}

// What one map answers.
pub type Question =
  | which_empty
  | which_last
  | which_last_with(empty: Hole, alike: List<Hole>)  // the holes in `alike` share this map

// What each puzzle may keep, in the shortcut and in the full search.
pub data Budget { shortcut: Megabytes, search: Megabytes }

// Asks where the last peg can end for each empty hole, but only for the lowest of those that are
// alike.
pub fn all_questions(board: Board) -> List<Question> {
  symmetries = symmetry.find(Puzzle { board, start: 0, finish: 0 })
  var questions = List<Question>(), covered = Set<Hole>()
  for empty in 0..board.size() {
    if covered.has(empty) { continue }
    var alike = List<Hole>()
    for other in empty + 1..board.size() {
      if symmetries.any(images => images[empty] == other) { alike.push(other) }
    }

    covered.extend(alike)
    questions.push(:which_last_with(empty, alike))
  }

  questions
}

// Returns the puzzle whose mark goes in this hole.
pub fn Question.puzzle_at(self, puzzle: Puzzle, hole: Hole) -> Puzzle {
  match self {
    :which_empty => with_empty(puzzle, hole)
    :which_last => with_last(puzzle, hole)
    :which_last_with(empty, _) => with_last(with_empty(puzzle, empty), hole)
  }
}

// The puzzles are decided one at a time, so that each has all of the memory. Even those that mirror
// each other are, since a search can give them different reasons, or run out of memory on just one.
pub fn Question.marks(self, puzzle: Puzzle, budget: Budget) -> List<Mark> {
  List.filled_by(puzzle.board.size(), hole => mark_for(@puzzle_at(puzzle, hole), budget))
}

fn mark_for(puzzle: Puzzle, budget: Budget) -> Mark {
  mark_of(solver.decide(puzzle, budget.shortcut << 20, () => budget.search << 20))
}
