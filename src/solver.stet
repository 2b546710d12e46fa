// Decides a puzzle. Whatever finds a solution or a proof, it's checked here before it's given out.
import ./board { Jump, Puzzle, leads }
import ./memory { Budget }
import ./obstacle { Obstacle, is_impossible }
import ./pagoda
import ./parity
import ./piece
import ./search
import ./shortcut
import ./tally { Census }

pub type Verdict =
  | solved(List<Jump>)
  | blocked(Obstacle)
  | no_tally                   // impossible, but only the census of tallies shows it
  | exhausted(positions: Int)  // impossible, but only the full search shows it
  | undecided(Budget)          // the full search ran out of this memory

// If it comes to the full search, `before_search` gets a last chance to lower the budget.
pub fn decide(puzzle: Puzzle, budget: Budget, before_search: fn(Budget) -> Budget) -> Verdict {
  claim if result is :solved(jumps) { leads(puzzle.board, puzzle.start, jumps, puzzle.finish) }

  // A puzzle that can be solved is never called impossible, however little memory there is.
  claim if result is :blocked(_) | :no_tally | :exhausted(_) { is_impossible(puzzle) }

  // The reason that's given is true, and not just the verdict.
  claim if result is :blocked(found) { found.is_true_of(puzzle) }
  claim if result is :no_tally { Census.advance returned :no_tally }
  claim if result is :exhausted(positions) { search.run returned :exhausted(positions) }

  // If the census rules a puzzle out, the verdict says so, but a short proof comes first.
  claim if Census.advance returned :no_tally { result is :no_tally | :blocked(_) }
  claim if result is :no_tally | :exhausted(_) {
    parity.find(puzzle) is none and pagoda.find(puzzle.board, puzzle.start, puzzle.finish) is none
  }

  // A piece comes after the other short proofs, and before any search's answer.
  claim if result is :blocked(:piece(_)) {
    find_simple_obstacle(puzzle) is none
      and pagoda.find(puzzle.board, puzzle.start, puzzle.finish) is none
  }

  claim if result is :no_tally | :exhausted(_) | :undecided(_) {
    piece.find_emptied(puzzle) is none
  }

  // It isn't left to the full search if a census rules it out some other way round.
  claim if result is :exhausted(_) | :undecided(_) {
    not shortcut.rules_out_some_way_round(puzzle, budget.shortcut)
  }

  // The puzzle is undecided exactly if the full search ran out of memory.
  claim (result is :undecided(_)) == search.run returned :out_of_memory

  if find_simple_obstacle(puzzle) is some(found) { return blocked(puzzle, found) }

  // A puzzle that's been solved has no pagoda function against it, and those are slow to look for.
  // One with an emptied piece can't be solved, but a pagoda function is still printed first.
  emptied = piece.find_emptied(puzzle)
  early = if emptied is none { shortcut.run(puzzle, budget.shortcut) } else { none }
  if early is some(:solved(jumps)) { return solved(puzzle, jumps) }
  if pagoda.find(puzzle.board, puzzle.start, puzzle.finish) is some(weights) {
    return blocked(puzzle, :pagoda(weights))
  }

  if emptied is some(holes) { return blocked(puzzle, :piece(holes)) }
  if early is some(:no_tally) or shortcut.rules_out_some_way_round(puzzle, budget.shortcut) {
    return :no_tally
  }

  granted = before_search(budget)
  match search.run(puzzle, granted.search) {
    :solved(jumps) => solved(puzzle, jumps)
    :exhausted(positions) => :exhausted(positions)
    :out_of_memory => :undecided(granted)
  }
}

inline fn solved(puzzle: Puzzle, take jumps: List<Jump>) -> Verdict {
  if not puzzle.is_solved_by(jumps) { panic("a solution failed its replay") }
  :solved(jumps)
}

inline fn blocked(puzzle: Puzzle, take found: Obstacle) -> Verdict {
  if not found.blocks(puzzle) { panic("a proof of impossibility failed its check") }
  :blocked(found)
}

// Tries the proofs that are easiest to check first.
fn find_simple_obstacle(puzzle: Puzzle) -> Obstacle? {
  for simple in [Obstacle.too_few_pegs, :no_first_jump, :no_last_jump] {
    if simple.blocks(puzzle) { return simple }
  }

  :parity(try parity.find(puzzle))
}
