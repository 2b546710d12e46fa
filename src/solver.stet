// Decides a puzzle. Whatever finds a solution or a proof, it's checked here before it's given out.
import ./board { Jump, Puzzle, leads, total }
import ./obstacle { Obstacle, is_impossible, keeps_parity, never_gains }
import ./pagoda
import ./parity
import ./search

pub type Verdict =
  | solved(List<Jump>)
  | blocked(Obstacle)
  | exhausted(positions: Int)  // impossible, but only a search shows it
  | undecided                  // memory ran out

// The search keeps at most `memory` bytes of positions.
pub fn decide(puzzle: Puzzle, memory: Size) -> Verdict {
  claim if result is :solved(jumps) { leads(puzzle.board, puzzle.start, jumps, puzzle.finish) }
  claim if result is :blocked(_) { is_impossible(puzzle) }
  claim if result is :blocked(:pagoda(weights)) {
    never_gains(puzzle.board, weights)
      and total(weights, puzzle.start) < total(weights, puzzle.finish)
  }

  claim if result is :blocked(:parity(weights)) {
    keeps_parity(puzzle.board, weights)
      and (total(weights, puzzle.start) - total(weights, puzzle.finish)) % 2 != 0
  }

  claim if result is :exhausted(_) { search.run returned :exhausted(_) }

  if find_obstacle(puzzle) is some(found) {
    if not found.blocks(puzzle) { panic("a proof of impossibility failed its check") }
    return :blocked(found)
  }

  match search.run(puzzle, memory) {
    :solved(jumps) => {
      if not puzzle.is_solved_by(jumps) { panic("a solution failed its replay") }
      :solved(jumps)
    }
    :exhausted(positions) => :exhausted(positions)
    :out_of_memory => :undecided
  }
}

// Tries the proofs that are easiest to check first.
fn find_obstacle(puzzle: Puzzle) -> Obstacle? {
  for simple in [Obstacle.too_few_pegs, :no_first_jump, :no_last_jump] {
    if simple.blocks(puzzle) { return simple }
  }

  if parity.find(puzzle) is some(class) { return :parity(class) }
  :pagoda(try pagoda.find(puzzle.board, puzzle.start, puzzle.finish))
}
