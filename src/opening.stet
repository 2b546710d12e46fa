// Lists the few ways in which a puzzle can begin and end. Those jumps often waste weight that a
// pagoda function can't spare, so the rest is easier to rule out than the whole.
import ./board { Board, Holes, Jump, Puzzle }
import ./game {
  can_reach, is_made, is_step, jump_flips_its_holes, length_is_known, part_is_a_game, position_at,
  solves,
}
import ./mover { Direction }

// Each end is followed for as long as it leads to no more positions than this.
const max_positions = 4

// What's left to solve, after some first jumps and before some last ones.
pub data Middle { start: Holes, finish: Holes, outer_jumps: List<Jump> }

type Line { pegs: Holes, jumps: List<Jump> }

// The lines from one end, which each have `depth` jumps.
type End { lines: List<Line>, depth: Size }

// The puzzle has a solution exactly if one of the middles does.
pub fn find(puzzle: Puzzle) -> List<Middle> {
  claim if can_reach(puzzle.board, puzzle.start, puzzle.finish) {
    any middle in result { middle.is_solvable(puzzle.board) }
  }

  gap = puzzle.jumps_needed()
  firsts = follow(puzzle, :forward, gap)
  lasts = follow(puzzle, :backward, gap - firsts.depth)
  middles = pair_up(firsts.lines, lasts.lines)
  prove every path: List<Holes> {
    if solves(path, puzzle) {
      any middle in middles { middle.is_solvable(puzzle.board) }
    }
  } by {
    length_is_known(puzzle.board, path)
    part_is_a_game(puzzle.board, path, firsts.depth, path.size - lasts.depth)
  }

  middles
}

// Follows one end of the puzzle, for at most `gap` jumps.
fn follow(puzzle: Puzzle, direction: Direction, gap: Int) -> End {
  claim result.depth <= max(gap, 0)
  claim every path: List<Holes> {
    if solves(path, puzzle) and gap < path.size {
      ends_at(result.lines, position_at(path, direction, result.depth))
    }
  }

  var lines: List<Line> = [Line { pegs: direction.opposite().goal(puzzle), jumps: [] }]
  var depth: Size = 0
  while depth < gap and not lines.is_empty() {
    longer = extend(puzzle.board, lines, direction) else break
    lines = longer
    depth += 1
  }

  End { lines, depth }
}

// Returns a line to every position that's one jump further on, unless there are too many.
fn extend(board: Board, lines: [Line], direction: Direction) -> List<Line>? {
  claim if result is some(longer) {
    every line in lines {
      every next: Holes {
        if is_step(board, direction, line.pegs, next) { ends_at(longer, next) }
      }
    }
  }

  var longer = List<Line>()
  for done, line in lines {
    invariant every earlier in lines[..done] {
      has_jumps(longer, earlier.pegs, board.jumps, direction)
    }

    for tried, jump in board.jumps {
      invariant every earlier in lines[..done] {
        has_jumps(longer, earlier.pegs, board.jumps, direction)
      }

      invariant has_jumps(longer, line.pegs, board.jumps[..tried], direction)

      if not jump.is_open(if direction is :forward { line.pegs } else { ~line.pegs }) { continue }
      pegs = line.pegs ^ jump.holes()
      if longer.any(other => other.pegs == pegs) { continue }
      if longer.size == max_positions { return none }
      longer.push(Line { pegs, jumps: line.jumps + [jump] })
    }
  }

  prove every line in lines {
    every next: Holes {
      if is_step(board, direction, line.pegs, next) { ends_at(longer, next) }
    }
  } by {
    jumps_are_steps(board, longer, line.pegs, direction)
  }

  longer
}

fn pair_up(firsts: [Line], lasts: [Line]) -> List<Middle> {
  claim every first in firsts {
    every last in lasts {
      any middle in result { middle.start == first.pegs and middle.finish == last.pegs }
    }
  }

  firsts.flat_map(first => lasts.map(last => {
    Middle { start: first.pegs, finish: last.pegs, outer_jumps: first.jumps + last.jumps }
  }))
}

pub spec fn Middle.is_solvable(self, board: Board) -> Bool { can_reach(board, @start, @finish) }

spec fn ends_at(lines: [Line], pegs: Holes) -> Bool {
  any line in lines { line.pegs == pegs }
}

// Whether there's a line to where each of these jumps leads from `pegs`, if it's open.
spec fn has_jumps(lines: [Line], pegs: Holes, jumps: [Jump], direction: Direction) -> Bool {
  every jump in jumps {
    if jump.is_open(if direction is :forward { pegs } else { ~pegs }) {
      ends_at(lines, pegs ^ jump.holes())
    }
  }
}

proof fn jumps_are_steps(board: Board, lines: [Line], pegs: Holes, direction: Direction) {
  require has_jumps(lines, pegs, board.jumps, direction)
  claim every next: Holes {
    if is_step(board, direction, pegs, next) { ends_at(lines, next) }
  } by {
    (before, after) = if direction is :forward { (pegs, next) } else { (next, pegs) }
    if board.jumps.first_where(jump => is_made(jump, before, after)) is some(jump) {
      jump_flips_its_holes(jump, before, after)
    }
  }
}
