// Lists the few ways in which a puzzle can begin and end. Those jumps often waste weight that a
// pagoda function can't spare, so the rest is easier to rule out than the whole.
import ./board { Board, Holes, Jump, Puzzle }
import ./mover { Direction }

// Each end is followed for as long as it leads to no more positions than this.
const max_positions = 4

// What's left to solve, after some first jumps and before some last ones.
pub data Middle { start: Holes, finish: Holes, outer_jumps: List<Jump> }

// The puzzle has a solution exactly if one of the middles does. `positions` is how many were seen.
pub data Openings { middles: List<Middle>, positions: Int }

type Line { pegs: Holes, jumps: List<Jump> }

pub fn find(puzzle: Puzzle) -> Openings {
  var gap = puzzle.start.count_ones() - puzzle.finish.count_ones(), positions = 0
  var ends = List<List<Line>>()
  for direction in Direction.all {
    var lines: List<Line> = [Line { pegs: direction.opposite().goal(puzzle), jumps: [] }]
    positions += 1
    while gap > 0 and not lines.is_empty() {
      lines = extend(puzzle.board, lines, direction) else break
      positions += lines.size
      gap -= 1
    }

    ends.push(lines)
  }

  middles = ends[0].flat_map(first => ends[1].map(last => {
    Middle { start: first.pegs, finish: last.pegs, outer_jumps: first.jumps + last.jumps }
  }))

  Openings { middles, positions }
}

// Returns a line to every position that's one jump further on, unless there are too many.
fn extend(board: Board, lines: [Line], direction: Direction) -> List<Line>? {
  var longer = List<Line>()
  for line in lines {
    for jump in board.jumps {
      if not jump.is_open(if direction is :forward { line.pegs } else { ~line.pegs }) { continue }
      pegs = line.pegs ^ jump.holes()
      if longer.any(other => other.pegs == pegs) { continue }
      if longer.size == max_positions { return none }
      longer.push(Line { pegs, jumps: line.jumps + [jump] })
    }
  }

  longer
}
