// Finds all of a position's jumps at once, with shifts and masks.
//
// A board of 64 holes needn't fit in an 8 by 8 grid, so a step in one direction isn't a fixed
// shift. Each of the grid's two or three axes therefore has its own order of the bits, in which
// holes that follow each other along that axis are adjacent.
import ./board { Board, Grid, Hole, Holes, Jump, only }
import ./shuffle { Shuffle }

// Going backward takes jumps back.
pub type Direction = forward | backward

pub table Direction.opposite(self) -> Direction {
  :forward  => :backward
  :backward => :forward
}

// A line is three holes in a row. `line_starts` has the first bit of each, in this axis's order,
// and `lines[bit]` has its holes, in the board's order.
type Axis { order: Shuffle, line_starts: u64, lines: [Holes; 64] }

pub type Mover { axes: List<Axis> }

pub fn Mover.new(board: Board) -> Mover {
  Mover { axes: steps(board.grid).map(((down, right)) => Axis(board, down, right)) }
}

fn steps(grid: Grid) -> List<(Int, Int)> {
  match grid {
    :square => [(0, 2), (1, 0)]
    :triangular => [(0, 2), (1, 1), (1, -1)]
  }
}

fn Axis.new(board: Board, down: Int, right: Int) -> Axis {
  // This key is constant along the axis. The sort is stable, so it leaves those in reading order.
  track_of = board.places.map(place => place.row * right - place.column * down)
  order = List.filled_by(board.size(), hole => Hole(hole)).sorted_by(hole => track_of[hole])
  var line_starts: u64 = 0, lines = [u64(0); 64]
  for bit in 0..order.size - 2 {
    jump = Jump { from: order[bit], over: order[bit + 1], to: order[bit + 2] }
    if track_of[jump.from] == track_of[jump.to] and board.jumps.has(jump) {
      line_starts |= only(bit)
      lines[bit] = jump.holes()
    }
  }

  Axis { order: Shuffle(order), line_starts, lines }
}

// Calls `visit` with each position that's one jump away.
pub inline fn Mover.each_next(self, pegs: Holes, direction: Direction, visit: fn(Holes)) {
  for axis in @axes {
    var open = open_lines(axis.order.apply(pegs), direction) & axis.line_starts
    while open != 0 {
      visit(pegs ^ axis.lines[open.trailing_zeros()])
      open &= open - 1
    }
  }
}

// A jump flips a line that has a peg in the middle and at just one end. A line whose middle is
// empty, with a peg at just one end, is what a jump leaves.
inline fn open_lines(row: u64, direction: Direction) -> u64 {
  middles = if direction is :forward { row } else { ~row }
  (middles >> 1) & (row ^ (row >> 2))
}
