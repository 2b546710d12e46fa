// Finds all of a position's jumps at once, with shifts and masks.
//
// A board of 64 holes needn't fit in an 8 by 8 grid, so a step in one direction isn't a fixed
// shift. Each of the grid's two or three axes therefore has its own order of the bits, in which
// holes that follow each other along that axis are adjacent.
import ./board { Board, Grid, Hole, Holes, Jump, Place, Puzzle, only }
import ./shuffle { Shuffle }
import ./symmetry { Symmetry, are_sound, max_symmetries }

// Going backward takes jumps back.
pub type Direction = forward | backward

pub table Direction.opposite(self) -> Direction {
  :forward  => :backward
  :backward => :forward
}

pub fn Direction.goal(self, puzzle: Puzzle) -> Holes {
  if self is :forward { puzzle.finish } else { puzzle.start }
}

// A set of holes, followed by its image under each of the puzzle's other symmetries.
type Images = [Holes; max_symmetries]

// A line is three holes in a row. `line_starts` has the first bit of each, in this axis's order,
// and `lines[bit]` has its holes, in the board's order.
type Axis { order: Shuffle, line_starts: u64, lines: [Images; 64] }

// `mirrors` has the symmetries other than the identity.
pub type Mover { axes: List<Axis>, mirrors: List<Shuffle> } where mirrors.size < max_symmetries

// The identity has to be the first of the symmetries.
pub fn Mover.new(board: Board, symmetries: [Symmetry]) -> Mover {
  mirrors = symmetries[1..].map(symmetry => Shuffle(symmetry))
  if not are_sound(board, mirrors) { panic("the symmetries failed their check") }
  axes = steps(board.grid).map(((down, right)) => Axis(board, mirrors, down, right))
  Mover { axes, mirrors }
}

// Lists how many rows down and columns right a step along each axis goes.
pub fn steps(grid: Grid) -> List<(Int, Int)> {
  match grid {
    :square => [(0, 2), (1, 0)]
    :triangular => [(0, 2), (1, 1), (1, -1)]
  }
}

// This number is constant along the axis.
fn track(place: Place, down: Int, right: Int) -> Int { place.row * right - place.column * down }

// The sort is stable, so it leaves each track's holes in reading order.
pub fn axis_order(board: Board, down: Int, right: Int) -> List<Hole> {
  List
    .filled_by(board.size(), hole => Hole(hole))
    .sorted_by(hole => track(board.places[hole], down, right))
}

fn Axis.new(board: Board, mirrors: [Shuffle], down: Int, right: Int) -> Axis {
  track_of = board.places.map(place => track(place, down, right))
  order = axis_order(board, down, right)
  var line_starts: u64 = 0, lines = [[u64(0); max_symmetries]; 64]
  for bit in 0..order.size - 2 {
    jump = Jump { from: order[bit], over: order[bit + 1], to: order[bit + 2] }
    if track_of[jump.from] == track_of[jump.to] and board.jumps.has(jump) {
      line_starts |= only(bit)
      lines[bit] = images_of(mirrors, jump.holes())
    }
  }

  Axis { order: Shuffle(order), line_starts, lines }
}

inline fn images_of(mirrors: [Shuffle], pegs: Holes) -> Images {
  var images = [pegs; max_symmetries]
  for index, mirror in mirrors { images[index + 1] = mirror.apply(pegs) }
  images
}

// Returns the least of a position's images, which stands for all of them.
pub fn Mover.canonical(self, pegs: Holes) -> Holes {
  var least = pegs
  for mirror in @mirrors { least = min(least, mirror.apply(pegs)) }
  least
}

// Calls `visit` with each position that's one jump away.
pub fn Mover.each_next(self, pegs: Holes, direction: Direction, visit: fn(Holes)) {
  @each_line(pegs, direction, line => visit(pegs ^ line[0]))
}

// The same, but each is made canonical. The image of a jump's result is the position's image with
// the line's image flipped, so the position is shuffled just once for all of its jumps.
pub inline fn Mover.each_canonical_next(self, pegs: Holes, direction: Direction, visit: fn(Holes)) {
  images = images_of(@mirrors, pegs)
  @each_line(pegs, direction, line => {
    var least = pegs ^ line[0]
    for index in 1..@mirrors.size + 1 { least = min(least, images[index] ^ line[index]) }
    visit(least)
  })
}

inline fn Mover.each_line(self, pegs: Holes, direction: Direction, visit: fn(Images)) {
  for axis in @axes {
    var open = open_lines(axis.order.apply(pegs), direction) & axis.line_starts
    while open != 0 {
      visit(axis.lines[open.trailing_zeros()])
      open &= open - 1
    }
  }
}

// Counts the pairs of neighbors of which just one is in the set. It leaves out pairs that no jump
// passes through.
pub inline fn Mover.border_length(self, holes: Holes) -> Int {
  var length = 0
  for axis in @axes {
    row = axis.order.apply(holes)
    length += ((row ^ (row >> 1)) & (axis.line_starts | (axis.line_starts << 1))).count_ones()
  }

  length
}

// A jump flips a line that has a peg in the middle and at just one end. A line whose middle is
// empty, with a peg at just one end, is what a jump leaves.
inline fn open_lines(row: u64, direction: Direction) -> u64 {
  middles = if direction is :forward { row } else { ~row }
  (middles >> 1) & (row ^ (row >> 2))
}
