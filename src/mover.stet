// Finds all of a position's jumps at once, with shifts and masks.
//
// A board of 64 holes needn't fit in an 8 by 8 grid, so a step in one direction isn't a fixed
// shift. Each of the grid's two or three axes therefore has its own order of the bits, in which
// holes that follow each other along that axis are adjacent.
part proofs/mover

import ./board { Board, Grid, Hole, Holes, Jump, Place, Puzzle, each_bit, has, max_holes, only }
import ./game { is_made, is_step, jump_flips_its_holes }
import ./position_set { holds, keeps_all, post }
import ./shuffle { Shuffle, same_holes }
import ./symmetry { Symmetry, all_keep, are_sound, is_group, least_image, max_symmetries }

// Going backward takes jumps back.
pub type Direction = forward | backward

pub table Direction.opposite(self) -> Direction {
  :forward  => :backward
  :backward => :forward
}

pub fn Direction.goal(self, puzzle: Puzzle) -> Holes {
  if self is :forward { puzzle.finish } else { puzzle.start }
}

// A set of holes, followed by its image under each of the puzzle's other symmetries.
type Images = [Holes; max_symmetries]

// A line is three holes in a row. `line_starts` has the first bit of each, in this axis's order,
// and `lines[bit]` has its holes, in the board's order.
type Axis { order: Shuffle, line_starts: u64, lines: [Images; 64] }

// `mirrors` has the symmetries other than the identity.
pub type Mover {
  pub readonly board: ProofOnly<Board>,
  axes: List<Axis>,
  pub readonly mirrors: List<Shuffle>,
} where mirrors.size < max_symmetries
  claim is_group(@board, @mirrors) and has_every_jump(@board, @axes)
  claim every axis in @axes {
    every line in axis.lines { are_images(@mirrors, line) }
  }

// The identity has to be the first of the symmetries.
pub fn Mover.new(board: Board, symmetries: [Symmetry]) -> Mover {
  claim result.board == board

  mirrors = symmetries[1..].map(symmetry => Shuffle.to_targets(symmetry))
  if not are_sound(board, mirrors) { panic("the symmetries failed their check") }
  axes = steps(board.grid).map(((down, right)) => Axis(board, mirrors, down, right))
  if not board.jumps.all(jump => axes.any(axis => axis.has_jump(jump))) {
    panic("a jump isn't on any axis")
  }

  Mover { board: proof_only(board), axes, mirrors }
}

// Lists how many rows down and columns right a step along each axis goes.
pub fn steps(grid: Grid) -> List<(Int, Int)> {
  match grid {
    :square => [(0, 2), (1, 0)]
    :triangular => [(0, 2), (1, 1), (1, -1)]
  }
}

// This number is constant along the axis.
fn track(place: Place, down: Int, right: Int) -> Int { place.row * right - place.column * down }

// The sort is stable, so it leaves each track's holes in reading order.
pub fn axis_order(board: Board, down: Int, right: Int) -> List<Hole> {
  List
    .filled_by(board.size(), hole => Hole(hole))
    .sorted_by(hole => track(board.places[hole], down, right))
}

fn Axis.new(board: Board, mirrors: [Shuffle], down: Int, right: Int) -> Axis {
  claim every line in result.lines { are_images(mirrors, line) }

  track_of = board.places.map(place => track(place, down, right))
  order = axis_order(board, down, right)
  var line_starts: u64 = 0, lines = [images_of(mirrors, 0); 64]
  for bit in 0..order.size - 2 {
    jump = Jump { from: order[bit], over: order[bit + 1], to: order[bit + 2] }
    if track_of[jump.from] == track_of[jump.to] and board.jumps.has(jump) {
      line_starts |= only(bit)
      lines[bit] = images_of(mirrors, jump.holes())
    }
  }

  Axis { order: Shuffle(order), line_starts, lines }
}

// The jump may go either way along the axis.
fn Axis.has_jump(self, jump: Jump) -> Bool {
  any bit in 0..max_holes - 2 { @has_jump_at(bit, jump) }
}

fn Axis.has_jump_at(self, bit: Hole, jump: Jump) -> Bool {
  require bit < max_holes - 2

  ends = (@order.sources[bit], @order.sources[bit + 2])
  @order.sources[bit + 1] == jump.over
    and (ends == (jump.from, jump.to) or ends == (jump.to, jump.from))
    and has(@line_starts, bit)
    and @lines[bit][0] == jump.holes()
}

inline fn images_of(mirrors: [Shuffle], pegs: Holes) -> Images {
  claim result[0] == pegs and are_images(mirrors, result)

  var images = [pegs; max_symmetries]
  for index, mirror in mirrors { images[index + 1] = mirror.apply(pegs) }
  images
}

// Returns the least of a position's images, which stands for all of them.
pub fn Mover.canonical(self, pegs: Holes) -> Holes {
  var least = pegs
  for mirror in @mirrors { least = min(least, mirror.apply(pegs)) }
  least
}

// Whether every symmetry leaves the position as it is.
pub fn Mover.keeps(self, pegs: Holes) -> Bool {
  claim result == all_keep(@mirrors, pegs)

  @mirrors.all(mirror => mirror.apply(pegs) == pegs)
}

// Calls `visit` with each position that's one jump away.
pub fn Mover.each_next(self, pegs: Holes, direction: Direction, visit: fn(Holes)) {
  for axis in @axes {
    each_bit(axis.open_lines(pegs, direction), bit => visit(pegs ^ axis.lines[bit][0]))
  }
}

// Posts each of those, once it's been made canonical. The image of a jump's result is the
// position's image with the line's image flipped, so the position is shuffled just once for all of
// its jumps.
pub inline fn Mover.post_next(self, pegs: Holes, direction: Direction, edit outbox: [List<Holes>]) {
  claim keeps_all(old outbox, outbox) and @has_all_next(outbox, pegs, direction)

  images = images_of(@mirrors, pegs)
  for axis in @axes {
    post_lines(edit outbox, @mirrors, axis, images, axis.open_lines(pegs, direction))
  }

  proof lines_are_steps(self, outbox, pegs, direction)
}

inline fn post_lines(
  edit outbox: [List<Holes>],
  mirrors: [Shuffle],
  axis: Axis,
  images: Images,
  open: u64,
) {
  proved require are_images(mirrors, images), every line in axis.lines { are_images(mirrors, line) }
  claim keeps_all(old outbox, outbox) and has_lines(outbox, mirrors, axis, images[0], open)

  var left = open
  while left != 0 {
    invariant every bit: Hole {
      if has(open, bit) and not has(left, bit) {
        holds(outbox, least_image(mirrors, images[0] ^ axis.lines[bit][0]))
      }
    }

    post(edit outbox, least_flipped(mirrors, images, axis.lines[left.trailing_zeros()]))
    proof lowest_bit_is_cleared(left)
    left &= left - 1
  }
}

inline fn least_flipped(mirrors: [Shuffle], images: Images, line: Images) -> Holes {
  proved require are_images(mirrors, images), are_images(mirrors, line)
  claim result == least_image(mirrors, images[0] ^ line[0])

  var least = images[0] ^ line[0]
  for index in 0..mirrors.size {
    invariant least == least_image(mirrors[..index], images[0] ^ line[0])

    proof image_of_a_flip(mirrors[index], images[0], line[0])
    least = min(least, images[index + 1] ^ line[index + 1])
  }

  least
}

// Counts the pairs of neighbors of which just one is in the set. It leaves out pairs that no jump
// passes through.
pub inline fn Mover.border_length(self, holes: Holes) -> Int {
  var length = 0
  for axis in @axes {
    row = axis.order.apply(holes)
    length += ((row ^ (row >> 1)) & (axis.line_starts | (axis.line_starts << 1))).count_ones()
  }

  length
}

// A jump flips a line that has a peg in the middle and at just one end. A line whose middle is
// empty, with a peg at just one end, is what a jump leaves.
inline fn Axis.open_lines(self, pegs: Holes, direction: Direction) -> u64 {
  row = @order.apply(pegs)
  middles = if direction is :forward { row } else { ~row }
  (middles >> 1) & (row ^ (row >> 2)) & @line_starts
}

// Whether every position that's one jump away is there, in its canonical form.
pub spec fn Mover.has_all_next(
  self,
  shards: [List<Holes>],
  pegs: Holes,
  direction: Direction,
) -> Bool {
  every next: Holes {
    if is_step(@board, direction, pegs, next) { holds(shards, least_image(@mirrors, next)) }
  }
}

pub spec fn Mover.is_for(self, puzzle: Puzzle) -> Bool {
  @board == puzzle.board and all_keep(@mirrors, puzzle.start) and all_keep(@mirrors, puzzle.finish)
}
