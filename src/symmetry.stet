// Finds the rotations and reflections that leave a whole puzzle as it is. Positions that differ by
// one of those are solvable together, so the search needs only one of them.
part proofs/symmetry

import ./board {
  Board, Grid, Hole, Holes, Jump, Place, Puzzle, has, jump_changes_three_holes, max_holes,
}
import ./game { can_reach, is_made, is_move, is_step, joins }
import ./mover { Direction }
import ./shuffle { Shuffle, same_holes }

// A hexagon has six rotations and six reflections.
pub const max_symmetries = 12

// The hole that each hole is moved to.
pub type Symmetry = List<Hole>

// Coordinates along two of the grid's axes, with the same scale.
pub data Point { u: Int, v: Int }

// The identity comes first.
pub fn find(puzzle: Puzzle) -> List<Symmetry> {
  claim every symmetry in result { is_symmetry(puzzle.board, symmetry) }

  grid = puzzle.board.grid
  original = in_corner(puzzle.board.places.map(place => point_at(grid, place)))
  var symmetries = List<Symmetry>(), turned = copy original
  for turns in 0..if grid is :square { 4 } else { 6 } {
    invariant are_moved(puzzle.board, Motion { turns, is_mirrored: false }, turned)

    for swaps, image in [copy turned, turned.map(point => Point { u: point.v, v: point.u })] {
      invariant every symmetry in symmetries { is_symmetry(puzzle.board, symmetry) }

      symmetry = in_corner(image).filter_map(point => Hole.of(try original.find(point)))
      if symmetry.size == original.size
          and keeps(symmetry, puzzle.start)
          and keeps(symmetry, puzzle.finish) {
        spec motion = if swaps == 0 {
          Motion { turns, is_mirrored: false }
        } else {
          Motion { turns: turns + if grid is :square { 1 } else { 2 }, is_mirrored: true }
        }

        prove are_moved(puzzle.board, motion, image)
        prove are_moved(puzzle.board, motion, in_corner(image))
        prove every hole, other in symmetry {
          other < original.size and original[other] == in_corner(image)[hole]
        }

        prove is_made_by(puzzle.board, motion, symmetry)
        symmetries.push_unique(symmetry)
      }
    }

    turned = turned.map(point => turn(grid, point))
  }

  symmetries
}

pub fn point_at(grid: Grid, place: Place) -> Point {
  match grid {
    :square => Point { u: 2 * place.row, v: place.column }
    :triangular => Point { u: 2 * place.row, v: place.column - place.row }
  }
}

// Rotates by a quarter or a sixth of a circle.
pub fn turn(grid: Grid, point: Point) -> Point {
  match grid {
    :square => Point { u: point.v, v: -point.u }
    :triangular => Point { u: point.u + point.v, v: -point.u }
  }
}

// Slides the points so that the least of each coordinate is 0.
pub fn in_corner(points: [Point]) -> List<Point> {
  least_u = points.map(point => point.u).min() else return []
  least_v = points.map(point => point.v).min() else return []
  points.map(point => Point { u: point.u - least_u, v: point.v - least_v })
}

fn keeps(symmetry: Symmetry, pegs: Holes) -> Bool {
  for hole, image in symmetry {
    if has(pegs, hole) != has(pegs, image) { return false }
  }

  true
}

// Checks all that a search relies on, of the symmetries other than the identity: each takes jumps
// to jumps, each can be undone by another, and two in a row make a third or the identity.
pub fn are_sound(board: Board, mirrors: [Shuffle]) -> Bool {
  claim result == is_group(board, mirrors)

  mirrors.all(mirror => {
    takes_jumps_to_jumps(board, mirror)
      and mirrors.any(other => undoes(other, mirror) and undoes(mirror, other))
      and mirrors.all(second => {
        undoes(second, mirror) or mirrors.any(both => is_product(both, mirror, second))
      })
  })
}

fn takes_jumps_to_jumps(board: Board, mirror: Shuffle) -> Bool {
  claim result == every jump in board.jumps { board.jumps.has(source_of(mirror, jump)) }

  board.jumps.all(jump => board.jumps.has(source_of(mirror, jump)))
}

pub fn source_of(mirror: Shuffle, jump: Jump) -> Jump {
  Jump {
    from: mirror.sources[jump.from],
    over: mirror.sources[jump.over],
    to: mirror.sources[jump.to],
  }
}

pub fn undoes(second: Shuffle, first: Shuffle) -> Bool {
  every hole in 0..max_holes { first.sources[second.sources[hole]] == hole }
}

fn is_product(both: Shuffle, first: Shuffle, second: Shuffle) -> Bool {
  every hole in 0..max_holes { first.sources[second.sources[hole]] == both.sources[hole] }
}

// Whether turning or mirroring the whole board, on its grid, puts it onto itself and `hole` onto
// `other`.
pub spec fn are_alike(board: Board, hole: Int, other: Int) -> Bool {
  any symmetry: Symmetry { is_symmetry(board, symmetry) and symmetry.get(hole) == other }
}

spec fn is_symmetry(board: Board, symmetry: Symmetry) -> Bool {
  any motion: Motion { is_made_by(board, motion, symmetry) }
}

// Some quarters or sixths of a circle, and then perhaps a flip from left to right.
spec data Motion { turns: Int, is_mirrored: Bool }

// Whether each hole goes to a hole, and the motion takes its offset from the first to theirs.
spec fn is_made_by(board: Board, motion: Motion, symmetry: Symmetry) -> Bool {
  places = board.places
  symmetry.size == places.size
    and (every image in symmetry { image < places.size })
    and every hole, image in symmetry {
      (down, right) = offset(places[symmetry[0]], places[image])
      motion.twice_moved(board.grid, offset(places[0], places[hole])) == (2 * down, 2 * right)
    }
}

spec fn offset(from: Place, to: Place) -> (Int, Int) {
  (to.row - from.row, to.column - from.column)
}

// Where the motion takes an offset in rows and columns. It's doubled, to keep to whole numbers.
spec fn Motion.twice_moved(self, grid: Grid, before: (Int, Int)) -> (Int, Int) {
  (down, right) = before
  (rows, columns) = match grid {
    :square => match @turns.floor_mod(4) {
      0 => (2 * down, 2 * right)
      1 => (right, -4 * down)
      2 => (-2 * down, -2 * right)
      else => (-right, 4 * down)
    }
    :triangular => match @turns.floor_mod(6) {
      0 => (2 * down, 2 * right)
      1 => (right + down, right - 3 * down)
      2 => (right - down, -right - 3 * down)
      3 => (-2 * down, -2 * right)
      4 => (-right - down, 3 * down - right)
      else => (down - right, 3 * down + right)
    }
  }

  (rows, if @is_mirrored { -columns } else { columns })
}

pub spec fn is_group(board: Board, mirrors: [Shuffle]) -> Bool {
  opaque

  every mirror in mirrors {
    (every jump in board.jumps { board.jumps.has(source_of(mirror, jump)) })
      and (any other in mirrors { undoes(other, mirror) and undoes(mirror, other) })
      and every second in mirrors {
        undoes(second, mirror) or any both in mirrors { is_product(both, mirror, second) }
      }
  }
}

// The canonical position, which stands for all of its images.
pub spec fn least_image(mirrors: [Shuffle], pegs: Holes) -> Holes {
  claim result <= pegs and every mirror in mirrors { result <= mirror.image(pegs) }
  claim result == pegs or any mirror in mirrors { result == mirror.image(pegs) }

  last = mirrors.last() else return pegs
  min(least_image(mirrors[..mirrors.size - 1], pegs), last.image(pegs))
}

pub spec fn all_keep(mirrors: [Shuffle], pegs: Holes) -> Bool {
  every mirror in mirrors { mirror.image(pegs) == pegs }
}
