// Finds the rotations and reflections that leave a whole puzzle as it is. Positions that differ by
// one of those are solvable together, so the full search keeps only one of them, and a survey lets
// the empty holes that are alike share a map.
part proofs/symmetry

import ./board { Board, Hole, Holes, Puzzle, has, max_holes }
import ./game { can_reach, is_step }
import ./mover { Direction }
import ./renumbering {
  are_inverses, finds_every_source, has_every_source, image_of_a_game, image_of_a_move, undoes,
}
import ./shuffle { Shuffle, same_holes }
import ./turning { Motion, are_moved, offset }

// A hexagon has six rotations and six reflections.
pub const max_symmetries = 12

// The hole that each hole is moved to.
pub type Symmetry = List<Hole>

// The identity comes first.
pub fn find(puzzle: Puzzle) -> List<Symmetry> {
  claim every symmetry in result { is_symmetry(puzzle.board, symmetry) }

  layouts = turning.layouts(puzzle.board)
  original = layouts[0]
  var symmetries = List<Symmetry>()
  for layout in layouts {
    invariant every symmetry in symmetries { is_symmetry(puzzle.board, symmetry) }

    symmetry = layout.filter_map(point => Hole.of(try original.find(point)))
    if symmetry.size == original.size
        and keeps(symmetry, puzzle.start)
        and keeps(symmetry, puzzle.finish) {
      prove every hole, other in symmetry {
        other < original.size and original[other] == layout[hole]
      }

      prove every motion: Motion {
        if are_moved(puzzle.board, motion, layout) { is_made_by(puzzle.board, motion, symmetry) }
      }

      symmetries.push_unique(symmetry)
    }
  }

  symmetries
}

fn keeps(symmetry: Symmetry, pegs: Holes) -> Bool {
  for hole, image in symmetry {
    if has(pegs, hole) != has(pegs, image) { return false }
  }

  true
}

// Checks all that a search relies on, of the symmetries other than the identity: each takes jumps
// to jumps, each can be undone by another, and two in a row make a third or the identity.
pub fn are_sound(board: Board, mirrors: [Shuffle]) -> Bool {
  claim result == is_group(board, mirrors)

  mirrors.all(mirror => {
    finds_every_source(mirror, board, board)
      and mirrors.any(other => are_inverses(mirror, other))
      and mirrors.all(second => {
        undoes(second, mirror) or mirrors.any(both => is_product(both, mirror, second))
      })
  })
}

fn is_product(both: Shuffle, first: Shuffle, second: Shuffle) -> Bool {
  every hole in 0..max_holes { first.sources[second.sources[hole]] == both.sources[hole] }
}

// Whether turning or mirroring the whole board, on its grid, puts it onto itself and `hole` onto
// `other`.
pub spec fn are_alike(board: Board, hole: Int, other: Int) -> Bool {
  any symmetry: Symmetry { is_symmetry(board, symmetry) and symmetry.get(hole) == other }
}

spec fn is_symmetry(board: Board, symmetry: Symmetry) -> Bool {
  any motion: Motion { is_made_by(board, motion, symmetry) }
}

// Whether each hole goes to a hole, and the motion takes its offset from the first to theirs.
spec fn is_made_by(board: Board, motion: Motion, symmetry: Symmetry) -> Bool {
  places = board.places
  symmetry.size == places.size
    and (every image in symmetry { image < places.size })
    and every hole, image in symmetry {
      (down, right) = offset(places[symmetry[0]], places[image])
      motion.twice_moved(board.grid, offset(places[0], places[hole])) == (2 * down, 2 * right)
    }
}

pub spec fn is_group(board: Board, mirrors: [Shuffle]) -> Bool {
  opaque

  every mirror in mirrors {
    has_every_source(mirror, board, board)
      and (any other in mirrors { are_inverses(mirror, other) })
      and every second in mirrors {
        undoes(second, mirror) or any both in mirrors { is_product(both, mirror, second) }
      }
  }
}

// The canonical position, which stands for all of its images.
pub spec fn least_image(mirrors: [Shuffle], pegs: Holes) -> Holes {
  claim result <= pegs and every mirror in mirrors { result <= mirror.image(pegs) }
  claim result == pegs or any mirror in mirrors { result == mirror.image(pegs) }

  last = mirrors.last() else return pegs
  min(least_image(mirrors[..mirrors.size - 1], pegs), last.image(pegs))
}

pub spec fn all_keep(mirrors: [Shuffle], pegs: Holes) -> Bool {
  every mirror in mirrors { mirror.image(pegs) == pegs }
}
