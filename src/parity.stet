// Finds parity classes. A class is a set of holes of which every jump touches none or two, so that
// the number of pegs in it stays odd or stays even.
import ./board { Board, Holes, Puzzle, only }

// Returns a class that tells the start from the finish, if there is one.
pub fn find(puzzle: Puzzle) -> Holes? {
  changed = puzzle.start ^ puzzle.finish
  telling = basis(puzzle.board).filter(class => overlaps_oddly(class, changed))
  telling.min_by(class => class.count_ones())
}

// Every class is an exclusive or of some of these. This is Gaussian elimination modulo 2. It finds
// the usual diagonal colorings, and also the extra classes of narrow or broken boards.
simd fn basis(board: Board) -> List<Holes> {
  var classes = List.filled_by(board.size(), hole => only(hole))
  for jump in board.jumps {
    if jump.from > jump.to { continue }  // Its reverse has the same holes.
    at = classes.find_where(class => overlaps_oddly(class, jump.holes())) else continue
    pivot = classes.swap_remove(at)
    for edit class in classes {
      if overlaps_oddly(class, jump.holes()) { class ^= pivot }
    }
  }

  classes
}

fn overlaps_oddly(a: Holes, b: Holes) -> Bool { (a & b).count_ones() % 2 == 1 }
