// Finds parity classes. A class is a set of holes of which every jump touches none or two, so that
// the number of pegs in it stays odd or stays even.
import ./board { Board, Holes, Puzzle, has, only }
import ./obstacle { Weights }

// Returns a class that tells the start from the finish, if there is one, with a 1 for its holes.
pub fn find(puzzle: Puzzle) -> Weights? {
  changed = puzzle.start ^ puzzle.finish
  telling = basis(puzzle.board).filter(class => overlaps_oddly(class, changed))
  smallest = try telling.min_by(class => class.count_ones())
  List.filled_by(puzzle.board.size(), hole => Int(has(smallest, hole)))
}

// Every class is an exclusive or of some of these. This is Gaussian elimination modulo 2. It finds
// the usual diagonal colorings, and also the extra classes of narrow or broken boards.
simd fn basis(board: Board) -> List<Holes> {
  var classes = List.filled_by(board.size(), hole => only(hole))
  for jump in board.jumps {
    if jump.from > jump.to { continue }  // Its reverse has the same holes.
    at = classes.find_where(class => overlaps_oddly(class, jump.holes())) else continue
    pivot = classes.swap_remove(at)
    for edit class in classes {
      if overlaps_oddly(class, jump.holes()) { class ^= pivot }
    }
  }

  classes
}

fn overlaps_oddly(a: Holes, b: Holes) -> Bool { (a & b).count_ones() % 2 == 1 }
