// Redraws a puzzle each way round that its grid allows. Those are all the same puzzle, but their
// holes and jumps come in other orders, which can make a census far quicker.
import ./board { Board, Hole, Place, Puzzle }
import ./game { can_reach }
import ./renumbering { are_inverses, finds_every_source, image_of_a_game }
import ./shuffle { Shuffle }
import ./turning

// The redrawn puzzle's hole n is the original's hole `sources[n]`.
pub data Orientation { puzzle: Puzzle, sources: List<Hole> }

// The puzzle as it was drawn comes first, and none is listed twice.
pub fn all(puzzle: Puzzle) -> List<Orientation> {
  var found = List<Orientation>()
  for layout in turning.layouts(puzzle.board) {
    next = redraw(puzzle, turning.places_of(puzzle.board.grid, layout))
    if not found.any(earlier => earlier.puzzle == next.puzzle) { found.push(next) }
  }

  found
}

// Takes each hole's new place, and numbers the holes in reading order again.
fn redraw(puzzle: Puzzle, places: [Place]) -> Orientation {
  sources = List
    .filled_by(places.size, hole => Hole(hole))
    .sorted_by(hole => (places[hole].row, places[hole].column))
  board = Board(puzzle.board.grid, sources.map(hole => places[hole]))
  order = Shuffle(sources)
  redrawn = Puzzle { board, start: order.apply(puzzle.start), finish: order.apply(puzzle.finish) }
  Orientation { puzzle: redrawn, sources }
}

// Checks that it has the original's start, finish and jumps, in its own numbering.
pub fn Orientation.is_copy_of(self, original: Puzzle) -> Bool {
  claim if result and can_reach(original.board, original.start, original.finish) {
    can_reach(@puzzle.board, @puzzle.start, @puzzle.finish)
  }

  (order, inverse) = (Shuffle(@sources), Shuffle.to_targets(@sources))
  if not are_inverses(order, inverse) { return false }
  if not finds_every_source(inverse, original.board, @puzzle.board) { return false }

  proof image_of_a_game(
    original.board, @puzzle.board, order, inverse, original.start, original.finish,
  )
  @puzzle.start == order.apply(original.start) and @puzzle.finish == order.apply(original.finish)
}
