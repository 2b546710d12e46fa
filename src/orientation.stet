// Redraws a puzzle each way round that its grid allows. Those are all the same puzzle, but their
// holes and jumps come in other orders, which can make a census far quicker.
import ./board { Board, Grid, Hole, Holes, Place, Puzzle }
import ./game { can_reach, is_made, is_move, joins }
import ./shuffle { Shuffle }
import ./symmetry { Point, image_of_a_jump, in_corner, point_at, source_of, turn, undoes }

// The redrawn puzzle's hole n is the original's hole `sources[n]`.
pub data Orientation { puzzle: Puzzle, sources: List<Hole> }

// The puzzle as it was drawn comes first, and none is listed twice.
pub fn all(puzzle: Puzzle) -> List<Orientation> {
  grid = puzzle.board.grid
  var found = List<Orientation>()
  var turned = in_corner(puzzle.board.places.map(place => point_at(grid, place)))
  for _ in 0..if grid is :square { 4 } else { 6 } {
    for image in [copy turned, turned.map(point => Point { u: point.v, v: point.u })] {
      next = redraw(puzzle, places_of(grid, image))
      if not found.any(earlier => earlier.puzzle == next.puzzle) { found.push(next) }
    }

    turned = turned.map(point => turn(grid, point))
  }

  found
}

// As in a drawing that was read, the least row and the least column are 0.
fn places_of(grid: Grid, points: [Point]) -> List<Place> {
  places = in_corner(points).map(point => {
    row = point.u / 2
    Place { row, column: if grid is :square { point.v } else { point.v + row } }
  })

  left = places.map(place => place.column).min() else return []
  places.map(place => Place { ..place, column: place.column - left })
}

// Takes each hole's new place, and numbers the holes in reading order again.
fn redraw(puzzle: Puzzle, places: [Place]) -> Orientation {
  sources = List
    .filled_by(places.size, hole => Hole(hole))
    .sorted_by(hole => (places[hole].row, places[hole].column))
  board = Board(puzzle.board.grid, sources.map(hole => places[hole]))
  order = Shuffle(sources)
  redrawn = Puzzle { board, start: order.apply(puzzle.start), finish: order.apply(puzzle.finish) }
  Orientation { puzzle: redrawn, sources }
}

// Checks that it has the original's start, finish and jumps, in its own numbering.
pub fn Orientation.is_copy_of(self, original: Puzzle) -> Bool {
  claim if result and can_reach(original.board, original.start, original.finish) {
    can_reach(@puzzle.board, @puzzle.start, @puzzle.finish)
  }

  var targets = copy @sources
  for target, source in @sources { targets[source] = target }
  (order, inverse) = (Shuffle(@sources), Shuffle(targets))
  if not undoes(inverse, order) or not undoes(order, inverse) { return false }
  if not original.board.jumps.all(jump => @puzzle.board.jumps.has(source_of(inverse, jump))) {
    return false
  }

  proof games_carry_over(original, @puzzle.board, order, inverse)
  @puzzle.start == order.apply(original.start) and @puzzle.finish == order.apply(original.finish)
}

proof fn games_carry_over(original: Puzzle, board: Board, order: Shuffle, inverse: Shuffle) {
  require undoes(inverse, order), undoes(order, inverse)
  require every jump in original.board.jumps { board.jumps.has(source_of(inverse, jump)) }
  claim every path: List<Holes> {
    if joins(original.board, path, original.start, original.finish) {
      can_reach(board, order.image(original.start), order.image(original.finish))
    }
  } by {
    turned = path.map(pegs => order.image(pegs))
    prove every step in 1..path.size { is_move(board, turned[step - 1], turned[step]) } by {
      (before, after) = (path[step - 1], path[step])
      if original.board.jumps.first_where(jump => is_made(jump, before, after)) is some(jump) {
        image_of_a_jump(order, inverse, jump, before, after)
      }
    }
  }
}
