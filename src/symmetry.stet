// Finds the rotations and reflections that leave a whole puzzle as it is. Positions that differ by
// one of those are solvable together, so the search needs only one of them.
import ./board { Grid, Hole, Holes, Place, Puzzle, has }

// A hexagon has six rotations and six reflections.
pub const max_symmetries = 12

// The hole that each hole is moved to.
pub type Symmetry = List<Hole>

// Coordinates along two of the grid's axes, with the same scale.
data Point { u: Int, v: Int }

// The identity comes first.
pub fn find(puzzle: Puzzle) -> List<Symmetry> {
  grid = puzzle.board.grid
  original = in_corner(puzzle.board.places.map(place => point_at(grid, place)))
  var symmetries = List<Symmetry>(), turned = copy original
  for _ in 0..if grid is :square { 4 } else { 6 } {
    for image in [copy turned, turned.map(point => Point { u: point.v, v: point.u })] {
      symmetry = in_corner(image).filter_map(point => Hole.of(try original.find(point)))
      if symmetry.size == original.size
          and keeps(symmetry, puzzle.start)
          and keeps(symmetry, puzzle.finish) {
        symmetries.push_unique(symmetry)
      }
    }

    turned = turned.map(point => turn(grid, point))
  }

  symmetries
}

fn point_at(grid: Grid, place: Place) -> Point {
  match grid {
    :square => Point { u: 2 * place.row, v: place.column }
    :triangular => Point { u: 2 * place.row, v: place.column - place.row }
  }
}

// Rotates by a quarter or a sixth of a circle.
fn turn(grid: Grid, point: Point) -> Point {
  match grid {
    :square => Point { u: point.v, v: -point.u }
    :triangular => Point { u: point.u + point.v, v: -point.u }
  }
}

// Slides the points so that the least of each coordinate is 0.
fn in_corner(points: [Point]) -> List<Point> {
  least_u = points.map(point => point.u).min() else return []
  least_v = points.map(point => point.v).min() else return []
  points.map(point => Point { u: point.u - least_u, v: point.v - least_v })
}

fn keeps(symmetry: Symmetry, pegs: Holes) -> Bool {
  for hole, image in symmetry {
    if has(pegs, hole) != has(pegs, image) { return false }
  }

  true
}
