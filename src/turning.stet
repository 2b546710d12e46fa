// Turns and mirrors a board, each way round that its grid allows. symmetry.stet keeps the ways that
// put a puzzle onto itself, and orientation.stet redraws the puzzle for each of them.
import ./board { Board, Grid, Place }

// Coordinates along two of the grid's axes, with the same scale.
pub data Point { u: Int, v: Int }

// Where each of the board's holes ends up. The least of each coordinate is 0, so two layouts of the
// same shape have the same points.
pub type Layout = List<Point>

// There are 8 for a square grid and 12 for a triangular one. The board as it's drawn comes first.
pub fn layouts(board: Board) -> List<Layout> {
  claim every layout in result {
    any motion: Motion { are_moved(board, motion, layout) }
  }

  claim result.size > 0 and are_moved(board, Motion { turns: 0, is_mirrored: false }, result[0])

  grid = board.grid
  var found = List<Layout>(), turned = board.places.map(place => point_at(grid, place))
  for turns in 0..if grid is :square { 4 } else { 6 } {
    invariant found.size == 2 * turns
    invariant are_moved(board, Motion { turns, is_mirrored: false }, turned)
    invariant every layout in found {
      any motion: Motion { are_moved(board, motion, layout) }
    }

    // Swapping the axes is the same as one or two more turns, and then a flip.
    mirrored = turned.map(point => Point { u: point.v, v: point.u })
    spec flip = Motion { turns: turns + if grid is :square { 1 } else { 2 }, is_mirrored: true }
    prove are_moved(board, flip, mirrored)

    found.push(in_corner(turned))
    found.push(in_corner(mirrored))
    turned = turned.map(point => turn(grid, point))
  }

  found
}

// Returns where each hole is drawn. As in a drawing that was read, the least row and the least
// column are 0.
pub fn places_of(grid: Grid, layout: Layout) -> List<Place> {
  places = layout.map(point => {
    row = point.u / 2
    Place { row, column: if grid is :square { point.v } else { point.v + row } }
  })

  left = places.map(place => place.column).min() else return []
  places.map(place => Place { ..place, column: place.column - left })
}

fn point_at(grid: Grid, place: Place) -> Point {
  match grid {
    :square => Point { u: 2 * place.row, v: place.column }
    :triangular => Point { u: 2 * place.row, v: place.column - place.row }
  }
}

// Rotates by a quarter or a sixth of a circle.
fn turn(grid: Grid, point: Point) -> Point {
  match grid {
    :square => Point { u: point.v, v: -point.u }
    :triangular => Point { u: point.u + point.v, v: -point.u }
  }
}

// Slides the points so that the least of each coordinate is 0.
fn in_corner(points: [Point]) -> List<Point> {
  least_u = points.map(point => point.u).min() else return []
  least_v = points.map(point => point.v).min() else return []
  points.map(point => Point { u: point.u - least_u, v: point.v - least_v })
}

// Some quarters or sixths of a circle, and then perhaps a flip from left to right. This says
// what turning means in rows and columns, and shares nothing with the code above.
pub spec data Motion { turns: Int, is_mirrored: Bool }

// Whether the points are the board's holes after the motion, apart from a slide.
pub spec fn are_moved(board: Board, motion: Motion, points: [Point]) -> Bool {
  points.size == board.places.size and every hole, point in points {
    (u, v) = (point.u - points[0].u, point.v - points[0].v)
    motion.twice_moved(board.grid, offset(board.places[0], board.places[hole]))
      == (u, if board.grid is :square { 2 * v } else { 2 * v + u })
  }
}

pub spec fn offset(from: Place, to: Place) -> (Int, Int) {
  (to.row - from.row, to.column - from.column)
}

// Where the motion takes an offset in rows and columns. It's doubled, to keep to whole numbers.
pub spec fn Motion.twice_moved(self, grid: Grid, before: (Int, Int)) -> (Int, Int) {
  (down, right) = before
  (rows, columns) = match grid {
    :square => match @turns.floor_mod(4) {
      0 => (2 * down, 2 * right)
      1 => (right, -4 * down)
      2 => (-2 * down, -2 * right)
      else => (-right, 4 * down)
    }
    :triangular => match @turns.floor_mod(6) {
      0 => (2 * down, 2 * right)
      1 => (right + down, right - 3 * down)
      2 => (right - down, -right - 3 * down)
      3 => (-2 * down, -2 * right)
      4 => (-right - down, 3 * down - right)
      else => (down - right, 3 * down + right)
    }
  }

  (rows, if @is_mirrored { -columns } else { columns })
}
