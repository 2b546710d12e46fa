// What the beams know about the lie of a board. It only steers them, so no answer rests on it.
import ./board { Board, Hole, Holes, has, max_holes, only }

// These were chosen by trial, on 23 boards of 21 to 64 holes.
const cost_per_hole = 10
const cost_per_distance = 12
const cost_per_remoteness = 1.25
const cost_per_missing_landing = -4
const cost_per_missing_crossing = 9

// Two holes are neighbors if some jump passes through both. A peg that jumps stays in its family,
// which has every other hole of every other row.
pub type Terrain {
  pub readonly neighbors: [Holes; max_holes],
  pub readonly families: [Holes; max_holes],
  awkwardness: List<Int>,
}

pub fn Terrain.new(board: Board) -> Terrain {
  var neighbors = [u64(0); max_holes], landings = [0; max_holes], passes = [0; max_holes]
  for jump in board.jumps {
    neighbors[jump.from] |= only(jump.over)
    neighbors[jump.over] |= only(jump.from)
    landings[jump.to] += 1
    passes[jump.over] += 1
  }

  axes = if board.grid is :square { 2 } else { 3 }
  var awkwardness = remoteness(board)
  for hole, edit cost in awkwardness {
    cost += cost_per_missing_landing * (2 * axes - landings[hole])
      + cost_per_missing_crossing * (axes - passes[hole] / 2)
  }

  Terrain { neighbors, families: families(board), awkwardness }
}

// Prices the square of each hole's distance from the middle of the board.
fn remoteness(board: Board) -> List<Int> {
  middle_row = F64(board.places.sum(place => place.row)) / F64(board.size())
  middle_column = F64(board.places.sum(place => place.column)) / F64(board.size())
  row_height_squared = if board.grid is :square { 1.0 } else { 0.75 }
  board.places.map(place => {
    down = F64(place.row) - middle_row
    right = (F64(place.column) - middle_column) / 2.0
    cost = cost_per_remoteness * (row_height_squared * down * down + right * right)

    // A drawing's parts may be any distance apart, but a board in one piece stays under this.
    cost.round().to_int_clamped(0, max_holes * max_holes)
  })
}

fn families(board: Board) -> [Holes; max_holes] {
  numbers = board.places.map(place => {
    column = if board.grid is :square { place.column } else { place.column + place.row }
    2 * (place.row % 2) + column / 2 % 2
  })

  var members = [u64(0); 4], by_hole = [u64(0); max_holes]
  for hole, number in numbers { members[number] |= only(hole) }
  for hole, number in numbers { by_hole[hole] = members[number] }
  by_hole
}

// Counts the steps from each hole to the nearest target. One that's cut off gets the board's size.
pub fn Terrain.distances_from(self, targets: Holes) -> List<Int> {
  size = @awkwardness.size
  var distances = List.filled(size, size), seen = targets, ring = targets, distance = 0
  while ring != 0 {
    var around: Holes = 0
    each_bit(ring, hole => {
      if hole < size { distances[hole] = distance }
      around |= @neighbors[hole]
    })

    ring = around & ~seen
    seen |= around
    distance += 1
  }

  distances
}

// Says how bad it is, in each hole, for a position to differ from the goal. A peg is hardest to
// fetch from far off, or from where it can't be jumped over.
pub fn Terrain.costs_against(self, goal: Holes) -> List<Int> {
  var costs = @distances_from(goal)
  for hole, edit cost in costs {
    cost = cost_per_hole + cost_per_distance * cost + @awkwardness[hole]
  }

  costs
}

pub inline fn each_bit(bits: u64, visit: fn(Hole)) {
  var left = bits
  while left != 0 {
    visit(left.trailing_zeros())
    left &= left - 1
  }
}
