// What the beams know about the lie of a board. It only steers them, so no answer rests on it.
import math { tau }
import random
import ./board { Board, Holes, each_bit, max_holes, only }

// These were chosen by trial, on 23 boards of 21 to 64 holes.
const cost_per_hole = 10
const cost_per_distance = 12
const cost_per_remoteness = 1.25
const cost_per_missing_landing = -4
const cost_per_missing_crossing = 9
const tilt_per_step = 6.0
const bump_size = 6.0

// A drawing's parts may be any distance apart, but a board in one piece stays under this.
const max_cost = 4096

// Two holes are neighbors if some jump passes through both. A peg that jumps stays in its family,
// which has every other hole of every other row.
pub type Terrain {
  pub readonly neighbors: [Holes; max_holes],
  pub readonly families: [Holes; max_holes],
  spots: List<Spot>,
}

// `down` and `right` are from the middle of the board, in steps between neighbors. `shift` is what
// the last shake added to the cost.
type Spot { down: F64, right: F64, cost: F64, shift: F64 = 0.0 }

pub fn Terrain.new(board: Board) -> Terrain {
  var neighbors = [u64(0); max_holes], landings = [0; max_holes], passes = [0; max_holes]
  for jump in board.jumps {
    neighbors[jump.from] |= only(jump.over)
    neighbors[jump.over] |= only(jump.from)
    landings[jump.to] += 1
    passes[jump.over] += 1
  }

  axes = if board.grid is :square { 2 } else { 3 }
  middle_row = F64(board.places.sum(place => place.row)) / F64(board.size())
  middle_column = F64(board.places.sum(place => place.column)) / F64(board.size())
  row_height = if board.grid is :square { 1.0 } else { 0.75.sqrt() }
  spots = List.filled_by(board.size(), hole => {
    down = (F64(board.places[hole].row) - middle_row) * row_height
    right = (F64(board.places[hole].column) - middle_column) / 2.0
    awkwardness = cost_per_missing_landing * (2 * axes - landings[hole])
      + cost_per_missing_crossing * (axes - passes[hole] / 2)
    remoteness = cost_per_remoteness * (down * down + right * right)
    Spot { down, right, cost: F64(cost_per_hole + awkwardness) + remoteness }
  })

  Terrain { neighbors, families: families(board), spots }
}

// Tilts the board some way and adds small bumps. A beam then clears one side first, where it would
// have filled up with mirror images, and doesn't repeat the last beam's mistake.
pub fn Terrain.shake(edit self, edit rng: random.Rng) {
  angle = tau * rng.float()
  (down, right) = (tilt_per_step * angle.sin(), tilt_per_step * angle.cos())
  for edit spot in @spots {
    spot.shift = down * spot.down + right * spot.right + bump_size * (2.0 * rng.float() - 1.0)
  }
}

fn families(board: Board) -> [Holes; max_holes] {
  numbers = board.places.map(place => {
    column = if board.grid is :square { place.column } else { place.column + place.row }
    2 * (place.row % 2) + column / 2 % 2
  })

  var members = [u64(0); 4], by_hole = [u64(0); max_holes]
  for hole, number in numbers { members[number] |= only(hole) }
  for hole, number in numbers { by_hole[hole] = members[number] }
  by_hole
}

// Counts the steps from each hole to the nearest target. One that's cut off gets the board's size.
pub fn Terrain.distances_from(self, targets: Holes) -> List<Int> {
  size = @spots.size
  var distances = List.filled(size, size), seen = targets, ring = targets, distance = 0
  while ring != 0 {
    var around: Holes = 0
    each_bit(ring, hole => {
      if hole < size { distances[hole] = distance }
      around |= @neighbors[hole]
    })

    ring = around & ~seen
    seen |= around
    distance += 1
  }

  distances
}

// Says how bad it is, in each hole, for a position to differ from the goal. A peg is hardest to
// fetch from far off, or from where it can't be jumped over.
pub fn Terrain.costs_against(self, goal: Holes) -> List<Int> {
  var costs = @distances_from(goal)
  for hole, edit cost in costs {
    own = (@spots[hole].cost + @spots[hole].shift).round().to_int_clamped(-max_cost, max_cost)
    cost = own + cost_per_distance * cost
  }

  costs
}
