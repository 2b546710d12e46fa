// Tries to cross the gap between two fronts by following only the most promising positions. That
// solves boards that are far too large to search in full. When it fails, that shows nothing.
import ./board { Holes, Puzzle, has }
import ./front { Front }
import ./layer { Layer, OutOfMemory }
import ./mover { Direction, Mover }
import ./terrain { Terrain }

// These were chosen by trial, on 14 boards of 28 to 64 holes.
const cost_per_difference = 5
const cost_per_border = 5

// Besides its trail, a beam needs a hash set for all that one layer leads to. This is about how
// many layers' worth of memory that takes.
const spare_layers = 48

// Ranks positions by how they differ from the goal. It's best to differ in one compact patch, near
// the holes where the last jumps will be, since a peg that's left behind can seldom be fetched.
type Guide { goal: Holes, cost_by_byte: [[u32; 256]; 8] }

fn Guide.new(puzzle: Puzzle, direction: Direction) -> Guide {
  goal = direction.goal(puzzle)

  // Going forward, pegs have to gather on the finish's. Going backward, empty holes have to gather
  // on the start's.
  distances = Terrain(puzzle.board).distances_from(if direction is :forward { goal } else { ~goal })
  var cost_by_byte = [[u32(0); 256]; 8]
  for hole, distance in distances {
    for value in 0..256 {
      if has(u64(value), hole % 8) {
        cost_by_byte[hole / 8][value] += u32(cost_per_difference + distance * distance)
      }
    }
  }

  Guide { goal, cost_by_byte }
}

inline fn Guide.cost(self, mover: Mover, pegs: Holes) -> Int {
  differences = pegs ^ @goal
  var cost = cost_per_border * mover.border_length(differences)
  for byte in 0..8 {
    cost += @cost_by_byte[byte][u8.wrap(differences >> (8 * byte))]
  }

  cost
}

// Returns the widest beam that's likely to fit in `room` bytes.
pub fn widest(gap: Size, room: Size) -> Size { room / layer.position_bytes / (gap + spare_layers) }

pub data Plan { gap: Size, width: Size, room: Size } where gap > 0

// Returns a path from a position on the edge of `to` back to one on the edge of `from`.
pub fn cross(puzzle: Puzzle, mover: Mover, from: Front, to: Front, plan: Plan) -> List<Holes>? {
  guide = Guide(puzzle, from.direction)
  var sieve = copy from.sieve
  var trail: List<Layer> = [from.edge.cheapest(plan.width, pegs => guide.cost(mover, pegs))]
  loop {
    room = max(plan.room - trail.sum(layer => layer.bytes()), 0)
    var next = trail[trail.size - 1].next(mover, from.direction, room) catch OutOfMemory(_) {
      return none
    }

    if trail.size == plan.gap {
      return layer.retrace(trail, mover, from.direction, try next.meet(to.edge))
    }

    sieve.prune(edit next)
    if next.size() == 0 { return none }
    trail.push(next.cheapest(plan.width, pegs => guide.cost(mover, pegs)))
  }
}
