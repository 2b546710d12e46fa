// A scout is a narrow beam that runs from one end of a puzzle to the other, on one core and with a
// few kilobytes of tables. It solves most puzzles in less time than the full search takes to start
// its threads. When it fails, that shows nothing.
//
// Taking a jump back is the same as making it with the pegs and the empty holes swapped, so a scout
// that goes backward swaps them, and then works just as one that goes forward.
import masks
import ./board { Hole, Holes, Jump, Puzzle, each_bit, has, max_holes, only }
import ./mover { Direction, axis_order, steps }
import ./terrain { Terrain }

// A position costs what the terrain asks for each hole where it differs from the goal. It also pays
// for the length of those holes' border, and for the square of each family's surplus of pegs.
const cost_per_border = 6
const cost_per_imbalance = 2

const max_axes = 3
pub const max_width = 1 << 20

// A set of holes, with its bits in each axis's order. The first is the board's own.
type Views = [u64; max_axes]

// This tells a jump's axis, the first of its three bits there, and whether that bit has a peg.
const step_count = max_axes * max_holes * 2
type StepNumber = u16 where it < step_count

// A jump, and what's needed to tell how it changes a position's cost. The border gets shorter for
// each hole beside the jump's ends or its middle where the pegs differ from `background`.
type Step {
  flips: Views = [0; max_axes],
  beside_ends: Holes = 0,
  beside_middle: Holes = 0,
  background: Holes = 0,
  family: Holes = 0,
  cost: i16 = 0,
  jump: u16 = 0,
}

// For each axis, `rising` has the first bit of each jump that goes toward the higher bits.
pub type Scout {
  direction: Direction,
  jumps: List<Jump>,
  start: Views,
  goal: Holes,
  gap: Int,
  rising: Views = [0; max_axes],
  falling: Views = [0; max_axes],
  steps: List<Step> = List.filled(step_count, Step {}),
}

// `cornered` means that the beam had room for every position, so that a wider one is no use.
pub type Report = found(List<Jump>) | missed | cornered

// The cost is counted from the layer's least.
type Entry { views: Views, cost: u8 }

// Where a position came from: the index of one of the last layer's entries, and then a step's
// number.
type Origin = u32
const step_bits = 9
const step_mask = (1 << step_bits) - 1

// Only the first `count` of each list are in use, and there's always a block to spare after those.
type Candidates { costs: List<i16> = [], origins: List<Origin> = [], count: Size = 0 }

const block = 32
const most_jumps = max_axes * max_holes + block

// The scout only makes the jumps that are listed.
pub fn Scout.new(puzzle: Puzzle, terrain: Terrain, jumps: [Jump], direction: Direction) -> Scout {
  (start, goal) = if direction is :forward {
    (puzzle.start, puzzle.finish)
  } else {
    (~puzzle.finish, ~puzzle.start)
  }

  var bits = [[u64(0); max_axes]; max_holes], views = [u64(0); max_axes]
  for axis, (down, right) in steps(puzzle.board.grid) {
    for bit, hole in axis_order(puzzle.board, down, right) {
      bits[hole][axis] = only(bit)
      if has(start, hole) { views[axis] |= only(bit) }
    }
  }

  all = ~u64(0) >> (max_holes - puzzle.board.size())
  gap = puzzle.jumps_needed()
  var scout = Scout { direction, jumps: copy jumps, start: views, goal: goal & all, gap }
  scout.learn_steps(terrain, bits)
  scout
}

// `bits` has each hole's bit in each axis's order.
simd fn Scout.learn_steps(edit self, terrain: Terrain, bits: [Views; max_holes]) {
  costs = terrain.costs_against(@goal)
  for index, jump in @jumps {
    var step = priced_step(terrain, costs, @goal, jump)
    step.jump = u16(index)
    for axis in 0..max_axes {
      step.flips[axis] = bits[jump.from][axis] | bits[jump.over][axis] | bits[jump.to][axis]
    }

    for axis in 0..max_axes {
      (from, over, to) = (bits[jump.from][axis], bits[jump.over][axis], bits[jump.to][axis])
      if to >> 1 == over and over >> 1 == from and from != 0 {
        @rising[axis] |= from
        @steps[step_number(axis, from.trailing_zeros(), from)] = step
        break
      }

      if from >> 1 == over and over >> 1 == to and to != 0 {
        @falling[axis] |= to
        @steps[step_number(axis, to.trailing_zeros(), 0)] = step
        break
      }
    }
  }
}

inline fn step_number(axis: Int, bit: Hole, view: u64) -> StepNumber {
  require 0 <= axis < max_axes

  StepNumber(2 * (max_holes * axis + bit) + Int((view >> bit) & 1))
}

inline fn priced_step(terrain: Terrain, costs: [Int], goal: Holes, jump: Jump) -> Step {
  // A hole's border is with those neighbors that differ from the goal if it doesn't, or the
  // reverse.
  wrong = (only(jump.from) | only(jump.over)) ^ goal
  beside_from = terrain.neighbors[jump.from] & ~jump.holes()
  beside_over = terrain.neighbors[jump.over] & ~jump.holes()
  beside_to = terrain.neighbors[jump.to] & ~jump.holes()
  beside_ends = beside_from | beside_to
  by_ends = (beside_from & spread(wrong, jump.from)) | (beside_to & spread(wrong, jump.to))
  by_middle = beside_over & spread(wrong, jump.over)

  // A neighbor that borders just one of two holes does so after the jump too.
  steady = beside_ends & beside_over & (by_ends ^ by_middle)
  family = terrain.families[jump.over]
  var cost = cost_per_imbalance * (1 + 2 * (goal & family).count_ones())
    + cost_per_border * ((beside_ends ^ steady).count_ones() + (beside_over ^ steady).count_ones())
  for hole in [jump.from, jump.over, jump.to] {
    cost += if has(wrong, hole) { -costs[hole] } else { costs[hole] }
  }

  Step {
    beside_ends: beside_ends ^ steady,
    beside_middle: beside_over ^ steady,
    background: goal ^ (by_ends | by_middle),
    family,
    cost: i16(cost),
  }
}

// Copies one hole's bit to every hole.
inline fn spread(holes: Holes, hole: Hole) -> Holes { 0 -% ((holes >> hole) & 1) }

inline fn Step.change_in_cost(self, pegs: Holes) -> Int {
  contrast = pegs ^ @background
  border = (contrast & @beside_ends).count_ones() + (contrast & @beside_middle).count_ones()
  Int(@cost) - 2 * cost_per_border * border - 2 * cost_per_imbalance * (pegs & @family).count_ones()
}

// Follows at most `width` jumps out of each layer, and at first only `first_width`.
pub fn Scout.run(self, first_width: Size, width: Size) -> Report {
  require 0 < first_width <= width <= max_width

  var entries: List<Entry> = [Entry { views: @start, cost: 0 }], next = List<Entry>()
  var candidates = Candidates {}, trail = List<Origin>(), layer_starts = List<Int>()
  var recent = List.filled(2 * width, u64(0))
  var size: Size = 1, is_whole = true, room = F64(first_width)
  growth = (F64(width) / room).pow(1.0 / F64(max(@gap - 2, 1)))
  for _ in 0..@gap {
    most = room.to_int_clamped(1, width)
    @list_candidates(entries[..size], edit candidates)
    is_whole = is_whole and candidates.count <= most
    candidates.keep_cheapest(most)
    layer_starts.push(trail.size)
    size = @follow(entries, candidates, edit recent, edit next, edit trail)
    swap(edit entries, edit next)
    if size == 0 { break }
    room *= growth
  }

  last = entries[..size].find_where(entry => entry.views[0] == @goal)
    else return if is_whole { :cornered } else { :missed }
  :found(@retrace(trail, layer_starts, last))
}

// Lists every jump from every entry.
simd fn Scout.list_candidates(self, entries: [Entry], edit candidates: Candidates) {
  require entries.size <= max_width

  steps = @steps[..step_count]
  var count: Size = 0
  for parent, entry in entries {
    if candidates.costs.size < count + most_jumps { candidates.grow(count + 2 * most_jumps) }
    edit costs = candidates.costs[count..count + most_jumps]
    edit origins = candidates.origins[count..count + most_jumps]
    var listed = 0
    for axis in 0..max_axes {
      view = entry.views[axis]
      rising = view & ~(view >> 2) & @rising[axis]
      falling = ~view & (view >> 2) & @falling[axis]
      each_bit((view >> 1) & (rising | falling), bit => {
        step = step_number(axis, bit, view)
        costs[listed] = i16(entry.cost + steps[step].change_in_cost(entry.views[0]))
        origins[listed] = Origin(parent << step_bits | step)
        listed += 1
      })
    }

    count += listed
  }

  candidates.count = count
}

fn Candidates.grow(edit self, size: Size) {
  @costs.grow_to(size, 0)
  @origins.grow_to(size, 0)
}

// Keeps no more than `most`, in their order, and counts their costs from the least. Nothing is
// sorted: a binary search finds the highest cost that there's room for.
simd fn Candidates.keep_cheapest(edit self, most: Size) {
  padded = @count.round_up(block)
  edit costs = @costs[..padded]
  costs[@count..].fill(i16.max_value())
  var least = i16.max_value()
  for cost in costs { least = min(least, cost) }
  var limit = i16.max_value() - 1
  if @count > most {
    limit = least
    for power in reverse 0..8 {
      raised = limit + i16(1 << power)
      if count_up_to(costs, raised) <= most { limit = raised }
    }
  }

  var kept = 0
  for first in 0..padded by block {
    each_bit(u64(masks.bitmask_x32(lane => costs[first + lane] <= limit)), lane => {
      costs[kept] = min(costs[first + lane] - least, u8.max_value())
      @origins[kept] = @origins[first + lane]
      kept += 1
    })
  }

  @count = min(kept, most)
}

inline fn count_up_to(costs: [i16], limit: i16) -> Int {
  var count = 0, first: Size = 0
  while first + block <= costs.size {
    count += masks.bitmask_x32(lane => costs[first + lane] <= limit).count_ones()
    first += block
  }

  count
}

// Puts the positions that the candidates lead to at the start of `next`, and returns how many there
// are. `recent` spots nearly all duplicates. It needn't be cleared, since each layer has its own
// number of pegs.
simd fn Scout.follow(
  self,
  entries: [Entry],
  candidates: Candidates,
  edit recent: [Holes],
  edit next: List<Entry>,
  edit trail: List<Origin>,
) -> Size {
  first = trail.size
  next.grow_to(candidates.count, Entry { views: @start, cost: 0 })
  trail.grow_by(candidates.count, 0)
  var kept: Size = 0
  for index, origin in candidates.origins[..candidates.count] {
    from = entries[origin >> step_bits].views
    flips = @steps[origin & step_mask].flips
    pegs = from[0] ^ flips[0]
    next[kept] = Entry {
      views: [pegs, from[1] ^ flips[1], from[2] ^ flips[2]],
      cost: u8(candidates.costs[index]),
    }

    trail[first + kept] = origin
    slot = Int((pegs *% 0x9e37_79b9_7f4a_7c15).mul_high(u64(recent.size)))
    kept += Int(replace(edit recent[slot], pegs) != pegs)
  }

  trail.truncate(first + kept)
  kept
}

// Lists the jumps that led to one of the last layer's entries, in the order that they're played.
fn Scout.retrace(self, trail: [Origin], layer_starts: [Int], last: Int) -> List<Jump> {
  var jumps = List<Jump>(), index = last
  for layer_start in reverse layer_starts {
    origin = trail[layer_start + index]
    jumps.push(@jumps[@steps[origin & step_mask].jump])
    index = Int(origin >> step_bits)
  }

  if @direction is :forward { jumps.reverse() }
  jumps
}
