part of sieve

spec fn to_spare(weights: [Int], direction: Direction, goal: Holes, pegs: Holes) -> Int {
  lead = total(weights, pegs) - total(weights, goal)
  if direction is :forward { lead } else { -lead }
}

spec fn byte_of(pegs: Holes, byte: Int) -> u8 {
  require 0 <= byte < 8

  u8.wrap(pegs >> (8 * byte))
}

// What one lane has for the position's first few bytes, with no wrapping.
spec fn lane_total(rows: [Row], lane: Int, pegs: Holes, bytes: Int) -> Int {
  require rows.size == 8 * 256, 0 <= lane < lanes, 0 <= bytes <= 8

  if bytes == 0 { return 0 }
  lane_total(rows, lane, pegs, bytes - 1) + rows[256 * (bytes - 1) + byte_of(pegs, bytes - 1)][lane]
}

spec fn can_spare(rows: [Row], pegs: Holes) -> Bool {
  rows.size == 8 * 256
    and every lane in 0..lanes { 0 <= lane_total(rows, lane, pegs, 8) <= i16.max_value() }
}

spec fn has_shares(
  rows: [Row],
  lane: Int,
  weights: [Int],
  direction: Direction,
  goal: Holes,
  count: Int,
) -> Bool {
  require 0 <= lane < lanes, count <= rows.size <= 8 * 256

  every index in 0..count {
    rows[index][lane]
      == to_spare(weights, direction, goal, with_byte(goal, index / 256, u8(index % 256)))
  }
}

proof fn same_lane(before: [Row], after: [Row], lane: Int, pegs: Holes, bytes: Int) {
  require before.size == 8 * 256, after.size == 8 * 256, 0 <= lane < lanes, 0 <= bytes <= 8
  require every index, row in after { row[lane] == before[index][lane] }
  claim lane_total(after, lane, pegs, bytes) == lane_total(before, lane, pegs, bytes)
}

// The goal, with its first few bytes taken from the position.
spec fn blend(goal: Holes, pegs: Holes, bytes: Int) -> Holes {
  require 0 <= bytes <= 8
  claim every hole: Hole {
    has(result, hole) == has(if hole / 8 < bytes { pegs } else { goal }, hole)
  }

  if bytes == 8 { return pegs }
  low = (u64(1) << (8 * bytes)) - 1
  (pegs & low) | (goal & ~low)
}

proof fn totals_balance(weights: [Int], a: Holes, b: Holes, c: Holes, d: Holes) {
  require every hole: Hole {
    Int(has(a, hole)) + Int(has(b, hole)) == Int(has(c, hole)) + Int(has(d, hole))
  }

  claim total(weights, a) + total(weights, b) == total(weights, c) + total(weights, d)
}

proof fn first_shares_add_up(
  rows: [Row],
  lane: Int,
  weights: [Int],
  direction: Direction,
  goal: Holes,
  pegs: Holes,
  bytes: Int,
) {
  require rows.size == 8 * 256, 0 <= lane < lanes, 0 <= bytes <= 8
  require has_shares(rows, lane, weights, direction, goal, rows.size)
  claim lane_total(rows, lane, pegs, bytes)
    == to_spare(weights, direction, goal, blend(goal, pegs, bytes))

  if bytes > 0 {
    byte = bytes - 1
    changed = with_byte(goal, byte, byte_of(pegs, byte))

    // This byte's row holds what there is to spare if only this byte differs from the goal.
    prove rows[256 * byte + byte_of(pegs, byte)][lane]
      == to_spare(weights, direction, goal, changed)
    first_shares_add_up(rows, lane, weights, direction, goal, pegs, byte)
    totals_balance(weights, blend(goal, pegs, bytes), goal, blend(goal, pegs, byte), changed)
  }
}

proof fn totals_are_close(weights: [Int], a: Holes, b: Holes) {
  claim (total(weights, a) - total(weights, b)).abs() <= weights.sum(weight => weight.abs())
}

proof fn shares_add_up(
  rows: [Row],
  lane: Int,
  weights: [Int],
  direction: Direction,
  goal: Holes,
  pegs: Holes,
) {
  require rows.size == 8 * 256, 0 <= lane < lanes
  require has_shares(rows, lane, weights, direction, goal, rows.size)
  claim lane_total(rows, lane, pegs, 8) == to_spare(weights, direction, goal, pegs)
  claim lane_total(rows, lane, pegs, 8) <= weights.sum(weight => weight.abs())

  first_shares_add_up(rows, lane, weights, direction, goal, pegs, 8)
  totals_are_close(weights, pegs, goal)
}

proof fn alive_has_some_to_spare(
  board: Board,
  weights: [Int],
  direction: Direction,
  goal: Holes,
  pegs: Holes,
) {
  require weights.size == board.size(), never_gains(board, weights)
  require is_alive(board, direction, goal, pegs)
  claim to_spare(weights, direction, goal, pegs) >= 0

  prove every path: List<Holes> {
    if is_game(board, path) {
      total(weights, path[path.size - 1]) <= total(weights, path[0])
    }
  } by {
    game_never_gains(board, weights, path)
  }
}
