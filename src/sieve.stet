// Prunes a search with pagoda functions, which it learns from the search's own positions.
//
// Going forward, a position that weighs less than the finish can never reach it. Going backward,
// one that weighs more than the start can't have come from it.
part proofs/sieve

import parallel
import ./board { Board, Hole, Holes, Puzzle, has, total }
import ./game { can_reach, is_game }
import ./layer { Layer }
import ./mover { Direction }
import ./obstacle { Weights, game_never_gains, is_pagoda, never_gains, weigh }
import ./pagoda
import ./position_set { holds, keep_where }

const lanes = 32
const sample_size = 2048
const max_rounds = 8
const trials_per_round = 8

// A function has to rule out this many of the sample to be worth a lane.
const least_catch = 10

// Each lane is one function. There's a row for each value of each of a position's bytes, and adding
// up its eight rows gives the weight that it has to spare, by all of the functions at once.
type Row = [i16; lanes]

pub type Sieve {
  pub readonly board: Board,
  pub readonly direction: Direction,
  pub readonly goal: Holes,
  rows: List<Row> = List.filled(8 * 256, [0; lanes]),
  function_count: Size = 0,
}
  claim @rows.size == 8 * 256
  claim every pegs: Holes {
    if is_alive(@board, @direction, @goal, pegs) { can_spare(@rows, pegs) }
  }

pub fn Sieve.new(puzzle: Puzzle, direction: Direction) -> Sieve {
  claim result.is_for(puzzle, direction)

  Sieve { board: puzzle.board, direction, goal: direction.goal(puzzle) }
}

// Removes positions that some pagoda function shows to be dead ends.
pub fn Sieve.prune(edit self, edit layer: Layer) {
  claim @board == old @board and @direction == old @direction and @goal == old @goal
  claim every pegs: Holes {
    if holds((old layer).shards, pegs) and is_alive(@board, @direction, @goal, pegs) {
      holds(layer.shards, pegs)
    }
  }

  // A linear program costs about as much as expanding one position for each entry of its tableau.
  round_cost = trials_per_round * 2 * (@board.size() * @board.jumps.size + 1)
  @learn(layer, min(layer.size() / round_cost, max_rounds))
  if @function_count > 0 {
    layer.thin_shards((edit shard) => keep_admitted(@rows, edit shard))
  }
}

simd fn keep_admitted(rows: [Row], edit positions: List<Holes>) {
  require rows.size == 8 * 256
  claim every pegs in old positions {
    if can_spare(rows, pegs) { positions.has(pegs) }
  }

  keep_where(edit positions, pegs => is_admitted(rows, pegs))
}

inline fn is_admitted(rows: [Row], pegs: Holes) -> Bool {
  require rows.size == 8 * 256
  claim if can_spare(rows, pegs) { result }

  var sums: Row = [0; lanes], signs: i16 = 0
  for byte in 0..8 {
    invariant every lane in 0..lanes {
      (sums[lane] - lane_total(rows, lane, pegs, byte)) % 65_536 == 0
    }

    sums = add_rows(sums, rows[256 * byte + u8.wrap(pegs >> (8 * byte))])
  }

  for lane in 0..lanes { signs |= sums[lane] }

  signs >= 0
}

// `add` only accepts a function whose sums all fit, so this never wraps.
inline fn add_rows(take sums: Row, row: Row) -> Row {
  claim every lane in 0..lanes { (result[lane] - sums[lane] - row[lane]) % 65_536 == 0 }

  for lane in 0..lanes { sums[lane] = sums[lane] +% row[lane] }
  sums
}

// Looks for a function against each of a few positions, and keeps those that catch many others.
fn Sieve.learn(edit self, layer: Layer, rounds: Int) {
  claim @board == old @board and @direction == old @direction and @goal == old @goal

  if rounds == 0 or @function_count == lanes { return }
  var sample = layer.sample(sample_size)
  keep_admitted(@rows, edit sample)
  for _ in 0..rounds {
    trials = sample.split_off(max(sample.size - trials_per_round, 0))
    for found in parallel.map(trials, pegs => @function_against(pegs)) {
      weights = found else continue
      if sample.count(pegs => spare(weights, @direction, @goal, pegs) < 0) < least_catch {
        continue
      }

      @add(weights)
      keep_admitted(@rows, edit sample)
    }
  }
}

fn Sieve.function_against(self, pegs: Holes) -> Weights? {
  match @direction {
    :forward => pagoda.find(@board, pegs, @goal)
    :backward => pagoda.find(@board, @goal, pegs)
  }
}

// How much weight may still be lost on the way between the position and the goal.
fn spare(weights: [Int], direction: Direction, goal: Holes, pegs: Holes) -> Int {
  claim result == to_spare(weights, direction, goal, pegs)

  lead = weigh(weights, pegs) - weigh(weights, goal)
  if direction is :forward { lead } else { -lead }
}

// Leaves the function out if there's no lane for it or it's too heavy for one, which only costs
// some pruning.
fn Sieve.add(edit self, weights: [Int]) {
  if not is_pagoda(@board, weights) { panic("a pagoda function failed its check") }
  if @function_count == lanes or weights.sum(weight => weight.abs()) > i16.max_value() { return }
  spec before = @rows
  fill_lane(edit @rows, @function_count, weights, @direction, @goal)
  prove every pegs: Holes {
    if is_alive(@board, @direction, @goal, pegs) { can_spare(@rows, pegs) }
  } by {
    shares_add_up(@rows, @function_count, weights, @direction, @goal, pegs)
    alive_has_some_to_spare(@board, weights, @direction, @goal, pegs)
    prove every lane in 0..lanes {
      lane == @function_count
        or lane_total(@rows, lane, pegs, 8) == lane_total(before, lane, pegs, 8)
    } by {
      same_lane(before, @rows, lane, pegs, 8)
    }
  }

  @function_count += 1
}

// The goal has nothing to spare, so changing one of its bytes gives that byte's share.
fn fill_lane(edit rows: [Row], lane: Size, weights: [Int], direction: Direction, goal: Holes) {
  require rows.size == 8 * 256, lane < lanes
  claim has_shares(rows, lane, weights, direction, goal, rows.size)
  claim every index, row in rows {
    every other in 0..lanes { other == lane or row[other] == (old rows)[index][other] }
  }

  for index in 0..rows.size {
    rows[index][lane] =
      i16(spare(weights, direction, goal, with_byte(goal, index / 256, u8(index % 256))))
  }
}

fn with_byte(pegs: Holes, byte: Size, value: u8) -> Holes {
  require byte < 8

  (pegs & ~(u64(0xff) << (8 * byte))) | (u64(value) << (8 * byte))
}

// Whether some game joins the position to the goal.
pub spec fn is_alive(board: Board, direction: Direction, goal: Holes, pegs: Holes) -> Bool {
  if direction is :forward { can_reach(board, pegs, goal) } else { can_reach(board, goal, pegs) }
}

pub spec fn Sieve.is_for(self, puzzle: Puzzle, direction: Direction) -> Bool {
  @board == puzzle.board and @direction == direction and @goal == direction.goal(puzzle)
}
