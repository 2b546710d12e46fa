// Prunes a search with pagoda functions, which it learns from the search's own positions.
//
// Going forward, a position that weighs less than the finish can never reach it. Going backward,
// one that weighs more than the start can't have come from it.
import parallel
import ./board { Board, Holes, Puzzle }
import ./layer { Layer }
import ./mover { Direction }
import ./obstacle { Weights, is_pagoda, weigh }
import ./pagoda
import ./position_set { keep_where }

const lanes = 32
const sample_size = 2048
const max_rounds = 8
const trials_per_round = 8

// A function has to rule out this many of the sample to be worth a lane.
const least_catch = 10

// Each lane is one function. There's a row for each value of each of a position's bytes, and adding
// up its eight rows gives the weight that it has to spare, by all of the functions at once.
type Row = [i16; lanes]

pub type Sieve {
  board: Board,
  direction: Direction,
  goal: Holes,
  rows: List<Row> = List.filled(8 * 256, [0; lanes]),
  function_count: Size = 0,
}

pub fn Sieve.new(puzzle: Puzzle, direction: Direction) -> Sieve {
  Sieve { board: puzzle.board, direction, goal: direction.goal(puzzle) }
}

// Removes positions that some pagoda function shows to be dead ends.
pub fn Sieve.prune(edit self, edit layer: Layer) {
  // A linear program costs about as much as expanding one position for each entry of its tableau.
  round_cost = trials_per_round * 2 * (@board.size() * @board.jumps.size + 1)
  @learn(layer, min(layer.size() / round_cost, max_rounds))
  if @function_count > 0 {
    layer.thin_shards((edit shard) => keep_admitted(@rows, edit shard))
  }
}

simd fn keep_admitted(rows: [Row], edit positions: List<Holes>) {
  require rows.size == 8 * 256

  keep_where(edit positions, pegs => {
    var spare: Row = [0; lanes], signs: i16 = 0
    for byte in 0..8 {
      row = rows[256 * byte + u8.wrap(pegs >> (8 * byte))]

      // `add` only accepts a function whose sums all fit, so this never wraps.
      for lane in 0..lanes { spare[lane] = spare[lane] +% row[lane] }
    }

    for lane in 0..lanes { signs |= spare[lane] }
    signs >= 0
  })
}

// Looks for a function against each of a few positions, and keeps those that catch many others.
fn Sieve.learn(edit self, layer: Layer, rounds: Int) {
  if rounds == 0 or @function_count == lanes { return }
  var sample = layer.sample(sample_size)
  keep_admitted(@rows, edit sample)
  for _ in 0..rounds {
    trials = sample.split_off(max(sample.size - trials_per_round, 0))
    for found in parallel.map(trials, pegs => @function_against(pegs)) {
      weights = found else continue
      if sample.count(pegs => @spare(weights, pegs) < 0) < least_catch { continue }
      @add(weights)
      keep_admitted(@rows, edit sample)
    }
  }
}

fn Sieve.function_against(self, pegs: Holes) -> Weights? {
  match @direction {
    :forward => pagoda.find(@board, pegs, @goal)
    :backward => pagoda.find(@board, @goal, pegs)
  }
}

// How much weight may still be lost on the way between the position and the goal.
fn Sieve.spare(self, weights: [Int], pegs: Holes) -> Int {
  lead = weigh(weights, pegs) - weigh(weights, @goal)
  if @direction is :forward { lead } else { -lead }
}

// Leaves the function out if there's no lane for it or it's too heavy for one, which only costs
// some pruning.
fn Sieve.add(edit self, weights: [Int]) {
  if not is_pagoda(@board, weights) { panic("a pagoda function failed its check") }
  if @function_count == lanes or weights.sum(weight => weight.abs()) > i16.max_value() { return }
  for byte in 0..8 {
    // The goal has nothing to spare, so changing one of its bytes gives that byte's share.
    others = @goal & ~(u64(0xff) << (8 * byte))
    for value in 0..256 {
      share = @spare(weights, others | (u64(value) << (8 * byte)))
      @rows[256 * byte + value][@function_count] = i16(share)
    }
  }

  @function_count += 1
}
