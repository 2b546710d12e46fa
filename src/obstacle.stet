// Short proofs that a puzzle is impossible. Other modules propose them, and this one decides
// whether they hold.
part proofs/obstacle

import ./board {
  Board, Hole, Holes, Jump, Puzzle, has, is_legal, is_straight, leads, max_holes, only, total,
  total_after_jump,
}
import ./game { is_game, is_made, move_removes_one_peg, path_of, solution_is_a_game }

// A number for each hole.
pub type Weights = List<Int>

pub type Obstacle =
  | too_few_pegs     // the start has no more pegs than the finish
  | no_first_jump    // nothing can be played from the start
  | no_last_jump     // no jump can leave the finish behind
  | parity(Holes)    // no jump changes whether these holes' count is odd, but the puzzle needs that
  | pagoda(Weights)  // no jump increases the total, but the puzzle needs that
  | piece(Holes)     // no jump takes the last peg from these holes, but the puzzle needs that

pub fn Obstacle.blocks(self, puzzle: Puzzle) -> Bool {
  claim if result { is_impossible(puzzle) }
  claim result == @is_true_of(puzzle)

  proof true_obstacle_leaves_no_solution(self, puzzle)

  puzzle.start != puzzle.finish and match self {
    :too_few_pegs => puzzle.jumps_needed() <= 0
    :no_first_jump => not puzzle.board.jumps.any(jump => jump.is_open(puzzle.start))
    :no_last_jump => not puzzle.board.jumps.any(jump => may_have_been_last(jump, puzzle.finish))
    :parity(holes) => changes_parity_of(puzzle, holes)
    :pagoda(weights) => gains_weight_by(puzzle, weights)
    :piece(holes) => empties_piece(puzzle, holes)
  }
}

fn changes_parity_of(puzzle: Puzzle, class: Holes) -> Bool {
  jumps_touch_none_or(puzzle.board, class, 2)
    and (pegs_in(class, puzzle.start) - pegs_in(class, puzzle.finish)) % 2 != 0
}

fn gains_weight_by(puzzle: Puzzle, weights: [Int]) -> Bool {
  is_pagoda(puzzle.board, weights) and weigh(weights, puzzle.start) < weigh(weights, puzzle.finish)
}

fn empties_piece(puzzle: Puzzle, piece: Holes) -> Bool {
  jumps_touch_none_or(puzzle.board, piece, 3)
    and puzzle.start & piece != 0
    and puzzle.finish & piece == 0
}

// Adds up the weights of the holes that have pegs.
pub fn weigh(weights: [Int], pegs: Holes) -> Int {
  require weights.size <= max_holes
  claim result == total(weights, pegs)

  var sum = 0
  for hole, weight in weights {
    if has(pegs, hole) { sum += weight }
  }

  sum
}

pub fn pegs_in(holes: Holes, pegs: Holes) -> Int { (pegs & holes).count_ones() }

// Whether no jump on the board increases the total.
pub fn is_pagoda(board: Board, weights: [Int]) -> Bool {
  claim result == (weights.size == board.size() and never_gains(board, weights))

  weights.size == board.size() and board.jumps.all(jump => gain(weights, jump) <= 0)
}

// Whether the holes are all on the board, and every jump touches this many of them or none.
fn jumps_touch_none_or(board: Board, holes: Holes, count: Int) -> Bool {
  claim result == (are_on(board, holes) and touches_or_misses(board, holes, count))

  (every hole in board.size()..max_holes { not has(holes, hole) }) and board.jumps.all(jump => {
    touched = Int(has(holes, jump.from)) + Int(has(holes, jump.over)) + Int(has(holes, jump.to))
    touched == 0 or touched == count
  })
}

fn gain(weights: [Int], jump: Jump) -> Int {
  weights[jump.to] - weights[jump.from] - weights[jump.over]
}

fn may_have_been_last(jump: Jump, pegs: Holes) -> Bool {
  has(pegs, jump.to) and not has(pegs, jump.from) and not has(pegs, jump.over)
}

pub spec fn is_impossible(puzzle: Puzzle) -> Bool {
  every jumps: List<Jump> { not leads(puzzle.board, puzzle.start, jumps, puzzle.finish) }
}

// Whether the reason that's printed for the obstacle is true.
pub spec fn Obstacle.is_true_of(self, puzzle: Puzzle) -> Bool {
  Puzzle { board, start, finish } = puzzle
  start != finish and match self {
    :too_few_pegs => start.count_ones() <= finish.count_ones()
    :no_first_jump => every jump: Jump { not is_legal(board, start, jump) }
    :no_last_jump => every jump: Jump {
      not (is_straight(board.grid, board.places, jump) and may_have_been_last(jump, finish))
    }
    :parity(holes) => are_on(board, holes)
      and touches_or_misses(board, holes, 2)
      and ((start & holes).count_ones() - (finish & holes).count_ones()) % 2 != 0
    :pagoda(weights) => weights.size == board.size()
      and never_gains(board, weights)
      and total(weights, start) < total(weights, finish)
    :piece(holes) => are_on(board, holes)
      and touches_or_misses(board, holes, 3)
      and start & holes != 0
      and finish & holes == 0
  }
}

spec fn are_on(board: Board, holes: Holes) -> Bool {
  every hole: Hole { hole < board.size() or not has(holes, hole) }
}

// Whether every jump touches this many of the holes, or none.
spec fn touches_or_misses(board: Board, holes: Holes, count: Int) -> Bool {
  every jump: Jump {
    if is_straight(board.grid, board.places, jump) {
      touched = Int(has(holes, jump.from)) + Int(has(holes, jump.over)) + Int(has(holes, jump.to))
      touched == 0 or touched == count
    }
  }
}

pub spec fn never_gains(board: Board, weights: [Int]) -> Bool {
  every jump: Jump {
    if is_straight(board.grid, board.places, jump) {
      weights[jump.to] <= weights[jump.from] + weights[jump.over]
    }
  }
}
