// Short proofs that a puzzle is impossible. Other modules propose them, and this one decides
// whether they hold.
import ./board {
  Board, Holes, Jump, Puzzle, has, is_straight, leads, max_holes, total, total_after_jump,
}

// A number for each hole.
pub type Weights = List<Int>

pub type Obstacle =
  | too_few_pegs     // the start has no more pegs than the finish
  | no_first_jump    // nothing can be played from the start
  | no_last_jump     // no jump can leave the finish behind
  | parity(Weights)  // no jump changes whether the total is odd, but the puzzle needs that
  | pagoda(Weights)  // no jump increases the total, but the puzzle needs that

// Adds up the weights of the holes that have pegs.
pub fn weigh(weights: [Int], pegs: Holes) -> Int {
  require weights.size <= max_holes
  claim result == total(weights, pegs)

  var sum = 0
  for hole, weight in weights {
    if has(pegs, hole) { sum += weight }
  }

  sum
}

// Whether no jump on the board increases the total.
pub fn is_pagoda(board: Board, weights: [Int]) -> Bool {
  claim result == (weights.size == board.size() and never_gains(board, weights))

  weights.size == board.size() and board.jumps.all(jump => gain(weights, jump) <= 0)
}

// Whether every jump on the board changes the total by an even number.
fn is_parity_class(board: Board, weights: [Int]) -> Bool {
  claim result == (weights.size == board.size() and keeps_parity(board, weights))

  weights.size == board.size() and board.jumps.all(jump => gain(weights, jump) % 2 == 0)
}

fn gain(weights: [Int], jump: Jump) -> Int {
  weights[jump.to] - weights[jump.from] - weights[jump.over]
}

pub fn Obstacle.blocks(self, puzzle: Puzzle) -> Bool {
  claim if result { is_impossible(puzzle) }

  Puzzle { board, start, finish } = puzzle
  if start == finish { return false }
  match self {
    :too_few_pegs => {
      ones = List.filled(board.size(), 1)
      prove every jumps: List<Jump> {
        if leads(board, start, jumps, finish) { total(ones, finish) < total(ones, start) }
      } by {
        each_jump_costs_a_peg(board, ones, start, jumps, finish)
      }

      weigh(ones, start) <= weigh(ones, finish)
    }
    :no_first_jump => not board.jumps.any(jump => jump.is_open(start))
    :no_last_jump => {
      prove every jumps: List<Jump> {
        if leads(board, start, jumps, finish) {
          any jump in board.jumps { may_have_been_last(jump, finish) }
        }
      } by {
        last_jump_shows(board, start, jumps, finish)
      }

      not board.jumps.any(jump => may_have_been_last(jump, finish))
    }
    :parity(weights) => {
      if not is_parity_class(board, weights) { return false }
      prove every jumps: List<Jump> {
        if leads(board, start, jumps, finish) {
          (total(weights, start) - total(weights, finish)) % 2 == 0
        }
      } by {
        parity_never_changes(board, weights, start, jumps, finish)
      }

      (weigh(weights, start) - weigh(weights, finish)) % 2 != 0
    }
    :pagoda(weights) => {
      if not is_pagoda(board, weights) { return false }
      prove every jumps: List<Jump> {
        if leads(board, start, jumps, finish) { total(weights, finish) <= total(weights, start) }
      } by {
        total_never_rises(board, weights, start, jumps, finish)
      }

      weigh(weights, start) < weigh(weights, finish)
    }
  }
}

fn may_have_been_last(jump: Jump, pegs: Holes) -> Bool {
  has(pegs, jump.to) and not has(pegs, jump.from) and not has(pegs, jump.over)
}

pub spec fn is_impossible(puzzle: Puzzle) -> Bool {
  every jumps: List<Jump> { not leads(puzzle.board, puzzle.start, jumps, puzzle.finish) }
}

pub spec fn never_gains(board: Board, weights: [Int]) -> Bool {
  every jump: Jump {
    if is_straight(board.grid, board.places, jump) {
      weights[jump.to] <= weights[jump.from] + weights[jump.over]
    }
  }
}

pub spec fn keeps_parity(board: Board, weights: [Int]) -> Bool {
  every jump: Jump {
    if is_straight(board.grid, board.places, jump) {
      (weights[jump.to] - weights[jump.from] - weights[jump.over]) % 2 == 0
    }
  }
}

proof fn each_jump_costs_a_peg(
  board: Board,
  ones: [Int],
  pegs: Holes,
  jumps: [Jump],
  finish: Holes,
) {
  require ones.size == board.size(), every one in ones { one == 1 }
  claim if leads(board, pegs, jumps, finish) {
    total(ones, finish) == total(ones, pegs) - jumps.size
  }

  if jumps.size > 0 and leads(board, pegs, jumps, finish) {
    total_after_jump(board, ones, pegs, jumps[0])
    each_jump_costs_a_peg(board, ones, jumps[0].play(pegs), jumps[1..], finish)
  }
}

proof fn last_jump_shows(board: Board, pegs: Holes, jumps: [Jump], finish: Holes) {
  claim if jumps.size > 0 and leads(board, pegs, jumps, finish) {
    board.jumps.has(jumps[jumps.size - 1]) and may_have_been_last(jumps[jumps.size - 1], finish)
  }

  if jumps.size > 0 {
    last_jump_shows(board, jumps[0].play(pegs), jumps[1..], finish)
  }
}

proof fn parity_never_changes(
  board: Board,
  weights: [Int],
  pegs: Holes,
  jumps: [Jump],
  finish: Holes,
) {
  require weights.size == board.size(), keeps_parity(board, weights)
  claim if leads(board, pegs, jumps, finish) {
    (total(weights, pegs) - total(weights, finish)) % 2 == 0
  }

  if jumps.size > 0 and leads(board, pegs, jumps, finish) {
    total_after_jump(board, weights, pegs, jumps[0])
    parity_never_changes(board, weights, jumps[0].play(pegs), jumps[1..], finish)
  }
}

proof fn total_never_rises(
  board: Board,
  weights: [Int],
  pegs: Holes,
  jumps: [Jump],
  finish: Holes,
) {
  require weights.size == board.size(), never_gains(board, weights)
  claim if leads(board, pegs, jumps, finish) { total(weights, finish) <= total(weights, pegs) }

  if jumps.size > 0 and leads(board, pegs, jumps, finish) {
    total_after_jump(board, weights, pegs, jumps[0])
    total_never_rises(board, weights, jumps[0].play(pegs), jumps[1..], finish)
  }
}
