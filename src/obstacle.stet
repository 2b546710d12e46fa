// Short proofs that a puzzle is impossible. Other modules propose them, and this one decides
// whether they hold.
import ./board {
  Board, Hole, Holes, Jump, Puzzle, has, is_legal, is_straight, leads, max_holes, only, total,
  total_after_jump,
}
import ./game { is_made, move_removes_one_peg, one_more_peg }

// A number for each hole.
pub type Weights = List<Int>

pub type Obstacle =
  | too_few_pegs     // the start has no more pegs than the finish
  | no_first_jump    // nothing can be played from the start
  | no_last_jump     // no jump can leave the finish behind
  | parity(Holes)    // no jump changes whether these holes' count is odd, but the puzzle needs that
  | pagoda(Weights)  // no jump increases the total, but the puzzle needs that
  | piece(Holes)     // no jump takes the last peg from these holes, but the puzzle needs that

// Adds up the weights of the holes that have pegs.
pub fn weigh(weights: [Int], pegs: Holes) -> Int {
  require weights.size <= max_holes
  claim result == total(weights, pegs)

  var sum = 0
  for hole, weight in weights {
    if has(pegs, hole) { sum += weight }
  }

  sum
}

pub fn pegs_in(holes: Holes, pegs: Holes) -> Int { (pegs & holes).count_ones() }

// Whether no jump on the board increases the total.
pub fn is_pagoda(board: Board, weights: [Int]) -> Bool {
  claim result == (weights.size == board.size() and never_gains(board, weights))

  weights.size == board.size() and board.jumps.all(jump => gain(weights, jump) <= 0)
}

// Whether the holes are all on the board, and every jump touches this many of them or none.
fn jumps_touch_none_or(board: Board, holes: Holes, count: Int) -> Bool {
  claim result == (are_on(board, holes) and touches_or_misses(board, holes, count))

  (every hole in board.size()..max_holes { not has(holes, hole) }) and board.jumps.all(jump => {
    touched = Int(has(holes, jump.from)) + Int(has(holes, jump.over)) + Int(has(holes, jump.to))
    touched == 0 or touched == count
  })
}

fn gain(weights: [Int], jump: Jump) -> Int {
  weights[jump.to] - weights[jump.from] - weights[jump.over]
}

pub fn Obstacle.blocks(self, puzzle: Puzzle) -> Bool {
  claim if result { is_impossible(puzzle) }
  claim result == @is_true_of(puzzle)

  Puzzle { board, start, finish } = puzzle
  if start == finish { return false }
  match self {
    :too_few_pegs => {
      prove every jumps: List<Jump> {
        if leads(board, start, jumps, finish) { finish.count_ones() < start.count_ones() }
      } by {
        each_jump_costs_a_peg(board, start, jumps, finish)
      }

      start.count_ones() <= finish.count_ones()
    }
    :no_first_jump => not board.jumps.any(jump => jump.is_open(start))
    :no_last_jump => {
      prove every jumps: List<Jump> {
        if leads(board, start, jumps, finish) {
          any jump in board.jumps { may_have_been_last(jump, finish) }
        }
      } by {
        last_jump_shows(board, start, jumps, finish)
      }

      not board.jumps.any(jump => may_have_been_last(jump, finish))
    }
    :parity(holes) => {
      if not jumps_touch_none_or(board, holes, 2) { return false }
      prove every jumps: List<Jump> {
        if leads(board, start, jumps, finish) {
          ((start & holes).count_ones() - (finish & holes).count_ones()) % 2 == 0
        }
      } by {
        parity_never_changes(board, holes, start, jumps, finish)
      }

      (pegs_in(holes, start) - pegs_in(holes, finish)) % 2 != 0
    }
    :pagoda(weights) => {
      if not is_pagoda(board, weights) { return false }
      prove every jumps: List<Jump> {
        if leads(board, start, jumps, finish) { total(weights, finish) <= total(weights, start) }
      } by {
        total_never_rises(board, weights, start, jumps, finish)
      }

      weigh(weights, start) < weigh(weights, finish)
    }
    :piece(holes) => {
      if not jumps_touch_none_or(board, holes, 3) { return false }
      prove every jumps: List<Jump> {
        if leads(board, start, jumps, finish) and start & holes != 0 { finish & holes != 0 }
      } by {
        piece_keeps_a_peg(board, holes, start, jumps, finish)
      }

      start & holes != 0 and finish & holes == 0
    }
  }
}

fn may_have_been_last(jump: Jump, pegs: Holes) -> Bool {
  has(pegs, jump.to) and not has(pegs, jump.from) and not has(pegs, jump.over)
}

pub spec fn is_impossible(puzzle: Puzzle) -> Bool {
  every jumps: List<Jump> { not leads(puzzle.board, puzzle.start, jumps, puzzle.finish) }
}

// Whether the reason that's printed for the obstacle is true.
pub spec fn Obstacle.is_true_of(self, puzzle: Puzzle) -> Bool {
  Puzzle { board, start, finish } = puzzle
  start != finish and match self {
    :too_few_pegs => start.count_ones() <= finish.count_ones()
    :no_first_jump => every jump: Jump { not is_legal(board, start, jump) }
    :no_last_jump => every jump: Jump {
      not (is_straight(board.grid, board.places, jump) and may_have_been_last(jump, finish))
    }
    :parity(holes) => are_on(board, holes)
      and touches_or_misses(board, holes, 2)
      and ((start & holes).count_ones() - (finish & holes).count_ones()) % 2 != 0
    :pagoda(weights) => weights.size == board.size()
      and never_gains(board, weights)
      and total(weights, start) < total(weights, finish)
    :piece(holes) => are_on(board, holes)
      and touches_or_misses(board, holes, 3)
      and start & holes != 0
      and finish & holes == 0
  }
}

spec fn are_on(board: Board, holes: Holes) -> Bool {
  every hole: Hole { hole < board.size() or not has(holes, hole) }
}

// Whether every jump touches this many of the holes, or none.
spec fn touches_or_misses(board: Board, holes: Holes, count: Int) -> Bool {
  every jump: Jump {
    if is_straight(board.grid, board.places, jump) {
      touched = Int(has(holes, jump.from)) + Int(has(holes, jump.over)) + Int(has(holes, jump.to))
      touched == 0 or touched == count
    }
  }
}

pub spec fn never_gains(board: Board, weights: [Int]) -> Bool {
  every jump: Jump {
    if is_straight(board.grid, board.places, jump) {
      weights[jump.to] <= weights[jump.from] + weights[jump.over]
    }
  }
}

proof fn each_jump_costs_a_peg(board: Board, pegs: Holes, jumps: [Jump], finish: Holes) {
  claim if leads(board, pegs, jumps, finish) {
    finish.count_ones() == pegs.count_ones() - jumps.size
  }

  if jumps.size > 0 and leads(board, pegs, jumps, finish) {
    prove board.jumps.has(jumps[0]) and is_made(jumps[0], pegs, jumps[0].play(pegs))
    move_removes_one_peg(board, pegs, jumps[0].play(pegs))
    each_jump_costs_a_peg(board, jumps[0].play(pegs), jumps[1..], finish)
  }
}

proof fn last_jump_shows(board: Board, pegs: Holes, jumps: [Jump], finish: Holes) {
  claim if jumps.size > 0 and leads(board, pegs, jumps, finish) {
    board.jumps.has(jumps[jumps.size - 1]) and may_have_been_last(jumps[jumps.size - 1], finish)
  }

  if jumps.size > 0 {
    last_jump_shows(board, jumps[0].play(pegs), jumps[1..], finish)
  }
}

proof fn parity_never_changes(
  board: Board,
  holes: Holes,
  pegs: Holes,
  jumps: [Jump],
  finish: Holes,
) {
  require touches_or_misses(board, holes, 2)
  claim if leads(board, pegs, jumps, finish) {
    ((pegs & holes).count_ones() - (finish & holes).count_ones()) % 2 == 0
  }

  if jumps.size > 0 and leads(board, pegs, jumps, finish) {
    count_after_jump(holes, pegs, jumps[0])
    parity_never_changes(board, holes, jumps[0].play(pegs), jumps[1..], finish)
  }
}

proof fn count_after_jump(holes: Holes, pegs: Holes, jump: Jump) {
  require jump.is_open(pegs), jump.from != jump.over
  claim (jump.play(pegs) & holes).count_ones()
    == (pegs & holes).count_ones()
      + Int(has(holes, jump.to))
      - Int(has(holes, jump.from))
      - Int(has(holes, jump.over))

  others = pegs & ~only(jump.from) & ~only(jump.over)
  count_with_one_more(holes, others, jump.to)
  count_with_one_more(holes, others, jump.from)
  count_with_one_more(holes, others | only(jump.from), jump.over)
  prove others | only(jump.from) | only(jump.over) == pegs by bits
}

proof fn count_with_one_more(holes: Holes, pegs: Holes, hole: Hole) {
  require not has(pegs, hole)
  claim ((pegs | only(hole)) & holes).count_ones()
    == (pegs & holes).count_ones() + Int(has(holes, hole))

  prove (pegs | only(hole)) & holes
    == if has(holes, hole) { (pegs & holes) | only(hole) } else { pegs & holes } by bits
  prove not has(pegs & holes, hole) by bits

  one_more_peg(pegs & holes, hole)
}

proof fn total_never_rises(
  board: Board,
  weights: [Int],
  pegs: Holes,
  jumps: [Jump],
  finish: Holes,
) {
  require weights.size == board.size(), never_gains(board, weights)
  claim if leads(board, pegs, jumps, finish) { total(weights, finish) <= total(weights, pegs) }

  if jumps.size > 0 and leads(board, pegs, jumps, finish) {
    total_after_jump(board, weights, pegs, jumps[0])
    total_never_rises(board, weights, jumps[0].play(pegs), jumps[1..], finish)
  }
}

proof fn piece_keeps_a_peg(board: Board, holes: Holes, pegs: Holes, jumps: [Jump], finish: Holes) {
  require touches_or_misses(board, holes, 3)
  claim if leads(board, pegs, jumps, finish) and pegs & holes != 0 { finish & holes != 0 }

  if jumps.size > 0 and leads(board, pegs, jumps, finish) {
    jump = jumps[0]
    masks_leave_a_peg(holes, pegs, only(jump.from), only(jump.over), only(jump.to))
    piece_keeps_a_peg(board, holes, jump.play(pegs), jumps[1..], finish)
  }
}

proof fn masks_leave_a_peg(holes: Holes, pegs: Holes, from: Holes, over: Holes, to: Holes) {
  require holes & to != 0 or (holes & from == 0 and holes & over == 0)
  claim if pegs & holes != 0 { ((pegs & ~from & ~over) | to) & holes != 0 } by bits
}
