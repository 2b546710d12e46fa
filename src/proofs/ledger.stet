part of ledger

// Adds up each weight times its value.
spec fn dot(weights: [Int], values: [Int]) -> Int {
  if weights.size == 0 { return 0 }
  last = weights.size - 1
  dot(weights[..last], values) + weights[last] * item(values, last)
}

spec fn totals(sums: [List<Term>], counts: [Int]) -> [Int] {
  sums.map(terms => total(terms, counts))
}

proof fn dot_after_change(weights: [Int], values: [Int], index: Int, change: Int) {
  require 0 <= index < weights.size
  claim dot(weights.with_item_at(index, weights[index] + change), values)
    == dot(weights, values) + change * item(values, index)

  last = weights.size - 1
  if index < last { dot_after_change(weights[..last], values, index, change) }
}

// Returns the index of the jump that a game begins with.
pub spec fn first_jump(board: Board, path: [Holes]) -> Int {
  require is_game(board, path), path.size > 1
  claim 0 <= result < board.jumps.size and is_made(board.jumps[result], path[0], path[1])

  board.jumps.find_where(jump => is_made(jump, path[0], path[1])) else 0
}

proof fn total_after_one_more(terms: [Term], counts: [Int], jump: Int) {
  require 0 <= jump < counts.size
  claim total(terms, counts.with_item_at(jump, counts[jump] + 1))
    == total(terms, counts) + factor_of(terms, jump)
}

// A sum can be added up move by move.
pub proof fn total_by_moves(board: Board, terms: [Term], path: [Holes]) {
  require is_game(board, path)
  claim if path.size == 1 {
    total(terms, counts_in(board, path)) == 0
  } else {
    is_game(board, path[1..])
      and total(terms, counts_in(board, path))
        == factor_of(terms, first_jump(board, path)) + total(terms, counts_in(board, path[1..]))
  }

  if path.size > 1 {
    total_after_one_more(terms, counts_in(board, path[1..]), first_jump(board, path))
  }
}

spec fn loss_by(jump: Jump, hole: Int) -> Int {
  Int(jump.from == hole) + Int(jump.over == hole) - Int(jump.to == hole)
}

spec fn counts_losses(board: Board, terms: [Term], hole: Int) -> Bool {
  every index in 0..board.jumps.size {
    factor_of(terms, index) == loss_by(board.jumps[index], hole)
  }
}

proof fn losses_add_up(board: Board, terms: [Term], hole: Int, path: [Holes]) {
  require is_game(board, path), 0 <= hole < board.size(), counts_losses(board, terms, hole)
  claim total(terms, counts_in(board, path))
    == Int(has(path[0], hole)) - Int(has(path[path.size - 1], hole))

  total_by_moves(board, terms, path)
  if path.size > 1 {
    jump = board.jumps[first_jump(board, path)]
    prove board.jumps.has(jump)
    jump_changes_three_holes(path[0], jump, hole)
    losses_add_up(board, terms, hole, path[1..])
  }
}
