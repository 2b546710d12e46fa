part of obstacle

proof fn true_obstacle_leaves_no_solution(found: Obstacle, puzzle: Puzzle) {
  claim every jumps: List<Jump> {
    if found.is_true_of(puzzle) { not leads(puzzle.board, puzzle.start, jumps, puzzle.finish) }
  } by {
    Puzzle { board, start, finish } = puzzle
    match found {
      :too_few_pegs => each_jump_costs_a_peg(board, start, jumps, finish)
      :no_first_jump => {}  // A solution would have to begin with one.
      :no_last_jump => last_jump_shows(board, start, jumps, finish)
      :parity(holes) => parity_never_changes(board, holes, start, jumps, finish)
      :pagoda(weights) => if leads(board, start, jumps, finish) {
        solution_is_a_game(board, start, jumps, finish)
        game_never_gains(board, weights, path_of(start, jumps))
      }
      :piece(holes) => piece_keeps_a_peg(board, holes, start, jumps, finish)
    }
  }
}

proof fn each_jump_costs_a_peg(board: Board, pegs: Holes, jumps: [Jump], finish: Holes) {
  claim if leads(board, pegs, jumps, finish) {
    finish.count_ones() == pegs.count_ones() - jumps.size
  }

  if jumps.size > 0 and leads(board, pegs, jumps, finish) {
    prove board.jumps.has(jumps[0]) and is_made(jumps[0], pegs, jumps[0].play(pegs))
    move_removes_one_peg(board, pegs, jumps[0].play(pegs))
    each_jump_costs_a_peg(board, jumps[0].play(pegs), jumps[1..], finish)
  }
}

proof fn last_jump_shows(board: Board, pegs: Holes, jumps: [Jump], finish: Holes) {
  claim if jumps.size > 0 and leads(board, pegs, jumps, finish) {
    board.jumps.has(jumps[jumps.size - 1]) and may_have_been_last(jumps[jumps.size - 1], finish)
  }

  if jumps.size > 0 {
    last_jump_shows(board, jumps[0].play(pegs), jumps[1..], finish)
  }
}

proof fn parity_never_changes(
  board: Board,
  holes: Holes,
  pegs: Holes,
  jumps: [Jump],
  finish: Holes,
) {
  require touches_or_misses(board, holes, 2)
  claim if leads(board, pegs, jumps, finish) {
    ((pegs & holes).count_ones() - (finish & holes).count_ones()) % 2 == 0
  }

  if jumps.size > 0 and leads(board, pegs, jumps, finish) {
    count_after_jump(holes, pegs, jumps[0])
    parity_never_changes(board, holes, jumps[0].play(pegs), jumps[1..], finish)
  }
}

proof fn count_after_jump(holes: Holes, pegs: Holes, jump: Jump) {
  require jump.is_open(pegs), jump.from != jump.over
  claim (jump.play(pegs) & holes).count_ones()
    == (pegs & holes).count_ones()
      + Int(has(holes, jump.to))
      - Int(has(holes, jump.from))
      - Int(has(holes, jump.over))

  others = pegs & ~only(jump.from) & ~only(jump.over)
  count_with_one_more(holes, others, jump.to)
  count_with_one_more(holes, others, jump.from)
  count_with_one_more(holes, others | only(jump.from), jump.over)
  prove others | only(jump.from) | only(jump.over) == pegs by bits
}

proof fn count_with_one_more(holes: Holes, pegs: Holes, hole: Hole) {
  require not has(pegs, hole)
  claim ((pegs | only(hole)) & holes).count_ones()
    == (pegs & holes).count_ones() + Int(has(holes, hole))
}

pub proof fn game_never_gains(board: Board, weights: [Int], path: [Holes]) {
  require weights.size == board.size(), never_gains(board, weights), is_game(board, path)
  claim total(weights, path[path.size - 1]) <= total(weights, path[0])

  if path.size > 1 {
    if board.jumps.first_where(jump => is_made(jump, path[0], path[1])) is some(jump) {
      total_after_jump(board, weights, path[0], jump)
    }

    game_never_gains(board, weights, path[1..])
  }
}

proof fn piece_keeps_a_peg(board: Board, holes: Holes, pegs: Holes, jumps: [Jump], finish: Holes) {
  require touches_or_misses(board, holes, 3)
  claim if leads(board, pegs, jumps, finish) and pegs & holes != 0 { finish & holes != 0 }

  if jumps.size > 0 and leads(board, pegs, jumps, finish) {
    jump = jumps[0]
    masks_leave_a_peg(holes, pegs, only(jump.from), only(jump.over), only(jump.to))
    piece_keeps_a_peg(board, holes, jump.play(pegs), jumps[1..], finish)
  }
}

proof fn masks_leave_a_peg(holes: Holes, pegs: Holes, from: Holes, over: Holes, to: Holes) {
  require holes & to != 0 or (holes & from == 0 and holes & over == 0)
  claim if pegs & holes != 0 { ((pegs & ~from & ~over) | to) & holes != 0 } by bits
}
