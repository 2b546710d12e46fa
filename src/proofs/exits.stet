part of exits

// Whether the jump touches the line, and finds those holes as they are at the start.
spec fn may_be_first(jump: Jump, line: Holes, start: Holes) -> Bool {
  jump.holes() & line != 0 and (start ^ ~only(jump.to)) & (jump.holes() & line) == 0
}

// Whether the jump touches the line, and leaves those holes as they are at the finish.
spec fn may_be_last(jump: Jump, line: Holes, finish: Holes) -> Bool {
  jump.holes() & line != 0 and (finish ^ only(jump.to)) & (jump.holes() & line) == 0
}

spec fn counts_once(board: Board, terms: [Term]) -> Bool {
  every index in 0..board.jumps.size { 0 <= factor_of(terms, index) <= 1 }
}

spec fn has_firsts(board: Board, terms: [Term], line: Holes, start: Holes) -> Bool {
  every index, jump in board.jumps {
    if may_be_first(jump, line, start) { factor_of(terms, index) == 1 }
  }
}

spec fn has_lasts(board: Board, terms: [Term], line: Holes, finish: Holes) -> Bool {
  every index, jump in board.jumps {
    if may_be_last(jump, line, finish) { factor_of(terms, index) == 1 }
  }
}

// Whether no first jump makes the line's whole change.
spec fn takes_two(board: Board, line: Holes, start: Holes, finish: Holes) -> Bool {
  every jump in board.jumps {
    if may_be_first(jump, line, start) { jump.holes() & line != (start ^ finish) & line }
  }
}

proof fn move_on_a_line(jump: Jump, before: Holes, after: Holes, line: Holes, end: Holes) {
  require is_made(jump, before, after)

  spec touched = jump.holes() & line
  claim if touched == 0 { (after ^ end) & line == (before ^ end) & line }
  claim if touched != 0 and (before ^ end) & line == 0 { may_be_first(jump, line, end) }
  claim if touched != 0 and (after ^ end) & line == 0 { may_be_last(jump, line, end) }

  jump_flips_its_holes(jump, before, after)
  has_is_a_mask(before, jump.to)
  masks_on_a_line(before, only(jump.from), only(jump.over), only(jump.to), line, end)
}

proof fn masks_on_a_line(
  pegs: Holes,
  from: Holes,
  over: Holes,
  to: Holes,
  line: Holes,
  end: Holes,
) {
  require pegs & from == from, pegs & over == over, pegs & to == 0

  spec holes = from | over | to
  claim if (pegs ^ end) & line == 0 { (end ^ ~to) & (holes & line) == 0 } by bits
  claim if ((pegs ^ holes) ^ end) & line == 0 { (end ^ to) & (holes & line) == 0 } by bits
}

proof fn at_most_one_per_move(board: Board, terms: [Term], path: [Holes]) {
  require is_game(board, path), counts_once(board, terms)
  claim 0 <= total(terms, counts_in(board, path)) < path.size

  total_by_moves(board, terms, path)
  if path.size > 1 { at_most_one_per_move(board, terms, path[1..]) }
}

proof fn some_jump_is_first(board: Board, terms: [Term], line: Holes, start: Holes, path: [Holes]) {
  require is_game(board, path), counts_once(board, terms), has_firsts(board, terms, line, start)
  require (path[0] ^ start) & line == 0, (path[path.size - 1] ^ start) & line != 0
  claim total(terms, counts_in(board, path)) >= 1

  total_by_moves(board, terms, path)
  jump = board.jumps[first_jump(board, path)]
  move_on_a_line(jump, path[0], path[1], line, start)
  at_most_one_per_move(board, terms, path[1..])
  if jump.holes() & line == 0 { some_jump_is_first(board, terms, line, start, path[1..]) }
}

proof fn some_jump_is_last(board: Board, terms: [Term], line: Holes, finish: Holes, path: [Holes]) {
  require is_game(board, path), counts_once(board, terms), has_lasts(board, terms, line, finish)
  require (path[0] ^ finish) & line != 0, path[path.size - 1] == finish
  claim total(terms, counts_in(board, path)) >= 1

  total_by_moves(board, terms, path)
  move_on_a_line(board.jumps[first_jump(board, path)], path[0], path[1], line, finish)
  at_most_one_per_move(board, terms, path[1..])
  if (path[1] ^ finish) & line != 0 { some_jump_is_last(board, terms, line, finish, path[1..]) }
}

proof fn first_is_not_last(
  board: Board,
  terms: [Term],
  line: Holes,
  start: Holes,
  finish: Holes,
  path: [Holes],
) {
  require is_game(board, path), counts_once(board, terms), takes_two(board, line, start, finish)
  require has_firsts(board, terms, line, start), has_lasts(board, terms, line, finish)
  require (path[0] ^ start) & line == 0, (start ^ finish) & line != 0, path[path.size - 1] == finish
  claim total(terms, counts_in(board, path)) >= 2

  total_by_moves(board, terms, path)
  jump = board.jumps[first_jump(board, path)]
  move_on_a_line(jump, path[0], path[1], line, start)
  if jump.holes() & line == 0 {
    first_is_not_last(board, terms, line, start, finish, path[1..])
  } else {
    jump_flips_its_holes(jump, path[0], path[1])
    change_is_left(path[0], jump.holes(), line, start, finish)
    some_jump_is_last(board, terms, line, finish, path[1..])
  }
}

proof fn change_is_left(pegs: Holes, holes: Holes, line: Holes, start: Holes, finish: Holes) {
  require (pegs ^ start) & line == 0, holes & line != (start ^ finish) & line
  claim ((pegs ^ holes) ^ finish) & line != 0
}

proof fn first_rule_holds(board: Board, terms: [Term], line: Holes, start: Holes, finish: Holes) {
  require counts_once(board, terms),
    has_firsts(board, terms, line, start),
    (start ^ finish) & line != 0
  claim every path: List<Holes> {
    if joins(board, path, start, finish) { 1 <= total(terms, counts_in(board, path)) <= max_holes }
  } by {
    length_is_known(board, path)
    at_most_one_per_move(board, terms, path)
    some_jump_is_first(board, terms, line, start, path)
  }
}

proof fn last_rule_holds(board: Board, terms: [Term], line: Holes, start: Holes, finish: Holes) {
  require counts_once(board, terms),
    has_lasts(board, terms, line, finish),
    (start ^ finish) & line != 0
  claim every path: List<Holes> {
    if joins(board, path, start, finish) { 1 <= total(terms, counts_in(board, path)) <= max_holes }
  } by {
    length_is_known(board, path)
    at_most_one_per_move(board, terms, path)
    some_jump_is_last(board, terms, line, finish, path)
  }
}

proof fn pair_rule_holds(board: Board, terms: [Term], line: Holes, start: Holes, finish: Holes) {
  require counts_once(board, terms),
    takes_two(board, line, start, finish),
    (start ^ finish) & line != 0
  require has_firsts(board, terms, line, start), has_lasts(board, terms, line, finish)
  claim every path: List<Holes> {
    if joins(board, path, start, finish) { 2 <= total(terms, counts_in(board, path)) <= max_holes }
  } by {
    length_is_known(board, path)
    at_most_one_per_move(board, terms, path)
    first_is_not_last(board, terms, line, start, finish, path)
  }
}
