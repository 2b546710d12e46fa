// Games, for the proofs that a search loses no solution. A game is written as the positions that it
// passes through, since the searches keep positions and not jumps. Nothing here is compiled.
import ./board { Board, Hole, Holes, Jump, Puzzle, has, leads, only }
import ./mover { Direction }
import ./obstacle { is_impossible }

pub spec fn is_made(jump: Jump, before: Holes, after: Holes) -> Bool {
  jump.is_open(before) and jump.play(before) == after
}

pub spec fn is_move(board: Board, before: Holes, after: Holes) -> Bool {
  any jump in board.jumps { is_made(jump, before, after) }
}

pub spec fn is_game(board: Board, path: [Holes]) -> Bool {
  path.size > 0 and every step in 1..path.size { is_move(board, path[step - 1], path[step]) }
}

pub spec fn joins(board: Board, path: [Holes], start: Holes, finish: Holes) -> Bool {
  is_game(board, path) and path[0] == start and path[path.size - 1] == finish
}

pub spec fn solves(path: [Holes], puzzle: Puzzle) -> Bool {
  joins(puzzle.board, path, puzzle.start, puzzle.finish)
}

pub spec fn can_reach(board: Board, start: Holes, finish: Holes) -> Bool {
  any path: List<Holes> { joins(board, path, start, finish) }
}

// The position that's this many jumps from where a search in that direction begins.
pub spec fn position_at(path: [Holes], direction: Direction, depth: Int) -> Holes {
  require 0 <= depth < path.size

  path[if direction is :forward { depth } else { path.size - 1 - depth }]
}

// Whether one jump, made or taken back, goes from `here` to `next`.
pub spec fn is_step(board: Board, direction: Direction, here: Holes, next: Holes) -> Bool {
  if direction is :forward { is_move(board, here, next) } else { is_move(board, next, here) }
}

pub proof fn game_has_steps(board: Board, path: [Holes], direction: Direction, depth: Int) {
  require is_game(board, path), 0 <= depth < path.size - 1
  claim is_step(
    board,
    direction,
    position_at(path, direction, depth),
    position_at(path, direction, depth + 1),
  )
}

pub proof fn jump_flips_its_holes(jump: Jump, before: Holes, after: Holes) {
  require is_made(jump, before, after)
  claim after == before ^ jump.holes() and before == after ^ jump.holes()
  claim jump.is_open(~after)

  (from, over, to) = (only(jump.from), only(jump.over), only(jump.to))
  masks_flip(before, from, over, to)
}

pub proof fn has_is_a_mask(pegs: Holes, hole: Hole) {
  claim pegs & only(hole) == if has(pegs, hole) { only(hole) } else { 0 } by bits
  claim only(hole) != 0 by bits
}

proof fn masks_flip(pegs: Holes, from: Holes, over: Holes, to: Holes) {
  require pegs & from == from, pegs & over == over, pegs & to == 0

  spec after = (pegs & ~from & ~over) | to
  claim after == pegs ^ (from | over | to) and pegs == after ^ (from | over | to) by bits
  claim ~after & from == from and ~after & over == over and ~after & to == 0 by bits
}

proof fn one_more_peg(pegs: Holes, hole: Hole) {
  claim if not has(pegs, hole) { (pegs | only(hole)).count_ones() == pegs.count_ones() + 1 }
}

pub proof fn move_removes_one_peg(board: Board, before: Holes, after: Holes) {
  require is_move(board, before, after)
  claim after.count_ones() == before.count_ones() - 1

  if board.jumps.first_where(jump => is_made(jump, before, after)) is some(jump) {
    prove jump.from != jump.over
    others = before & ~only(jump.from) & ~only(jump.over)
    one_more_peg(others, jump.to)
    one_more_peg(others, jump.from)
    one_more_peg(others | only(jump.from), jump.over)
    prove others | only(jump.from) | only(jump.over) == before by bits
  }
}

pub proof fn part_is_a_game(board: Board, path: [Holes], first: Int, end: Int) {
  require is_game(board, path), 0 <= first < end <= path.size
  claim joins(board, path[first..end], path[first], path[end - 1])
}

pub proof fn length_is_known(board: Board, path: [Holes]) {
  require is_game(board, path)
  claim path.size - 1 == path[0].count_ones() - path[path.size - 1].count_ones()

  if path.size > 1 {
    move_removes_one_peg(board, path[0], path[1])
    length_is_known(board, path[1..])
  }
}

pub spec fn path_of(pegs: Holes, jumps: [Jump]) -> [Holes] {
  claim result.size == jumps.size + 1 and result[0] == pegs

  if jumps.size == 0 { [pegs] } else { [pegs] + path_of(jumps[0].play(pegs), jumps[1..]) }
}

pub proof fn solution_is_a_game(board: Board, pegs: Holes, jumps: [Jump], finish: Holes) {
  require leads(board, pegs, jumps, finish)
  claim joins(board, path_of(pegs, jumps), pegs, finish)

  if jumps.size > 0 {
    prove board.jumps.has(jumps[0]) and is_made(jumps[0], pegs, jumps[0].play(pegs))
    solution_is_a_game(board, jumps[0].play(pegs), jumps[1..], finish)
  }
}

// This ties the games to the rules in board.stet.
pub proof fn impossible_without_a_game(puzzle: Puzzle) {
  claim can_reach(puzzle.board, puzzle.start, puzzle.finish) or is_impossible(puzzle)

  prove every jumps: List<Jump> {
    if leads(puzzle.board, puzzle.start, jumps, puzzle.finish) {
      can_reach(puzzle.board, puzzle.start, puzzle.finish)
    }
  } by {
    solution_is_a_game(puzzle.board, puzzle.start, jumps, puzzle.finish)
    length_is_known(puzzle.board, path_of(puzzle.start, jumps))
  }
}
