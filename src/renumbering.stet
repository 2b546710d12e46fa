// A shuffle gives the holes new numbers. If it can be undone, and takes each jump of one board to a
// jump of another, then it takes every game along too. For a symmetry, the two boards are the same.
import ./board { Board, Hole, Holes, Jump, has, jump_changes_three_holes, max_holes }
import ./game { can_reach, is_made, is_move, joins }
import ./shuffle { Shuffle, same_holes }

pub fn undoes(second: Shuffle, first: Shuffle) -> Bool {
  every hole in 0..max_holes { first.sources[second.sources[hole]] == hole }
}

pub fn are_inverses(order: Shuffle, inverse: Shuffle) -> Bool {
  undoes(inverse, order) and undoes(order, inverse)
}

// Whether the shuffle's sources for each of the board's jumps are a jump on the other board. Its
// inverse then takes the board's jumps to the other's.
pub fn finds_every_source(order: Shuffle, board: Board, other: Board) -> Bool {
  claim result == has_every_source(order, board, other)

  board.jumps.all(jump => other.jumps.has(source_of(order, jump)))
}

fn source_of(order: Shuffle, jump: Jump) -> Jump {
  Jump {
    from: order.sources[jump.from],
    over: order.sources[jump.over],
    to: order.sources[jump.to],
  }
}

pub spec fn has_every_source(order: Shuffle, board: Board, other: Board) -> Bool {
  every jump in board.jumps { other.jumps.has(source_of(order, jump)) }
}

proof fn image_of_a_jump(
  order: Shuffle,
  inverse: Shuffle,
  jump: Jump,
  before: Holes,
  after: Holes,
) {
  require are_inverses(order, inverse), is_made(jump, before, after)
  claim is_made(source_of(inverse, jump), order.image(before), order.image(after))

  turned = source_of(inverse, jump)
  prove every hole: Hole {
    has(turned.play(order.image(before)), hole) == has(order.image(after), hole)
  } by {
    jump_changes_three_holes(order.image(before), turned, hole)
    jump_changes_three_holes(before, jump, order.sources[hole])
  }

  same_holes(turned.play(order.image(before)), order.image(after))
}

pub proof fn image_of_a_move(
  board: Board,
  other: Board,
  order: Shuffle,
  inverse: Shuffle,
  before: Holes,
  after: Holes,
) {
  require are_inverses(order, inverse), has_every_source(inverse, board, other)
  require is_move(board, before, after)
  claim is_move(other, order.image(before), order.image(after))

  if board.jumps.first_where(jump => is_made(jump, before, after)) is some(jump) {
    prove other.jumps.has(source_of(inverse, jump))
    image_of_a_jump(order, inverse, jump, before, after)
  }
}

pub proof fn image_of_a_game(
  board: Board,
  other: Board,
  order: Shuffle,
  inverse: Shuffle,
  start: Holes,
  finish: Holes,
) {
  require are_inverses(order, inverse), has_every_source(inverse, board, other)
  claim every path: List<Holes> {
    if joins(board, path, start, finish) {
      can_reach(other, order.image(start), order.image(finish))
    }
  } by {
    turned = path.map(pegs => order.image(pegs))
    prove every step in 1..path.size { is_move(other, turned[step - 1], turned[step]) } by {
      image_of_a_move(board, other, order, inverse, path[step - 1], path[step])
    }
  }
}
