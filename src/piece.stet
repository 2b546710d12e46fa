// Finds the pieces of a board. The three holes of any jump are in one piece, and pieces are as
// small as that allows. A jump leaves a peg in its piece, so one that has a peg always keeps one.
import ./board { Board, Hole, Holes, Puzzle, has, only }

// Of the pieces that have a peg at the start and none at the finish, finds the one with the lowest
// hole.
pub fn find_emptied(puzzle: Puzzle) -> Holes? {
  var seen: Holes = 0
  for hole in 0..puzzle.board.size() {
    if has(seen, hole) { continue }
    piece = piece_with(puzzle.board, hole)
    if puzzle.start & piece != 0 and puzzle.finish & piece == 0 { return piece }
    seen |= piece
  }

  none
}

fn piece_with(board: Board, hole: Hole) -> Holes {
  var piece = only(hole)
  loop {
    before = piece
    for jump in board.jumps {
      if jump.holes() & piece != 0 { piece |= jump.holes() }
    }

    if piece == before { return piece }
  }
}
