// What --empty and --last choose, in place of a drawn start or finish.
import ./board { Board, Hole, Holes, Puzzle, has, only }

// A hole's number is counted from 1, as in a key. It's kept as it was typed, so that one of any
// length can be named in a message.
pub type Choice = each | number(digits: Text)

pub Choice is Shown, FromText {
  misfit = "must be a hole's number, or each"

  fn text(self) -> Text {
    match self {
      :each => "each"
      :number(digits) => digits
    }
  }

  fn read(text: Str) -> Choice? {
    if text == "each" { return :each }
    if text.is_empty() or not text.bytes.all(byte => byte.is_digit()) { return none }
    :number(text)
  }
}

// --last takes all that --empty does, and `any`.
pub type LastChoice = anywhere | hole(Choice)

pub LastChoice is Shown, FromText {
  misfit = "must be a hole's number, or each, or any"

  fn text(self) -> Text {
    match self {
      :anywhere => "any"
      :hole(choice) => "{choice}"
    }
  }

  fn read(text: Str) -> LastChoice? {
    if text == "any" { :anywhere } else { :hole(try Choice.read(text)) }
  }
}

pub data NoHole { digits: Text }

// An option that's `each` or `any` is left to the survey.
pub fn apply(drawn: Puzzle, empty: Choice?, last: LastChoice?) -> Puzzle {
  claim fails
    == ((empty is some(:number(digits)) and is_off(drawn.board, digits))
      or (last is some(:hole(:number(digits))) and is_off(drawn.board, digits)))
  claim if succeeds { is_chosen(result, drawn, empty, last) }

  var puzzle = drawn
  if empty is some(:number(digits)) { puzzle = with_empty(puzzle, find_hole(drawn.board, digits)) }
  if last is some(:hole(:number(digits))) {
    puzzle = with_last(puzzle, find_hole(drawn.board, digits))
  }

  puzzle
}

fn find_hole(board: Board, digits: Str) -> Hole {
  if digits.parse_digits(10) is some(number) and 1 <= number <= board.size() { return number - 1 }
  fail NoHole { digits }
}

// Starts with a peg in every hole but this one.
pub fn with_empty(puzzle: Puzzle, empty: Hole) -> Puzzle {
  claim result.board == puzzle.board and result.finish == puzzle.finish
  claim has_all_but(puzzle.board, result.start, empty)

  var start = u64(0)
  for hole in 0..puzzle.board.size() {
    if hole != empty { start |= only(hole) }
  }

  Puzzle { ..puzzle, start }
}

// Finishes with one peg, in this hole.
pub fn with_last(puzzle: Puzzle, last: Hole) -> Puzzle {
  claim result.board == puzzle.board and result.start == puzzle.start
  claim has_only(result.finish, last)

  Puzzle { ..puzzle, finish: only(last) }
}

// Whether the puzzle has the start and the finish that the options' numbers give, and is otherwise
// as it was drawn.
pub spec fn is_chosen(puzzle: Puzzle, drawn: Puzzle, empty: Choice?, last: LastChoice?) -> Bool {
  puzzle.board == drawn.board
    and (if empty is some(:number(digits)) {
      digits.parse_digits(10) is some(number) and has_all_but(drawn.board, puzzle.start, number - 1)
    } else {
      puzzle.start == drawn.start
    })
    and if last is some(:hole(:number(digits))) {
      digits.parse_digits(10) is some(number) and has_only(puzzle.finish, number - 1)
    } else {
      puzzle.finish == drawn.finish
    }
}

spec fn is_off(board: Board, digits: Str) -> Bool {
  not (digits.parse_digits(10) is some(number) and 1 <= number <= board.size())
}

pub spec fn has_all_but(board: Board, pegs: Holes, empty: Int) -> Bool {
  every hole: Hole { has(pegs, hole) == (hole < board.size() and hole != empty) }
}

pub spec fn has_only(pegs: Holes, last: Int) -> Bool {
  every hole: Hole { has(pegs, hole) == (hole == last) }
}
