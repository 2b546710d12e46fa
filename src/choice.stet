// What --empty and --last choose, in place of a drawn start or finish.
import ./board { Board, Hole, Puzzle, only }

// A hole's number is counted from 1, as in a key. It's kept as it was typed, so that one of any
// length can be named in a message.
pub type Choice = each | number(digits: Text)

pub Choice is Shown, FromText {
  misfit = "must be a hole's number, or each"

  fn text(self) -> Text {
    match self {
      :each => "each"
      :number(digits) => digits
    }
  }

  fn read(text: Str) -> Choice? {
    if text == "each" { return :each }
    if text.is_empty() or not text.bytes.all(byte => byte.is_digit()) { return none }
    :number(text)
  }
}

pub data NoHole { digits: Text }

// An option that's `each` is left to the survey.
pub fn apply(drawn: Puzzle, empty: Choice?, last: Choice?) -> Puzzle {
  var puzzle = drawn
  if empty is some(:number(digits)) { puzzle = with_empty(puzzle, find_hole(drawn.board, digits)) }
  if last is some(:number(digits)) { puzzle = with_last(puzzle, find_hole(drawn.board, digits)) }
  puzzle
}

fn find_hole(board: Board, digits: Str) -> Hole {
  if digits.parse_digits(10) is some(number) and 1 <= number <= board.size() { return number - 1 }
  fail NoHole { digits }
}

// Starts with a peg in every hole but this one.
pub fn with_empty(puzzle: Puzzle, empty: Hole) -> Puzzle {
  var start = u64(0)
  for hole in 0..puzzle.board.size() {
    if hole != empty { start |= only(hole) }
  }

  Puzzle { ..puzzle, start }
}

// Finishes with one peg, in this hole.
pub fn with_last(puzzle: Puzzle, last: Hole) -> Puzzle { Puzzle { ..puzzle, finish: only(last) } }
