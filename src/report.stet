// Words a verdict, with all that a reader needs to check it, or the parts of a survey.
import ./board { Board, Holes, Jump, Puzzle, has, total }
import ./drawing { is_tidy }
import ./memory { Budget }
import ./obstacle { Obstacle, pegs_in, weigh }
import ./picture { draw, is_picture }
import ./solver { Verdict }
import ./survey { Mark, Question }

pub fn text(puzzle: Puzzle, verdict: Verdict) -> Text {
  proved require is_tidy(puzzle.board.grid, puzzle.board.places)
  claim states(result, puzzle, verdict)

  match verdict {
    :solved(jumps) => solution(puzzle.board, jumps)
    :blocked(found) => impossibility(puzzle, found)
    :no_tally => """
      Impossible, by a complete search through tallies of the jumps. Its cases aren't shown.
      No short proof was found: no parity class or pagoda function rules the puzzle out.

      """
    :exhausted(positions) => """
      Impossible, by a complete search from both ends, through {positions.with_commas()} positions.
      No short proof was found: no parity class or pagoda function rules the puzzle out.

      """
    :undecided(budget) => """
      {out_of_memory(budget)}
      No parity class or pagoda function rules the puzzle out.

      """
  }
}

fn out_of_memory(budget: Budget) -> Text {
  "Undecided: the search ran out of memory, at {budget.search >> 20} MB. {advice(budget)}"
}

fn advice(budget: Budget) -> Str {
  if budget.search < budget.requested {
    "That's all that this machine can spare."
  } else {
    "Try a larger --memory."
  }
}

fn solution(board: Board, jumps: [Jump]) -> Text {
  proved require is_tidy(board.grid, board.places)
  claim states_solution(result, board, jumps)

  if jumps.is_empty() { return "Solved in 0 jumps: the start is the finish.\n" }
  count = jumps.size.with_noun("jump", "jumps")
  "Solved in {count}. {key(board)}\n{list(jumps)}"
}

pub fn key(board: Board) -> Text {
  proved require is_tidy(board.grid, board.places)
  claim any picture: Text {
    is_picture(picture, board.places, numbers_for(board)) and result.ends_with("this:\n\n{picture}")
  }

  numbers = draw(board, List.filled_by(board.size(), hole => "{hole + 1}"))
  prove is_picture(numbers, board.places, numbers_for(board))
  "The holes are numbered like this:\n\n{numbers}"
}

fn list(jumps: [Jump]) -> Text {
  claim result == listing(jumps)

  var out = ""
  for index, jump in jumps {
    count = "{index + 1}".pad_start(2)
    out.add("{count}. {jump.from + 1} over {jump.over + 1} to {jump.to + 1}\n")
  }

  out
}

fn impossibility(puzzle: Puzzle, found: Obstacle) -> Text {
  proved require is_tidy(puzzle.board.grid, puzzle.board.places)
  claim states_obstacle(result, puzzle, found)

  Puzzle { board, start, finish } = puzzle
  checked = "This was checked for all {board.jumps.size} possible jumps."
  match found {
    :too_few_pegs => """
      Impossible, by counting pegs. Every jump removes one.
      The start has {start.count_ones()} and the finish has {finish.count_ones()}.

      """
    :no_first_jump => "Impossible: no jump can be made from the start.\n"
    :no_last_jump => """
      Impossible: no jump can end in the finish.
      A jump leaves a peg at one end of three adjacent holes in a line, with the other two empty.
      The finish has no such line.

      """
    :parity(holes) => """
      Impossible, by a parity class. Count the pegs in the holes marked x:

      {draw_marked(board, holes)}
      Every jump touches two marked holes or none, so the count stays odd or stays even.
      {checked}
      The count is {pegs_in(holes, start)} at the start and {pegs_in(holes, finish)} at the finish.

      """
    :pagoda(weights) => """
      Impossible, by a pagoda function. Add up these weights, for the holes that have pegs:

      {draw(board, weights.map(weight => "{weight}"))}
      The hole that a jump fills never outweighs the two that it empties, so the total can't rise.
      {checked}
      The total is {weigh(weights, start)} at the start and {weigh(weights, finish)} at the finish.

      """
    :piece(holes) => """
      Impossible, by counting pegs in one piece of the board. Its holes are marked x:

      {draw_marked(board, holes)}
      Every jump touches three marked holes or none, and leaves a peg, so they can't all be emptied.
      {checked}
      The count is {pegs_in(holes, start)} at the start and {pegs_in(holes, finish)} at the finish.

      """
  }
}

fn draw_marked(board: Board, holes: Holes) -> Text {
  proved require is_tidy(board.grid, board.places)
  claim is_picture(result, board.places, marks_for(board, holes))

  draw(board, List.filled_by(board.size(), hole => if has(holes, hole) { "x" } else { "." }))
}

// Says that no hole was found for the last peg, above the survey that shows why. While any hole is
// undecided, the peg may yet end there, so that isn't called impossible.
pub fn no_ending(board: Board, marks: [Mark], budget: Budget) -> Text {
  require marks.size == board.size()
  proved require is_tidy(board.grid, board.places)
  claim any opening: Text {
    result == "{opening}\n\n{key(board)}{map(board, :which_last, marks)}{legend(marks)}"
      and if marks.has(:undecided) {
        opening.starts_with("Undecided: the search ran out of memory")
      } else {
        opening == "Impossible, wherever the last peg ends."
      }
  }

  opening = if marks.has(:undecided) {
    out_of_memory(budget)
  } else {
    "Impossible, wherever the last peg ends."
  }

  "{opening}\n\n{key(board)}{map(board, :which_last, marks)}{legend(marks)}"
}

// A map and the legend each begin with the blank line that sets them apart.
pub fn map(board: Board, question: Question, marks: [Mark]) -> Text {
  require marks.size == board.size()
  proved require is_tidy(board.grid, board.places)
  claim any picture: Text {
    is_picture(picture, board.places, marks.map(mark => mark.symbol.bytes))
      and result == "\n{heading(question)}:\n\n{picture}"
  }

  "\n{heading(question)}:\n\n{draw(board, marks.map(mark => "{mark.symbol}"))}"
}

fn heading(question: Question) -> Text {
  match question {
    :which_empty => "Which hole can be empty at the start"
    :which_last => "Where the last peg can end"
    :which_last_with(empty, alike) => {
      others = alike.map(hole => "{hole + 1}").join(" ")
      aside = if alike.is_empty() { "" } else { " (alike: {others})" }
      "Where the last peg can end, with hole {empty + 1} empty{aside}"
    }
  }
}

pub fn legend(marks: [Mark]) -> Text {
  var out = "\n"
  for kind in Mark.all {
    count = marks.count(mark => mark == kind)
    if count > 0 {
      out.add("{kind.symbol} {count.with_commas()} {kind.words}\n")
    }
  }

  out
}

// Whether the text gives this verdict, with the very jumps or weights that were checked.
pub spec fn states(text: [u8], puzzle: Puzzle, verdict: Verdict) -> Bool {
  match verdict {
    :solved(jumps) => states_solution(text, puzzle.board, jumps)
    :blocked(found) => states_obstacle(text, puzzle, found)
    :no_tally => text.starts_with("Impossible, by a complete search through tallies of the jumps.")
    :exhausted(positions) => text.starts_with(
      "Impossible, by a complete search from both ends, through "
        + decimal_with_commas(positions)
        + " positions."
    )
    :undecided(_) => text.starts_with("Undecided: the search ran out of memory")
  }
}

spec fn states_solution(text: [u8], board: Board, jumps: [Jump]) -> Bool {
  text.starts_with("Solved in " + decimal_with_commas(jumps.size) + " jump")
    and (jumps.is_empty() or any numbers: Text {
      is_picture(numbers, board.places, numbers_for(board))
        and text.ends_with("this:\n\n{numbers}\n" + listing(jumps))
    })
}

spec fn numbers_for(board: Board) -> [[u8]] {
  range_list(0, board.size()).map(hole => signed_decimal(hole + 1))
}

spec fn listing(jumps: [Jump]) -> [u8] {
  last = jumps.last() else return []
  listing(jumps[..jumps.size - 1])
    + signed_decimal(jumps.size).pad_start(2, ' ')
    + ". {last.from + 1} over {last.over + 1} to {last.to + 1}\n"
}

spec fn states_obstacle(text: [u8], puzzle: Puzzle, found: Obstacle) -> Bool {
  Puzzle { board, start, finish } = puzzle
  match found {
    :too_few_pegs => text.starts_with("Impossible, by counting pegs")
      and text.ends_with(
        "start has {start.count_ones()} and the finish has {finish.count_ones()}.\n"
      )
    :no_first_jump => text.starts_with("Impossible: no jump can be made from the start")
    :no_last_jump => text.starts_with("Impossible: no jump can end in the finish")
    :parity(holes) =>
      text.starts_with("Impossible, by a parity class") and shows_marked(text, puzzle, holes)
    :pagoda(weights) => text.starts_with("Impossible, by a pagoda function")
      and has_picture(text, board, weights.map(weight => signed_decimal(weight)))
      and ends_with_sums(text, total(weights, start), total(weights, finish))
    :piece(holes) => text.starts_with("Impossible, by counting pegs in one piece")
      and shows_marked(text, puzzle, holes)
  }
}

// Whether the text has a picture with an x in each of the holes, and ends by counting their pegs.
spec fn shows_marked(text: [u8], puzzle: Puzzle, holes: Holes) -> Bool {
  Puzzle { board, start, finish } = puzzle
  has_picture(text, board, marks_for(board, holes))
    and ends_with_sums(text, (start & holes).count_ones(), (finish & holes).count_ones())
}

spec fn marks_for(board: Board, holes: Holes) -> [[u8]] {
  range_list(0, board.size()).map(hole => if has(holes, hole) { "x" } else { "." })
}

spec fn has_picture(text: [u8], board: Board, labels: [[u8]]) -> Bool {
  any picture: Text {
    is_picture(picture, board.places, labels) and text.contains(":\n\n{picture}\n")
  }
}

spec fn ends_with_sums(text: [u8], before: Int, after: Int) -> Bool {
  text.ends_with(" is {before} at the start and {after} at the finish.\n")
}
