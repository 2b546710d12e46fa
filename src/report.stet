// Words a verdict, with all that a reader needs to check it.
import ./board { Board, Jump, Puzzle }
import ./drawing { is_tidy }
import ./obstacle { Obstacle, weigh }
import ./picture { draw }
import ./solver { Verdict }

// In megabytes.
pub data Memory { requested: Int, allowed: Int }

pub fn text(puzzle: Puzzle, verdict: Verdict, memory: Memory) -> Text {
  proved require is_tidy(puzzle.board.grid, puzzle.board.places)

  match verdict {
    :solved(jumps) => solution(puzzle.board, jumps)
    :blocked(found) => impossibility(puzzle, found)
    :exhausted(positions) => """
      Impossible, by a complete search from both ends, through {positions.with_commas()} positions.
      No short proof was found: no parity class or pagoda function rules the puzzle out.

      """
    :undecided => """
      Undecided: the search ran out of memory, at {memory.allowed} MB. {advice(memory)}
      No parity class or pagoda function rules the puzzle out.

      """
  }
}

fn advice(memory: Memory) -> Str {
  if memory.allowed < memory.requested {
    "That's all that this machine can spare."
  } else {
    "Try a larger --memory."
  }
}

fn solution(board: Board, jumps: [Jump]) -> Text {
  proved require is_tidy(board.grid, board.places)

  if jumps.is_empty() { return "Solved in 0 jumps: the start is the finish.\n" }
  var out =
    "Solved in {jumps.size.with_noun("jump", "jumps")}. The holes are numbered like this:\n\n"
  out.add("{draw(board, List.filled_by(board.size(), hole => "{hole + 1}"))}\n")
  for index, jump in jumps {
    count = "{index + 1}".pad_start(2)
    out.add("{count}. {jump.from + 1} over {jump.over + 1} to {jump.to + 1}\n")
  }

  out
}

fn impossibility(puzzle: Puzzle, found: Obstacle) -> Text {
  proved require is_tidy(puzzle.board.grid, puzzle.board.places)

  Puzzle { board, start, finish } = puzzle
  checked = "This was checked for all {board.jumps.size} possible jumps."
  match found {
    :too_few_pegs => """
      Impossible, by counting pegs. Every jump removes one.
      The start has {start.count_ones()} and the finish has {finish.count_ones()}.

      """
    :no_first_jump => "Impossible: no jump can be made from the start.\n"
    :no_last_jump => """
      Impossible: no jump can end in the finish.
      A jump leaves a peg in line with two empty holes, and the finish has no such peg.

      """
    :parity(weights) => """
      Impossible, by a parity class. Count the pegs in the holes marked x:

      {draw(board, weights.map(weight => if weight == 1 { "x" } else { "." }))}
      Every jump touches two marked holes or none, so the count stays odd or stays even.
      {checked}
      The count is {weigh(weights, start)} at the start and {weigh(weights, finish)} at the finish.

      """
    :pagoda(weights) => """
      Impossible, by a pagoda function. Add up these weights, for the holes that have pegs:

      {draw(board, weights.map(weight => "{weight}"))}
      The hole that a jump fills never outweighs the two that it empties, so the total can't rise.
      {checked}
      The total is {weigh(weights, start)} at the start and {weigh(weights, finish)} at the finish.

      """
  }
}
