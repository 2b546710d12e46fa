import ./board { Grid, only }
import ./samples { Seed, drawn, english, one_to_one, plain_reachable }

// Lists the holes that share each map, numbered as they're printed.
fn groups_of(board: Board) -> List<List<Int>> {
  all_questions(board).map(question => {
    :which_last_with(empty, alike) = question else panic("a map has no empty hole")
    ([empty] + alike).map(hole => hole + 1)
  })
}

test "holes are alike by turning or by mirroring, on the board's own grid" {
  for (grid, rows, expected) in [
    (Grid.square, "o", "[[1]]"),
    (:square, "o o o/o", "[[1], [2], [3], [4]]"),
    (:square, "o o/  o o", "[[1, 4], [2, 3]]"),
    (:square, "o o o/o/o", "[[1], [2, 4], [3, 5]]"),
    (:square, "  o/  o o o/o o o/    o", "[[1, 4, 5, 8], [2, 3, 6, 7]]"),
    (:square, "o   o//o   o", "[[1, 2, 3, 4]]"),
    (:square, "o o//o o/o o", "[[1, 2], [3, 4], [5, 6]]"),
    (:triangular, "o o/ o o", "[[1, 4], [2, 3]]"),
    (:triangular, " o o/o o o/ o o", "[[1, 2, 3, 5, 6, 7], [4]]"),
  ] {
    expect "{groups_of(drawn(grid, rows, rows).board)}" == expected
  }

  expect groups_of(english()).map(group => group[0]) == [1, 2, 4, 5, 9, 10, 17]
}

test "each hole is in one map's heading, with those that it's alike to" (seed: Seed) {
  board = seed.puzzle().board
  groups = groups_of(board)
  expect groups.flat_map(group => group).sorted() == List.filled_by(board.size(), hole => hole + 1)

  // Holes that share a map have as many places for the last peg.
  for group in groups {
    counts = group.map(vacancy => {
      start = one_to_one(board, vacancy, 1).start
      plain_reachable(board, start).count(pegs => pegs.count_ones() == 1)
    })

    expect counts.all(count => count == counts[0])
  }
}

fn budget_of(megabytes: Size) -> Budget {
  Budget { requested: megabytes << 20, shortcut: megabytes << 20, search: megabytes << 20 }
}

const plenty = budget_of(16)

test "the last peg ends in the lowest hole that a plain search reaches" (seed: Seed) {
  // A seed's start is nearly full, and its finish has anything from no pegs up.
  seeded = seed.puzzle()
  for start in [seeded.start, seeded.finish] {
    puzzle = Puzzle { ..seeded, start }
    reachable = plain_reachable(puzzle.board, start)
    ends = List.filled_by(puzzle.board.size(), hole => reachable.has(only(hole)))
    match find_ending(puzzle, plenty) {
      :found(last, jumps) => {
        expect ends.find(true) == last
        expect with_last(puzzle, last).is_solved_by(jumps)
      }
      :not_found(marks) => {
        expect not ends.has(true) and not marks.has(:undecided)
        expect marks == Question.which_last.marks(puzzle, plenty)
      }
    }
  }
}

test "a hole that's undecided doesn't hide a later one that's solved" {
  rows = "o o o o o o o o/o o o o o o o o/. o o o   o o o/o   o o o   ./o o o o o o o o"
  puzzle = drawn(:square, rows, rows)
  little = budget_of(1)
  expect mark_for(with_last(puzzle, 1), little) == :undecided
  expect find_ending(puzzle, little) is :found(4, _)
}
