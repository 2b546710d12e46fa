import random
import ./board { Board, only }
import ./samples { Seed, english, one_to_one, plain_reachable, rectangle, triangle, ways_round }

// Takes the bytes for the shortcut, and those that are left for the full search when it begins.
fn decide_with(puzzle: Puzzle, early: Size, late: Size) -> Verdict {
  most = max(early, late)
  decide(puzzle, Budget { requested: most, shortcut: early, search: most }, budget => {
    Budget { ..budget, search: late }
  })
}

test "every verdict agrees with the plain model" (seed: Seed) {
  puzzle = seed.puzzle()
  is_solvable = plain_reachable(puzzle.board, puzzle.start).has(puzzle.finish)
  verdict = decide_with(puzzle, 1 << 30, 1 << 30)
  expect if is_solvable {
    verdict is :solved(_)
  } else {
    verdict is :blocked(_) | :no_tally | :exhausted(_)
  }
}

test "a puzzle that the shortcut misses is solved by the full search" {
  seed = Seed { grid: :triangular, width: 5, gaps: 0, start: 0, finish: 0, choices: [] }
  puzzle = Puzzle { ..seed.puzzle(), finish: 0b11_0010_1111_1001 }
  expect shortcut.run(puzzle, 1 << 30) is none
  expect decide_with(puzzle, 1 << 30, 1 << 30) is :solved(_)
}

// With no memory of its own, the shortcut leaves every puzzle to the full search.
test "the full search's verdicts agree too, unless it runs out of memory" (
  seed: Seed,
  little: u16,
) {
  puzzle = seed.puzzle()
  is_solvable = plain_reachable(puzzle.board, puzzle.start).has(puzzle.finish)
  for memory in [Int(little), 1 << 30] {
    match decide_with(puzzle, 0, memory) {
      :solved(_) => expect is_solvable
      :blocked(_) | :exhausted(_) => expect not is_solvable
      :no_tally => panic("the census ran with no memory")
      :undecided(budget) => expect memory == little and budget.search == memory
    }
  }
}

test "the full search solves symmetric puzzles that are too large for the plain model" {
  puzzle = each(
    one_to_one(english(), 17, 17),
    one_to_one(triangle(6), 1, 1),
    one_to_one(rectangle(4, 6), 2, 2),
  )
  expect decide_with(puzzle, 0, 1 << 30) is :solved(_)
}

test "a pagoda function comes before the census's verdict" {
  puzzle = one_to_one(samples.diamond(), 7, 13)
  expect shortcut.run(puzzle, 1 << 30) is some(:no_tally)
  expect decide_with(puzzle, 1 << 30, 1 << 30) is :blocked(:pagoda(_))
}

test "a puzzle that would empty a piece has a short proof, with no memory" (seed: Seed) {
  seeded = seed.puzzle()
  for cleared in samples.plain_pieces(seeded.board) {
    if seeded.start & cleared == 0 { continue }
    puzzle = Puzzle { ..seeded, finish: seeded.finish & ~cleared }
    expect decide_with(puzzle, 0, 0) is :blocked(_)
  }
}

// Flipping lines of three keeps the parity classes, and leaves a finish that's hard to reach.
fn scrambled(board: Board, edit rng: random.Rng) -> Puzzle {
  var start = samples.all_holes(board)
  for _ in 0..4 { start &= ~only(rng.below(board.size())) }
  var finish = start
  for _ in 0..60 { finish ^= board.jumps[rng.below(board.jumps.size)].holes() }
  Puzzle { board, start, finish }
}

// The full search gets no memory, so whatever tallies don't rule out is undecided. A seed's board
// is too small for the census's credit to matter.
test "with the same memory, tallies rule a puzzle out every way round, or none" {
  board = each(triangle(7), english())
  var rng = random.new(1), ruled_out = 0
  for _ in 0..150 {
    ways = ways_round(scrambled(board, edit rng))
    for memory in [1 << 19, 1 << 20, 1 << 21] {
      verdict = decide_with(ways[0], memory, 0)
      if verdict is :solved(_) | :blocked(_) { break }
      for way in ways[1..] {
        expect (decide_with(way, memory, 0) is :no_tally) == (verdict is :no_tally)
      }

      ruled_out += Int(verdict is :no_tally)
    }
  }

  expect ruled_out >= 10
}

test "a pagoda function comes before a piece" {
  puzzle = samples.drawn(:square, "o o . . . .//o . . o", ". . . . . o//. . . .")
  expect piece.find_emptied(puzzle) is not none
  expect decide_with(puzzle, 0, 0) is :blocked(:pagoda(_))
}
