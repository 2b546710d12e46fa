import random
import ./samples {
  Seed, all_holes, english, plain_jumps, plain_mover, random_pegs, rectangle, triangle,
}

fn next_positions(mover: Mover, pegs: Holes, direction: Direction) -> List<Holes> {
  var positions = List<Holes>()
  mover.each_next(pegs, direction, next => positions.push(next))
  positions.sorted()
}

// Taking a jump back is the same as making one with the pegs and the empty holes swapped.
fn expect_plain_jumps(board: Board, mover: Mover, pegs: Holes) {
  all = all_holes(board)
  expect next_positions(mover, pegs, :forward) == plain_jumps(board, pegs).sorted()
  expect next_positions(mover, pegs, :backward)
    == plain_jumps(board, pegs ^ all).map(next => next ^ all).sorted()
}

test "it finds the plain model's jumps on small boards with gaps" (seed: Seed) {
  puzzle = seed.puzzle()
  expect_plain_jumps(puzzle.board, plain_mover(puzzle.board), puzzle.finish)
}

test "it finds the plain model's jumps on large boards" {
  var rng = random.new(1)
  for board in [english(), triangle(10), rectangle(8, 8), rectangle(1, 64), rectangle(64, 1)] {
    mover = plain_mover(board)
    for _ in 0..20 {
      expect_plain_jumps(board, mover, random_pegs(board, edit rng))
    }
  }
}

test "the quick canonical positions are the slow ones" (pegs: u64, direction: Direction) {
  for board in [english(), triangle(10)] {
    mover = Mover(board, symmetry.find(Puzzle { board, start: 0, finish: 0 }))
    position = (pegs *% 0x9e37_79b9_7f4a_7c15) & all_holes(board)
    var outbox = position_set.empty_shards()
    mover.post_next(position, direction, edit outbox)
    quick = outbox.flat_map(shard => copy shard)
    slow = next_positions(mover, position, direction).map(next => mover.canonical(next))
    expect quick.sorted() == slow.sorted()
  }
}
