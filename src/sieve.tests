import random
import ./samples { all_holes, one_to_one, plain_mover, plain_reachable, random_pegs, rectangle }

fn Sieve.admits(self, pegs: Holes) -> Bool {
  var positions: List<Holes> = [pegs]
  keep_admitted(@rows, edit positions)
  not positions.is_empty()
}

test "it drops dead ends, and no position that's on the way to the finish" {
  board = rectangle(4, 4)
  puzzle = one_to_one(board, 2, 3)
  all = all_holes(board)

  // Taking jumps back is the same as making them with the pegs and the empty holes swapped.
  from_start = plain_reachable(board, puzzle.start)
  to_finish = plain_reachable(board, puzzle.finish ^ all)
  on_the_way = from_start.keys().filter(pegs => to_finish.has(pegs ^ all))
  expect on_the_way.size > 14

  direction = each(Direction.all)
  mover = plain_mover(board)
  var sieve = Sieve(puzzle, direction), dropped = 0
  var layer = Layer.of(if direction is :forward { puzzle.start } else { puzzle.finish })
  for _ in 0..9 {
    layer = layer.next(mover, direction, 1 << 30)
    sieve.learn(layer, 1)
    before = layer.size()
    sieve.prune(edit layer)
    dropped += before - layer.size()
  }

  expect dropped > 0
  expect on_the_way.all(pegs => sieve.admits(pegs))
}

test "the tables agree with adding up the weights, in every byte" {
  board = rectangle(8, 8)
  puzzle = Puzzle { board, start: 0x0f33_55aa_c3f0_96e1, finish: 0x3c5a_0ff0_9966_a5c3 }
  direction = each(Direction.all)
  stripes = List.filled_by(64, hole => hole % 2)
  slope = List.filled_by(64, hole => 10 + hole / 8 + hole % 8)
  var sieve = Sieve(puzzle, direction), rng = random.new(1)
  for weights in [stripes, slope] { sieve.add(weights) }
  for _ in 0..200 {
    pegs = random_pegs(board, edit rng)
    is_possible = [stripes, slope].all(weights => match direction {
      :forward => weigh(weights, pegs) >= weigh(weights, puzzle.finish)
      :backward => weigh(weights, pegs) <= weigh(weights, puzzle.start)
    })

    expect sieve.admits(pegs) == is_possible
  }
}

test "a function whose sums wouldn't fit is left out, and so is one too many" {
  var sieve = Sieve(Puzzle { board: rectangle(1, 3), start: 0b011, finish: 0b100 }, :forward)
  sieve.add([11_000, 11_000, 11_000])
  expect sieve.function_count == 0
  for _ in 0..=lanes { sieve.add([10_000, 10_000, 10_000]) }
  expect sieve.function_count == lanes
  expect sieve.admits(0b111) and sieve.admits(0b100) and not sieve.admits(0)
}
