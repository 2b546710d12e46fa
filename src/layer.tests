import ./symmetry
import ./samples { Seed, english, one_to_one, plain_jumps, plain_mover }

const plenty = 1 << 30

fn Layer.positions(self) -> List<Holes> { @shards.flat_map(shard => copy shard).sorted() }

test "each layer has the plain model's positions, once each" (seed: Seed) {
  puzzle = seed.puzzle()
  mover = plain_mover(puzzle.board)
  var layer = Layer.of(puzzle.start), expected: List<Holes> = [puzzle.start]
  while not expected.is_empty() {
    layer = layer.next(mover, :forward, plenty)
    expected = Set.of(expected.flat_map(pegs => plain_jumps(puzzle.board, pegs))).keys().sorted()
    expect layer.positions() == expected
  }
}

// The last step starts from shards of more than one chunk.
test "the English game has the published numbers of positions" {
  puzzle = one_to_one(english(), 17, 17)
  mover = plain_mover(puzzle.board)
  var layer = Layer.of(puzzle.start)
  for expected in [4, 12, 60, 296, 1338, 5648, 21_842, 77_559, 249_690] {
    layer = layer.next(mover, :forward, plenty)
    expect layer.size() == expected
  }
}

test "a layer is whole or it fails, however little room or poor a guess it has" {
  puzzle = one_to_one(english(), 17, 17)
  mover = plain_mover(puzzle.board)
  var layer = Layer.of(puzzle.start)
  for _ in 0..5 { layer = layer.next(mover, :forward, plenty) }
  whole = layer.next(mover, :forward, plenty)
  expect Layer { ..layer, growth: 0.0 }.next(mover, :forward, plenty).positions()
    == whole.positions()
  for room in [0, 511, 512, whole.bytes()] {
    expect layer.next(mover, :forward, room) fails OutOfMemory {}
  }

  expect layer.next(mover, :forward, 2 * whole.bytes()).positions() == whole.positions()
}

test "layers meet only at a position that both have" {
  var layer = Layer.of(0)
  expect layer.meet(Layer.of(0)) == 0
  expect layer.meet(Layer.of(5)) is none
}

test "with its symmetries, the English game has the published numbers of positions" {
  puzzle = one_to_one(english(), 17, 17)
  mover = Mover(puzzle.board, symmetry.find(puzzle))
  var layer = Layer.of(puzzle.start)
  for expected in [1, 2, 8, 39, 171, 719, 2757, 9751] {
    layer = layer.next(mover, :forward, plenty)
    expect layer.size() == expected
  }
}

test "the cheapest positions are chosen from each shard" {
  layer = Layer { shards: List.filled(shard_count, [9, 4, 7, 1, 8, 6, 2, 5]), growth: 1.0 }
  expect layer.cheapest(shard_count, pegs => Int(pegs)).shards.all(shard => shard == [1, 2])
}
