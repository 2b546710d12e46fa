// A layer is a set of positions that are all the same number of jumps from one end of a puzzle.
// Of positions that are images of each other, it has just the canonical one.
//
// Its positions are split into shards by their hash. To find the next layer, workers make the jumps
// of a batch of positions and sort the results by shard, and then each shard collects its own. So
// no thread needs a lock, and the answer doesn't depend on the number of cores.
import parallel
import sorted/numbers
import ./board { Holes }
import ./mover { Direction, Mover }
import ./position_set { Full, PositionSet, Shards, empty_shards, shard_count, shard_of }

const worker_count = 16
const chunk_size = 1024
pub const position_bytes = 8

// `growth` is how many positions this layer had, when it was made, for each in the one before.
pub type Layer { shards: Shards, growth: F64 }

pub type OutOfMemory {}

pub fn Layer.of(pegs: Holes) -> Layer {
  var shards = empty_shards()
  shards[shard_of(pegs)].push(pegs)
  Layer { shards, growth: 8.0 }
}

pub fn Layer.size(self) -> Int { @shards.sum(shard => shard.size) }

pub fn Layer.bytes(self) -> Int { @size() * position_bytes }

pub fn Layer.has(self, pegs: Holes) -> Bool { @shards[shard_of(pegs)].has(pegs) }

// Returns up to `count` positions. They're in the order of their hashes, so they're a fair sample.
pub fn Layer.sample(self, count: Size) -> List<Holes> {
  var sample = List<Holes>()
  for shard in @shards { sample.extend(shard.first_items(count / shard_count)) }
  sample
}

// Runs on all cores. `thin` may remove and reorder a shard's positions, but mustn't add any.
pub fn Layer.thin_shards(edit self, thin: pure fn(edit List<Holes>)) {
  @shards.parallel_each((_, edit shard) => thin(edit shard))
}

// Returns about `count` of the positions that cost least. Each shard is a fair sample, so each
// chooses its own share.
pub inline fn Layer.cheapest(self, count: Size, cost: pure fn(Holes) -> Int) -> Layer {
  share = count / shard_count + 1
  Layer { shards: parallel.map(@shards, shard => cheapest_of(shard, share, cost)), growth: @growth }
}

simd fn cheapest_of(positions: [Holes], count: Size, cost: fn(Holes) -> Int) -> List<Holes> {
  var best = List<(Int, Holes)>(), limit = Int.max_value()
  for pegs in positions {
    price = cost(pegs)
    if price >= limit { continue }
    best.push((price, pegs))
    if best.size == 2 * count {
      best.sort_by_int(pair => pair.0)
      limit = best[count].0
      best.truncate(count)
    }
  }

  best.sort_by_int(pair => pair.0)
  best.first_items(count).map(pair => pair.1)
}

// Returns every position that's one jump further on, or fails if they don't fit in `room` bytes.
// It never returns just some of them.
pub fn Layer.next(self, mover: Mover, direction: Direction, room: Size) -> Layer {
  most_slots = room / position_bytes / shard_count

  // Growth seldom speeds up, so twice the last rate leaves the sets about half empty.
  guess = (2.0 * @growth * F64(@size() / shard_count + 1)).to_int_clamped(0, most_slots)
  var slots = min(guess + 32, most_slots)
  loop {
    shards = @expand(mover, direction, slots) catch Full(_) {
      if slots == most_slots { fail OutOfMemory {} }
      slots = min(2 * slots, most_slots)
      continue
    }

    growth = F64(shards.sum(shard => shard.size)) / F64(max(@size(), 1))
    return Layer { shards, growth }
  }
}

fn Layer.expand(self, mover: Mover, direction: Direction, slots: Size) -> Shards {
  var chunks = List<[Holes]>()
  for shard in @shards {
    for chunk in shard.chunks(chunk_size) { chunks.push(chunk) }
  }

  var sets = parallel.filled_by(shard_count, _ => PositionSet(slots))
  var outboxes = List.filled(worker_count, empty_shards())
  for batch in chunks.chunks(worker_count) {
    outboxes[..batch.size].parallel_each((worker, edit outbox) => {
      post_jumps(edit outbox, mover, direction, batch[worker])
    })

    sets.parallel_each((shard, edit set) => {
      for outbox in outboxes[..batch.size] { set.add_all(outbox[shard]) }
    })
  }

  var shards = empty_shards()
  parallel.each_index(shard_count, shard => { shards[shard] = sets[shard].take_positions() })
  shards
}

simd fn post_jumps(
  edit outbox: [List<Holes>],
  mover: Mover,
  direction: Direction,
  positions: [Holes],
) {
  for edit results in outbox { results.clear() }
  for pegs in positions { mover.post_next(pegs, direction, edit outbox) }
}

// Returns a position that's in both layers, if there is one. It sorts this one in place, so that it
// needs no more memory.
pub fn Layer.meet(edit self, other: Layer) -> Holes? {
  @shards.parallel_each((_, edit shard) => numbers.sort_u64s(edit shard))
  common =
    parallel.filled_by(shard_count, index => first_common(@shards[index], other.shards[index]))
  for found in common {
    if found is not none { return found }
  }

  none
}

fn first_common(sorted: [Holes], others: [Holes]) -> Holes? {
  for pegs in others {
    if sorted.get(sorted.partition_point(each => each < pegs)) == pegs { return pegs }
  }

  none
}

// Takes layers that were made one from another, and a position that the last of them leads to.
// Returns that position, and then one from each layer, back to the first. These needn't be
// canonical, since each has to be one real jump from the last.
pub fn retrace(layers: [Layer], mover: Mover, direction: Direction, last: Holes) -> List<Holes> {
  var path: List<Holes> = [last]
  for layer in reverse layers {
    var nearby = List<Holes>()
    mover.each_next(path[path.size - 1], direction.opposite(), pegs => nearby.push(pegs))
    path.push(
      nearby.first_where(pegs => layer.has(mover.canonical(pegs)))
        else panic("a position has no parent")
    )
  }

  path
}
