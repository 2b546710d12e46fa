// A hash set of positions with a fixed number of slots, which drops a layer's duplicates.
import ./board { Holes }

pub const shard_bits = 6
pub const shard_count = 1 << shard_bits

// A jump always leaves a peg, as does taking one back, so no position that's added is 0.
const vacant: Holes = 0

const prefetch_distance = 16

// Once `room` is negative, the set has dropped a position.
pub type PositionSet { slots: List<Holes>, room: Int }

inline fn hash(pegs: Holes) -> u64 { (pegs ^ (pegs >> 29)) *% 0xd6e8_feb8_6659_fd93 }

// The hash's top bits choose a shard, and the rest choose a slot in that shard's set.
pub inline fn shard_of(pegs: Holes) -> Int { Int(hash(pegs) >> (64 - shard_bits)) }

// Positions, in a list for each shard.
pub type Shards = List<List<Holes>>

pub fn empty_shards() -> Shards { List.filled(shard_count, []) }

pub inline fn post(edit shards: [List<Holes>], pegs: Holes) {
  claim holds(shards, pegs) and keeps_all(old shards, shards)

  shards[shard_of(pegs)].push(pegs)
}

// Some slots stay vacant, so that every probe ends soon.
pub fn PositionSet.new(slot_count: Size) -> PositionSet {
  PositionSet { slots: List.filled(slot_count, vacant), room: slot_count * 7 / 8 }
}

inline fn home_slot(slots: [Holes], pegs: Holes) -> Int {
  Int((hash(pegs) <<% shard_bits).mul_high(u64(slots.size)))
}

pub fn PositionSet.add_all(edit self, positions: [Holes]) {
  // A set that can't take them all says so, from then on.
  claim if (old self).has_overflowed() { @has_overflowed() }
  claim if not @has_overflowed() {
    every pegs: Holes {
      if (old self).has(pegs) or (pegs != vacant and positions.has(pegs)) { @has(pegs) }
    }
  }

  @room = insert_all(edit @slots, @room, positions)
}

pub fn PositionSet.has_overflowed(self) -> Bool { @room < 0 }

// Returns the room that's left, which is negative if there wasn't enough.
fn insert_all(edit slots: [Holes], room: Int, positions: [Holes]) -> Int {
  claim result <= max(room, -1)
  claim if result >= 0 {
    every pegs: Holes {
      if pegs != vacant and ((old slots).has(pegs) or positions.has(pegs)) { slots.has(pegs) }
    }
  }

  if slots.is_empty() and not positions.is_empty() { return -1 }
  for pegs in positions.first_items(prefetch_distance) { slots.prefetch(home_slot(slots, pegs)) }
  var room_left = room
  for index, pegs in positions {
    if positions.get(index + prefetch_distance) is some(later) {
      slots.prefetch(home_slot(slots, later))
    }

    var slot = home_slot(slots, pegs)
    while (slots[slot] != vacant) & (slots[slot] != pegs) {
      slot = if slot + 1 == slots.size { 0 } else { slot + 1 }
    }

    room_left -= Int(slots[slot] == vacant)
    if room_left < 0 { return room_left }
    slots[slot] = pegs
  }

  room_left
}

// Packs the positions into the set's own memory.
pub fn PositionSet.take_positions(edit self) -> List<Holes> {
  claim every pegs: Holes {
    if (old self).has(pegs) { result.has(pegs) }
  }

  var positions = replace(edit @slots, [])
  @room = 0
  keep_where(edit positions, pegs => pegs != vacant)
  positions
}

// Like `retain`, but with no branch to mispredict. It also frees the spare memory.
pub inline fn keep_where(edit positions: List<Holes>, test: fn(Holes) -> Bool) {
  claim every pegs in old positions {
    if test(pegs) { positions.has(pegs) }
  }

  var kept = 0
  for index in 0..positions.size {
    invariant 0 <= kept <= index and positions[index..] == (old positions)[index..]
    invariant every seen in (old positions)[..index] {
      if test(seen) { positions[..kept].has(seen) }
    }

    pegs = positions[index]
    positions[kept] = pegs
    kept += Int(test(pegs))
  }

  positions.truncate(kept)
  positions.shrink_to_fit()
}

pub spec fn PositionSet.has(self, pegs: Holes) -> Bool { pegs != vacant and @slots.has(pegs) }

pub spec fn holds(shards: [List<Holes>], pegs: Holes) -> Bool {
  shard_of(pegs) < shards.size and shards[shard_of(pegs)].has(pegs)
}

pub spec fn keeps_all(before: [List<Holes>], after: [List<Holes>]) -> Bool {
  every pegs: Holes {
    if holds(before, pegs) { holds(after, pegs) }
  }
}
