// Rearranges the bits of a position with eight lookups, one for each byte.
import ./board { Hole, Holes, has, max_holes, only }

// Bit i comes from bit `sources[i]`.
pub type Shuffle { pub readonly sources: [Hole; max_holes], by_byte: [[Holes; 256]; 8] }
  claim has_targets(@by_byte, @sources, max_holes)

// Moves bit `first_sources[i]` to bit i. The bits after those stay as they are.
pub fn Shuffle.new(first_sources: [Hole]) -> Shuffle {
  var sources = [Hole(0); max_holes]
  for target in 0..max_holes { sources[target] = first_sources.get(target) else target }
  var by_byte = [[u64(0); 256]; 8]
  for target, source in sources {
    invariant has_targets(by_byte, sources, target)

    add_target(edit by_byte[source / 8], source % 8, target)
  }

  Shuffle { sources, by_byte }
}

// Moves bit i to bit `targets[i]`, so it undoes `Shuffle(targets)`.
pub fn Shuffle.to_targets(targets: [Hole]) -> Shuffle {
  var sources = copy targets
  for source, target in targets { sources[target] = source }
  Shuffle(sources)
}

// Sets the target in the entry for each byte that has this bit.
inline fn add_target(edit entries: [Holes; 256], bit: Hole, target: Hole) {
  claim every value in 0..256 {
    every hole: Hole {
      has(entries[value], hole)
        == (has((old entries)[value], hole) or (hole == target and has(u64(value), bit)))
    }
  }

  for value in 0..256 {
    if has(u64(value), bit) { entries[value] |= only(target) }
  }
}

pub inline fn Shuffle.apply(self, pegs: Holes) -> Holes {
  claim result == @image(pegs)

  var shuffled: Holes = 0
  for byte in 0..8 {
    invariant every hole: Hole {
      has(shuffled, hole) == (@sources[hole] / 8 < byte and has(pegs, @sources[hole]))
    }

    shuffled |= @by_byte[byte][u8.wrap(pegs >> (8 * byte))]
  }

  shuffled
}

pub spec fn Shuffle.image(self, pegs: Holes) -> Holes {
  opaque

  claim every hole: Hole { has(result, hole) == has(pegs, @sources[hole]) }

  first_of_image(@sources, pegs, max_holes)
}

spec fn first_of_image(sources: [Hole; max_holes], pegs: Holes, count: Int) -> Holes {
  require 0 <= count <= max_holes
  claim every hole: Hole {
    has(result, hole) == (hole < count and has(pegs, sources[hole]))
  }

  if count == 0 { return 0 }
  earlier = first_of_image(sources, pegs, count - 1)
  if has(pegs, sources[count - 1]) { earlier | only(count - 1) } else { earlier }
}

// Whether the tables are right for the first `count` targets, and have no others.
spec fn has_targets(by_byte: [[Holes; 256]; 8], sources: [Hole; max_holes], count: Int) -> Bool {
  every byte in 0..8 {
    every value in 0..256 {
      every hole: Hole {
        has(by_byte[byte][value], hole)
          == (hole < count and sources[hole] / 8 == byte and has(u64(value), sources[hole] % 8))
      }
    }
  }
}

pub proof fn same_holes(a: Holes, b: Holes) {
  require every hole: Hole { has(a, hole) == has(b, hole) }
  claim a == b
}
