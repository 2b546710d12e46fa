// Rearranges the bits of a position with eight lookups, one for each byte.
import ./board { Hole, Holes, only }

pub type Shuffle { by_byte: [[Holes; 256]; 8] }

// Moves bit `sources[i]` to bit i.
pub fn Shuffle.new(sources: [Hole]) -> Shuffle {
  var by_byte = [[u64(0); 256]; 8]
  for target, source in sources {
    for value in 0..256 {
      if (value >> (source % 8)) & 1 == 1 { by_byte[source / 8][value] |= only(target) }
    }
  }

  Shuffle { by_byte }
}

pub inline fn Shuffle.apply(self, pegs: Holes) -> Holes {
  var shuffled: Holes = 0
  for byte in 0..8 { shuffled |= @by_byte[byte][u8.wrap(pegs >> (8 * byte))] }
  shuffled
}
