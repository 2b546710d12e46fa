part of mover

spec fn are_images(mirrors: [Shuffle], images: Images) -> Bool {
  mirrors.size < max_symmetries
    and every index, mirror in mirrors { images[index + 1] == mirror.image(images[0]) }
}

spec fn has_every_jump(board: Board, axes: [Axis]) -> Bool {
  opaque

  every jump in board.jumps {
    any axis in axes {
      any bit in 0..max_holes - 2 { axis.has_jump_at(bit, jump) }
    }
  }
}

// Whether the result of flipping each of these lines is there, in its canonical form.
spec fn has_lines(
  shards: [List<Holes>],
  mirrors: [Shuffle],
  axis: Axis,
  pegs: Holes,
  open: u64,
) -> Bool {
  every bit: Hole {
    if has(open, bit) {
      holds(shards, least_image(mirrors, pegs ^ axis.lines[bit][0]))
    }
  }
}

proof fn lowest_bit_is_cleared(bits: u64) {
  require bits != 0
  claim every bit: Hole {
    if has(bits, bit) and bit != bits.trailing_zeros() { has(bits & (bits - 1), bit) }
  }
}

proof fn image_of_a_flip(mirror: Shuffle, pegs: Holes, line: Holes) {
  claim mirror.image(pegs ^ line) == mirror.image(pegs) ^ mirror.image(line)

  same_holes(mirror.image(pegs ^ line), mirror.image(pegs) ^ mirror.image(line))
}

proof fn line_is_open(axis: Axis, bit: Hole, jump: Jump, pegs: Holes, direction: Direction) {
  require bit < max_holes - 2, axis.has_jump_at(bit, jump)
  require jump.is_open(if direction is :forward { pegs } else { ~pegs })
  claim has(axis.open_lines(pegs, direction), bit)
}

proof fn lines_are_steps(mover: Mover, shards: [List<Holes>], pegs: Holes, direction: Direction) {
  require every axis in mover.axes {
    has_lines(shards, mover.mirrors, axis, pegs, axis.open_lines(pegs, direction))
  }

  claim every next: Holes {
    if is_step(mover.board, direction, pegs, next) {
      holds(shards, least_image(mover.mirrors, next))
    }
  } by {
    (before, after) = if direction is :forward { (pegs, next) } else { (next, pegs) }
    if mover.board.jumps.first_where(jump => is_made(jump, before, after)) is some(jump) {
      jump_flips_its_holes(jump, before, after)
      prove every axis in mover.axes {
        every bit in 0..max_holes - 2 {
          if axis.has_jump_at(bit, jump) { holds(shards, least_image(mover.mirrors, next)) }
        }
      } by {
        line_is_open(axis, bit, jump, pegs, direction)
      }
    }
  }
}
