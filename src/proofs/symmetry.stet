part of symmetry

proof fn image_is_undone(first: Shuffle, second: Shuffle, pegs: Holes) {
  require undoes(second, first)
  claim second.image(first.image(pegs)) == pegs

  same_holes(second.image(first.image(pegs)), pegs)
}

proof fn image_of_image(both: Shuffle, first: Shuffle, second: Shuffle, pegs: Holes) {
  require is_product(both, first, second)
  claim second.image(first.image(pegs)) == both.image(pegs)

  same_holes(second.image(first.image(pegs)), both.image(pegs))
}

spec fn inverse_of(board: Board, mirrors: [Shuffle], mirror: Shuffle) -> Shuffle {
  require is_group(board, mirrors), mirrors.has(mirror)
  claim mirrors.has(result) and are_inverses(mirror, result)

  mirrors.first_where(other => are_inverses(mirror, other)) else mirror
}

proof fn image_has_no_less(board: Board, mirrors: [Shuffle], mirror: Shuffle, pegs: Holes) {
  require is_group(board, mirrors), mirrors.has(mirror)
  claim least_image(mirrors, pegs) <= least_image(mirrors, mirror.image(pegs))

  prove every second in mirrors {
    least_image(mirrors, pegs) <= second.image(mirror.image(pegs))
  } by {
    if undoes(second, mirror) {
      image_is_undone(mirror, second, pegs)
    } else if mirrors.first_where(both => is_product(both, mirror, second)) is some(both) {
      image_of_image(both, mirror, second, pegs)
    }
  }
}

proof fn images_share_their_least(board: Board, mirrors: [Shuffle], mirror: Shuffle, pegs: Holes) {
  require is_group(board, mirrors), mirrors.has(mirror)
  claim least_image(mirrors, mirror.image(pegs)) == least_image(mirrors, pegs)

  inverse = inverse_of(board, mirrors, mirror)

  // Each of the two is an image of the other.
  image_has_no_less(board, mirrors, mirror, pegs)
  image_has_no_less(board, mirrors, inverse, mirror.image(pegs))
  image_is_undone(mirror, inverse, pegs)
}

// A canonical position can make an image of any step that the original can. So a search that only
// keeps canonical positions can follow every game.
pub proof fn least_image_keeps_steps(
  board: Board,
  mirrors: [Shuffle],
  direction: Direction,
  here: Holes,
  next: Holes,
) {
  require is_group(board, mirrors), is_step(board, direction, here, next)
  claim any image: Holes {
    is_step(board, direction, least_image(mirrors, here), image)
      and least_image(mirrors, image) == least_image(mirrors, next)
  }

  if mirrors.first_where(mirror => mirror.image(here) == least_image(mirrors, here))
      is some(mirror) {
    // The symmetry that makes `here` canonical takes the step along with it.
    (before, after) = if direction is :forward { (here, next) } else { (next, here) }
    image_of_a_move(board, board, mirror, inverse_of(board, mirrors, mirror), before, after)

    images_share_their_least(board, mirrors, mirror, next)
  }
}

// A canonical position is no further from an end of the puzzle than the original is.
pub proof fn least_image_keeps_games(board: Board, mirrors: [Shuffle], end: Holes, pegs: Holes) {
  require is_group(board, mirrors), all_keep(mirrors, end)
  claim if can_reach(board, pegs, end) { can_reach(board, least_image(mirrors, pegs), end) }
  claim if can_reach(board, end, pegs) { can_reach(board, end, least_image(mirrors, pegs)) }

  if mirrors.first_where(mirror => mirror.image(pegs) == least_image(mirrors, pegs))
      is some(mirror) {
    inverse = inverse_of(board, mirrors, mirror)
    image_of_a_game(board, board, mirror, inverse, pegs, end)
    image_of_a_game(board, board, mirror, inverse, end, pegs)
  }
}

pub proof fn least_image_has_a_peg(board: Board, mirrors: [Shuffle], pegs: Holes) {
  require is_group(board, mirrors), pegs != 0
  claim least_image(mirrors, pegs) != 0

  prove every mirror in mirrors { mirror.image(pegs) != 0 } by {
    inverse = inverse_of(board, mirrors, mirror)
    image_is_undone(mirror, inverse, pegs)
    same_holes(inverse.image(0), 0)
  }
}
