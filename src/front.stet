// A front is every position that's within some number of jumps of one end of a puzzle, apart
// from those that a pagoda function rules out.
import ./board { Holes, Puzzle }
import ./game { game_has_steps, length_is_known, part_is_a_game, position_at, solves }
import ./layer { Layer, are_all_next }
import ./mover { Direction, Mover }
import ./position_set { holds }
import ./sieve { Sieve, is_alive }
import ./symmetry {
  least_image, least_image_has_a_peg, least_image_keeps_games, least_image_keeps_steps,
}

// `inner` has the layers before `edge`, beginning with the puzzle's end.
pub type Front {
  pub readonly direction: Direction,
  inner: List<Layer>,
  pub readonly edge: Layer,
  pub readonly sieve: Sieve,
}

pub fn Front.new(puzzle: Puzzle, direction: Direction) -> Front {
  claim result.direction == direction and result.depth() == 0
  claim every mover: Mover {
    if mover.is_for(puzzle) { result.has_every_solution(puzzle, mover) }
  }

  end = direction.opposite().goal(puzzle)
  Front { direction, inner: [], edge: Layer.of(end), sieve: Sieve(puzzle, direction) }
}

pub fn Front.depth(self) -> Int { @inner.size }

pub fn Front.size(self) -> Int { @edge.size() + @inner.sum(layer => layer.size()) }

pub fn Front.bytes(self) -> Int { @edge.bytes() + @inner.sum(layer => layer.bytes()) }

// Goes one jump further, or fails with OutOfMemory and changes nothing.
pub fn Front.advance(edit self, mover: Mover, room: Size) {
  claim if succeeds {
    @direction == old @direction and @depth() == (old self).depth() + 1
  }

  claim every puzzle: Puzzle {
    if succeeds and (old self).has_every_solution(puzzle, mover) {
      @has_every_solution(puzzle, mover)
    }
  }

  spec before = self
  var next = @edge.next(mover, @direction, room)
  spec unpruned = next
  @sieve.prune(edit next)
  @inner.push(replace(edit @edge, next))
  prove every puzzle: Puzzle {
    every path: List<Holes> {
      if before.has_every_solution(puzzle, mover)
          and solves(path, puzzle)
          and @depth() < path.size {
        holds(@edge.shards, least_image(mover.mirrors, position_at(path, @direction, @depth())))
      }
    }
  } by {
    solution_goes_on(before, unpruned, puzzle, mover, path)
  }
}

pub fn Front.meet(edit self, other: Front) -> Holes? {
  claim every pegs: Holes {
    if holds((old @edge).shards, pegs) and holds(other.edge.shards, pegs) { result is not none }
  }

  @edge.meet(other.edge)
}

// Lists the positions from one on the edge back to the puzzle's end, including both.
pub fn Front.path_home(self, mover: Mover, pegs: Holes) -> List<Holes> {
  layer.retrace(@inner, mover, @direction, pegs)
}

// Whether the edge has the position that each solution passes through there, in its canonical form.
pub spec fn Front.has_every_solution(self, puzzle: Puzzle, mover: Mover) -> Bool {
  mover.is_for(puzzle) and @sieve.is_for(puzzle, @direction) and every path: List<Holes> {
    if solves(path, puzzle) and @inner.size < path.size {
      holds(@edge.shards, least_image(mover.mirrors, position_at(path, @direction, @inner.size)))
    }
  }
}

// A solution's next position is in the next layer, and isn't a dead end.
proof fn solution_goes_on(front: Front, next: Layer, puzzle: Puzzle, mover: Mover, path: [Holes]) {
  require mover.is_for(puzzle), solves(path, puzzle), front.depth() + 1 < path.size
  require holds(
    front.edge.shards,
    least_image(mover.mirrors, position_at(path, front.direction, front.depth())),
  )
  require are_all_next(mover, front.direction, front.edge.shards, next.shards)

  spec pegs = position_at(path, front.direction, front.depth() + 1)
  spec goal = front.direction.goal(puzzle)
  claim holds(next.shards, least_image(mover.mirrors, pegs))
  claim is_alive(puzzle.board, front.direction, goal, least_image(mover.mirrors, pegs))

  here = position_at(path, front.direction, front.depth())
  game_has_steps(puzzle.board, path, front.direction, front.depth())
  least_image_has_a_peg(puzzle.board, mover.mirrors, pegs)
  least_image_keeps_steps(puzzle.board, mover.mirrors, front.direction, here, pegs)
  length_is_known(puzzle.board, path)
  if front.direction is :forward {
    part_is_a_game(puzzle.board, path, front.depth() + 1, path.size)
  } else {
    part_is_a_game(puzzle.board, path, 0, path.size - 1 - front.depth())
  }

  least_image_keeps_games(puzzle.board, mover.mirrors, goal, pegs)
}
