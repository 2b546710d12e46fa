// A front is every position that's within some number of jumps of one end of a puzzle, apart
// from those that a pagoda function rules out.
import ./board { Holes, Puzzle }
import ./layer { Layer }
import ./mover { Direction, Mover }
import ./sieve { Sieve }

// `inner` has the layers before `edge`, beginning with the puzzle's end.
pub type Front {
  pub readonly direction: Direction,
  inner: List<Layer>,
  pub readonly edge: Layer,
  pub readonly sieve: Sieve,
}

pub fn Front.new(puzzle: Puzzle, direction: Direction) -> Front {
  end = direction.opposite().goal(puzzle)
  Front { direction, inner: [], edge: Layer.of(end), sieve: Sieve(puzzle, direction) }
}

pub fn Front.depth(self) -> Int { @inner.size }

pub fn Front.size(self) -> Int { @edge.size() + @inner.sum(layer => layer.size()) }

pub fn Front.bytes(self) -> Int { @edge.bytes() + @inner.sum(layer => layer.bytes()) }

// Goes one jump further, or fails with OutOfMemory and changes nothing.
pub fn Front.advance(edit self, mover: Mover, room: Size) {
  var next = @edge.next(mover, @direction, room)
  @sieve.prune(edit next)
  @inner.push(replace(edit @edge, next))
}

pub fn Front.meet(edit self, other: Front) -> Holes? { @edge.meet(other.edge) }

// Lists the positions from one on the edge back to the puzzle's end, including both.
pub fn Front.path_home(self, mover: Mover, pegs: Holes) -> List<Holes> {
  layer.retrace(@inner, mover, @direction, pegs)
}
