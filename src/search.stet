// Searches from both ends of a puzzle. Each jump removes one peg, so the number of jumps is known,
// and there's a solution exactly if the two fronts share a position when their depths add up to it.
//
// On the way, beams try to cross the gap between the fronts early. They can find a solution, but
// only the fronts can show that there's none.
import ./beam
import ./board { Board, Holes, Jump, Puzzle }
import ./front { Front }
import ./game { impossible_without_a_game, length_is_known, solves }
import ./layer { OutOfMemory }
import ./mover { Mover }
import ./obstacle { is_impossible }
import ./position_set { holds }
import ./symmetry

pub type Outcome = solved(List<Jump>) | exhausted(positions: Int) | out_of_memory

// Each beam is this many times as wide as the last.
const widening = 4

type Search {
  puzzle: Puzzle,
  mover: Mover,
  memory: Size,
  forward: Front,
  backward: Front,
  last_width: Size = 64,
}

// Keeps at most `memory` bytes of positions.
pub fn run(puzzle: Puzzle, memory: Size) -> Outcome {
  claim if result is :exhausted(_) { is_impossible(puzzle) }

  // Once any layer has failed to fit, the puzzle isn't called impossible.
  claim if result is :exhausted(_) { Front.advance never failed }
  claim if result is :out_of_memory { Front.advance failed _ }

  mover = Mover(puzzle.board, symmetry.find(puzzle))
  if not mover.keeps(puzzle.start) or not mover.keeps(puzzle.finish) {
    panic("a symmetry changes the puzzle")
  }

  var search = Search {
    puzzle,
    mover,
    memory,
    forward: Front(puzzle, :forward),
    backward: Front(puzzle, :backward),
  }

  while search.gap() > 0 and not search.has_died_out() {
    // Beams leave the fronts alone, and a front that doesn't fit ends the loop.
    invariant search.puzzle == puzzle and search.has_lost_nothing()

    if search.beam_width_due() is some(width) and search.try_beams(width) is some(jumps) {
      return :solved(jumps)
    }

    search.advance() catch OutOfMemory(_) {
      return :solved(search.try_beams(search.widest_beam()) else return :out_of_memory)
    }
  }

  proof fronts_share_a_position(search)
  proof impossible_without_a_game(puzzle)
  middle = search.forward.meet(search.backward) else return :exhausted(search.size())
  :solved(search.solution_through([middle]))
}

// The number of jumps between the two edges.
fn Search.gap(self) -> Int {
  @puzzle.jumps_needed() - @forward.depth() - @backward.depth()
}

fn Search.has_died_out(self) -> Bool { @forward.edge.size() == 0 or @backward.edge.size() == 0 }

fn Search.size(self) -> Int { @forward.size() + @backward.size() }

fn Search.room(self) -> Size { max(@memory - @forward.bytes() - @backward.bytes(), 0) }

// The front with the smaller edge is the cheaper one to advance.
fn Search.advance(edit self) {
  proved require @has_lost_nothing(), @gap() > 0
  claim if succeeds { @puzzle == old @puzzle and @has_lost_nothing() }

  room = @room()
  edit front = if @forward.edge.size() <= @backward.edge.size() { @forward } else { @backward }
  front.advance(@mover, room)
}

fn Search.widest_beam(self) -> Size { beam.widest(@gap(), @room()) }

// Beams grow with the fronts, so that neither kind of work takes much longer than the other.
fn Search.beam_width_due(self) -> Size? {
  width = min(@size() / (4 * @gap()), @widest_beam())
  if width >= widening * @last_width { width } else { none }
}

// Many puzzles are much easier from one end, and it's hard to tell which.
fn Search.try_beams(edit self, width: Size) -> List<Jump>? {
  if width <= @last_width { return none }
  @last_width = width
  plan = beam.Plan { gap: @gap(), width, room: @room() }
  if beam.cross(@puzzle, @mover, @forward, @backward, plan) is some(bridge) {
    return @solution_through(bridge.reversed())
  }

  @solution_through(try beam.cross(@puzzle, @mover, @backward, @forward, plan))
}

// The bridge is a path from the forward edge to the backward one.
fn Search.solution_through(self, bridge: [Holes]) -> List<Jump> {
  var path = @forward.path_home(@mover, bridge[0]).reversed()
  path.extend(bridge[1..])
  path.extend(@backward.path_home(@mover, bridge[bridge.size - 1])[1..])
  jumps_along(@puzzle.board, path)
}

fn jumps_along(board: Board, path: [Holes]) -> List<Jump> {
  List.filled_by(path.size - 1, step => {
    board.jumps.first_where(
      jump => jump.is_open(path[step]) and jump.play(path[step]) == path[step + 1]
    ) else panic("no jump joins two positions of a solution")
  })
}

// Both fronts have every solution, and they haven't passed each other.
spec fn Search.has_lost_nothing(self) -> Bool {
  @forward.direction is :forward
    and @backward.direction is :backward
    and @forward.has_every_solution(@puzzle, @mover)
    and @backward.has_every_solution(@puzzle, @mover)
    and @forward.depth() + @backward.depth() <= max(@puzzle.jumps_needed(), 0)
}

proof fn fronts_share_a_position(search: Search) {
  require search.has_lost_nothing(), search.gap() <= 0 or search.has_died_out()
  claim every path: List<Holes> {
    if solves(path, search.puzzle) {
      any pegs: Holes {
        holds(search.forward.edge.shards, pegs) and holds(search.backward.edge.shards, pegs)
      }
    }
  } by {
    length_is_known(search.puzzle.board, path)
  }
}
