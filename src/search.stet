// Searches from both ends of a puzzle. Each jump removes one peg, so the number of jumps is known,
// and there's a solution exactly if the two fronts share a position when their depths add up to it.
import ./board { Board, Holes, Jump, Puzzle }
import ./front { Front }
import ./layer { OutOfMemory }
import ./mover { Mover }
import ./symmetry

pub type Outcome = solved(List<Jump>) | exhausted(positions: Int) | out_of_memory

type Search { mover: Mover, jump_count: Int, memory: Size, forward: Front, backward: Front }

// Keeps at most `memory` bytes of positions.
pub fn run(puzzle: Puzzle, memory: Size) -> Outcome {
  // Once any layer has failed to fit, the puzzle isn't called impossible.
  claim if result is :exhausted(_) { Front.advance never failed }

  var search = Search {
    mover: Mover(puzzle.board, symmetry.find(puzzle)),
    jump_count: puzzle.start.count_ones() - puzzle.finish.count_ones(),
    memory,
    forward: Front(puzzle, :forward),
    backward: Front(puzzle, :backward),
  }

  while search.gap() > 0 and not search.has_died_out() {
    search.advance() catch OutOfMemory(_) { return :out_of_memory }
  }

  middle = search.forward.meet(search.backward) else return :exhausted(search.size())
  :solved(jumps_along(puzzle.board, search.path_through(middle)))
}

// The number of jumps between the two edges.
fn Search.gap(self) -> Int { @jump_count - @forward.depth() - @backward.depth() }

fn Search.has_died_out(self) -> Bool { @forward.edge.size() == 0 or @backward.edge.size() == 0 }

fn Search.size(self) -> Int { @forward.size() + @backward.size() }

fn Search.room(self) -> Size { max(@memory - @forward.bytes() - @backward.bytes(), 0) }

// The front with the smaller edge is the cheaper one to advance.
fn Search.advance(edit self) {
  room = @room()
  edit front = if @forward.edge.size() <= @backward.edge.size() { @forward } else { @backward }
  front.advance(@mover, room)
}

fn Search.path_through(self, middle: Holes) -> List<Holes> {
  var path = @forward.path_home(@mover, middle).reversed()
  path.extend(@backward.path_home(@mover, middle)[1..])
  path
}

fn jumps_along(board: Board, path: [Holes]) -> List<Jump> {
  List.filled_by(path.size - 1, step => {
    board.jumps.first_where(
      jump => jump.is_open(path[step]) and jump.play(path[step]) == path[step + 1]
    ) else panic("no jump joins two positions of a solution")
  })
}
