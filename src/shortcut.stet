// Tries to decide a puzzle in a few milliseconds, before the full search begins.
import ./board { Jump, Puzzle }
import ./mover { Direction }
import ./scout { Scout }
import ./terrain { Terrain }

const first_width = 24
const last_width = 8192

// A scout takes less memory than this for each unit of its width.
const bytes_per_width = 4096

// Sends ever wider scouts, from each end in turn. Keeps at most `memory` bytes of positions.
pub fn run(puzzle: Puzzle, memory: Size) -> List<Jump>? {
  terrain = Terrain(puzzle.board)
  var width = first_width, direction = Direction.forward
  while width <= min(last_width, memory / bytes_per_width) {
    match Scout(puzzle, terrain, puzzle.board.jumps, direction).run(width) {
      :found(jumps) => return jumps
      :cornered => break
      :missed => (width, direction) = (width * 3 / 2, direction.opposite())
    }
  }

  none
}
