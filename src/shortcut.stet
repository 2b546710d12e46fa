// Tries to decide a puzzle in a few milliseconds, before the full search begins. Scouts look for a
// solution, and once the first few have failed, they take turns with a census of tallies.
import random
import ./board { Board, Jump, Puzzle }
import ./game { can_reach, impossible_without_a_game }
import ./mover { Direction }
import ./obstacle { is_impossible }
import ./orientation
import ./scout { Scout }
import ./tally { Census }
import ./terrain { Terrain }

pub type Outcome = solved(List<Jump>) | no_tally

const first_width = 24
const last_width = 1 << 15

// Early mistakes are seldom fatal, so a scout starts at this power of its width, and grows.
const starting_power = 0.375

// For each unit of a scout's width and each jump, the census may do this much work. That takes
// about half as long.
const credit_per_step = 2

// Its first tableau takes about this much for each hole and each jump.
const setup_per_entry = 3

// A tally leaves few choices, so a narrow scout usually finds an order for it if there is one.
const first_ordering_width = 256

// A scout takes less memory than this for each unit of its width.
const bytes_per_width = 4096

// `credit` is how much work the census is owed.
type Shortcut {
  puzzle: read Puzzle,
  terrain: Terrain,
  widest: Size,
  census: Census? = none,
  credit: Int = 0,
  ordering_width: Size = first_ordering_width,
}

// Keeps at most `memory` bytes of positions. Returns none if the puzzle needs the full search.
pub fn run(puzzle: Puzzle, memory: Size) -> Outcome? {
  // This holds however little memory or credit there is, and whatever the scouts report.
  claim if result is some(:no_tally) { is_impossible(puzzle) }

  proof impossible_without_a_game(puzzle)

  widest = widest_scout(puzzle.board, memory)
  var shortcut = Shortcut { puzzle, terrain: Terrain(puzzle.board), widest }
  var direction = Direction.forward, rng = random.new(0)
  for width in scout_widths(widest) {
    // Only the census can say "impossible", and the scouts don't touch it.
    invariant shortcut.puzzle == puzzle and shortcut.has_lost_nothing()

    narrowest = F64(width).pow(starting_power).round().to_int_clamped(1, width)
    match Scout(puzzle, shortcut.terrain, puzzle.board.jumps, direction).run(narrowest, width) {
      :found(jumps) => return :solved(jumps)
      :cornered => break
      :missed => shortcut.credit += price(puzzle, width)
    }

    if shortcut.spend_credit() is some(outcome) { return outcome }
    if width > first_width { shortcut.terrain.shake(edit rng) }
    direction = direction.opposite()
  }

  none
}

// How long a census takes depends on the order of the holes. So this tries one on the puzzle each
// way round, with all the credit that `run` could have earned. Then if `run` rules the puzzle out
// one way round, this does so every way round.
pub fn rules_out_some_way_round(puzzle: Puzzle, memory: Size) -> Bool {
  claim if result { is_impossible(puzzle) }

  proof impossible_without_a_game(puzzle)

  allowance = most_credit(puzzle, memory)
  if allowance < setup_price(puzzle.board) { return false }
  for way in orientation.all(puzzle) {
    var census = Census(way.puzzle), credit = allowance
    match census.advance(way.puzzle.board, edit credit) {
      :nothing_yet => {}
      :promising(_) => return false  // It's a tally every way round, so no census can rule it out.
      :no_tally => {
        if not way.is_copy_of(puzzle) { panic("a turned puzzle failed its check") }
        return true
      }
    }
  }

  false
}

// On a small board, the full search is quicker than a wide scout.
fn widest_scout(board: Board, memory: Size) -> Size {
  worthwhile = (2 << (board.size() / 3)).clamp(first_width, last_width)
  min(worthwhile, memory / bytes_per_width)
}

// Each scout is twice as wide as the last.
fn scout_widths(widest: Size) -> List<Size> {
  var widths = List<Size>(), width = first_width
  while width <= widest {
    widths.push(width)
    width *= 2
  }

  widths
}

// What the census is owed if every one of `run`'s scouts misses.
fn most_credit(puzzle: Puzzle, memory: Size) -> Int {
  scout_widths(widest_scout(puzzle.board, memory)).sum(width => price(puzzle, width))
}

fn price(puzzle: Puzzle, width: Size) -> Int { credit_per_step * width * puzzle.jumps_needed() }

fn setup_price(board: Board) -> Int { setup_per_entry * board.size() * board.jumps.size }

fn Shortcut.spend_credit(edit self) -> Outcome? {
  proved require @has_lost_nothing()
  claim @puzzle == old @puzzle and @has_lost_nothing()
  claim if result is some(:no_tally) { not can_reach(@puzzle.board, @puzzle.start, @puzzle.finish) }

  board = @puzzle.board
  if @census is none and @credit >= setup_price(board) { @census = Census(@puzzle) }

  loop {
    edit census = @census else return none
    match census.advance(board, edit @credit) {
      :nothing_yet => return none
      :no_tally => return :no_tally
      :promising(jumps) => if @put_in_order(jumps) is some(solution) { return :solved(solution) }
    }
  }
}

// Looks for a solution that only uses these jumps. Each time that fails, the next try is wider.
fn Shortcut.put_in_order(edit self, jumps: [Jump]) -> List<Jump>? {
  width = min(@ordering_width, @widest)
  for direction in Direction.all {
    @credit -= price(@puzzle, width)
    match Scout(@puzzle, @terrain, jumps, direction).run(width, width) {
      :found(solution) => return solution
      :cornered => return none
      :missed => {}
    }
  }

  @ordering_width = 2 * width
  none
}

spec fn Shortcut.has_lost_nothing(self) -> Bool {
  census = @census else return true
  census.has_a_solution(@puzzle.board)
    or not can_reach(@puzzle.board, @puzzle.start, @puzzle.finish)
}
