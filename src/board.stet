// Boards, and the rules of the game. Every claim about a solution or a proof rests on this file.

pub const max_holes = 64

// Holes are numbered from 0, in reading order.
pub type Hole = Int where 0 <= it < max_holes

// A set of holes, such as those that have a peg. Hole n is bit n.
pub type Holes = u64

pub type Grid = square | triangular

// Where a hole is drawn. Neighbors in a row are two columns apart, which leaves room for a
// triangular grid's rows to be offset by one.
pub data Place { row: Size, column: Size }

// The peg in `from` jumps over the peg in `over`, which is removed, and lands in `to`.
pub data Jump { from: Hole, over: Hole, to: Hole }

pub type Board {
  pub readonly grid: Grid,
  pub readonly places: List<Place>,
  pub readonly jumps: List<Jump>,
} where places.size <= max_holes
  // The list has every jump that the board's shape allows, and no other.
  claim every jump: Jump { @jumps.has(jump) == is_straight(@grid, @places, jump) }

pub data Puzzle { board: Board, start: Holes, finish: Holes }

pub fn Board.new(grid: Grid, take places: List<Place>) -> Board {
  require places.size <= max_holes
  claim result.grid == grid and result.places == old places

  near = List.filled_by(places.size, hole => neighbors_of(grid, places, hole))
  var jumps = List<Jump>()
  for from, overs in near {
    for tried, over in overs {
      for seen, to in near[over] {
        invariant every jump: Jump {
          jumps.has(jump)
            == ((jump.from < from
                or (jump.from == from
                  and (overs[..tried].has(jump.over)
                    or (jump.over == over and near[over][..seen].has(jump.to)))))
              and is_straight(grid, places, jump))
        }

        if is_halfway(places[from], places[over], places[to]) {
          jumps.push(Jump { from, over, to })
        }
      }
    }
  }

  Board { grid, places, jumps }
}

pub fn Board.size(self) -> Int { @places.size }

fn neighbors_of(grid: Grid, places: [Place], hole: Hole) -> List<Hole> {
  require hole < places.size <= max_holes
  claim every other: Hole {
    result.has(other) == (other < places.size and are_neighbors(grid, places[hole], places[other]))
  }

  var neighbors = List<Hole>()
  here = places[hole]
  for index, place in places {
    is_close = (-1 <= place.row - here.row <= 1) & (-2 <= place.column - here.column <= 2)
    if is_close and are_neighbors(grid, here, place) { neighbors.push(index) }
  }

  neighbors
}

fn are_neighbors(grid: Grid, a: Place, b: Place) -> Bool {
  offset = ((a.row - b.row).abs(), (a.column - b.column).abs())
  match grid {
    :square => offset == (0, 2) or offset == (1, 0)
    :triangular => offset == (0, 2) or offset == (1, 1)
  }
}

fn is_halfway(a: Place, middle: Place, b: Place) -> Bool {
  a.row + b.row == 2 * middle.row and a.column + b.column == 2 * middle.column
}

pub inline fn only(hole: Hole) -> Holes { u64(1) << hole }

pub inline fn has(holes: Holes, hole: Hole) -> Bool { (holes >> hole) & 1 == 1 }

// Visits the bits that are set, from the lowest up.
pub inline fn each_bit(bits: u64, visit: fn(Hole)) {
  var left = bits
  while left != 0 {
    visit(left.trailing_zeros())
    left &= left - 1
  }
}

// Returns the three holes that the jump changes.
pub fn Jump.holes(self) -> Holes { only(@from) | only(@over) | only(@to) }

pub fn Jump.is_open(self, pegs: Holes) -> Bool {
  has(pegs, @from) and has(pegs, @over) and not has(pegs, @to)
}

// Returns the pegs that are left after the jump.
pub fn Jump.play(self, pegs: Holes) -> Holes { (pegs & ~only(@from) & ~only(@over)) | only(@to) }

// Each jump removes one peg, so every solution has this many. It's negative if the finish has more
// pegs than the start.
pub fn Puzzle.jumps_needed(self) -> Int { @start.count_ones() - @finish.count_ones() }

// Replays the jumps. Nothing is printed as a solution unless it passes this.
pub fn Puzzle.is_solved_by(self, jumps: [Jump]) -> Bool {
  claim result == leads(@board, @start, jumps, @finish)

  var pegs = @start
  for done, jump in jumps {
    invariant leads(@board, @start, jumps, @finish) == leads(@board, pegs, jumps[done..], @finish)

    if not @board.jumps.has(jump) or not jump.is_open(pegs) { return false }
    pegs = jump.play(pegs)
  }

  pegs == @finish
}

// Whether the jump's holes are on the board, and each is one step on from the last, in the same one
// of the grid's directions.
pub spec fn is_straight(grid: Grid, places: [Place], jump: Jump) -> Bool {
  if jump.from >= places.size or jump.over >= places.size or jump.to >= places.size { return false }
  down = places[jump.over].row - places[jump.from].row
  right = places[jump.over].column - places[jump.from].column
  is_step = if down == 0 {
    right == 2 or right == -2
  } else {
    (down == 1 or down == -1)
      and if grid is :square { right == 0 } else { right == 1 or right == -1 }
  }

  is_step
    and places[jump.to].row == places[jump.over].row + down
    and places[jump.to].column == places[jump.over].column + right
}

pub spec fn is_legal(board: Board, pegs: Holes, jump: Jump) -> Bool {
  is_straight(board.grid, board.places, jump)
    and has(pegs, jump.from)
    and has(pegs, jump.over)
    and not has(pegs, jump.to)
}

// Whether the jumps can be played in order from `pegs`, and leave exactly `finish`.
pub spec fn leads(board: Board, pegs: Holes, jumps: [Jump], finish: Holes) -> Bool {
  if jumps.size == 0 { return pegs == finish }
  is_legal(board, pegs, jumps[0]) and leads(board, jumps[0].play(pegs), jumps[1..], finish)
}

// A jump empties two holes, fills a third, and leaves the others alone.
pub proof fn jump_changes_three_holes(pegs: Holes, jump: Jump, hole: Hole) {
  claim has(jump.play(pegs), hole)
    == (hole == jump.to or (has(pegs, hole) and hole != jump.from and hole != jump.over)) by bits
}

// Adds up the weights of the holes that have pegs.
pub spec fn total(weights: [Int], pegs: Holes) -> Int {
  if weights.size == 0 { return 0 }
  last = weights.size - 1
  total(weights[..last], pegs)
    + if last < max_holes and has(pegs, last) { weights[last] } else { 0 }
}

spec fn weight_at(weights: [Int], hole: Hole) -> Int {
  if hole < weights.size { weights[hole] } else { 0 }
}

pub proof fn total_after_jump(board: Board, weights: [Int], pegs: Holes, jump: Jump) {
  require is_legal(board, pegs, jump)
  claim total(weights, jump.play(pegs))
    == total(weights, pegs)
      + weight_at(weights, jump.to)
      - weight_at(weights, jump.from)
      - weight_at(weights, jump.over)

  if weights.size > 0 {
    last = weights.size - 1
    total_after_jump(board, weights[..last], pegs, jump)
  }
}
