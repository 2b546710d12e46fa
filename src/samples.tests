// Boards and puzzles for the tests, and a plain model of the game.
import random
import ./board { Board, Grid, Hole, Holes, Place, Puzzle, has, only }
import ./drawing
import ./mover { Mover }
import ./picture

// Takes the rows of each drawing with slashes between them.
pub fn file_with(grid: Grid, start: Str, finish: Str) -> Text {
  "{grid}\nstart\n{start}\nfinish\n{finish}\n".replace("/", "\n")
}

pub fn drawn(grid: Grid, start: Str, finish: Str) -> Puzzle {
  drawing.parse(file_with(grid, start, finish)) catch e { panic("{e.problem}") }
}

pub fn file_of(puzzle: Puzzle) -> Text {
  drawings = [puzzle.start, puzzle.finish].map(pegs => {
    symbols: List<Text> =
      List.filled_by(puzzle.board.size(), hole => if has(pegs, hole) { "o" } else { "." })
    picture.draw(puzzle.board, symbols)
  })

  "{puzzle.board.grid}\nstart\n{drawings[0]}finish\n{drawings[1]}"
}

fn board_of(grid: Grid, rows: Str) -> Board { drawn(grid, rows, rows).board }

pub fn english() -> Board {
  arm = "    o o o/".repeat(2)
  board_of(:square, arm + "o o o o o o o/".repeat(3) + arm)
}

pub fn french() -> Board {
  board_of(:square, "    o o o/  o o o o o/{"o o o o o o o/".repeat(3)}  o o o o o/    o o o")
}

// Indents each of the rows to the middle of a drawing that's nine holes wide.
pub fn centered(rows: Str) -> Text {
  rows.split('/').map(row => " ".repeat((18 - row.size) / 2) + row).join("/")
}

fn with_widths(widths: [Int]) -> Board {
  board_of(:square, centered(widths.map(width => "o ".repeat(width)).join("/")))
}

pub fn diamond() -> Board { with_widths([1, 3, 5, 7, 9, 7, 5, 3, 1]) }

// Wiegleb's board.
pub fn long_cross() -> Board { with_widths([3, 3, 3, 9, 9, 9, 3, 3, 3]) }

pub fn rectangle(rows: Int, columns: Int) -> Board {
  board_of(:square, "{"o ".repeat(columns)}/".repeat(rows))
}

pub fn triangle(side: Int) -> Board {
  rows = List.filled_by(side, row => " ".repeat(side - row) + "o ".repeat(row + 1))
  board_of(:triangular, rows.join("/"))
}

// It knows no symmetry but the identity.
pub fn plain_mover(board: Board) -> Mover {
  Mover(board, [List.filled_by(board.size(), hole => Hole(hole))])
}

pub fn all_holes(board: Board) -> Holes { ~u64(0) >> (64 - board.size()) }

// Each hole is as likely to have a peg as not.
pub fn random_pegs(board: Board, edit rng: random.Rng) -> Holes {
  (u64(rng.below(1 << 32)) << 32 | u64(rng.below(1 << 32))) & all_holes(board)
}

// Begins with one hole empty, and ends with one peg. The holes are numbered from 1, as printed.
pub fn one_to_one(board: Board, vacancy: Int, survivor: Int) -> Puzzle {
  Puzzle { board, start: all_holes(board) ^ only(vacancy - 1), finish: only(survivor - 1) }
}

// Draws the puzzle each of the 8 or 12 ways round, beginning with the way that it is.
pub fn ways_round(puzzle: Puzzle) -> List<Puzzle> {
  var ways = List<Puzzle>()

  // Where a step to the right goes, and where a step down goes, in rows and columns. On a
  // triangular grid, the step down is also half a step to the right.
  compass: List<(Int, Int)> = match puzzle.board.grid {
    :square => [(0, 2), (1, 0), (0, -2), (-1, 0)]
    :triangular => [(0, 2), (1, 1), (1, -1), (0, -2), (-1, -1), (-1, 1)]
  }

  for point, right in compass {
    for side in [1, -1] {
      ways.push(redrawn(puzzle, right, compass[(point + side).floor_mod(compass.size)]))
    }
  }

  ways
}

fn redrawn(puzzle: Puzzle, right: (Int, Int), down: (Int, Int)) -> Puzzle {
  Puzzle { board, start, finish } = puzzle
  spots = board.places.map(place => {
    downs = place.row - board.places[0].row
    slant = if board.grid is :triangular { downs } else { 0 }
    rights = (place.column - board.places[0].column - slant) / 2
    (downs * down.0 + rights * right.0, downs * down.1 + rights * right.1)
  })

  top = spots.map(spot => spot.0).min() else panic("a board has no holes")
  left = spots.map(spot => spot.1).min() else panic("a board has no holes")
  var places = List<Place>(), new_start: Holes = 0, new_finish: Holes = 0
  for hole, spot in spots.sorted() {
    original = spots.find(spot) else panic("a hole was lost")
    places.push(Place { row: spot.0 - top, column: spot.1 - left })
    if has(start, original) { new_start |= only(hole) }
    if has(finish, original) { new_finish |= only(hole) }
  }

  Puzzle { board: Board(board.grid, places), start: new_start, finish: new_finish }
}

// The makings of a puzzle of up to 16 holes, for tests to generate.
pub data Seed { grid: Grid, width: Width, gaps: u16, start: u16, finish: u16, choices: List<u8> }

pub type Width = Int where 2 <= it <= 8

// The finish is where some play leads, with up to two pegs then moved. So most puzzles are solvable
// or nearly so.
pub fn Seed.puzzle(self) -> Puzzle {
  var places = List<Place>()
  for cell in 0..16 {
    row = cell / @width
    column = 2 * (cell % @width) + if @grid is :triangular { row } else { 0 }
    is_gap = cell > 0 and has(@gaps & @gaps.rotate_left(5), cell)
    if not is_gap { places.push(Place { row, column }) }
  }

  board = Board(@grid, places)
  start = all_holes(board) & ~u64(@start & @start.rotate_left(3) | 1)
  var finish = start
  for choice in @choices {
    next = plain_jumps(board, finish)
    if not next.is_empty() { finish = next[Int(choice) % next.size] }
  }

  // Pegs that are three holes apart in a row are in the same parity class.
  for nudge in [@finish & 31, (@finish >> 5) & 31] {
    if nudge < 16 { finish ^= (u64(0b1001) << nudge) & all_holes(board) }
  }

  Puzzle { board, start, finish }
}

// Lists the positions that one jump leads to. It works from the holes' places alone.
pub fn plain_jumps(board: Board, pegs: Holes) -> List<Holes> {
  steps: List<(Int, Int)> = match board.grid {
    :square => [(0, 2), (0, -2), (1, 0), (-1, 0)]
    :triangular => [(0, 2), (0, -2), (1, 1), (1, -1), (-1, 1), (-1, -1)]
  }

  var positions = List<Holes>()
  for from, place in board.places {
    if (pegs >> from) % 2 == 0 { continue }
    for (down, right) in steps {
      over = hole_at(board, place.row + down, place.column + right) else continue
      to = hole_at(board, place.row + 2 * down, place.column + 2 * right) else continue
      if (pegs >> over) % 2 == 1 and (pegs >> to) % 2 == 0 {
        positions.push(pegs + (u64(1) << to) - (u64(1) << from) - (u64(1) << over))
      }
    }
  }

  positions
}

fn hole_at(board: Board, row: Int, column: Int) -> Int? {
  board.places.find_where(place => place.row == row and place.column == column)
}

// Lists the board's pieces, by their lowest holes. Each hole starts with a label of its own, and
// the holes of any jump then take the least of theirs.
pub fn plain_pieces(board: Board) -> List<Holes> {
  var labels = List.filled_by(board.size(), hole => hole)
  for _ in 0..board.size() {
    for jump in board.jumps {
      least = min(labels[jump.from], min(labels[jump.over], labels[jump.to]))
      for hole in [jump.from, jump.over, jump.to] { labels[hole] = least }
    }
  }

  var pieces = List.filled(board.size(), u64(0))
  for hole, label in labels { pieces[label] |= only(hole) }
  pieces.filter(piece => piece != 0)
}

// Every position that can be reached from the start, including itself.
pub fn plain_reachable(board: Board, start: Holes) -> Set<Holes> {
  var seen = Set.of([start]), waiting: List<Holes> = [start]
  while waiting.pop() is some(pegs) {
    for next in plain_jumps(board, pegs) {
      if seen.add(next) { waiting.push(next) }
    }
  }

  seen
}

// Plays some game, and returns how often each jump was made and where it ended.
pub fn play_counted(board: Board, start: Holes, choices: [u8]) -> (List<Int>, Holes) {
  var counts = List.filled(board.jumps.size, 0), pegs = start
  for choice in choices {
    open = board.jumps.filter(jump => jump.is_open(pegs))
    if open.is_empty() { break }
    jump = open[Int(choice) % open.size]
    counts[board.jumps.find(jump) else panic("a jump isn't the board's")] += 1
    pegs = jump.play(pegs)
  }

  (counts, pegs)
}
