// Reads a puzzle's file.
part proofs/drawing

import ./board { Board, Grid, Hole, Holes, Place, Puzzle, has, max_holes, only }

pub table Problem | message: Literal {
  no_grid         | "expected \"square\" or \"triangular\""
  no_start        | "expected \"start\", and then a drawing"
  no_finish       | "expected \"finish\", and then a drawing"
  unknown_symbol  | "draw a peg as o and an empty hole as a period, with spaces elsewhere"
  unclear_comment | "# begins a comment, so leave a space where there's no hole, or put a word in the comment"
  crowded         | "put a space between the holes in a row"
  off_square      | "on a square grid, holes have to line up in columns, two characters apart"
  off_triangular  | "on a triangular grid, each row has to be offset from the last by one character"
  no_holes        | "the drawing has no holes"
  too_many_holes  | "a board can have at most 64 holes"
  different_holes | "the finish has to have the same holes as the start"
}

pub data Error { line: Int, problem: Problem }

data Line { number: Int, text: Str }

// An o or a period, which is a hole as it was drawn.
data Glyph { place: Place, has_peg: Bool }

// A caller that has a finish of its own can let the file leave that out, and then gets one with no
// pegs.
pub fn parse(file: Str, needs_finish: Bool = true) -> Puzzle {
  // The puzzle is the one that was drawn.
  claim if succeeds {
    is_drawn_in(lines_of(file), needs_finish, result)
      and is_tidy(result.board.grid, result.board.places)
  }

  // No comment that was left out of it could have been meant as part of a row.
  spec all = file.lines()
  claim if succeeds {
    every at in 0..all.size { not has_unclear_comment(all, at) }
  }

  // A file is only refused for a comment if it has such a one, and the first is named.
  claim if fails Error { line, problem: :unclear_comment } {
    has_unclear_comment(all, line - 1)
      and every at in 0..line - 1 { not has_unclear_comment(all, at) }
  }

  if find_unclear_comment(file.lines()) is some(at) {
    fail Error { line: at + 1, problem: :unclear_comment }
  }

  lines = lines_of(file)
  last_line = lines.last()?.number else 1
  grid_at = next_filled(lines, 0) else fail Error { line: last_line, problem: :no_grid }
  grid = Grid.from_name(lines[grid_at].text.trim())
    else fail Error { line: lines[grid_at].number, problem: :no_grid }
  start_at = next_filled(lines, grid_at + 1) else fail Error { line: last_line, problem: :no_start }
  if lines[start_at].text.trim() != "start" {
    fail Error { line: lines[start_at].number, problem: :no_start }
  }

  finish_at = lines.find_where(line => line.text.trim() == "finish") else lines.size
  has_finish = finish_at < lines.size
  if needs_finish and not has_finish { fail Error { line: last_line, problem: :no_finish } }
  start = read_glyphs(grid, lines[start_at].number, lines[start_at + 1..finish_at])
  places = start.map(glyph => glyph.place)
  var puzzle = Puzzle { board: Board(grid, places), start: pegs_of(start), finish: 0 }
  proof glyphs_show_pegs(lines[start_at + 1..finish_at], start, puzzle.board.places, puzzle.start)
  if not has_finish { return puzzle }

  finish = read_glyphs(grid, lines[finish_at].number, lines[finish_at + 1..])
  if finish.map(glyph => glyph.place) != puzzle.board.places {
    fail Error { line: lines[finish_at].number, problem: :different_holes }
  }

  puzzle.finish = pegs_of(finish)
  proof glyphs_show_pegs(lines[finish_at + 1..], finish, puzzle.board.places, puzzle.finish)
  puzzle
}

// Finds the first comment below "start" that may be a piece of a row, with # for a missing hole.
fn find_unclear_comment(lines: [Str]) -> Int? {
  start_at = try lines.find_where(line => line.cut('#').0.trim() == "start")
  below = start_at + 1
  below + try lines[below..].find_where(
    line => line.cut('#').1 is some(comment) and looks_drawn(comment)
  )
}

fn looks_drawn(comment: Str) -> Bool {
  claim result
    == every n in utf8_chars(comment) { n == '#' or n == 'o' or n == '.' or is_blank_char(n) }

  comment.char_list().all(symbol => symbol is '#' | 'o' | '.' or is_blank(symbol))
}

fn is_blank(symbol: Char) -> Bool {
  claim result == is_blank_char(Int(symbol))

  "{symbol}".is_blank()
}

// Leaves out the comments. A blank line is a row without holes, but a line that only has a comment
// isn't a row.
fn lines_of(file: Str) -> List<Line> {
  spec all = file.trim_prefix("\u{feff}").lines()
  claim result.map(line => line.text)
    == all.filter(line => is_row(line)).map(line => line.cut('#').0)

  var lines = List<Line>()
  for index, line in file.trim_prefix("\u{feff}").lines() {
    (text, comment) = line.cut('#')
    if comment is none or not text.is_blank() { lines.push(Line { number: index + 1, text }) }
  }

  lines
}

fn next_filled(lines: [Line], from: Size) -> Int? {
  claim if result is some(at) {
    from <= at < lines.size and are_blank(lines[from..at]) and not lines[at].text.is_blank()
  }

  from + try lines[from..].find_where(line => not line.text.is_blank())
}

// Places are measured from the drawing's top left, so two drawings may be indented differently.
fn read_glyphs(grid: Grid, heading_line: Int, rows: [Line]) -> List<Glyph> {
  claim if succeeds { is_tidy(grid, result.map(glyph => glyph.place)) }
  claim if succeeds {
    any corner: Place { are_glyphs_of(rows, corner, result) }
  }

  claim never fails Error { problem: :unclear_comment, .. }

  glyphs = find_glyphs(grid, rows)
  left = glyphs.map(glyph => glyph.place.column).min()
    else fail Error { line: heading_line, problem: :no_holes }
  top = glyphs[0].place.row
  moved = glyphs.map(glyph => Glyph {
    ..glyph,
    place: Place { row: glyph.place.row - top, column: glyph.place.column - left },
  })

  prove are_glyphs_of(rows, Place { row: top, column: left }, moved)
  moved
}

fn find_glyphs(grid: Grid, rows: [Line]) -> List<Glyph> {
  claim if succeeds { are_glyphs_of(rows, Place { row: 0, column: 0 }, result) }
  claim if succeeds { is_tidy(grid, result.map(glyph => glyph.place)) }
  claim never fails Error { problem: :unclear_comment, .. }

  var glyphs = List<Glyph>()
  for row, line in rows {
    for column, symbol in line.text.bytes {
      invariant are_glyphs_before(grid, rows, row, column, glyphs)

      if symbol == ' ' { continue }
      glyph = Glyph { place: Place { row, column }, has_peg: symbol == 'o' }
      if symbol is not 'o' | '.' { fail Error { line: line.number, problem: :unknown_symbol } }
      if problem_with(grid, glyphs, glyph.place) is some(problem) {
        fail Error { line: line.number, problem }
      }

      glyphs.push(glyph)
    }
  }

  glyphs
}

// Says why a hole can't be added to the earlier ones, if it can't.
fn problem_with(grid: Grid, earlier: [Glyph], place: Place) -> Problem? {
  previous = (try earlier.last()).place
  down = place.row - previous.row
  right = place.column - previous.column
  if down == 0 and right == 1 { return :crowded }
  if grid is :square and right % 2 != 0 { return :off_square }
  if grid is :triangular and (down + right) % 2 != 0 { return :off_triangular }
  if earlier.size == max_holes { :too_many_holes } else { none }
}

fn pegs_of(glyphs: [Glyph]) -> Holes {
  claim every hole: Hole {
    has(result, hole) == (hole < glyphs.size and glyphs[hole].has_peg)
  }

  var pegs: Holes = 0
  for hole, glyph in glyphs {
    if glyph.has_peg { pegs |= only(hole) }
  }

  pegs
}

// Whether the file has the grid's name, "start", a drawing, "finish" and another drawing, with
// nothing else but blank lines, and those show this puzzle. If it needs no finish, it may end after
// the first drawing.
spec fn is_drawn_in(lines: [Line], needs_finish: Bool, puzzle: Puzzle) -> Bool {
  any grid_at in 0..lines.size {
    any start_at in 0..lines.size {
      any finish_at in 0..=lines.size {
        has_sections(lines, grid_at, start_at, finish_at, puzzle)
          and (finish_at < lines.size or not needs_finish)
      }
    }
  }
}

spec fn has_sections(
  lines: [Line],
  grid_at: Int,
  start_at: Int,
  finish_at: Int,
  puzzle: Puzzle,
) -> Bool {
  0 <= grid_at < start_at < finish_at <= lines.size
    and are_blank(lines[..grid_at])
    and lines[grid_at].text.trim()
      == (if puzzle.board.grid is :square { "square" } else { "triangular" })
    and are_blank(lines[grid_at + 1..start_at])
    and lines[start_at].text.trim() == "start"
    and shows(lines[start_at + 1..finish_at], puzzle.board.places, puzzle.start)
    and if finish_at < lines.size {
      lines[finish_at].text.trim() == "finish"
        and shows(lines[finish_at + 1..], puzzle.board.places, puzzle.finish)
    }
}

spec fn is_row(line: Str) -> Bool {
  not line.has('#') or any n in utf8_chars(line.cut('#').0) { not is_blank_char(n) }
}

// Whether this line is below "start", and has a comment of nothing but #, o, periods and white
// space.
spec fn has_unclear_comment(lines: [Str], at: Int) -> Bool {
  0 <= at < lines.size
    and (any above in lines[..at] { above.cut('#').0.trim() == "start" })
    and lines[at].cut('#').1 is some(comment)
    and every n in utf8_chars(comment) { n == '#' or n == 'o' or n == '.' or is_blank_char(n) }
}

spec fn are_blank(lines: [Line]) -> Bool {
  every line in lines { line.text.is_blank() }
}

// Whether the rows, measured from some corner, have an o for each peg, a period for each empty
// hole, and only spaces elsewhere.
spec fn shows(rows: [Line], places: [Place], pegs: Holes) -> Bool {
  (every hole: Hole { hole < places.size or not has(pegs, hole) }) and any corner: Place {
    has_nothing_but(rows, corner, places) and every hole, place in places {
      has_symbol(rows, corner, place, hole < max_holes and has(pegs, hole))
    }
  }
}

spec fn has_symbol(rows: [Line], corner: Place, place: Place, has_peg: Bool) -> Bool {
  rows.get(corner.row + place.row) is some(line)
    and line.text.bytes.get(corner.column + place.column) is some(symbol)
    and symbol == if has_peg { 'o' } else { '.' }
}

spec fn has_nothing_but(rows: [Line], corner: Place, places: [Place]) -> Bool {
  every row, line in rows {
    every column, symbol in line.text.bytes {
      symbol == ' ' or any place in places {
        corner.row + place.row == row and corner.column + place.column == column
      }
    }
  }
}

// Whether the holes are in reading order, with space between them, and all on one grid.
pub spec fn is_tidy(grid: Grid, places: [Place]) -> Bool {
  every hole in 1..places.size { may_follow(grid, places[hole - 1], places[hole]) }
}

spec fn may_follow(grid: Grid, previous: Place, place: Place) -> Bool {
  down = place.row - previous.row
  right = place.column - previous.column
  (down > 0 or (down == 0 and right >= 2))
    and (if grid is :square { right } else { down + right }) % 2 == 0
}
