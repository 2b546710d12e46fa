// Reads a puzzle's file, and draws boards in the same layout.
import ./board { Board, Grid, Hole, Holes, Place, Puzzle, max_holes, only }

pub table Problem | message: Literal {
  no_grid         | "expected \"square\" or \"triangular\""
  no_start        | "expected \"start\", and then a drawing"
  no_finish       | "expected \"finish\", and then a drawing"
  unknown_symbol  | "draw a peg as o and an empty hole as a period, with spaces elsewhere"
  crowded         | "put a space between the holes in a row"
  off_square      | "on a square grid, holes have to line up in columns, two characters apart"
  off_triangular  | "on a triangular grid, each row has to be offset from the last by one character"
  no_holes        | "the drawing has no holes"
  too_many_holes  | "a board can have at most 64 holes"
  different_holes | "the finish has to have the same holes as the start"
}

pub data Error { line: Int, problem: Problem }

data Line { number: Int, text: Str }

// A hole, as it was drawn.
data Mark { place: Place, has_peg: Bool }

pub fn parse(file: Str) -> Puzzle {
  var lines = List<Line>()
  for index, line in file.trim_prefix("\u{feff}").lines() {
    (text, comment) = line.cut('#')

    // A blank line is a row without holes, but a line that only has a comment isn't a row.
    if comment is none or not text.is_blank() { lines.push(Line { number: index + 1, text }) }
  }

  last_line = lines.last()?.number else 1
  grid_at = next_filled(lines, 0) else fail Error { line: last_line, problem: :no_grid }
  grid = Grid.from_name(lines[grid_at].text.trim())
    else fail Error { line: lines[grid_at].number, problem: :no_grid }
  start_at = next_filled(lines, grid_at + 1) else fail Error { line: last_line, problem: :no_start }
  if lines[start_at].text.trim() != "start" {
    fail Error { line: lines[start_at].number, problem: :no_start }
  }

  finish_at = lines.find_where(line => line.text.trim() == "finish")
    else fail Error { line: last_line, problem: :no_finish }
  start = read_marks(grid, lines[start_at].number, lines[start_at + 1..finish_at])
  finish = read_marks(grid, lines[finish_at].number, lines[finish_at + 1..])
  places = start.map(mark => mark.place)
  if finish.map(mark => mark.place) != places {
    fail Error { line: lines[finish_at].number, problem: :different_holes }
  }

  Puzzle { board: Board(grid, places), start: pegs_of(start), finish: pegs_of(finish) }
}

fn next_filled(lines: [Line], from: Size) -> Int? {
  from + try lines[from..].find_where(line => not line.text.is_blank())
}

// Places are measured from the drawing's top left, so two drawings may be indented differently.
fn read_marks(grid: Grid, heading_line: Int, rows: [Line]) -> List<Mark> {
  var marks = List<Mark>()
  for row, line in rows {
    for column, symbol in line.text.bytes {
      if symbol == ' ' { continue }
      mark = Mark { place: Place { row, column }, has_peg: symbol == 'o' }
      if symbol is not 'o' | '.' { fail Error { line: line.number, problem: :unknown_symbol } }
      if problem_with(grid, marks, mark.place) is some(problem) {
        fail Error { line: line.number, problem }
      }

      marks.push(mark)
    }
  }

  left = marks.map(mark => mark.place.column).min()
    else fail Error { line: heading_line, problem: :no_holes }
  top = marks[0].place.row
  for edit mark in marks {
    mark.place = Place { row: mark.place.row - top, column: mark.place.column - left }
  }

  marks
}

// Says why a hole can't be added to the earlier ones, if it can't.
fn problem_with(grid: Grid, earlier: [Mark], place: Place) -> Problem? {
  previous = (try earlier.last()).place
  down = place.row - previous.row
  right = place.column - previous.column
  if down == 0 and right == 1 { return :crowded }
  if grid is :square and right % 2 != 0 { return :off_square }
  if grid is :triangular and (down + right) % 2 != 0 { return :off_triangular }
  if earlier.size == max_holes { :too_many_holes } else { none }
}

fn pegs_of(marks: [Mark]) -> Holes {
  var pegs: Holes = 0
  for hole, mark in marks {
    if mark.has_peg { pegs |= only(hole) }
  }

  pegs
}

// Draws the board with a label in each hole. The holes are spread out to fit the widest label.
pub fn draw(board: Board, label: fn(Hole) -> Text) -> Text {
  labels = List.filled_by(board.size(), hole => label(hole))
  width = labels.map(text => text.size).max() else 0
  half_step = width / 2 + 1
  var drawing = "", row = 0, row_width = 0
  for hole, place in board.places {
    if place.row > row {
      drawing.add("\n".repeat(place.row - row))
      (row, row_width) = (place.row, 0)
    }

    right_edge = 2 + place.column * half_step + width
    drawing.add(labels[hole].pad_start(right_edge - row_width))
    row_width = right_edge
  }

  drawing + "\n"
}
