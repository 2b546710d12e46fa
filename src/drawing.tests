import ./samples { file_of }

const english: Str = embed "../puzzles/english.txt"
const triangle: Str = embed "../puzzles/triangle.txt"

fn problem_in(file: Str, needs_finish: Bool = true) -> (Int, Problem)? {
  _ = parse(file, needs_finish) catch e { return (e.line, e.problem) }
  none
}

test "the English board" {
  puzzle = parse(english)
  expect puzzle.board.size() == 33 and puzzle.board.jumps.size == 76
  expect puzzle.finish == only(16) and puzzle.start == only(33) - 1 - only(16)
}

test "comments, indentation, CR LF and a byte-order mark change nothing" {
  expect parse("\u{feff}square # grid\r\n start\r\n\r\n  o\r\n# note\r\n  o\r\nfinish\r\n.\r\no")
    == parse("square\nstart\no\no\nfinish\n.\no\n")
}

test "a blank line is a gap that no peg can cross" {
  expect parse("square\nstart\no\n\no\n.\nfinish\n.\n\n.\no").board.jumps.is_empty()
}

test "an unclear drawing is refused" {
  expect problem_in("") == (1, :no_grid)
  expect problem_in("\nround\n") == (2, :no_grid)
  expect problem_in("square\n") == (1, :no_start)
  expect problem_in("square\nfinish\no\nstart\no") == (2, :no_start)
  expect problem_in("square\nstart\no") == (3, :no_finish)
  expect problem_in("square\nstart\no x\nfinish\no") == (3, :unknown_symbol)
  expect problem_in("square\nstart\n\to\nfinish\no") == (3, :unknown_symbol)
  expect problem_in("square\nstart\noo.\nfinish\n..o") == (3, :crowded)
  expect problem_in("square\nstart\no o\n o\nfinish\no") == (4, :off_square)
  expect problem_in("triangular\nstart\no o\no o\nfinish\no") == (4, :off_triangular)
  expect problem_in("square\nstart\no\nfinish\n") == (4, :no_holes)
  expect problem_in("square\nstart\no o\nfinish\no\no") == (4, :different_holes)
}

test "a finish that isn't needed may be left out" {
  expect parse("square\nstart\no o .{each("", "\n", "\n\n# the end\n")}", needs_finish: false)
    == parse("square\nstart\no o .\nfinish\n. . .")
}

test "a finish that isn't needed is still checked if it's there" {
  expect parse(triangle, needs_finish: false) == parse(triangle)
  for (drawings, expected) in [
    ("", (2, Problem.no_holes)),
    ("o\nfinish\n", (4, :no_holes)),
    ("o\nfinish\n. o", (4, :different_holes)),
    ("o\nfinish\nx", (5, :unknown_symbol)),
    ("o\nfinsh\n.", (4, :unknown_symbol)),
    ("o # o", (3, :unclear_comment)),
  ] {
    expect problem_in("square\nstart\n{drawings}", needs_finish: false) == expected
  }
}

test "below start, a comment needs more than #, o, periods and white space" {
  lines = ["square", "start", "o o .", "", "finish", ". . o", ""]
  at = each(0..7)
  comment = each("#", "#####", "# o o .", "#.", "#\t#\u{b}o\u{c}\r ", "#\u{a0}o\u{3000}.\u{200b}")
  other = each("", "x", "O", "0", "-", "é")
  var commented: List<Text> = lines.map(line => "{line}")
  commented[at].add(comment + other)
  file = commented.join(each("\n", "\r\n"))
  if at > 1 and other.is_empty() {
    expect problem_in(file) == (at + 1, :unclear_comment)
  } else {
    expect parse(file) == parse(lines.join("\n"))
  }
}

test "the first unclear comment is named, and lines that only have a comment are counted" {
  expect problem_in("\u{feff}#\nsquare\n# start\n#\n start # top\n# a row\no #\n#\nfinish\no #")
    == (7, :unclear_comment)
}

test "a board can have 64 holes in any shape, but not 65" {
  expect parse("square\nstart\n{"o ".repeat(64)}\nfinish\n{". ".repeat(64)}").start == ~u64(0)
  expect problem_in("square\nstart\n{"o\n".repeat(65)}finish\n.") == (67, :too_many_holes)
}

test "what's drawn reads back the same" (grid: Grid, shape: u32, start: u32, finish: u32) {
  var places: List<Place> = [Place { row: 0, column: 0 }]
  for cell in 1..32 {
    row = cell / 6
    column = 2 * (cell % 6) + if grid is :triangular { row } else { 0 }
    if not has(shape, cell) { places.push(Place { row, column }) }
  }

  holes = only(places.size) - 1
  puzzle = Puzzle { board: Board(grid, places), start: start & holes, finish: finish & holes }
  expect parse(file_of(puzzle)) == puzzle
}

test "a damaged file is read or refused, without a panic" (position: u16, new_byte: u8?) {
  var file = copy triangle.bytes
  index = Int(position) % file.size
  if new_byte is some(byte) { file[index] = byte } else { file.truncate(index) }
  _ = problem_in(file.utf8_lossy(), needs_finish: each(true, false))
}
