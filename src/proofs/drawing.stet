part of drawing

spec fn are_marks_of(rows: [Line], corner: Place, marks: [Mark]) -> Bool {
  has_nothing_but(rows, corner, marks.map(mark => mark.place))
    and every mark in marks { has_symbol(rows, corner, mark.place, mark.has_peg) }
}

spec fn is_before(row: Int, column: Int, end_row: Int, end_column: Int) -> Bool {
  row < end_row or (row == end_row and column < end_column)
}

// Whether these are the marks that come before some point in the rows.
spec fn are_marks_before(
  grid: Grid,
  rows: [Line],
  end_row: Int,
  end_column: Int,
  marks: [Mark],
) -> Bool {
  (every index in 1..marks.size { may_follow(grid, marks[index - 1].place, marks[index].place) })
    and (every mark in marks {
      is_before(mark.place.row, mark.place.column, end_row, end_column)
        and has_symbol(rows, Place { row: 0, column: 0 }, mark.place, mark.has_peg)
    })
    and every row, line in rows {
      every column, symbol in line.text.bytes {
        if symbol != ' ' and is_before(row, column, end_row, end_column) {
          any mark in marks { mark.place.row == row and mark.place.column == column }
        }
      }
    }
}

proof fn marks_show_pegs(rows: [Line], marks: [Mark], places: [Place], pegs: Holes) {
  require any corner: Place { are_marks_of(rows, corner, marks) }
  require places == marks.map(mark => mark.place), places.size <= max_holes
  require every hole: Hole {
    has(pegs, hole) == (hole < marks.size and marks[hole].has_peg)
  }

  claim shows(rows, places, pegs)
}
