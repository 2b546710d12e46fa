part of drawing

spec fn are_glyphs_of(rows: [Line], corner: Place, glyphs: [Glyph]) -> Bool {
  has_nothing_but(rows, corner, glyphs.map(glyph => glyph.place))
    and every glyph in glyphs { has_symbol(rows, corner, glyph.place, glyph.has_peg) }
}

spec fn is_before(row: Int, column: Int, end_row: Int, end_column: Int) -> Bool {
  row < end_row or (row == end_row and column < end_column)
}

// Whether these are the glyphs that come before some point in the rows.
spec fn are_glyphs_before(
  grid: Grid,
  rows: [Line],
  end_row: Int,
  end_column: Int,
  glyphs: [Glyph],
) -> Bool {
  (every index in 1..glyphs.size {
    may_follow(grid, glyphs[index - 1].place, glyphs[index].place)
  })
    and (every glyph in glyphs {
      is_before(glyph.place.row, glyph.place.column, end_row, end_column)
        and has_symbol(rows, Place { row: 0, column: 0 }, glyph.place, glyph.has_peg)
    })
    and every row, line in rows {
      every column, symbol in line.text.bytes {
        if symbol != ' ' and is_before(row, column, end_row, end_column) {
          any glyph in glyphs { glyph.place.row == row and glyph.place.column == column }
        }
      }
    }
}

proof fn glyphs_show_pegs(rows: [Line], glyphs: [Glyph], places: [Place], pegs: Holes) {
  require any corner: Place { are_glyphs_of(rows, corner, glyphs) }
  require places == glyphs.map(glyph => glyph.place), places.size <= max_holes
  require every hole: Hole {
    has(pegs, hole) == (hole < glyphs.size and glyphs[hole].has_peg)
  }

  claim shows(rows, places, pegs)
}
