// Draws a board with a label in each hole, in the layout of a puzzle's file.
import ./board { Board, Place }
import ./drawing { is_tidy }

// A label ends at `margin`, plus `step` for each of its hole's columns.
data Scale { margin: Size, step: Size }

// The holes are spread out to fit the widest label.
pub fn draw(board: Board, labels: [Text]) -> Text {
  require labels.size == board.size()
  proved require is_tidy(board.grid, board.places)
  claim is_picture(result, board.places, labels)

  width = labels.map(label => label.size).max() else 0
  scale = Scale { margin: 2 + width, step: width / 2 + 1 }
  rows = rows_of(board, labels, scale)
  var picture = ""
  for row in rows { picture.add("{row}\n") }
  prove picture == joined(rows)
  picture
}

fn rows_of(board: Board, labels: [Text], scale: Scale) -> List<Text> {
  require labels.size == board.size()
  proved require is_tidy(board.grid, board.places), scale.has_room_for(labels)
  claim show_labels(result, board.places, labels, scale, labels.size)

  var rows = List<Text>()
  for hole, place in board.places {
    invariant show_labels(rows, board.places, labels, scale, hole)

    end = scale.margin + scale.step * place.column
    rows.grow_to(place.row + 1, "")
    add_label(edit rows[place.row], labels[hole], end)
  }

  rows
}

fn add_label(edit row: Text, label: Str, end: Int) {
  require row.size + label.size <= end
  claim row.size == end and appears_at(row, label, end - label.size)
  claim every at in 0..end - label.size {
    row[at] == if at < (old row).size { (old row)[at] } else { ' ' }
  }

  row.add(" ".repeat(end - label.size - row.size))
  row.add(label)
}

// Whether the text has each label in its hole's place, at some scale that keeps them apart, and
// only spaces elsewhere.
pub spec fn is_picture(text: [u8], places: [Place], labels: [[u8]]) -> Bool {
  labels.size == places.size and any rows: List<Text> {
    any scale: Scale {
      text == joined(rows)
        and scale.has_room_for(labels)
        and show_labels(rows, places, labels, scale, places.size)
    }
  }
}

spec fn joined(rows: [[u8]]) -> [u8] { rows.flat_map(row => row + "\n") }

spec fn Scale.end(self, place: Place) -> Int { @margin + @step * place.column }

// Neighbors in a row are two columns apart.
spec fn Scale.has_room_for(self, labels: [[u8]]) -> Bool {
  every label in labels { label.size <= @margin and label.size < 2 * @step }
}

// Whether the rows have the first `count` labels, and nothing else.
spec fn show_labels(
  rows: [[u8]],
  places: [Place],
  labels: [[u8]],
  scale: Scale,
  count: Int,
) -> Bool {
  require count <= places.size, labels.size == places.size

  (every hole in 0..count {
    places[hole].row < rows.size
      and appears_at(
        rows[places[hole].row],
        labels[hole],
        scale.end(places[hole]) - labels[hole].size,
      )
  })
    and every row, line in rows {
      every at, symbol in line {
        symbol == ' ' or any hole in 0..count {
          places[hole].row == row and 0 < scale.end(places[hole]) - at <= labels[hole].size
        }
      }
    }
}
