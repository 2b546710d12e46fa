import ./samples { triangle }

test "wide labels keep the board's shape" {
  expect draw(triangle(5), List.filled_by(15, hole => "{hole + 1}"))
    == [
      "           1\n",
      "         2   3\n",
      "       4   5   6\n",
      "     7   8   9  10\n",
      "  11  12  13  14  15\n",
    ].join("")
}

test "a row with no holes is left blank" {
  board = samples.drawn(:square, "  o//o o", "  o//o o").board
  expect draw(board, ["a", "b", "c"]) == "    a\n\n  b c\n"
}
