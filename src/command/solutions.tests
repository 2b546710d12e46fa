// How a solution is printed.
import server/scenarios { run_command }
import ../drawing
import ../main { printed, run_drawn, with_tool }
import ../shortcut

test "a solution is listed below a key to the holes" with scenarios {
  with_tool(() => {
    expect run_drawn(:square, "o o ./    o/    .", ". . ./    ./    o") == printed(0, [
      "Solved in 2 jumps. The holes are numbered like this:",
      "",
      "  1 2 3",
      "      4",
      "      5",
      "",
      " 1. 1 over 2 to 3",
      " 2. 3 over 4 to 5",
    ])
  })
}

test "a puzzle that starts at its finish is solved" with scenarios {
  with_tool(() => {
    expect run_drawn(:square, "o o", "o o")
      == printed(0, ["Solved in 0 jumps: the start is the finish."])
  })
}

test "a board in pieces can be solved, if each that has a peg keeps one" with scenarios {
  with_tool(() => {
    expect run_drawn(:square, ". . .//o o .//o o o", ". . .//. . o//o o o") == printed(0, [
      "Solved in 1 jump. The holes are numbered like this:",
      "",
      "  1 2 3",
      "",
      "  4 5 6",
      "",
      "  7 8 9",
      "",
      " 1. 4 over 5 to 6",
    ])
  })
}

const triangle_file: Str = embed "../../puzzles/triangle.txt"

// The README begins with this puzzle and its answer.
test "a solution from the full search is listed" with scenarios {
  with_tool(() => {
    expect shortcut.run(drawing.parse(triangle_file), 1 << 30) is none
    expect run_command("", input: triangle_file) == printed(0, [
      "Solved in 13 jumps. The holes are numbered like this:",
      "",
      "           1",
      "         2   3",
      "       4   5   6",
      "     7   8   9  10",
      "  11  12  13  14  15",
      "",
      " 1. 4 over 2 to 1",
      " 2. 13 over 8 to 4",
      " 3. 7 over 4 to 2",
      " 4. 3 over 5 to 8",
      " 5. 10 over 6 to 3",
      " 6. 15 over 14 to 13",
      " 7. 12 over 13 to 14",
      " 8. 1 over 3 to 6",
      " 9. 6 over 9 to 13",
      "10. 14 over 13 to 12",
      "11. 11 over 12 to 13",
      "12. 13 over 8 to 4",
      "13. 4 over 2 to 1",
    ])
  })
}
