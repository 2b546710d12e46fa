// What `--last any` prints.
import server/scenarios { CommandResult, run_command, write_file }
import ../main { full_triangle, printed, refused, run_drawn, with_tool }

test "--last any ends in the lowest hole that's solved" with scenarios {
  with_tool(() => {
    expect run_command("--last any", input: "square\nstart\n. o o .\n") == printed(0, [
      "Solved in 1 jump. The holes are numbered like this:",
      "",
      "  1 2 3 4",
      "",
      " 1. 3 over 2 to 1",
    ])
    expect run_command("--last any", input: "square\nstart\n. . o\n")
      == printed(0, ["Solved in 0 jumps: the start is the finish."])
  })
}

test "--last any checks a drawn finish, and ignores its pegs" with scenarios {
  with_tool(() => {
    start = "    ./   . ./  . o ./ . o . ./o o . o o"
    finish = "    ./   . ./  . . ./ . . . ./. . . . o"
    expect run_drawn(:triangular, start, finish, "--last any") == printed(0, [
      "Solved in 5 jumps. The holes are numbered like this:",
      "",
      "           1",
      "         2   3",
      "       4   5   6",
      "     7   8   9  10",
      "  11  12  13  14  15",
      "",
      " 1. 15 over 14 to 13",
      " 2. 12 over 13 to 14",
      " 3. 5 over 8 to 12",
      " 4. 11 over 12 to 13",
      " 5. 14 over 13 to 12",
    ])
    expect run_command("--last any", input: "square\nstart\no o .\nfinish\n. . o .\n")
      == refused("line 4: the finish has to have the same holes as the start")
  })
}

test "--last any takes its start from --empty" with scenarios {
  with_tool(() => {
    write_file("board.txt", "square\nstart\no o o o\nfinish\no o . .\n")
    expect run_command("--empty 3 --last any board.txt") == printed(0, [
      "Solved in 2 jumps. The holes are numbered like this:",
      "",
      "  1 2 3 4",
      "",
      " 1. 1 over 2 to 3",
      " 2. 4 over 3 to 2",
    ])
  })
}

test "if every hole is impossible, --last any says so above the survey" with scenarios {
  with_tool(() => {
    expect run_command("--last any", input: "square\nstart\n. o o o\n") == printed(1, [
      "Impossible, wherever the last peg ends.",
      "",
      "The holes are numbered like this:",
      "",
      "  1 2 3 4",
      "",
      "Where the last peg can end:",
      "",
      "  . . . .",
      "",
      ". 4 impossible, by a parity class",
    ])

    triangle = "triangular\nstart\n   .\n  . .\n . . .\n. . . .\n"
    expect run_command("--empty 1 --last any", input: triangle) == printed(1, [
      "Impossible, wherever the last peg ends.",
      "",
      "The holes are numbered like this:",
      "",
      "         1",
      "       2   3",
      "     4   5   6",
      "   7   8   9  10",
      "",
      "Where the last peg can end:",
      "",
      "     .",
      "    . .",
      "   . j .",
      "  . . . .",
      "",
      "j 1 impossible, with no first or last jump",
      ". 9 impossible, by a parity class",
    ])
  })
}

test "the French board can't go from an empty center to one peg" with scenarios {
  with_tool(() => {
    file = """
      square
      start
          . . .
        . . . . .
      . . . . . . .
      . . . . . . .
      . . . . . . .
        . . . . .
          . . .

      """
    write_file("board.txt", file)
    stdout = """
      Impossible, wherever the last peg ends.

      The holes are numbered like this:

                 1   2   3
             4   5   6   7   8
         9  10  11  12  13  14  15
        16  17  18  19  20  21  22
        23  24  25  26  27  28  29
            30  31  32  33  34
                35  36  37

      Where the last peg can end:

            . . .
          . . . . .
        . . . . . . .
        . . . . . . .
        . . . . . . .
          . . . . .
            . . .

      . 37 impossible, by a parity class

      """
    expect run_command("--empty 19 --last any board.txt") == CommandResult { exit_code: 1, stdout }
  })
}

// With more memory, this start is solved in hole 13.
test "if a hole is undecided and none is solved, --last any is undecided" with scenarios {
  with_tool(() => {
    surveyed = run_command("--memory 0 --empty 5 --last each", input: full_triangle)
    opening = "Undecided: the search ran out of memory, at 0 MB. Try a larger --memory."
    expect run_command("--memory 0 --empty 5 --last any", input: full_triangle)
      == CommandResult { exit_code: 3, stdout: "{opening}\n\n{surveyed.stdout}" }
  })
}
