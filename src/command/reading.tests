// How a puzzle's file is read, and which files are refused.
import server/scenarios { run_command, write_file }
import ../main { printed, refused, short_row, with_tool }

const unclear_comment =
  "# begins a comment, so leave a space where there's no hole, or put a word in the comment"

test "a puzzle is read from a file or from standard input" with scenarios {
  with_tool(() => {
    expected = run_command("row.txt")
    expect expected.exit_code == 1
    expect run_command("", input: short_row) == expected
    expect run_command("-", input: short_row) == expected
  })
}

test "bad input exits with 2" with scenarios {
  with_tool(() => {
    expect run_command("x") == refused("\"x\": no such file or folder")
    expect run_command("", input: "square\nstart\noo.\nfinish\n..o\n")
      == refused("line 3: put a space between the holes in a row")
    expect run_command("--fast").exit_code == 2
  })
}

test "a puzzle can have 256 KB, and no more" with scenarios {
  with_tool(() => {
    longest = "{short_row}# padding".pad_end(256 * 1024, '#')
    expect run_command("", input: longest) == run_command("row.txt")
    expect run_command("", input: longest + "#") == refused("a puzzle can have at most 256 KB")
  })
}

test "a # that may stand for a missing hole is refused" with scenarios {
  with_tool(() => {
    english = """
      square
      start
      # # o o o # #
      # # o o o # #
      o o o o o o o
      o o o . o o o
      o o o o o o o
      # # o o o # #
      # # o o o # #
      finish
      # # . . . # #
      # # . . . # #
      . . . . . . .
      . . . o . . .
      . . . . . . .
      # # . . . # #
      # # . . . # #

      """
    write_file("english.txt", english)
    expect run_command("english.txt") == refused("line 3: {unclear_comment}")

    for (file, line) in [
      ("square\nstart\no o o\n# # #\no o o\n. . .\nfinish\n. . .\n# # #\n. . .\no o o\n", 4),
      ("square\r\nstart\r\no o . # o\r\nfinish\r\n. . o # .\r\n", 3),
      ("triangular\n# a first try\nstart\no o .\n\nfinish\n. . o\n#\n", 8),
    ] {
      expect run_command("", input: file) == refused("line {line}: {unclear_comment}")
    }
  })
}

test "a comment may have a word, or come before the drawings" with scenarios {
  with_tool(() => {
    file = """
      ####
      # o o .
      square #
      start # o
      # one row
      o o . # two pegs.
      finish
      # old: . o .
      . . o # o marks the peg

      """
    expect run_command("", input: file) == printed(0, [
      "Solved in 1 jump. The holes are numbered like this:",
      "",
      "  1 2 3",
      "",
      " 1. 1 over 2 to 3",
    ])
  })
}
