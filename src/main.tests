// These tests run the real main on a simulated machine.
import server/scenarios { CommandResult, run_command, write_file }
import ./board { Grid }
import ./samples { centered }
import ./shortcut

const short_row = "square\nstart\no o . .\nfinish\n. . . o\n"

fn with_tool(scene: fn()) {
  scenarios.run(main, autostart: false, files: [("row.txt", short_row)], scene)
}

test "a puzzle is read from a file or from standard input" with scenarios {
  with_tool(() => {
    expected = run_command("row.txt")
    expect expected.exit_code == 1
    expect run_command("", input: short_row) == expected
    expect run_command("-", input: short_row) == expected
  })
}

test "bad input exits with 2" with scenarios {
  with_tool(() => {
    expect run_command("x") == refused("\"x\": no such file or folder")
    expect run_command("", input: "square\nstart\noo.\nfinish\n..o\n")
      == refused("line 3: put a space between the holes in a row")
    expect run_command("--fast").exit_code == 2
  })
}

test "--help prints the options" with scenarios {
  with_tool(() => {
    expect run_command("--help") == printed(0, [
      "usage: pegjump [options] [FILE]",
      "Solves the peg-jumping puzzle that's drawn in FILE or on standard input, or shows that it's",
      "impossible. Exits with 0 if it's solved, 1 if it's impossible, 2 for bad input and 3 if it's",
      "undecided. A survey exits with 0 if any of its puzzles is solved, else with 3 if any is",
      "undecided. `--last any` prints the jumps for the lowest hole that's solved, or else the survey.",
      "  -m, --memory MB  how many megabytes of positions the search may keep (0 to 68719476735) (1024 by default)",
      "  --empty N        start with a peg in every hole but N, or survey them all with `each`",
      "  --last N         finish with one peg, in hole N or `any`, or survey all with `each`",
      "  -h, --help",
    ])
  })
}

const unclear_comment =
  "# begins a comment, so leave a space where there's no hole, or put a word in the comment"

test "a # that may stand for a missing hole is refused" with scenarios {
  with_tool(() => {
    english = """
      square
      start
      # # o o o # #
      # # o o o # #
      o o o o o o o
      o o o . o o o
      o o o o o o o
      # # o o o # #
      # # o o o # #
      finish
      # # . . . # #
      # # . . . # #
      . . . . . . .
      . . . o . . .
      . . . . . . .
      # # . . . # #
      # # . . . # #

      """
    write_file("english.txt", english)
    expect run_command("english.txt") == refused("line 3: {unclear_comment}")

    for (file, line) in [
      ("square\nstart\no o o\n# # #\no o o\n. . .\nfinish\n. . .\n# # #\n. . .\no o o\n", 4),
      ("square\r\nstart\r\no o . # o\r\nfinish\r\n. . o # .\r\n", 3),
      ("triangular\n# a first try\nstart\no o .\n\nfinish\n. . o\n#\n", 8),
    ] {
      expect run_command("", input: file) == refused("line {line}: {unclear_comment}")
    }
  })
}

test "a comment may have a word, or come before the drawings" with scenarios {
  with_tool(() => {
    file = """
      ####
      # o o .
      square #
      start # o
      # one row
      o o . # two pegs.
      finish
      # old: . o .
      . . o # o marks the peg

      """
    expect run_command("", input: file) == printed(0, [
      "Solved in 1 jump. The holes are numbered like this:",
      "",
      "  1 2 3",
      "",
      " 1. 1 over 2 to 3",
    ])
  })
}

test "a puzzle can have 256 KB, and no more" with scenarios {
  with_tool(() => {
    longest = "{short_row}# padding".pad_end(256 * 1024, '#')
    expect run_command("", input: longest) == run_command("row.txt")
    expect run_command("", input: longest + "#") == refused("a puzzle can have at most 256 KB")
  })
}

fn run_drawn(grid: Grid, start: Str, finish: Str, arguments: Str = "") -> CommandResult {
  run_command(arguments, input: samples.file_with(grid, start, finish))
}

fn printed(exit_code: u8, lines: [Str]) -> CommandResult {
  CommandResult { exit_code, stdout: lines.join("\n") + "\n" }
}

test "a puzzle that starts at its finish is solved" with scenarios {
  with_tool(() => {
    expect run_drawn(:square, "o o", "o o")
      == printed(0, ["Solved in 0 jumps: the start is the finish."])
  })
}

test "the simplest obstacles are put in words" with scenarios {
  with_tool(() => {
    expect run_drawn(:square, "o o .", "o o o") == printed(1, [
      "Impossible, by counting pegs. Every jump removes one.",
      "The start has 2 and the finish has 3.",
    ])
    expect run_drawn(:square, "o o o", "o . .")
      == printed(1, ["Impossible: no jump can be made from the start."])

    // A peg between two empty holes is in line with them, but no jump leaves it there.
    for finish in [". . .", ". o ."] {
      expect run_drawn(:square, "o o .", finish) == printed(1, [
        "Impossible: no jump can end in the finish.",
        "A jump leaves a peg at one end of three adjacent holes in a line, with the other two empty.",
        "The finish has no such line.",
      ])
    }
  })
}

test "a parity class is drawn" with scenarios {
  with_tool(() => {
    expect run_drawn(:square, "o o . .", ". . . o") == printed(1, [
      "Impossible, by a parity class. Count the pegs in the holes marked x:",
      "",
      "  x x . x",
      "",
      "Every jump touches two marked holes or none, so the count stays odd or stays even.",
      "This was checked for all 4 possible jumps.",
      "The count is 2 at the start and 1 at the finish.",
    ])
  })
}

test "a pagoda function is drawn" with scenarios {
  with_tool(() => {
    expect run_drawn(:square, "o o . . . .", ". . . . . o") == printed(1, [
      "Impossible, by a pagoda function. Add up these weights, for the holes that have pegs:",
      "",
      "  -1   1   0   1   1   2",
      "",
      "The hole that a jump fills never outweighs the two that it empties, so the total can't rise.",
      "This was checked for all 8 possible jumps.",
      "The total is 0 at the start and 2 at the finish.",
    ])
  })
}

const piece_opening =
  "Impossible, by counting pegs in one piece of the board. Its holes are marked x:"

const piece_rule =
  "Every jump touches three marked holes or none, and leaves a peg, so they can't all be emptied."

test "a piece that would have to be emptied is drawn, with any memory" with scenarios {
  with_tool(() => {
    file = "square\nstart\no . o o .\no o . o o\nfinish\n. . o . .\n. . . . .\n"
    for arguments in ["--memory 0", ""] {
      expect run_command(arguments, input: file) == printed(1, [
        piece_opening,
        "",
        "  . . . . .",
        "  x x x x x",
        "",
        piece_rule,
        "This was checked for all 12 possible jumps.",
        "The count is 4 at the start and 0 at the finish.",
      ])
    }
  })
}

test "of several such pieces, the one with the lowest hole is drawn" with scenarios {
  with_tool(() => {
    expect run_drawn(
      :square,
      ". . .//. o o o//o o o .//o o o o",
      ". . .//. . . .//. . . .//. . . o",
    )
      == printed(1, [
        piece_opening,
        "",
        "  . . .",
        "",
        "  x x x x",
        "",
        "  . . . .",
        "",
        "  . . . .",
        "",
        piece_rule,
        "This was checked for all 14 possible jumps.",
        "The count is 3 at the start and 0 at the finish.",
      ])
  })
}

test "a board in pieces can be solved, if each that has a peg keeps one" with scenarios {
  with_tool(() => {
    expect run_drawn(:square, ". . .//o o .//o o o", ". . .//. . o//o o o") == printed(0, [
      "Solved in 1 jump. The holes are numbered like this:",
      "",
      "  1 2 3",
      "",
      "  4 5 6",
      "",
      "  7 8 9",
      "",
      " 1. 4 over 5 to 6",
    ])
  })
}

test "a large board in two pieces can't end with one peg" with scenarios {
  with_tool(() => {
    file = "square\nstart\n. o o o o o\n" + "o o o o o o\n".repeat(5) + "\n" + "o o o o\n".repeat(3)
    proof_text = """
      {piece_opening}

      {"  . . . . . .\n".repeat(6)}
      {"  x x x x\n".repeat(3)}
      {piece_rule}
      This was checked for all 116 possible jumps.
      The count is 12 at the start and 0 at the finish.

      """
    survey_text = """
      Impossible, wherever the last peg ends.

      The holes are numbered like this:

         1   2   3   4   5   6
         7   8   9  10  11  12
        13  14  15  16  17  18
        19  20  21  22  23  24
        25  26  27  28  29  30
        31  32  33  34  35  36

        37  38  39  40
        41  42  43  44
        45  46  47  48

      Where the last peg can end:

        c . . c . .
        . . . . . .
        . . . . . .
        c . . c . .
        . . . . . .
        . . . . . .

        . . . .
        . . . .
        . . . .

      c 4 impossible, by counting pegs
      . 44 impossible, by a parity class

      """
    for memory in ["--memory 0 ", ""] {
      expect run_command("{memory}--last 1", input: file)
        == CommandResult { exit_code: 1, stdout: proof_text }
      expect run_command("{memory}--last any", input: file)
        == CommandResult { exit_code: 1, stdout: survey_text }
    }
  })
}

test "a solution is listed below a key to the holes" with scenarios {
  with_tool(() => {
    expect run_drawn(:square, "o o ./    o/    .", ". . ./    ./    o") == printed(0, [
      "Solved in 2 jumps. The holes are numbered like this:",
      "",
      "  1 2 3",
      "      4",
      "      5",
      "",
      " 1. 1 over 2 to 3",
      " 2. 3 over 4 to 5",
    ])
  })
}

const by_tallies =
  "Impossible, by a complete search through tallies of the jumps. Its cases aren't shown."

const no_short_proof =
  "No short proof was found: no parity class or pagoda function rules the puzzle out."

test "an answer that rests on tallies says so, with no count" with scenarios {
  with_tool(() => {
    expected = printed(1, [by_tallies, no_short_proof])
    puzzle = samples.one_to_one(samples.long_cross(), 2, 2)
    expect run_command("", input: samples.file_of(puzzle)) == expected

    // Here the census's first and last jumps already leave it no case.
    expect run_drawn(
      :square,
      "o o o o o/o o o . o o ./o o o o o o o",
      ". . . . o/. . . . . . ./. . . . . . .",
    ) == expected
  })
}

test "tallies rule a puzzle out though it's drawn the hard way round" with scenarios {
  with_tool(() => {
    for (arguments, start, finish) in [
      (
        "--memory 16",
        "o o o/o o o/o o o/o o o . o o o o o/o o o o o o o o o/o o o . o o o o o/o o o/o o ./o o o",
        ". . ./o . ./. . ./. . . . . . . . ./. . . . . o . . ./. . . . . . . . ./. . ./. . ./. . .",
      ),
      (
        "",
        "o o o/o o o/o o o/o o o o o o o o o/o o . o o o . o o/o . o o o o o . o/o o o/o o o/o o o",
        ". . ./. . ./. . ./. . . . . . . . ./. . o . . . o . ./. . . . . . . . ./. . ./. . ./. . .",
      ),
    ] {
      expect run_drawn(:square, centered(start), centered(finish), arguments)
        == printed(1, [by_tallies, no_short_proof])
    }
  })
}

// The 15-hole triangle is too small for wide scouts, so the shortcut leaves these undecided.
test "an answer from the full search says so, and counts its positions" with scenarios {
  with_tool(() => {
    for (vacancy, survivor, positions) in [(5, 5, 674), (5, 1, 930), (1, 5, 930)] {
      puzzle = samples.one_to_one(samples.triangle(5), vacancy, survivor)
      expect shortcut.run(puzzle, 1 << 30) is none
      expect run_command("", input: samples.file_of(puzzle)) == printed(1, [
        "Impossible, by a complete search from both ends, through {positions} positions.",
        no_short_proof,
      ])
    }
  })
}

test "running out of memory is undecided, and exits with 3" with scenarios {
  with_tool(() => {
    solvable = "square\nstart\no o .\nfinish\n. . o\n"
    expect run_command("--memory 1", input: solvable).exit_code == 0
    expect run_command("--memory 0", input: solvable) == printed(3, [
      "Undecided: the search ran out of memory, at 0 MB. Try a larger --memory.",
      "No parity class or pagoda function rules the puzzle out.",
    ])
    expect run_command("--memory -1", input: solvable).exit_code == 2
  })
}

const full_triangle = "triangular\nstart\n    o\n   o o\n  o o o\n o o o o\no o o o o\n"

test "--empty and --last stand in for the drawn pegs" with scenarios {
  with_tool(() => {
    expect run_command("--empty 2 --last 3", input: "square\nstart\n. o . .\n") == printed(0, [
      "Solved in 2 jumps. The holes are numbered like this:",
      "",
      "  1 2 3 4",
      "",
      " 1. 4 over 3 to 2",
      " 2. 1 over 2 to 3",
    ])
  })
}

test "a puzzle from the options gets the answer that it gets when it's drawn" with scenarios {
  with_tool(() => {
    for (board, vacancy, survivor) in [
      (samples.triangle(5), 1, 13),
      (samples.triangle(5), 5, 1),
      (samples.triangle(5), 15, 2),
      (samples.rectangle(1, 1), 1, 1),
      (samples.rectangle(1, 2), 1, 2),
      (samples.rectangle(8, 8), 64, 64),
    ] {
      puzzle = samples.one_to_one(board, vacancy, survivor)
      expected = run_command("", input: samples.file_of(puzzle))
      for (arguments, drawn) in [
        ("--empty {vacancy}", Puzzle { ..puzzle, start: 1 }),
        ("--last {survivor}", Puzzle { ..puzzle, finish: puzzle.start }),
        ("--last {survivor} --empty {vacancy}", Puzzle { board, start: 0, finish: 0 }),
      ] {
        expect run_command(arguments, input: samples.file_of(drawn)) == expected
      }
    }
  })
}

fn refused(message: Str) -> CommandResult {
  CommandResult { exit_code: 2, stderr: "pegjump: {message}\n" }
}

test "a hole that the board lacks is refused" with scenarios {
  with_tool(() => {
    for number in ["0", "16", "65", "99999999999999999999999"] {
      for arguments in [
        "--last {number}",
        "--empty {number} --last 17",
        "--empty each --last {number}",
        "--empty {number} --last each",
        "--empty {number} --last any",
      ] {
        expect run_command(arguments, input: full_triangle)
          == refused("the board has no hole {number}")
      }
    }
  })
}

test "a value that names no hole is refused" with scenarios {
  with_tool(() => {
    for value in ["", "''", "-1", "+1", "1.5", "1,2", "all", "Each", "Any"] {
      for option in ["--empty", "--last"] {
        ran = run_command("row.txt {option} {value}")
        expect ran.exit_code == 2 and ran.stdout.is_empty() and ran.stderr.contains(option)
      }
    }
  })
}

test "only --last lets a file leave out its finish" with scenarios {
  with_tool(() => {
    for value in ["1", "each"] {
      expect run_command("--empty {value}", input: full_triangle)
        == refused("line 7: expected \"finish\", and then a drawing")
    }

    expect run_command("--last each", input: "square\nstart\no o .\nfinish\n. . o .\n")
      == refused("line 4: the finish has to have the same holes as the start")
  })
}

test "--last each maps where the drawn start can end" with scenarios {
  with_tool(() => {
    file = """
      square
      start
          . . .
          . o .
      . . o o o . .
      . . . o . . .
      . . . o . . .
          . . .
          . . .
      finish
          o o o
          . . .
      . . . . . . .
      . . . . . . .
      . . . . . . .
          . . .
          . . .

      """
    stdout = """
      The holes are numbered like this:

                 1   2   3
                 4   5   6
         7   8   9  10  11  12  13
        14  15  16  17  18  19  20
        21  22  23  24  25  26  27
                28  29  30
                31  32  33

      Where the last peg can end:

            . o .
            . . .
        . . . . . . .
        p . . o . . p
        . . . . . . .
            . . .
            . p .

      o 2 solved
      . 28 impossible, by a parity class
      p 3 impossible, by a pagoda function

      """
    expect run_command("--last each", input: file) == CommandResult { exit_code: 0, stdout }
  })
}

test "--empty each maps which starts reach the drawn finish" with scenarios {
  with_tool(() => {
    file = """
      square
      start
      . . . .
      . . . .
      . . . .
      finish
      o o o .
      . . . .
      . o o .

      """
    stdout = """
      The holes are numbered like this:

         1   2   3   4
         5   6   7   8
         9  10  11  12

      Which hole can be empty at the start:

        . . . .
        . . . .
        p . . s

      . 10 impossible, by a parity class
      p 1 impossible, by a pagoda function
      s 1 impossible, by a complete search

      """
    expect run_command("--empty each", input: file) == CommandResult { exit_code: 1, stdout }
  })
}

test "an undecided puzzle doesn't stop a survey, which exits with 3" with scenarios {
  with_tool(() => {
    stdout = """
      The holes are numbered like this:

                 1
               2   3
             4   5   6
           7   8   9  10
        11  12  13  14  15

      Where the last peg can end:

            ?
           . .
          . ? .
         ? . . ?
        . . ? . .

      . 10 impossible, by a parity class
      ? 5 undecided, out of memory

      """
    expect run_command("--memory 0 --empty 5 --last each", input: full_triangle)
      == CommandResult { exit_code: 3, stdout }
  })
}

test "a survey exits with 0 if any puzzle is solved, even if others are undecided" {
  expect survey_exit_code([:undecided, :solved, :parity]) == 0
}

test "with both options each, alike holes share a map" with scenarios {
  with_tool(() => {
    write_file("triangle.txt", full_triangle)
    stdout = """
      The holes are numbered like this:

                 1
               2   3
             4   5   6
           7   8   9  10
        11  12  13  14  15

      Where the last peg can end, with hole 1 empty (alike: 11 15):

            o
           . .
          . s .
         o . . o
        . . o . .

      Where the last peg can end, with hole 2 empty (alike: 3 7 10 12 14):

            .
           o .
          . . o
         . s . .
        o . . o .

      Where the last peg can end, with hole 4 empty (alike: 6 13):

            .
           . o
          o . .
         . . o .
        . o . . o

      Where the last peg can end, with hole 5 empty (alike: 8 9):

            s
           . .
          . s .
         s . . s
        . . o . .

      o 14 solved
      . 40 impossible, by a parity class
      s 6 impossible, by a complete search

      """
    expect run_command("--empty each --last each triangle.txt")
      == CommandResult { exit_code: 0, stdout }
  })
}

test "a board with one mirror has a map for each pair, and for each hole on the mirror"
    with scenarios {
  with_tool(() => {
    file = """
      square
      start
        o   o
        o o o
        o o o
      o o o o o

      """
    stdout = """
      The holes are numbered like this:

             1       2
             3   4   5
             6   7   8
         9  10  11  12  13

      Where the last peg can end, with hole 1 empty (alike: 2):

          s   .
          . . .
          . j .
        . s . . s

      Where the last peg can end, with hole 3 empty (alike: 5):

          .   .
          p . .
          . j .
        . . . . .

      Where the last peg can end, with hole 4 empty:

          .   .
          . s .
          . j .
        . . . . .

      Where the last peg can end, with hole 6 empty (alike: 8):

          .   .
          . . .
          s j .
        . . . . .

      Where the last peg can end, with hole 7 empty:

          j   j
          j j j
          j j j
        j j j j j

      Where the last peg can end, with hole 9 empty (alike: 13):

          .   s
          . . .
          . j .
        s . . s .

      Where the last peg can end, with hole 10 empty (alike: 12):

          s   .
          . . .
          . j .
        . p . . s

      Where the last peg can end, with hole 11 empty:

          .   .
          . . .
          . j .
        . . o . .

      o 1 solved
      j 20 impossible, with no first or last jump
      . 71 impossible, by a parity class
      p 2 impossible, by a pagoda function
      s 10 impossible, by a complete search

      """
    expect run_command("--last each --empty each", input: file)
      == CommandResult { exit_code: 0, stdout }
  })
}

test "a survey of a row of four, whose drawn pegs don't matter" with scenarios {
  with_tool(() => {
    expect run_command("--empty each --last each row.txt") == printed(0, [
      "The holes are numbered like this:",
      "",
      "  1 2 3 4",
      "",
      "Where the last peg can end, with hole 1 empty (alike: 4):",
      "",
      "  . . . .",
      "",
      "Where the last peg can end, with hole 2 empty (alike: 3):",
      "",
      "  . . o .",
      "",
      "o 1 solved",
      ". 7 impossible, by a parity class",
    ])
  })
}

test "--last any ends in the lowest hole that's solved" with scenarios {
  with_tool(() => {
    expect run_command("--last any", input: "square\nstart\n. o o .\n") == printed(0, [
      "Solved in 1 jump. The holes are numbered like this:",
      "",
      "  1 2 3 4",
      "",
      " 1. 3 over 2 to 1",
    ])
    expect run_command("--last any", input: "square\nstart\n. . o\n")
      == printed(0, ["Solved in 0 jumps: the start is the finish."])
  })
}

test "--last any checks a drawn finish, and ignores its pegs" with scenarios {
  with_tool(() => {
    start = "    ./   . ./  . o ./ . o . ./o o . o o"
    finish = "    ./   . ./  . . ./ . . . ./. . . . o"
    expect run_drawn(:triangular, start, finish, "--last any") == printed(0, [
      "Solved in 5 jumps. The holes are numbered like this:",
      "",
      "           1",
      "         2   3",
      "       4   5   6",
      "     7   8   9  10",
      "  11  12  13  14  15",
      "",
      " 1. 15 over 14 to 13",
      " 2. 12 over 13 to 14",
      " 3. 5 over 8 to 12",
      " 4. 11 over 12 to 13",
      " 5. 14 over 13 to 12",
    ])
    expect run_command("--last any", input: "square\nstart\no o .\nfinish\n. . o .\n")
      == refused("line 4: the finish has to have the same holes as the start")
  })
}

test "--last any takes its start from --empty" with scenarios {
  with_tool(() => {
    write_file("board.txt", "square\nstart\no o o o\nfinish\no o . .\n")
    expect run_command("--empty 3 --last any board.txt") == printed(0, [
      "Solved in 2 jumps. The holes are numbered like this:",
      "",
      "  1 2 3 4",
      "",
      " 1. 1 over 2 to 3",
      " 2. 4 over 3 to 2",
    ])
  })
}

test "if every hole is impossible, --last any says so above the survey" with scenarios {
  with_tool(() => {
    expect run_command("--last any", input: "square\nstart\n. o o o\n") == printed(1, [
      "Impossible, wherever the last peg ends.",
      "",
      "The holes are numbered like this:",
      "",
      "  1 2 3 4",
      "",
      "Where the last peg can end:",
      "",
      "  . . . .",
      "",
      ". 4 impossible, by a parity class",
    ])

    triangle = "triangular\nstart\n   .\n  . .\n . . .\n. . . .\n"
    expect run_command("--empty 1 --last any", input: triangle) == printed(1, [
      "Impossible, wherever the last peg ends.",
      "",
      "The holes are numbered like this:",
      "",
      "         1",
      "       2   3",
      "     4   5   6",
      "   7   8   9  10",
      "",
      "Where the last peg can end:",
      "",
      "     .",
      "    . .",
      "   . j .",
      "  . . . .",
      "",
      "j 1 impossible, with no first or last jump",
      ". 9 impossible, by a parity class",
    ])
  })
}

test "the French board can't go from an empty center to one peg" with scenarios {
  with_tool(() => {
    file = """
      square
      start
          . . .
        . . . . .
      . . . . . . .
      . . . . . . .
      . . . . . . .
        . . . . .
          . . .

      """
    write_file("board.txt", file)
    stdout = """
      Impossible, wherever the last peg ends.

      The holes are numbered like this:

                 1   2   3
             4   5   6   7   8
         9  10  11  12  13  14  15
        16  17  18  19  20  21  22
        23  24  25  26  27  28  29
            30  31  32  33  34
                35  36  37

      Where the last peg can end:

            . . .
          . . . . .
        . . . . . . .
        . . . . . . .
        . . . . . . .
          . . . . .
            . . .

      . 37 impossible, by a parity class

      """
    expect run_command("--empty 19 --last any board.txt") == CommandResult { exit_code: 1, stdout }
  })
}

// With more memory, this start is solved in hole 13.
test "if a hole is undecided and none is solved, --last any is undecided" with scenarios {
  with_tool(() => {
    surveyed = run_command("--memory 0 --empty 5 --last each", input: full_triangle)
    opening = "Undecided: the search ran out of memory, at 0 MB. Try a larger --memory."
    expect run_command("--memory 0 --empty 5 --last any", input: full_triangle)
      == CommandResult { exit_code: 3, stdout: "{opening}\n\n{surveyed.stdout}" }
  })
}

test "--empty doesn't take any, and --last any can't go with --empty each" with scenarios {
  with_tool(() => {
    row = "square\nstart\n. o o .\n"
    expect run_command("--empty any --last 1", input: row)
      == refused("--empty must be a hole's number, or each (see --help)")
    expect run_command("--empty each --last any", input: row)
      == refused("--last any can't go with --empty each (see --help)")
  })
}

test "a parity class is drawn on a triangular grid" with scenarios {
  with_tool(() => {
    expect run_command("--empty 5 --last 2", input: full_triangle) == printed(1, [
      "Impossible, by a parity class. Count the pegs in the holes marked x:",
      "",
      "      x",
      "     . x",
      "    x x .",
      "   x . x x",
      "  . x x . x",
      "",
      "Every jump touches two marked holes or none, so the count stays odd or stays even.",
      "This was checked for all 36 possible jumps.",
      "The count is 9 at the start and 0 at the finish.",
    ])
  })
}

const pagoda_file: Str = embed "../puzzles/pagoda.txt"

test "a pagoda function is drawn in the board's shape" with scenarios {
  with_tool(() => {
    write_file("pagoda.txt", pagoda_file)
    expect run_command("pagoda.txt") == printed(1, [
      "Impossible, by a pagoda function. Add up these weights, for the holes that have pegs:",
      "",
      "          -1   0  -1",
      "           1   1   1",
      "  -1   1   0   1   0   1  -1",
      "   0   1   1   2   1   1   0",
      "  -1   1   0   1   0   1  -1",
      "           1   1   1",
      "          -1   0  -1",
      "",
      "The hole that a jump fills never outweighs the two that it empties, so the total can't rise.",
      "This was checked for all 76 possible jumps.",
      "The total is 8 at the start and 10 at the finish.",
    ])
  })
}

test "a solution from the full search is listed" with scenarios {
  with_tool(() => {
    puzzle = samples.one_to_one(samples.triangle(5), 1, 1)
    expect shortcut.run(puzzle, 1 << 30) is none
    expect run_command("", input: samples.file_of(puzzle)) == printed(0, [
      "Solved in 13 jumps. The holes are numbered like this:",
      "",
      "           1",
      "         2   3",
      "       4   5   6",
      "     7   8   9  10",
      "  11  12  13  14  15",
      "",
      " 1. 4 over 2 to 1",
      " 2. 13 over 8 to 4",
      " 3. 7 over 4 to 2",
      " 4. 3 over 5 to 8",
      " 5. 10 over 6 to 3",
      " 6. 15 over 14 to 13",
      " 7. 12 over 13 to 14",
      " 8. 1 over 3 to 6",
      " 9. 6 over 9 to 13",
      "10. 14 over 13 to 12",
      "11. 11 over 12 to 13",
      "12. 13 over 8 to 4",
      "13. 4 over 2 to 1",
    ])
  })
}

test "tallies rule a puzzle out on a triangular grid" with scenarios {
  with_tool(() => {
    start = "     o/    o o/   o o ./  o o o o/ . o o o o/o o o . o o"
    finish = "     o/    . o/   o o ./  o o . o/ . o o . ./o . o . . o"
    expect run_drawn(:triangular, start, finish) == printed(1, [by_tallies, no_short_proof])
  })
}

test "a refusal says what --last takes, or names the hole as it was typed" with scenarios {
  with_tool(() => {
    row = "square\nstart\no o . o\n"
    expect run_command("--last all", input: row)
      == refused("--last must be a hole's number, or each, or any (see --help)")
    expect run_command("--empty 03 --last 005", input: row) == refused("the board has no hole 005")
  })
}
