// The help, and what --empty and --last take and refuse.
import server/scenarios { run_command }
import ../board { Puzzle }
import ../main { full_triangle, printed, refused, with_tool }
import ../samples

test "--help prints the options" with scenarios {
  with_tool(() => {
    expect run_command("--help") == printed(0, [
      "usage: pegjump [options] [FILE]",
      "Solves the peg-jumping puzzle that's drawn in FILE or on standard input, or shows that it's",
      "impossible. Exits with 0 if it's solved, 1 if it's impossible, 2 for bad input and 3 if it's",
      "undecided. A survey exits with 0 if any of its puzzles is solved, else with 3 if any is",
      "undecided. `--last any` prints the jumps for the lowest hole that's solved, or else the survey.",
      "  -m, --memory MB  how many megabytes of positions the search may keep (0 to 68719476735) (1024 by default)",
      "  --empty N        start with a peg in every hole but N, or survey them all with `each`",
      "  --last N         finish with one peg, in hole N or `any`, or survey all with `each`",
      "  -h, --help",
    ])
  })
}

test "--empty and --last stand in for the drawn pegs" with scenarios {
  with_tool(() => {
    expect run_command("--empty 2 --last 3", input: "square\nstart\n. o . .\n") == printed(0, [
      "Solved in 2 jumps. The holes are numbered like this:",
      "",
      "  1 2 3 4",
      "",
      " 1. 4 over 3 to 2",
      " 2. 1 over 2 to 3",
    ])
  })
}

test "a puzzle from the options gets the answer that it gets when it's drawn" with scenarios {
  with_tool(() => {
    for (board, vacancy, survivor) in [
      (samples.triangle(5), 1, 13),
      (samples.triangle(5), 5, 1),
      (samples.triangle(5), 15, 2),
      (samples.rectangle(1, 1), 1, 1),
      (samples.rectangle(1, 2), 1, 2),
      (samples.rectangle(8, 8), 64, 64),
    ] {
      puzzle = samples.one_to_one(board, vacancy, survivor)
      expected = run_command("", input: samples.file_of(puzzle))
      for (arguments, drawn) in [
        ("--empty {vacancy}", Puzzle { ..puzzle, start: 1 }),
        ("--last {survivor}", Puzzle { ..puzzle, finish: puzzle.start }),
        ("--last {survivor} --empty {vacancy}", Puzzle { board, start: 0, finish: 0 }),
      ] {
        expect run_command(arguments, input: samples.file_of(drawn)) == expected
      }
    }
  })
}

test "only --last lets a file leave out its finish" with scenarios {
  with_tool(() => {
    for value in ["1", "each"] {
      expect run_command("--empty {value}", input: full_triangle)
        == refused("line 7: expected \"finish\", and then a drawing")
    }

    expect run_command("--last each", input: "square\nstart\no o .\nfinish\n. . o .\n")
      == refused("line 4: the finish has to have the same holes as the start")
  })
}

test "a hole that the board lacks is refused" with scenarios {
  with_tool(() => {
    for number in ["0", "16", "65", "99999999999999999999999"] {
      for arguments in [
        "--last {number}",
        "--empty {number} --last 17",
        "--empty each --last {number}",
        "--empty {number} --last each",
        "--empty {number} --last any",
      ] {
        expect run_command(arguments, input: full_triangle)
          == refused("the board has no hole {number}")
      }
    }
  })
}

test "a value that names no hole is refused" with scenarios {
  with_tool(() => {
    for value in ["", "''", "-1", "+1", "1.5", "1,2", "all", "Each", "Any"] {
      for option in ["--empty", "--last"] {
        ran = run_command("row.txt {option} {value}")
        expect ran.exit_code == 2 and ran.stdout.is_empty() and ran.stderr.contains(option)
      }
    }
  })
}

test "a refusal says what --last takes, or names the hole as it was typed" with scenarios {
  with_tool(() => {
    row = "square\nstart\no o . o\n"
    expect run_command("--last all", input: row)
      == refused("--last must be a hole's number, or each, or any (see --help)")
    expect run_command("--empty 03 --last 005", input: row) == refused("the board has no hole 005")
  })
}

test "--empty doesn't take any, and --last any can't go with --empty each" with scenarios {
  with_tool(() => {
    row = "square\nstart\n. o o .\n"
    expect run_command("--empty any --last 1", input: row)
      == refused("--empty must be a hole's number, or each (see --help)")
    expect run_command("--empty each --last any", input: row)
      == refused("--last any can't go with --empty each (see --help)")
  })
}
