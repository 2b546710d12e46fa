// What's printed when a search rules a puzzle out, or runs out of memory.
import server/scenarios { run_command }
import ../main { printed, run_drawn, with_tool }
import ../samples { centered }
import ../shortcut

const by_tallies =
  "Impossible, by a complete search through tallies of the jumps. Its cases aren't shown."

const no_short_proof =
  "No short proof was found: no parity class or pagoda function rules the puzzle out."

test "an answer that rests on tallies says so, with no count" with scenarios {
  with_tool(() => {
    expected = printed(1, [by_tallies, no_short_proof])
    puzzle = samples.one_to_one(samples.long_cross(), 2, 2)
    expect run_command("", input: samples.file_of(puzzle)) == expected

    // Here the census's first and last jumps already leave it no case.
    expect run_drawn(
      :square,
      "o o o o o/o o o . o o ./o o o o o o o",
      ". . . . o/. . . . . . ./. . . . . . .",
    ) == expected
  })
}

test "tallies rule a puzzle out on a triangular grid" with scenarios {
  with_tool(() => {
    start = "     o/    o o/   o o ./  o o o o/ . o o o o/o o o . o o"
    finish = "     o/    . o/   o o ./  o o . o/ . o o . ./o . o . . o"
    expect run_drawn(:triangular, start, finish) == printed(1, [by_tallies, no_short_proof])
  })
}

test "tallies rule a puzzle out though it's drawn the hard way round" with scenarios {
  with_tool(() => {
    for (arguments, start, finish) in [
      (
        "--memory 16",
        "o o o/o o o/o o o/o o o . o o o o o/o o o o o o o o o/o o o . o o o o o/o o o/o o ./o o o",
        ". . ./o . ./. . ./. . . . . . . . ./. . . . . o . . ./. . . . . . . . ./. . ./. . ./. . .",
      ),
      (
        "",
        "o o o/o o o/o o o/o o o o o o o o o/o o . o o o . o o/o . o o o o o . o/o o o/o o o/o o o",
        ". . ./. . ./. . ./. . . . . . . . ./. . o . . . o . ./. . . . . . . . ./. . ./. . ./. . .",
      ),
    ] {
      expect run_drawn(:square, centered(start), centered(finish), arguments)
        == printed(1, [by_tallies, no_short_proof])
    }
  })
}

// The 15-hole triangle is too small for wide scouts, so the shortcut leaves these undecided.
test "an answer from the full search says so, and counts its positions" with scenarios {
  with_tool(() => {
    for (vacancy, survivor, positions) in [(5, 5, 674), (5, 1, 930), (1, 5, 930)] {
      puzzle = samples.one_to_one(samples.triangle(5), vacancy, survivor)
      expect shortcut.run(puzzle, 1 << 30) is none
      expect run_command("", input: samples.file_of(puzzle)) == printed(1, [
        "Impossible, by a complete search from both ends, through {positions} positions.",
        no_short_proof,
      ])
    }
  })
}

test "running out of memory is undecided, and exits with 3" with scenarios {
  with_tool(() => {
    solvable = "square\nstart\no o .\nfinish\n. . o\n"
    expect run_command("--memory 1", input: solvable).exit_code == 0
    expect run_command("--memory 0", input: solvable) == printed(3, [
      "Undecided: the search ran out of memory, at 0 MB. Try a larger --memory.",
      "No parity class or pagoda function rules the puzzle out.",
    ])
    expect run_command("--memory -1", input: solvable).exit_code == 2
  })
}
