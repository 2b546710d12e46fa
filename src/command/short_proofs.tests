// How each kind of short proof is printed.
import server/scenarios { CommandResult, run_command, write_file }
import ../main { full_triangle, printed, run_drawn, with_tool }

const pagoda_file: Str = embed "../../puzzles/pagoda.txt"

const piece_opening =
  "Impossible, by counting pegs in one piece of the board. Its holes are marked x:"

const piece_rule =
  "Every jump touches three marked holes or none, and leaves a peg, so they can't all be emptied."

test "the simplest obstacles are put in words" with scenarios {
  with_tool(() => {
    expect run_drawn(:square, "o o .", "o o o") == printed(1, [
      "Impossible, by counting pegs. Every jump removes one.",
      "The start has 2 and the finish has 3.",
    ])
    expect run_drawn(:square, "o o o", "o . .")
      == printed(1, ["Impossible: no jump can be made from the start."])

    // A peg between two empty holes is in line with them, but no jump leaves it there.
    for finish in [". . .", ". o ."] {
      expect run_drawn(:square, "o o .", finish) == printed(1, [
        "Impossible: no jump can end in the finish.",
        "A jump leaves a peg at one end of three adjacent holes in a line, with the other two empty.",
        "The finish has no such line.",
      ])
    }
  })
}

test "a parity class is drawn" with scenarios {
  with_tool(() => {
    expect run_drawn(:square, "o o . .", ". . . o") == printed(1, [
      "Impossible, by a parity class. Count the pegs in the holes marked x:",
      "",
      "  x x . x",
      "",
      "Every jump touches two marked holes or none, so the count stays odd or stays even.",
      "This was checked for all 4 possible jumps.",
      "The count is 2 at the start and 1 at the finish.",
    ])
  })
}

test "a parity class is drawn on a triangular grid" with scenarios {
  with_tool(() => {
    expect run_command("--empty 5 --last 2", input: full_triangle) == printed(1, [
      "Impossible, by a parity class. Count the pegs in the holes marked x:",
      "",
      "      x",
      "     . x",
      "    x x .",
      "   x . x x",
      "  . x x . x",
      "",
      "Every jump touches two marked holes or none, so the count stays odd or stays even.",
      "This was checked for all 36 possible jumps.",
      "The count is 9 at the start and 0 at the finish.",
    ])
  })
}

test "a pagoda function is drawn" with scenarios {
  with_tool(() => {
    expect run_drawn(:square, "o o . . . .", ". . . . . o") == printed(1, [
      "Impossible, by a pagoda function. Add up these weights, for the holes that have pegs:",
      "",
      "  -1   1   0   1   1   2",
      "",
      "The hole that a jump fills never outweighs the two that it empties, so the total can't rise.",
      "This was checked for all 8 possible jumps.",
      "The total is 0 at the start and 2 at the finish.",
    ])
  })
}

test "a pagoda function is drawn in the board's shape" with scenarios {
  with_tool(() => {
    write_file("pagoda.txt", pagoda_file)
    expect run_command("pagoda.txt") == printed(1, [
      "Impossible, by a pagoda function. Add up these weights, for the holes that have pegs:",
      "",
      "          -1   0  -1",
      "           1   1   1",
      "  -1   1   0   1   0   1  -1",
      "   0   1   1   2   1   1   0",
      "  -1   1   0   1   0   1  -1",
      "           1   1   1",
      "          -1   0  -1",
      "",
      "The hole that a jump fills never outweighs the two that it empties, so the total can't rise.",
      "This was checked for all 76 possible jumps.",
      "The total is 8 at the start and 10 at the finish.",
    ])
  })
}

test "a piece that would have to be emptied is drawn, with any memory" with scenarios {
  with_tool(() => {
    file = "square\nstart\no . o o .\no o . o o\nfinish\n. . o . .\n. . . . .\n"
    for arguments in ["--memory 0", ""] {
      expect run_command(arguments, input: file) == printed(1, [
        piece_opening,
        "",
        "  . . . . .",
        "  x x x x x",
        "",
        piece_rule,
        "This was checked for all 12 possible jumps.",
        "The count is 4 at the start and 0 at the finish.",
      ])
    }
  })
}

test "of several such pieces, the one with the lowest hole is drawn" with scenarios {
  with_tool(() => {
    expect run_drawn(
      :square,
      ". . .//. o o o//o o o .//o o o o",
      ". . .//. . . .//. . . .//. . . o",
    )
      == printed(1, [
        piece_opening,
        "",
        "  . . .",
        "",
        "  x x x x",
        "",
        "  . . . .",
        "",
        "  . . . .",
        "",
        piece_rule,
        "This was checked for all 14 possible jumps.",
        "The count is 3 at the start and 0 at the finish.",
      ])
  })
}

test "a large board in two pieces can't end with one peg" with scenarios {
  with_tool(() => {
    file = "square\nstart\n. o o o o o\n" + "o o o o o o\n".repeat(5) + "\n" + "o o o o\n".repeat(3)
    proof_text = """
      {piece_opening}

      {"  . . . . . .\n".repeat(6)}
      {"  x x x x\n".repeat(3)}
      {piece_rule}
      This was checked for all 116 possible jumps.
      The count is 12 at the start and 0 at the finish.

      """
    survey_text = """
      Impossible, wherever the last peg ends.

      The holes are numbered like this:

         1   2   3   4   5   6
         7   8   9  10  11  12
        13  14  15  16  17  18
        19  20  21  22  23  24
        25  26  27  28  29  30
        31  32  33  34  35  36

        37  38  39  40
        41  42  43  44
        45  46  47  48

      Where the last peg can end:

        c . . c . .
        . . . . . .
        . . . . . .
        c . . c . .
        . . . . . .
        . . . . . .

        . . . .
        . . . .
        . . . .

      c 4 impossible, by counting pegs
      . 44 impossible, by a parity class

      """
    for memory in ["--memory 0 ", ""] {
      expect run_command("{memory}--last 1", input: file)
        == CommandResult { exit_code: 1, stdout: proof_text }
      expect run_command("{memory}--last any", input: file)
        == CommandResult { exit_code: 1, stdout: survey_text }
    }
  })
}
