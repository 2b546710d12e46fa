// The maps that `each` prints.
import server/scenarios { CommandResult, run_command, write_file }
import ../main { full_triangle, printed, with_tool }

test "--last each maps where the drawn start can end" with scenarios {
  with_tool(() => {
    file = """
      square
      start
          . . .
          . o .
      . . o o o . .
      . . . o . . .
      . . . o . . .
          . . .
          . . .
      finish
          o o o
          . . .
      . . . . . . .
      . . . . . . .
      . . . . . . .
          . . .
          . . .

      """
    stdout = """
      The holes are numbered like this:

                 1   2   3
                 4   5   6
         7   8   9  10  11  12  13
        14  15  16  17  18  19  20
        21  22  23  24  25  26  27
                28  29  30
                31  32  33

      Where the last peg can end:

            . o .
            . . .
        . . . . . . .
        p . . o . . p
        . . . . . . .
            . . .
            . p .

      o 2 solved
      . 28 impossible, by a parity class
      p 3 impossible, by a pagoda function

      """
    expect run_command("--last each", input: file) == CommandResult { exit_code: 0, stdout }
  })
}

test "--empty each maps which starts reach the drawn finish" with scenarios {
  with_tool(() => {
    file = """
      square
      start
      . . . .
      . . . .
      . . . .
      finish
      o o o .
      . . . .
      . o o .

      """
    stdout = """
      The holes are numbered like this:

         1   2   3   4
         5   6   7   8
         9  10  11  12

      Which hole can be empty at the start:

        . . . .
        . . . .
        p . . s

      . 10 impossible, by a parity class
      p 1 impossible, by a pagoda function
      s 1 impossible, by a complete search

      """
    expect run_command("--empty each", input: file) == CommandResult { exit_code: 1, stdout }
  })
}

test "an undecided puzzle doesn't stop a survey, which exits with 3" with scenarios {
  with_tool(() => {
    stdout = """
      The holes are numbered like this:

                 1
               2   3
             4   5   6
           7   8   9  10
        11  12  13  14  15

      Where the last peg can end:

            ?
           . .
          . ? .
         ? . . ?
        . . ? . .

      . 10 impossible, by a parity class
      ? 5 undecided, out of memory

      """
    expect run_command("--memory 0 --empty 5 --last each", input: full_triangle)
      == CommandResult { exit_code: 3, stdout }
  })
}

test "a survey of a row of four, whose drawn pegs don't matter" with scenarios {
  with_tool(() => {
    expect run_command("--empty each --last each row.txt") == printed(0, [
      "The holes are numbered like this:",
      "",
      "  1 2 3 4",
      "",
      "Where the last peg can end, with hole 1 empty (alike: 4):",
      "",
      "  . . . .",
      "",
      "Where the last peg can end, with hole 2 empty (alike: 3):",
      "",
      "  . . o .",
      "",
      "o 1 solved",
      ". 7 impossible, by a parity class",
    ])
  })
}

test "with both options each, alike holes share a map" with scenarios {
  with_tool(() => {
    write_file("triangle.txt", full_triangle)
    stdout = """
      The holes are numbered like this:

                 1
               2   3
             4   5   6
           7   8   9  10
        11  12  13  14  15

      Where the last peg can end, with hole 1 empty (alike: 11 15):

            o
           . .
          . s .
         o . . o
        . . o . .

      Where the last peg can end, with hole 2 empty (alike: 3 7 10 12 14):

            .
           o .
          . . o
         . s . .
        o . . o .

      Where the last peg can end, with hole 4 empty (alike: 6 13):

            .
           . o
          o . .
         . . o .
        . o . . o

      Where the last peg can end, with hole 5 empty (alike: 8 9):

            s
           . .
          . s .
         s . . s
        . . o . .

      o 14 solved
      . 40 impossible, by a parity class
      s 6 impossible, by a complete search

      """
    expect run_command("--empty each --last each triangle.txt")
      == CommandResult { exit_code: 0, stdout }
  })
}

test "a board with one mirror has a map for each pair, and for each hole on the mirror"
    with scenarios {
  with_tool(() => {
    file = """
      square
      start
        o   o
        o o o
        o o o
      o o o o o

      """
    stdout = """
      The holes are numbered like this:

             1       2
             3   4   5
             6   7   8
         9  10  11  12  13

      Where the last peg can end, with hole 1 empty (alike: 2):

          s   .
          . . .
          . j .
        . s . . s

      Where the last peg can end, with hole 3 empty (alike: 5):

          .   .
          p . .
          . j .
        . . . . .

      Where the last peg can end, with hole 4 empty:

          .   .
          . s .
          . j .
        . . . . .

      Where the last peg can end, with hole 6 empty (alike: 8):

          .   .
          . . .
          s j .
        . . . . .

      Where the last peg can end, with hole 7 empty:

          j   j
          j j j
          j j j
        j j j j j

      Where the last peg can end, with hole 9 empty (alike: 13):

          .   s
          . . .
          . j .
        s . . s .

      Where the last peg can end, with hole 10 empty (alike: 12):

          s   .
          . . .
          . j .
        . p . . s

      Where the last peg can end, with hole 11 empty:

          .   .
          . . .
          . j .
        . . o . .

      o 1 solved
      j 20 impossible, with no first or last jump
      . 71 impossible, by a parity class
      p 2 impossible, by a pagoda function
      s 10 impossible, by a complete search

      """
    expect run_command("--last each --empty each", input: file)
      == CommandResult { exit_code: 0, stdout }
  })
}
