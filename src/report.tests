test "the legend has each mark that occurs, in its order, with commas in its count" {
  expect legend(Mark.all.reversed() + List.filled(1023, Mark.parity)) == """

    o 1 solved
    c 1 impossible, by counting pegs
    j 1 impossible, with no first or last jump
    . 1,024 impossible, by a parity class
    p 1 impossible, by a pagoda function
    s 1 impossible, by a complete search
    ? 1 undecided, out of memory

    """
}
