# Notes

## Rules that must always hold
1. A solution can be played: each move is a legal jump that removes exactly one peg, and the last
   one leaves exactly the finish.
2. A puzzle that can be solved is never called impossible. Running out of memory is reported as
   undecided, and never as impossible.
3. An "impossible" names what really ruled the puzzle out, and a printed proof stands up to checking
   by hand. A weighting, a parity class or a piece holds for every possible jump on the board.
4. The board that's solved is the one that was drawn, and a drawing that's unclear is refused. A file
   never gets a verdict if a comment below the line `start` has nothing but `#`, `o`, `.` and white
   space.
5. In a survey, each mark is in the right hole, and gives the answer and the reason that its puzzle
   gets alone, with the same memory.
6. A survey leaves nothing out: when both options are `each`, every hole has a map, or really is
   alike to one that has.
7. With the same start and memory, `--last any` gives exactly the jumps for the lowest hole that's
   solved when it's asked for by number. If none is, its marks are exactly those of `--last each`.
8. With the same memory, a puzzle is never ruled out through tallies one way round and undecided
   another.

## Other rules
Reading a puzzle:
- A blank line inside a drawing is a row with no holes, so no peg crosses it. A line that only has a
  comment isn't a row. A tab in a drawing is refused.
- In a comment, white space includes tabs, Unicode's spaces and the zero-width ones, so none of those
  makes a comment pass for a word.
- The start and the finish may be indented differently, but have to have the same holes.
- A hole's number is written in digits alone.
- Of several mistakes, the first of these is reported: `--empty each` with `--last any`, a mistake in
  the file, a hole for `--empty` that the board lacks, and one for `--last`.

Answers:
- A puzzle whose start is its finish is solved in 0 jumps.
- If several short proofs apply, the first of these is printed: counting pegs, no first jump, no
  last jump, a parity class, a pagoda function, a piece. Any of them comes before a search's answer.
- A hole that no jump touches is a piece by itself.
- The census's answer always names tallies, even if its first and last jumps left it none to count.
- Any of a puzzle's solutions may be printed, but with the same memory a puzzle always gets the same
  answer, on any number of cores.
- A survey's legend counts the marks in the printed maps, so a map that alike holes share counts once.
- A survey takes no more time than its puzzles do one by one.

Memory:
- `--memory` is lowered to three fifths of what the machine or its limits leave, after 32 MB for the
  program itself. An undecided answer says if that happened.
- A single puzzle keeps to the limits from the start, but only asks what the machine has free if it
  comes to the full search. A survey, or `--last any`, asks as it begins, so all of its puzzles get
  the same memory.
- With little memory, the census may not run or finish, so the same puzzle can be ruled out by the
  full search instead, and its answer then says so.
- If the limits leave 33 MB or less, the search gets no memory, and even a puzzle of one jump is
  undecided. Short proofs are still found.
