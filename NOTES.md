# Notes

## Open questions about the spec
None.

## Rules that must always hold
1. A solution can be played: each move is a legal jump that removes exactly one peg, and the last
   one leaves exactly the finish.
2. A puzzle that can be solved is never called impossible.
3. A printed proof stands up to checking by hand. A weighting holds for every possible jump on the
   board, and so does a parity class or a piece.
4. Running out of memory is reported as undecided, and never as impossible.
5. The board that's solved is the one that I drew. A drawing that's unclear is refused. A file
   never gets a verdict if a comment below the line `start` has nothing but `#`, `o`, `.` and white
   space.
6. An "impossible" names what really ruled the puzzle out.
7. In a survey, each mark is in the right hole, and gives the answer and the reason that its puzzle
   gets alone, with the same memory.
8. A survey leaves nothing out: when both options are `each`, every hole has a map, or really is
   alike to one that has.
9. `--last any` gives exactly the jumps for the lowest hole that's solved when it's asked for by
   number, with the same start and memory.
10. If `--last any` solves no hole, its marks are exactly those that `--last each` gives, with the
    same start and memory.
11. With the same memory, a puzzle is never ruled out through tallies one way round and undecided
    another.

## Other rules
- A drawn finish is one exact position. Only `--last any` asks for "one peg, anywhere".
- A puzzle whose start is its finish is solved in 0 jumps.
- If several short proofs apply, the first of these is printed: counting pegs, no first jump, no
  last jump, a parity class, a pagoda function, a piece. Any of them comes before the census's answer
  or the full search's.
- A hole that no jump touches is a piece by itself.
- The census's answer always names tallies, even if its first and last jumps left it none to count.
- With little memory, the census may not run or finish, so the same puzzle can be ruled out by the full
  search instead, and its answer then says so.
- A blank line inside a drawing is a row with no holes, so no peg crosses it. A line that only has a
  comment isn't a row. A tab in a drawing is refused.
- In a comment, white space includes tabs, Unicode's spaces and the zero-width ones, so none of those
  makes a comment pass for a word.
- The start and the finish may be indented differently, but have to have the same holes.
- `--memory` is lowered to three fifths of what the machine or its limits leave, after 32 MB for the
  program itself. An undecided answer says if that happened. The first milliseconds of a search keep
  to the limits, but don't ask what the machine has free.
- If the limits leave 33 MB or less, the search gets no memory, and even a puzzle of one jump is
  undecided. Short proofs are still found.
- Of a puzzle's solutions, any one may be printed, but always the same one for the same memory.
- With the same memory, a puzzle gets the same answer on any number of cores.
- A hole's number is written in digits alone. A mistake in the drawing is reported before a hole that
  the board lacks, and `--empty`'s hole before `--last`'s.
- A survey's legend counts the marks in the printed maps, so a map that alike holes share counts once.
- A survey needs about as much memory as its hardest puzzle, and no more time than its puzzles take
  one by one.
- A survey, or `--last any`, asks what the machine has free once, as it begins, so all of its puzzles
  get the same memory.
- `--last any` takes no longer than `--last each`, and needs about as much memory at most.
- `--empty each` with `--last any` is refused before the file is read.
