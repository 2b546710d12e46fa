# Notes

## Open questions about the spec
- **Is a finished search a proof?** The spec promises a short proof only "where it can find one".
  When every sequence of jumps has been ruled out and there's no short proof, the answer is
  "impossible", and it says that it rests on the search alone. That includes a search that rules
  out every count of the jumps between the first few and the last few. The answer then gives only
  the few positions that it went through, and not the cases.
- **May the finish be "one peg, anywhere"?** The spec says "a finish", so it's one exact position.
- **How do parity classes prune a search?** No jump changes a position's class, so the class is
  tested once, before the search, and rules out all of it or none.

## Rules that must always hold
1. A solution can be played: each move is a legal jump that removes exactly one peg, and the last
   one leaves exactly the finish.
2. A puzzle that can be solved is never called impossible.
3. A printed proof stands up to checking by hand. A weighting holds for every possible jump on the
   board, and so does a parity class.
4. Running out of memory is reported as undecided, and never as impossible.
5. The board that's solved is the one that I drew. A drawing that's unclear is refused.

## Other rules
- A puzzle whose start is its finish is solved in 0 jumps.
- If several short proofs apply, the first of these is printed: counting pegs, no first jump, no
  last jump, a parity class, a pagoda function.
- A blank line inside a drawing is a row with no holes, so no peg crosses it. A line that only has a
  comment isn't a row. A tab in a drawing is refused.
- The start and the finish may be indented differently, but have to have the same holes.
- `--memory` is lowered to three fifths of what the machine or its limits leave, after 32 MB for the
  program itself. An undecided answer says if that happened. The first milliseconds of a search keep
  to the limits, but don't ask what the machine has free.
- Of a puzzle's solutions, any one may be printed, but always the same one for the same memory.
- With the same memory, a puzzle gets the same answer on any number of cores.
