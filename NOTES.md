# Notes

## Open questions about the spec
- **Is a finished search a proof?** The spec promises a short proof only "where it can find one".
  When every sequence of jumps has been ruled out and there's no short proof, the answer is
  "impossible", and it says that it rests on the search alone.
- **May the finish be "one peg, anywhere"?** The spec says "a finish", so it's one exact position.
- **How do parity classes prune a search?** No jump changes a position's class, so the class is
  tested once, before the search, and rules out all of it or none.

## Rules that must always hold
1. A solution can be played: each move is a legal jump that removes exactly one peg, and the last
   one leaves exactly the finish.
2. A puzzle that can be solved is never called impossible.
3. A printed proof stands up to checking by hand. A weighting holds for every possible jump on the
   board, and so does a parity class.
4. Running out of memory is reported as undecided, and never as impossible.
5. The board that's solved is the one that I drew. A drawing that's unclear is refused.
