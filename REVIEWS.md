# Reviews

## 2027-01-07, at 687ced9
**No bug was found.** Four things that could hurt a user are listed below, for the owner to decide.

### What was tried
All of it was on the built program, with a checker that shares no code with it.
- 67,000 puzzles of up to 18 holes, against a plain search, and 39,000 of up to 64 holes, with 0 to
  64 MB. The boards were on both grids, and ragged, thin, symmetric or in pieces. Every solution was
  replayed, and every weighting and parity class was checked against every jump. There was no wrong
  answer and no panic.
- `--empty each --last each` and `--last any` on 16,000 small boards, against a plain search and the
  runs by number. Whole surveys of 35 regular boards took from a few milliseconds to 21 s.
- 23,000 puzzles made by playing jumps at random, on boards of 36 to 64 holes in one piece, with the
  default memory. Each was solved in under 10 s.
- 225 hard puzzles under memory limits of 34 to 160 MB, with 1, 4 and 16 cores. Each got an answer
  within its limit. With up to 100 MB of `--memory`, each kept to README.md's bound, and got the same
  answer on one core as on four.
- Empty, doubled and cut-short files, a byte order mark, CR line ends, bytes that aren't UTF-8, holes
  spread over 256 KB, the program's own output as input, odd option values, closed streams and a full
  disk. `--help` to a full disk exits with the runtime's 101 and a message, where an answer exits
  with 2.

### For the owner to decide
1. **A comment with a word in it can hide holes, and the answer gives no warning.** README.md names
   this gap. Here is the English board, with `#` for its corners and a label on each row:

       square
       start
       # # o o o # #  # row 1
       # # o o o # #  # row 2
       o o o o o o o  # row 3
       o o o . o o o  # row 4
       o o o o o o o  # row 5
       # # o o o # #  # row 6
       # # o o o # #  # row 7

   `--last any` drops four rows, and prints `Impossible, wherever the last peg ends.` for the 3 by 7
   board that's left. Only its key shows that. The board that was meant can be solved, and without
   the labels the file is refused. Should a comment that begins like a row be refused too?

2. **`--last any` can spend minutes on lower holes, when a higher one is solved in a second.** The
   ticket asks for this order, and for the whole of `--memory` for each hole. On this board, eight
   holes fill the default memory and stay undecided, at about 15 s each. After 118 s with no output,
   it prints the jumps for hole 42, and doesn't mention the eight. `--last 42` takes 1 s, and
   `--memory 16 --last any` prints the very same jumps in 3 s. Of 1,513 random boards of 36 to 64
   holes, eight took over 10 s. Would any hole do, if it came sooner?

       triangular
       start
       o o o o o
          o o o   . o
       o o o o   o o
        o o o   o o o
       o o o o o o o
        o o o     o o
       o           o
        o o o   o o o
       o o o o o o

3. **A board in two pieces can take minutes and stay undecided, though one peg plainly can't be
   left.** Each piece always keeps a peg. Draw a 6 by 6 square with its first hole empty, a blank line,
   and a full 3 by 4, in which nothing can ever move. `--last any` takes 37 s and 1.2 GB, and exits
   with 3. The 61-hole hexagon, with two blank lines after its fourth row and holes 3 and 61 empty,
   takes 224 s to do the same. SPEC.md allows "undecided". Are such boards worth a short proof of
   their own?

4. **Several runs with a large `--memory` can be killed with no answer,** as README.md says. This
   wasn't tried, since it would take filling the whole machine's memory.

## 2027-01-07, a second review, at 79c61e6
**No bug was found.** One more thing is listed below for the owner to decide, and the four above
still stand.

### What was tried
This looked where the first review didn't, again on the built program and with a checker of its own.
- 71,000 puzzles of up to 64 holes, with 0 to 32 MB, most of them solvable or a few pegs away from
  it. The boards were strips, snakes, trees, lattices, blobs and symmetric shapes. Then 30,000
  puzzles with symmetric patterns, on 20 regular boards. Solutions were replayed, weights of up to 13
  digits were checked against every jump, and each reason was the first that NOTES.md's order allows.
- The line that says that no parity class or pagoda function applies, which is only tested. A separate
  exact linear program agreed with it on all 20,000 of those puzzles that printed it.
- Whole surveys of 404 regular boards, nearly all of them rectangles, parallelograms and trapezoids,
  with 8 MB. The slowest took 3.4 s. Also Conway's soldiers, and boards with one hole far from the rest.
- 40 runs of a survey or `--last any` that fill the memory again and again, under limits of 36 to
  200 MB, with 4 and 32 cores. Each kept within its limit. One survey with 256 MB took as long as its
  puzzles did one by one, and 5% more memory than the hardest.
- 60 hard puzzles with 200 to 1,024 MB, and one with 4 and 8 GB. Each kept to README.md's bound.
  Five, with 400 MB, printed the same on 1, 3 and 16 cores.
- 40,000 small files with lines added, dropped, indented or commented out, against a separate reader.
  The two accepted the same files and got the same puzzles, and named the same line for a wrong one.
- Input and output that stall for two minutes, pipes that don't block, a terminal, links, odd file
  names, signals in the middle of a search, and limits on address space, stack and file size. A signal
  that ends a run does so at once, with no verdict. With `ulimit -v` at 50 MB or `ulimit -d` at 20 MB,
  even the English board stops with the runtime's 102 and `stopped: Memory`. At 100 MB it's undecided.

### For the owner to decide
5. **A puzzle can stay undecided with gigabytes, though it's decided at once when it's drawn upside
   down.** This one, on the 45-hole cross, is undecided after 13 s, and says `Try a larger --memory.`
   It says the same after 47 s with `--memory 4096`, and after 106 s with `--memory 8192`. With each
   drawing's rows in reverse order, it's ruled out through tallies in under 0.1 s and 13 MB.

       square
       start
             o o o
             o o o
             o o o
       o o o o o o o o o
       o o . o o o . o o
       o . o o o o o . o
             o o o
             o o o
             o o o
       finish
             . . .
             . . .
             . . .
       . . . . . . . . .
       . . o . . . o . .
       . . . . . . . . .
             . . .
             . . .
             . . .

   Of 497 puzzles that were undecided with 24 or 32 MB, 15 did this with the default memory: undecided
   after 12 to 31 s one way round, and impossible in under 0.1 s when flipped or mirrored. It isn't
   counted as a bug, since SPEC.md allows "undecided" and no answer was wrong. But README.md says that
   the slow puzzles are those that only the full search can decide, and NOTES.md only warns that the
   census may not finish with little memory. Should the program try harder before it gives up on such
   a puzzle, or at least suggest turning it?
