# Reviews

## 2027-01-07, at 687ced9
**No bug was found.** Four things that could hurt a user are listed below, for the owner to decide.

### What was tried
All of it was on the built program, with a checker that shares no code with it.
- 67,000 puzzles of up to 18 holes, against a plain search, and 39,000 of up to 64 holes, with 0 to
  64 MB. The boards were on both grids, and ragged, thin, symmetric or in pieces. Every solution was
  replayed, and every weighting and parity class was checked against every jump. There was no wrong
  answer and no panic.
- `--empty each --last each` and `--last any` on 16,000 small boards, against a plain search and the
  runs by number. Whole surveys of 35 regular boards took from a few milliseconds to 21 s.
- 23,000 puzzles made by playing jumps at random, on boards of 36 to 64 holes in one piece, with the
  default memory. Each was solved in under 10 s.
- 225 hard puzzles under memory limits of 34 to 160 MB, with 1, 4 and 16 cores. Each got an answer
  within its limit. With up to 100 MB of `--memory`, each kept to README.md's bound, and got the same
  answer on one core as on four.
- Empty, doubled and cut-short files, a byte order mark, CR line ends, bytes that aren't UTF-8, holes
  spread over 256 KB, the program's own output as input, odd option values, closed streams and a full
  disk. `--help` to a full disk exits with the runtime's 101 and a message, where an answer exits
  with 2.

### For the owner to decide
1. **A comment with a word in it can hide holes, and the answer gives no warning.** README.md names
   this gap. Here is the English board, with `#` for its corners and a label on each row:

       square
       start
       # # o o o # #  # row 1
       # # o o o # #  # row 2
       o o o o o o o  # row 3
       o o o . o o o  # row 4
       o o o o o o o  # row 5
       # # o o o # #  # row 6
       # # o o o # #  # row 7

   `--last any` drops four rows, and prints `Impossible, wherever the last peg ends.` for the 3 by 7
   board that's left. Only its key shows that. The board that was meant can be solved, and without
   the labels the file is refused. Should a comment that begins like a row be refused too?

2. **`--last any` can spend minutes on lower holes, when a higher one is solved in a second.** The
   ticket asks for this order, and for the whole of `--memory` for each hole. On this board, eight
   holes fill the default memory and stay undecided, at about 15 s each. After 118 s with no output,
   it prints the jumps for hole 42, and doesn't mention the eight. `--last 42` takes 1 s, and
   `--memory 16 --last any` prints the very same jumps in 3 s. Of 1,513 random boards of 36 to 64
   holes, eight took over 10 s. Would any hole do, if it came sooner?

       triangular
       start
       o o o o o
          o o o   . o
       o o o o   o o
        o o o   o o o
       o o o o o o o
        o o o     o o
       o           o
        o o o   o o o
       o o o o o o

3. **A board in two pieces can take minutes and stay undecided, though one peg plainly can't be
   left.** Each piece always keeps a peg. Draw a 6 by 6 square with its first hole empty, a blank line,
   and a full 3 by 4, in which nothing can ever move. `--last any` takes 37 s and 1.2 GB, and exits
   with 3. The 61-hole hexagon, with two blank lines after its fourth row and holes 3 and 61 empty,
   takes 224 s to do the same. SPEC.md allows "undecided". Are such boards worth a short proof of
   their own?

4. **Several runs with a large `--memory` can be killed with no answer,** as README.md says. This
   wasn't tried, since it would take filling the whole machine's memory.
