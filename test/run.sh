#!/bin/sh
# Tests the output and exit codes of the built program, $PROGRAM. It runs in an empty folder.
set -eu

# Runs a command, saves what it prints in the files out and err, and checks its exit code.
expect_exit() {
  expected_code=$1
  shift
  code=0
  "$@" > out 2> err || code=$?
  if [ "$code" != "$expected_code" ]; then
    echo "$*: expected exit code $expected_code, but got $code: $(cat err)"
    exit 1
  fi
}

expect_text() {
  grep -qF -- "$2" "$1" || { echo "expected '$2' in $1, but got: $(cat "$1")"; exit 1; }
}

printf 'square\nstart\no o .\nfinish\no . .\n' > row.txt
expect_exit 1 "$PROGRAM" row.txt
expect_text out 'parity class'

expect_exit 2 "$PROGRAM" missing
expect_text err 'no such file or folder'

expect_exit 0 "$PROGRAM" --help
expect_text out usage
expect_text out '--last any'

for arguments in --help -h row.txt; do
  for target in /dev/full '&-'; do
    expect_exit 2 sh -c "\"\$PROGRAM\" $arguments >$target"
    expect_text err "the output is incomplete"
  done
done

# Input that's far too long to be a puzzle is refused before it has all been read.
{ head -c 20000000 /dev/zero && touch all_was_read; } | expect_exit 2 "$PROGRAM"
if [ -e all_was_read ]; then
  echo "20 MB of input was read to its end"
  exit 1
fi

# Tallies rule this out, though a search through its positions would need over a gigabyte.
cat > diamond.txt <<'END'
square

start
        o
      o o o
    o o o o o
  o o o o o o .
o o o o o o o o o
  o o o o o o o
    o o o o o
      o o o
        o

finish
        .
      . . .
    . . . . .
  . . . . . . .
. . . . . . . . .
  . . . . . . .
    . . . . .
      . . .
        o
END
expect_exit 1 env STET_MEMORY=64M "$PROGRAM" diamond.txt
expect_text out "Impossible, by a complete search through tallies of the jumps."
expect_exit 3 env STET_MEMORY=16M "$PROGRAM" diamond.txt

# With 16 MB, a census only rules this one out when it's turned or mirrored.
cat > turned.txt <<'END'
square

start
    o o o
    o o o
o o . o o o o
o . o o o o o
. o o o o o o
    o o o
    o o o

finish
    . . o
    . . .
. o o o o . o
. . o o . . .
o . o o o . .
    . . .
    . . o
END
expect_exit 1 "$PROGRAM" --memory 16 turned.txt
expect_text out "Impossible, by a complete search through tallies of the jumps."
expect_exit 3 "$PROGRAM" --memory 1 turned.txt

# This one has a tally, so only the full search decides it, with layers large enough to be pruned
# and shared out.
cat > tight.txt <<'END'
square

start
o o o o o o . . o o o o
o o o o o o o o o o o o
o o o o o o o . o . o o

finish
. . . o . o . . o . . .
. . o o . . o . . o . .
. o . . . . o o o . . o
END
for cores in 1 4; do
  expect_exit 1 env STET_CORES=$cores "$PROGRAM" --memory 16 tight.txt
  expect_text out "through 247,363 positions"
  expect_exit 3 env STET_CORES=$cores "$PROGRAM" --memory 1 tight.txt
done

# A process with little memory still gives an answer. This puzzle needs over a gigabyte.
cat > ragged.txt <<'END'
square

start
  o o o o o o o
o o o o o o o o
  o   o   o o o
o o o o o o o o
o . o o o o   o
o o o o o   o o
o o o o   o o o
o o o o o o o o

finish
  . . . o . o .
o . o . o o o o
  o   o   o . o
. . . . o o o .
. . . . . o   .
. . . . .   o .
. . o .   . . .
. . . . . o . .
END
for limit in 16M 64M; do
  expect_exit 3 env STET_MEMORY=$limit "$PROGRAM" ragged.txt
  expect_text out "Undecided: the search ran out of memory"
  expect_text out "all that this machine can spare"
done

# Each of a survey's puzzles gets all of the memory, however many have filled it before.
expect_exit 0 env STET_MEMORY=48M "$PROGRAM" --empty each ragged.txt
expect_text out "? 5 undecided, out of memory"

# A survey that can't write stops with 2.
expect_exit 2 sh -c '"$PROGRAM" --last each row.txt > /dev/full'
expect_text err "the output is incomplete"

# So does --last any, whether it found jumps or not.
for empty in 3 2; do
  expect_exit 2 sh -c '"$PROGRAM" --empty $0 --last any row.txt > /dev/full' $empty
  expect_text err "the output is incomplete"
done

# It says so if the machine left it less memory than was asked for.
expect_exit 3 env STET_MEMORY=16M "$PROGRAM" --last any row.txt
expect_text out "at 0 MB. That's all that this machine can spare."

# This survey takes half a minute. Its key and its first map come long before its end, so it's still
# writing when their reader leaves.
cat > hard.txt <<'END'
square

start
o o o o o o o o
o o o o o o o o
o   o o o   o o
o o o o o o o o
o o o o   o o o
o o o o o   o
o o o o o o o o
END
{ "$PROGRAM" --memory 16 --empty each --last each hard.txt 2> err || echo $? > code; } |
  head -n 19 > out
expect_text out "with hole 1 empty"
expect_text code 2
expect_text err "the output is incomplete"
