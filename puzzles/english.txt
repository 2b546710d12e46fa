# The usual game of peg solitaire.
square

start
    o o o
    o o o
o o o o o o o
o o o . o o o
o o o o o o o
    o o o
    o o o

finish
    . . .
    . . .
. . . . . . .
. . . o . . .
. . . . . . .
    . . .
    . . .
