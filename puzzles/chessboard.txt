# A board of 64 holes, played down to one peg.
square

start
o o o o o o o o
o o o o o o o o
o o o o o o o o
o o . o o o o o
o o o o o o o o
o o o o o o o o
o o o o o o o o
o o o o o o o o

finish
. . . . . . . .
. . . . . . . .
. . . . . . . .
. . . . . . . .
. . . . . . . .
. . . . . . . .
. . . . . . . .
. . . . . o . .
