# The 15-hole triangle, with the last peg in the hole that began empty.
triangular

start
    .
   o o
  o o o
 o o o o
o o o o o

finish
    o
   . .
  . . .
 . . . .
. . . . .
