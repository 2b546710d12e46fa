# The finish is in the right parity class, but a pagoda function rules it out.
square

start
    o o o
    o o o
o o o o o o o
o o o . o o o
o o o o o o o
    o o o
    o o o

finish
    . . .
    o . o
. o . . . o .
. . . o . . .
. o . . . o .
    o . o
    . . .
