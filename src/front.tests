import ./samples { drawn }
import ./symmetry

// In a search, a beam would solve this first, and hide a front that had lost the solution.
test "fronts that are large enough to be pruned still meet" {
  puzzle = drawn(
    :square,
    "    o o ./    o o o/o o o o o o o/o . o o o o ./o . o o . o o/    o o o/    o o o",
    "    . . ./    . . ./. . . . o o ./. . . . . o ./o . . . . o ./    o . ./    . . .",
  )
  mover = Mover(puzzle.board, symmetry.find(puzzle))
  var fronts = [Front(puzzle, :forward), Front(puzzle, :backward)]
  for edit front in fronts {
    for _ in 0..10 { front.advance(mover, 1 << 30) }
    unpruned = front.edge.next(mover, front.direction, 1 << 30)
    front.advance(mover, 1 << 30)
    expect front.edge.size() < unpruned.size()
  }

  middle = fronts[0].meet(fronts[1]) else panic("the fronts didn't meet")
  expect fronts[0].path_home(mover, middle).last() == puzzle.start
  expect fronts[1].path_home(mover, middle).last() == puzzle.finish
}
