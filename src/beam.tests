import ./samples { english, one_to_one, plain_jumps, plain_mover, rectangle, triangle }

fn cross_whole(puzzle: Puzzle, direction: Direction, width: Size, room: Size) -> List<Holes>? {
  gap = puzzle.jumps_needed()
  from = Front(puzzle, direction)
  to = Front(puzzle, direction.opposite())
  cross(puzzle, plain_mover(puzzle.board), from, to, Plan { gap, width, room })
}

test "a narrow beam solves the English game from either end" {
  puzzle = one_to_one(english(), 17, 17)
  direction = each(Direction.all)
  bridge = cross_whole(puzzle, direction, 256, 1 << 30) else panic("no path was found")
  path = if direction is :forward { bridge.reversed() } else { bridge }
  expect path.first() == puzzle.start and path.last() == puzzle.finish
  for step in 1..path.size {
    expect plain_jumps(puzzle.board, path[step - 1]).has(path[step])
  }
}

test "it gives up if there's no path, or no room" {
  expect cross_whole(one_to_one(triangle(5), 5, 5), :forward, 256, 1 << 30) is none
  expect cross_whole(one_to_one(english(), 17, 17), :forward, 256, 4000) is none
}

test "a compact patch near the finish ranks above scattered or distant pegs" {
  puzzle = Puzzle { board: rectangle(1, 9), start: 0b1_1111_1110, finish: 1 }
  guide = Guide(puzzle, :forward)
  mover = plain_mover(puzzle.board)
  costs = [u64(1), 0b110, 0b1010, 0b1100_0000].map(pegs => guide.cost(mover, pegs))
  expect costs[0] == 0 and costs.is_sorted()
}
