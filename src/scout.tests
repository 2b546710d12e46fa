import random
import ./board { Board }
import ./samples { Seed, english, one_to_one, plain_reachable, random_pegs, rectangle, triangle }

fn scout_for(puzzle: Puzzle, direction: Direction) -> Scout {
  Scout(puzzle, Terrain(puzzle.board), puzzle.board.jumps, direction)
}

test "with room for everything, it solves just what the plain model does" (seed: Seed) {
  puzzle = seed.puzzle()
  is_solvable = plain_reachable(puzzle.board, puzzle.start).has(puzzle.finish)
  match scout_for(puzzle, each(Direction.all)).run(1 << 14, 1 << 14) {
    :found(jumps) => expect is_solvable and puzzle.is_solved_by(jumps)
    :cornered => expect not is_solvable
    :missed => panic("a small puzzle filled the widest beam")
  }
}

test "a narrow one solves large boards from either end" {
  puzzle = each(
    one_to_one(english(), 17, 17),
    one_to_one(triangle(10), 2, 3),
    one_to_one(rectangle(8, 8), 3, 11),
  )
  expect scout_for(puzzle, each(Direction.all)).run(16, 2048) is :found(jumps)
    and puzzle.is_solved_by(jumps)
}

test "one that dropped positions doesn't say that it was cornered" {
  expect scout_for(one_to_one(triangle(5), 5, 5), :forward).run(4, 4) is :missed
}

test "it only makes the jumps that it was given" {
  puzzle = Puzzle { board: rectangle(1, 3), start: 0b011, finish: 0b100 }
  (rightward, leftward) = (puzzle.board.jumps[..1], puzzle.board.jumps[1..])
  direction = each(Direction.all)
  expect Scout(puzzle, Terrain(puzzle.board), rightward, direction).run(8, 8) is :found(_)
  expect Scout(puzzle, Terrain(puzzle.board), leftward, direction).run(8, 8) is :cornered
}

fn plain_cost(board: Board, goal: Holes, pegs: Holes) -> Int {
  terrain = Terrain(board)
  wrong = pegs ^ goal
  var cost = 0
  for hole, price in terrain.costs_against(goal) {
    if not has(wrong, hole) { continue }
    cost += price + cost_per_border * (terrain.neighbors[hole] & ~wrong).count_ones()
  }

  for family in Set.of(terrain.families[..]) {
    surplus = (pegs & family).count_ones() - (goal & family).count_ones()
    cost += cost_per_imbalance * surplus * surplus
  }

  cost
}

test "each open jump is a candidate, at the cost that's found by starting afresh" {
  var rng = random.new(1)
  for board in [english(), triangle(10), rectangle(8, 8), rectangle(1, 64), rectangle(64, 1)] {
    start = random_pegs(board, edit rng)
    finish = random_pegs(board, edit rng)
    scout = scout_for(Puzzle { board, start, finish }, :forward)
    var candidates = Candidates {}
    scout.list_candidates([Entry { views: scout.start, cost: 0 }], edit candidates)
    listed = List.filled_by(candidates.count, index => {
      (Int(scout.steps[candidates.origins[index]].jump), Int(candidates.costs[index]))
    })

    before = plain_cost(board, finish, start)
    var expected = List<(Int, Int)>()
    for index, jump in board.jumps {
      if jump.is_open(start) {
        expected.push((index, plain_cost(board, finish, jump.play(start)) - before))
      }
    }

    expect listed.sorted() == expected
  }
}

test "the cheapest candidates are kept, with their origins" (costs: List<i8>, most: u8) {
  if most == 0 { return }
  var candidates = Candidates {
    costs: costs.map(cost => i16(cost)),
    origins: List.filled_by(costs.size, index => Origin(index)),
    count: costs.size,
  }

  candidates.grow(costs.size + block)
  candidates.keep_cheapest(most)
  kept = candidates.origins[..candidates.count].map(origin => costs[origin])
  expect kept.size <= most and kept.sorted() == costs.sorted().first_items(kept.size)

  // A cost that many share may be left out altogether, unless it's the least.
  if costs.sorted().get(kept.size) is some(next) {
    expect kept.size > 0 and costs.count(cost => cost <= next) > most
  }
}
