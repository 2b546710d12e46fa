import ./board { has }
import ./samples { Seed, drawn, rectangle }

test "distances follow the lines that jumps take, and a hole that's cut off is far away" {
  expect Terrain(rectangle(3, 3)).distances_from(1) == [0, 1, 2, 1, 2, 3, 2, 3, 4]
  expect Terrain(rectangle(1, 4)).distances_from(~u64(0b0111)) == [3, 2, 1, 0]
  split = drawn(:square, "o o o   o", "o o o   o").board
  expect Terrain(split).distances_from(1) == [0, 1, 2, 4]
}

test "a peg lands in its own family, and jumps over another's" (seed: Seed) {
  board = seed.puzzle().board
  families = Terrain(board).families
  for jump in board.jumps {
    expect has(families[jump.from], jump.to) and not has(families[jump.from], jump.over)
  }
}

test "a shake breaks the symmetry, and replaces the last one" {
  var terrain = Terrain(rectangle(5, 5)), rng = random.new(1)
  level = terrain.costs_against(only(12))
  expect level == level.reversed()
  for _ in 0..100 { terrain.shake(edit rng) }
  shaken = terrain.costs_against(only(12))
  expect shaken != shaken.reversed()
  for hole, cost in shaken { expect (cost - level[hole]).abs() <= 24 }
}
