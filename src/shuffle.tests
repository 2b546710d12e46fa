test "a shuffle is made from where each bit comes from, or from where each goes" {
  cycle: List<Hole> = [1, 2, 0]
  expect Shuffle(cycle).apply(0b1_001) == 0b1_100
  expect Shuffle.to_targets(cycle).apply(0b1_001) == 0b1_010
}
