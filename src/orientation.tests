import ./samples { Seed, drawn, english, one_to_one, ways_round }

test "each way round is listed once, and passes its check" (seed: Seed) {
  for drawing in ways_round(seed.puzzle()) {
    found = all(drawing)
    expected = ways_round(drawing)
    expect found[0].puzzle == drawing
    expect found.all(way => expected.has(way.puzzle) and way.is_copy_of(drawing))
    expect expected.all(puzzle => found.count(way => way.puzzle == puzzle) == 1)
  }
}

test "a puzzle has 8 or 12 ways round, unless some look the same" {
  between = each("/", "/".repeat(4001))
  expect all(drawn(:square, "o o .{between}o", ". . o{between}o")).size == 8
  expect all(drawn(:triangular, "o o .{between} o", ". . o{between} o")).size == 12
  expect all(one_to_one(english(), 17, 2)).size == 4
  expect all(one_to_one(english(), 17, 17)).size == 1
}

test "the check refuses another start or finish, a lost jump or a hole that's used twice" {
  original = drawn(:square, "o o . o", ". . o o")
  mirrored = drawn(:square, "o . o o", "o o . .")
  sources: List<Hole> = [3, 2, 1, 0]
  expect Orientation { puzzle: mirrored, sources }.is_copy_of(original)
  for puzzle in [
    Puzzle { ..mirrored, start: original.start },
    Puzzle { ..mirrored, finish: original.finish },
    drawn(:square, "o . o/o", "o o ./."),
  ] {
    expect not Orientation { puzzle, sources }.is_copy_of(original)
  }

  pair = drawn(:square, "o o", ". .")
  expect not Orientation { puzzle: pair, sources: [0, 0] }.is_copy_of(pair)
}
