test "a set has all that it was given, or says that it overflowed" (
  slot_count: u8,
  batches: List<List<u8>>,
) {
  var set = PositionSet(slot_count % 32), given = Set<Holes>()
  for batch in batches {
    positions = batch.map(byte => u64(byte) + 1)
    set.add_all(positions)
    given.extend(positions)
    expect set.has_overflowed() == (given.size > Int(slot_count % 32) * 7 / 8)
  }

  if not set.has_overflowed() {
    expect set.take_positions().sorted() == given.keys().sorted()
  }
}
