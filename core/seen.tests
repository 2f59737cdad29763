test "the set has just the first occupations that there was room for" (occupations: List<u32>) {
  distinct = Set.of(occupations).keys()
  var seen = Seen<5>(distinct.size)
  for occupation in distinct {
    expect not seen.has(occupation)
    seen.add(occupation)
  }

  for at, occupation in distinct { expect seen.has(occupation) == (at < 5) }
}

test "each size of table has all of its occupations, even if they hash alike" {
  // Multiplying by the second of these undoes the hash.
  (count, step) = (each(1, 16, 17, 65, 257, 1024), each(u32(1), 0xe8b_2f51))
  var seen = Seen<1024>(count)
  for at in 0..count { seen.add(~u32(at) *% step) }
  for at in 0..=count { expect seen.has(~u32(at) *% step) == (at < count) }
}
