test "the set has just the first occupations that there was room for" (occupations: List<u32>) {
  distinct = Set.of(occupations).keys()
  var seen = Seen<5>(distinct.size)
  for occupation in distinct {
    expect not seen.has(occupation)
    seen.add(occupation)
  }

  for at, occupation in distinct { expect seen.has(occupation) == (at < 5) }
}

// Occupations that are this far apart hash alike, since multiplying by it undoes the hash.
const colliding: u32 = 0xe8b_2f51

// Makes a set for `most` occupations, and adds `count`. Returns the size of its table.
fn add_and_find<room>(most: Size, count: Size, step: u32) -> Size {
  var seen = Seen<room>(most)
  for at in 0..count { seen.add(~u32(at) *% step) }
  for at in 0..=count { expect seen.has(~u32(at) *% step) == (at < count) }
  seen.table.items().size
}

// These are the six stages of a Buffer. Collisions take quadratic time, so there are at most 1,025.
test "each size of table has all of its occupations, even if they hash alike" {
  (step, most_added) = each((u32(1), 40_000), (colliding, 1025))
  counts = [1, 16, 17, 65, 257, 1025, 8193, 32_769]
  expect counts.map(count => add_and_find<40_000>(count, min(count, most_added), step))
    == [128, 128, 128, 512, 2048, 16_384, 65_536, 80_000]
}

test "a set whose room ends at a stage of its table can use all of it" {
  expect add_and_find<1024>(1024, 1024, each(u32(1), colliding)) == 2048
}
