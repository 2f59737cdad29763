test "each key's place is its place in a plain sort" (halves: List<(i8, i8)>) {
  pairs = Set.of(halves.map(((high, low)) => (Int(high % 4) << 60, Int(low) << 56))).keys()
  given = pairs.first_items(most_keys)
  var keys = Keys {}
  for at, (high, low) in given { (keys.high[at], keys.low[at]) = (high, low) }
  places = places_of(keys, given.size)
  for at, pair in given { expect given.sorted()[places[at]] == pair }
}
