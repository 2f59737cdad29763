// Lemmas about moving items to new places.

// The places are the numbers below their count, each once.
pub spec fn are_places(places: [Int]) -> Bool {
  (every place in places { 0 <= place < places.size }) and every j in 0..places.size {
    every i in 0..j { places[i] != places[j] }
  }
}

pub proof fn places_fill_the_range(places: [Int]) {
  require are_places(places)
  decreases places.size
  claim is_permutation(places, range_list(0, places.size))
  claim every place in 0..places.size { places.has(place) }

  top = places.size - 1
  if top < 0 { return }
  if places.find(top) is some(at) {
    places_fill_the_range(places.without(at))
  } else {
    pigeonhole_in_range(places, place => place, 0, top)
  }
}

// Either list may be the one that's made from the other.
pub proof fn moving_loses_nothing<T: Exact>(items: [T], moved: [T], places: [Int]) {
  require are_places(places), items.size == places.size, moved.size == places.size
  require every at, place in places { identical(moved[place], items[at]) }
  claim is_permutation(moved, items) and is_permutation(items, moved)
  claim every place in 0..places.size { places.has(place) }

  places_fill_the_range(places)
  if places.size == 0 { return }
  prove identical(places.map(place => moved.get(place) else moved[0]), items)
  prove identical(range_list(0, places.size).map(place => moved.get(place) else moved[0]), moved)
}

// Where a sort puts the key at this position, if the keys all differ.
pub spec fn place_in(keys: [Int], key: Int) -> Int { keys.count(other => other < key) }

pub proof fn counting_keeps_order(keys: [Int], a: Int, b: Int) {
  decreases keys.size
  claim if a <= b {
    place_in(keys, a) + (if a < b and keys.has(a) { 1 } else { 0 }) <= place_in(keys, b)
  }

  claim if keys.has(a) { place_in(keys, a) < keys.size }

  if keys.size > 0 { counting_keeps_order(keys[..keys.size - 1], a, b) }
}
