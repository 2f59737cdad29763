part of best

spec fn gap_start(positions: [Int], at: Int) -> Int { (positions.get(at - 1) else -1) + 1 }

// The gaps after position `at - 1` are closed.
spec fn has_closed_gaps(
  stretch: [Listing],
  given: [Listing],
  positions: [Int],
  at: Int,
  worst: Int,
) -> Bool {
  opaque

  start = gap_start(positions, at)
  moved = start + node_size - at
  0 <= at <= positions.size
    and given.size > 0
    and 0 <= start <= moved <= stretch.size
    and stretch.size == given.size
    and stretch[..start] == given[..start]
    and is_permutation(picked(given, positions[at..]) + stretch[moved..], given[start..])
    and is_sorted(stretch[moved..])
    and every x in stretch[moved..] { standing(x) >= worst }
}

spec fn are_gaps(given: [Listing], positions: [Int], worst: Int) -> Bool {
  is_sorted(given)
    and positions.size == node_size
    and (every j in 0..node_size {
      0 <= positions[j] < given.size and every i in 0..j { positions[i] < positions[j] }
    })
    and every at, x in given { positions.has(at) or standing(x) >= worst }
}

proof fn closing_a_gap(
  stretch: [Listing],
  before: [Listing],
  given: [Listing],
  positions: [Int],
  at: Int,
  worst: Int,
) {
  (start, end) = (gap_start(positions, at), positions[at])
  moved = start + node_size - at

  require are_gaps(given, positions, worst), 0 <= at < node_size
  require has_closed_gaps(before, given, positions, at + 1, worst), stretch.size == before.size
  require every i, x in stretch {
    x == before.get(if moved <= i < moved + end - start { i - node_size + at } else { i })
  }

  claim has_closed_gaps(stretch, given, positions, at, worst)

  unfold has_closed_gaps(before, given, positions, at + 1, worst)
  (gap, tail) = (given[start..end], before[end + node_size - at..])
  prove stretch[..start] == given[..start]
  prove stretch[moved..] == gap + tail
  prove picked(given, positions[at..]) == [given[end]] + picked(given, positions[at + 1..])
  prove is_permutation(picked(given, positions[at..]) + stretch[moved..], given[start..])
  prove every x in tail { given[end + 1..].has(x) }
  prove every a in gap {
    every b in tail { place_across(a) <= place_across(b) }
  }
}

proof fn skipping_a_run(stretch: [Listing], at: Int, end: Int, positions: [Int], rates: [Int]) {
  require is_sorted(stretch),
    are_best_so_far(stretch, at, positions, rates),
    at < end <= stretch.size
  require pay_at(stretch, at) <= rates[node_size - 1],
    stretch[end - 1].fewest_minutes() == stretch[at].fewest_minutes()
  claim are_best_so_far(stretch, end, positions, rates)

  prove every later in at..end { pay_at(stretch, later) <= pay_at(stretch, at) } by {
    prove stretch[later].fewest_minutes() == stretch[at].fewest_minutes()
  }
}

proof fn adding_a_better_one(
  stretch: [Listing],
  at: Int,
  old_positions: [Int],
  old_rates: [Int],
  positions: [Int],
  rates: [Int],
  place: Int,
) {
  require are_best_so_far(stretch, at, old_positions, old_rates), at < stretch.size
  require positions.size == node_size, rates.size == node_size, 0 <= place < node_size
  require old_rates[place] < pay_at(stretch, at),
    place == 0 or old_rates[place - 1] >= pay_at(stretch, at)
  require positions[place] == at, rates[place] == pay_at(stretch, at)
  require every i in 0..place {
    positions[i] == old_positions[i] and rates[i] == old_rates[i]
  }

  require every i in place + 1..node_size {
    positions[i] == old_positions[i - 1] and rates[i] == old_rates[i - 1]
  }

  claim are_best_so_far(stretch, at + 1, positions, rates)

  prove every i in 0..min(at, node_size) { (i < place) == beats(stretch, old_positions[i], at) }
}

proof fn the_best_of_all(stretch: [Listing], positions: [Int], rates: [Int]) {
  require is_sorted(stretch),
    stretch.size >= node_size,
    are_best_so_far(stretch, stretch.size, positions, rates)
  claim every j in 0..node_size {
    every i in 0..j {
      standing(stretch[positions[i]]) <= standing(stretch[positions[j]])
    }
  }

  claim every at, x in stretch {
    positions.has(at) or standing(x) >= standing(stretch[positions[node_size - 1]])
  }

  prove every b in 0..stretch.size {
    every a in 0..stretch.size {
      if beats(stretch, a, b) { standing(stretch[a]) <= standing(stretch[b]) }
    }
  } by {
    earlier_wins_a_tie(stretch, a, b)
  }
}

pub proof fn earlier_wins_a_tie(stretch: [Listing], a: Int, b: Int) {
  (a_pay, b_pay) = (fixed_point(stretch[a].rate()), fixed_point(stretch[b].rate()))

  require is_sorted(stretch), 0 <= a < stretch.size, 0 <= b < stretch.size

  claim if a_pay > b_pay or (a_pay == b_pay and a < b) {
    standing(stretch[a]) <= standing(stretch[b])
  }
}
