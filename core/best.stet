// Takes the best listings out of a long sorted stretch, to be the root of its tree.
import ./across { is_sorted }
import ./depth_first { has_best_first }
import ./key { standing }
import ./listing { Listing }
import ./pay { fixed_point, order_of }
import ./radix { end_of_run }
import ./shape { place_across }
import ./tree { node_size }

// Moves a node's worth of the best listings to the front, and leaves the rest sorted behind them.
pub fn move_best_to_front(edit stretch: [Listing]) {
  require stretch.size >= node_size
  proved require is_sorted(stretch)
  claim is_permutation(stretch, old stretch)
    and has_best_first(stretch)
    and is_sorted(stretch[node_size..])

  var positions = find_best(stretch), best = [stretch[0]; node_size]
  for at in 0..node_size {
    invariant every i in 0..at { best[i] == stretch[positions[i]] }

    best[at] = stretch[positions[at]]
  }

  spec by_rank = positions[..]
  sort_positions(edit positions)
  proof permutation_map(by_rank, positions[..], at => stretch.get(at) else stretch[0])
  prove best[..] == picked(stretch, by_rank)
  close_gaps(edit stretch, positions, proof_only(standing(best[node_size - 1])))
  spec rest = stretch[node_size..]
  stretch[..node_size].copy_from(best)
  prove stretch == best[..] + rest
}

spec fn picked(stretch: [Listing], positions: [Int]) -> [Listing] {
  require stretch.size > 0

  positions.map(at => stretch.get(at) else stretch[0])
}

spec fn are_distinct(positions: [Int]) -> Bool {
  every j in 0..positions.size {
    every i in 0..j { positions[i] != positions[j] }
  }
}

// This takes no branch.
inline fn sort_positions(edit positions: [Int; node_size]) {
  proved require are_distinct(positions)
  claim is_permutation(positions[..], (old positions)[..])
  claim every j in 0..node_size {
    every i in 0..j { positions[i] < positions[j] }
  }

  for at in 1..node_size {
    for to in reverse 0..at {
      invariant is_permutation(positions[..], (old positions)[..]) and are_distinct(positions)
      invariant every j in 0..at + 1 {
        every i in 0..j { j == to or positions[i] < positions[j] }
      }

      (positions[to], positions[to + 1]) =
        (min(positions[to], positions[to + 1]), max(positions[to], positions[to + 1]))
    }
  }
}

// Moves the listings that aren't at these positions to the back. Each gap between two of the
// positions moves by the number of them that come after it.
inline fn close_gaps(
  edit stretch: [Listing],
  positions: [Int; node_size],
  _worst: ProofOnly<i128>,
) {
  proved require is_sorted(stretch) and stretch.size >= node_size
  proved require every j in 0..node_size {
    0 <= positions[j] < stretch.size and every i in 0..j { positions[i] < positions[j] }
  }

  proved require every at, x in stretch { positions.has(at) or standing(x) >= _worst }
  claim is_permutation(picked(old stretch, positions) + stretch[node_size..], old stretch)
  claim is_sorted(stretch[node_size..])
    and every x in stretch[node_size..] { standing(x) >= _worst }

  for at in reverse 0..node_size {
    spec before = stretch
    start = if at == 0 { 0 } else { positions[at - 1] + 1 }
    stretch.copy_items(start, start + node_size - at, positions[at] - start)
    proof closing_a_gap(stretch, before, old stretch, positions, at, _worst)
  }
}

spec fn gap_start(positions: [Int], at: Int) -> Int { (positions.get(at - 1) else -1) + 1 }

// The gaps after position `at - 1` are closed.
spec fn has_closed_gaps(
  stretch: [Listing],
  given: [Listing],
  positions: [Int],
  at: Int,
  worst: Int,
) -> Bool {
  opaque

  start = gap_start(positions, at)
  moved = start + node_size - at
  0 <= at <= positions.size
    and given.size > 0
    and 0 <= start <= moved <= stretch.size
    and stretch.size == given.size
    and stretch[..start] == given[..start]
    and is_permutation(picked(given, positions[at..]) + stretch[moved..], given[start..])
    and is_sorted(stretch[moved..])
    and every x in stretch[moved..] { standing(x) >= worst }
}

spec fn are_gaps(given: [Listing], positions: [Int], worst: Int) -> Bool {
  is_sorted(given)
    and positions.size == node_size
    and (every j in 0..node_size {
      0 <= positions[j] < given.size and every i in 0..j { positions[i] < positions[j] }
    })
    and every at, x in given { positions.has(at) or standing(x) >= worst }
}

proof fn closing_a_gap(
  stretch: [Listing],
  before: [Listing],
  given: [Listing],
  positions: [Int],
  at: Int,
  worst: Int,
) {
  (start, end) = (gap_start(positions, at), positions[at])
  moved = start + node_size - at

  require are_gaps(given, positions, worst), 0 <= at < node_size
  require has_closed_gaps(before, given, positions, at + 1, worst), stretch.size == before.size
  require every i, x in stretch {
    x == before.get(if moved <= i < moved + end - start { i - node_size + at } else { i })
  }

  claim has_closed_gaps(stretch, given, positions, at, worst)

  unfold has_closed_gaps(before, given, positions, at + 1, worst)
  (gap, tail) = (given[start..end], before[end + node_size - at..])
  prove stretch[..start] == given[..start]
  prove stretch[moved..] == gap + tail
  prove picked(given, positions[at..]) == [given[end]] + picked(given, positions[at + 1..])
  prove is_permutation(picked(given, positions[at..]) + stretch[moved..], given[start..])
  prove every x in tail { given[end + 1..].has(x) }
  prove every a in gap {
    every b in tail { place_across(a) <= place_across(b) }
  }
}

// The positions of a sorted stretch's best listings, in order of rank. Of two that pay alike, the
// earlier ranks first.
fn find_best(stretch: [Listing]) -> [Int; node_size] {
  proved require is_sorted(stretch) and stretch.size >= node_size
  claim are_distinct(result) and every position in result { 0 <= position < stretch.size }
  claim every j in 0..node_size {
    every i in 0..j { standing(stretch[result[i]]) <= standing(stretch[result[j]]) }
  }

  claim every at, x in stretch {
    result.has(at) or standing(x) >= standing(stretch[result[node_size - 1]])
  }

  var positions = [0; node_size], rates = [-1; node_size], at = 0
  while at < stretch.size {
    // The positions are the best of those before `at`, and a rate of -1 marks one that's unused.
    invariant are_best_so_far(stretch, at, positions, rates)

    rate = order_of(stretch[at].rate())
    if rate <= rates[node_size - 1] {
      // The rest with these hours pay no more.
      minutes = stretch[at].minutes
      end = end_of_run(stretch, at, each => each.minutes == minutes)
      proof skipping_a_run(stretch, at, end, positions, rates)
      at = end
      continue
    }

    spec (old_positions, old_rates) = (positions, rates)
    var place = node_size - 1
    while place > 0 and rates[place - 1] < rate {
      (rates[place], positions[place]) = (rates[place - 1], positions[place - 1])
      place -= 1
    }

    (rates[place], positions[place]) = (rate, at)
    proof adding_a_better_one(stretch, at, old_positions, old_rates, positions, rates, place)
    at += 1
  }

  proof the_best_of_all(stretch, positions, rates)
  positions
}

spec fn pay_at(stretch: [Listing], at: Int) -> Int {
  if stretch.get(at) is some(x) { fixed_point(x.rate()) } else { 0 }
}

// Of two positions in a sorted stretch, whether the first ranks before the second.
spec fn beats(stretch: [Listing], a: Int, b: Int) -> Bool {
  pay_at(stretch, a) > pay_at(stretch, b) or (pay_at(stretch, a) == pay_at(stretch, b) and a < b)
}

spec fn are_best_so_far(stretch: [Listing], end: Int, positions: [Int], rates: [Int]) -> Bool {
  0 <= end <= stretch.size
    and positions.size == node_size
    and rates.size == node_size
    and (every i in 0..node_size {
      if i < end {
        0 <= positions[i] < end and rates[i] == pay_at(stretch, positions[i])
      } else {
        rates[i] == -1
      }
    })
    and (every j in 0..min(end, node_size) {
      every i in 0..j { beats(stretch, positions[i], positions[j]) }
    })
    and every at in 0..end {
      (any i in 0..min(end, node_size) { positions[i] == at })
        or (end >= node_size and beats(stretch, positions[node_size - 1], at))
    }
}

proof fn skipping_a_run(stretch: [Listing], at: Int, end: Int, positions: [Int], rates: [Int]) {
  require is_sorted(stretch),
    are_best_so_far(stretch, at, positions, rates),
    at < end <= stretch.size
  require pay_at(stretch, at) <= rates[node_size - 1],
    stretch[end - 1].minutes == stretch[at].minutes
  claim are_best_so_far(stretch, end, positions, rates)

  prove every later in at..end { pay_at(stretch, later) <= pay_at(stretch, at) } by {
    prove stretch[later].minutes == stretch[at].minutes
  }
}

proof fn adding_a_better_one(
  stretch: [Listing],
  at: Int,
  old_positions: [Int],
  old_rates: [Int],
  positions: [Int],
  rates: [Int],
  place: Int,
) {
  require are_best_so_far(stretch, at, old_positions, old_rates), at < stretch.size
  require positions.size == node_size, rates.size == node_size, 0 <= place < node_size
  require old_rates[place] < pay_at(stretch, at),
    place == 0 or old_rates[place - 1] >= pay_at(stretch, at)
  require positions[place] == at, rates[place] == pay_at(stretch, at)
  require every i in 0..place {
    positions[i] == old_positions[i] and rates[i] == old_rates[i]
  }

  require every i in place + 1..node_size {
    positions[i] == old_positions[i - 1] and rates[i] == old_rates[i - 1]
  }

  claim are_best_so_far(stretch, at + 1, positions, rates)

  prove place <= at
  prove every i in 0..min(at, node_size) { (i < place) == beats(stretch, old_positions[i], at) }
}

proof fn the_best_of_all(stretch: [Listing], positions: [Int], rates: [Int]) {
  require is_sorted(stretch),
    stretch.size >= node_size,
    are_best_so_far(stretch, stretch.size, positions, rates)
  claim every j in 0..node_size {
    every i in 0..j {
      standing(stretch[positions[i]]) <= standing(stretch[positions[j]])
    }
  }

  claim every at, x in stretch {
    positions.has(at) or standing(x) >= standing(stretch[positions[node_size - 1]])
  }

  prove every b in 0..stretch.size {
    every a in 0..stretch.size {
      if beats(stretch, a, b) { standing(stretch[a]) <= standing(stretch[b]) }
    }
  } by {
    earlier_wins_a_tie(stretch, a, b)
  }
}

pub proof fn earlier_wins_a_tie(stretch: [Listing], a: Int, b: Int) {
  (a_pay, b_pay) = (fixed_point(stretch[a].rate()), fixed_point(stretch[b].rate()))

  require is_sorted(stretch), 0 <= a < stretch.size, 0 <= b < stretch.size

  claim if a_pay > b_pay or (a_pay == b_pay and a < b) {
    standing(stretch[a]) <= standing(stretch[b])
  }
}
