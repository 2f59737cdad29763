// Takes the best listings out of a long sorted stretch, to be the root of its tree.
part proofs/best

import ./across { is_sorted }
import ./depth_first { has_best_first }
import ./key { standing }
import ./listing { Listing }
import ./pay { fixed_point, order_of }
import ./radix { end_of_run }
import ./shape { place_across }
import ./tree { node_size }

// Moves a node's worth of the best listings to the front, and leaves the rest sorted behind them.
pub fn move_best_to_front(edit stretch: [Listing]) {
  require stretch.size >= node_size
  proved require is_sorted(stretch)
  claim is_permutation(stretch, old stretch)
    and has_best_first(stretch)
    and is_sorted(stretch[node_size..])

  var positions = find_best(stretch), best = [stretch[0]; node_size]
  for at in 0..node_size {
    invariant every i in 0..at { best[i] == stretch[positions[i]] }

    best[at] = stretch[positions[at]]
  }

  spec by_rank = positions[..]
  sort_positions(edit positions)
  prove best[..] == picked(stretch, by_rank)
  close_gaps(edit stretch, positions, proof_only(standing(best[node_size - 1])))
  stretch[..node_size].copy_from(best)
}

spec fn picked(stretch: [Listing], positions: [Int]) -> [Listing] {
  require stretch.size > 0

  positions.map(at => stretch.get(at) else stretch[0])
}

spec fn are_distinct(positions: [Int]) -> Bool {
  every j in 0..positions.size {
    every i in 0..j { positions[i] != positions[j] }
  }
}

// This takes no branch.
inline fn sort_positions(edit positions: [Int; node_size]) {
  proved require are_distinct(positions)
  claim is_permutation(positions[..], (old positions)[..])
  claim every j in 0..node_size {
    every i in 0..j { positions[i] < positions[j] }
  }

  for at in 1..node_size {
    for to in reverse 0..at {
      invariant is_permutation(positions[..], (old positions)[..]) and are_distinct(positions)
      invariant every j in 0..at + 1 {
        every i in 0..j { j == to or positions[i] < positions[j] }
      }

      (positions[to], positions[to + 1]) =
        (min(positions[to], positions[to + 1]), max(positions[to], positions[to + 1]))
    }
  }
}

// Moves the listings that aren't at these positions to the back. Each gap between two of the
// positions moves by the number of them that come after it.
inline fn close_gaps(
  edit stretch: [Listing],
  positions: [Int; node_size],
  _worst: ProofOnly<i128>,
) {
  proved require is_sorted(stretch) and stretch.size >= node_size
  proved require every j in 0..node_size {
    0 <= positions[j] < stretch.size and every i in 0..j { positions[i] < positions[j] }
  }

  proved require every at, x in stretch { positions.has(at) or standing(x) >= _worst }
  claim is_permutation(picked(old stretch, positions) + stretch[node_size..], old stretch)
  claim is_sorted(stretch[node_size..])
    and every x in stretch[node_size..] { standing(x) >= _worst }

  for at in reverse 0..node_size {
    spec before = stretch
    start = if at == 0 { 0 } else { positions[at - 1] + 1 }
    stretch.copy_items(start, start + node_size - at, positions[at] - start)
    proof closing_a_gap(stretch, before, old stretch, positions, at, _worst)
  }
}

// The positions of a sorted stretch's best listings, in order of rank. Of two that pay alike, the
// earlier ranks first.
fn find_best(stretch: [Listing]) -> [Int; node_size] {
  proved require is_sorted(stretch) and stretch.size >= node_size
  claim are_distinct(result) and every position in result { 0 <= position < stretch.size }
  claim every j in 0..node_size {
    every i in 0..j { standing(stretch[result[i]]) <= standing(stretch[result[j]]) }
  }

  claim every at, x in stretch {
    result.has(at) or standing(x) >= standing(stretch[result[node_size - 1]])
  }

  var positions = [0; node_size], rates = [-1; node_size], at = 0
  while at < stretch.size {
    // The positions are the best of those before `at`, and a rate of -1 marks one that's unused.
    invariant are_best_so_far(stretch, at, positions, rates)

    rate = order_of(stretch[at].rate())
    if rate <= rates[node_size - 1] {
      // The rest with these hours pay no more.
      minutes = stretch[at].fewest_minutes()
      end = end_of_run(stretch, at, each => each.fewest_minutes() == minutes)
      proof skipping_a_run(stretch, at, end, positions, rates)
      at = end
      continue
    }

    spec (old_positions, old_rates) = (positions, rates)
    var place = node_size - 1
    while place > 0 and rates[place - 1] < rate {
      (rates[place], positions[place]) = (rates[place - 1], positions[place - 1])
      place -= 1
    }

    (rates[place], positions[place]) = (rate, at)
    proof adding_a_better_one(stretch, at, old_positions, old_rates, positions, rates, place)
    at += 1
  }

  proof the_best_of_all(stretch, positions, rates)
  positions
}

spec fn pay_at(stretch: [Listing], at: Int) -> Int {
  if stretch.get(at) is some(x) { fixed_point(x.rate()) } else { 0 }
}

// Of two positions in a sorted stretch, whether the first ranks before the second.
spec fn beats(stretch: [Listing], a: Int, b: Int) -> Bool {
  pay_at(stretch, a) > pay_at(stretch, b) or (pay_at(stretch, a) == pay_at(stretch, b) and a < b)
}

spec fn are_best_so_far(stretch: [Listing], end: Int, positions: [Int], rates: [Int]) -> Bool {
  0 <= end <= stretch.size
    and positions.size == node_size
    and rates.size == node_size
    and (every i in 0..node_size {
      if i < end {
        0 <= positions[i] < end and rates[i] == pay_at(stretch, positions[i])
      } else {
        rates[i] == -1
      }
    })
    and (every j in 0..min(end, node_size) {
      every i in 0..j { beats(stretch, positions[i], positions[j]) }
    })
    and every at in 0..end {
      (any i in 0..min(end, node_size) { positions[i] == at })
        or (end >= node_size and beats(stretch, positions[node_size - 1], at))
    }
}
