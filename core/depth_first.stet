// Makes a sorted stretch of listings into a tree that's stored depth first: a root, its left
// subtree and then its right one.
part proofs/depth_first

import ./across { is_sorted }
import ./best { move_best_to_front }
import ./key { standing }
import ./listing { Listing }
import ./pay { order_of }
import ./places { Keys, most_keys, places_of }
import ./positions { left_share, left_size }
import ./reorder
import ./shape { place_across }
import ./tree { node_size }

pub spec fn is_depth_first(stretch: [Listing]) -> Bool {
  opaque

  decreases stretch.size

  if stretch.size <= node_size { return has_best_first(stretch) }
  middle = node_size + left_share(stretch.size)
  has_best_first(stretch)
    and is_all_left_of(stretch[node_size..middle], stretch[middle..])
    and is_depth_first(stretch[node_size..middle])
    and is_depth_first(stretch[middle..])
}

// It starts with a node's worth of its best listings, in order of rank.
pub spec fn has_best_first(stretch: [Listing]) -> Bool {
  every j in 0..stretch.size {
    every i in 0..min(j, node_size) { standing(stretch[i]) <= standing(stretch[j]) }
  }
}

pub spec fn is_all_left_of(left: [Listing], right: [Listing]) -> Bool {
  every a in left {
    every b in right { place_across(a) <= place_across(b) }
  }
}

// allow(may-not-terminate): each call gets at most two thirds of the stretch.
pub fn arrange(edit stretch: [Listing]) {
  proved require is_sorted(stretch)
  claim is_permutation(stretch, old stretch) and is_depth_first(stretch)

  // If the hours are all the same, it's in order of rank, and that's such a tree already.
  if stretch.is_empty()
      or stretch[0].fewest_minutes() == stretch[stretch.size - 1].fewest_minutes() {
    proof equal_hours_make_a_tree(stretch)
    return
  }

  if stretch.size <= most_keys { return arrange_short(edit stretch) }
  move_best_to_front(edit stretch)
  spec split = stretch
  middle = node_size + left_size(stretch.size)
  proof halves_are_sorted(stretch[node_size..], middle - node_size)
  arrange(edit stretch[node_size..middle])
  arrange(edit stretch[middle..])
  proof subtrees_make_a_tree(stretch, split)
}

// Ranks a short stretch once, and then only has to move positions, which are bytes.
fn arrange_short(edit stretch: [Listing]) {
  require 0 < stretch.size <= most_keys
  proved require is_sorted(stretch)
  claim is_permutation(stretch, old stretch) and is_depth_first(stretch)

  var keys = Keys {}, given = [stretch[0]; most_keys]
  for at, listing in stretch {
    given[at] = listing
    (keys.high[at], keys.low[at]) = (-order_of(listing.rate()), at)
  }

  ranks = places_of(keys, stretch.size)
  prove every j in 0..stretch.size {
    every i in 0..stretch.size {
      if ranks[i] < ranks[j] { standing(stretch[i]) <= standing(stretch[j]) }
    }
  } by {
    best.earlier_wins_a_tie(stretch, i, j)
  }

  var by_rank = [u8(0); most_keys], by_hours = [u8(0); most_keys]
  for at in 0..stretch.size {
    invariant every i in 0..at { by_rank[ranks[i]] == i and by_hours[i] == i }

    (by_rank[ranks[at]], by_hours[at]) = (u8(at), u8(at))
  }

  spec size = stretch.size
  proof reorder.moving_loses_nothing(by_hours[..size], by_rank[..size], ranks[..size])
  prove every rank in 0..size { by_rank[rank] < size and ranks[by_rank[rank]] == rank }

  prove at_positions(stretch, by_hours[..size]) == stretch
  spec in_order = by_hours[..size]
  deal(edit by_rank[..stretch.size], edit by_hours[..stretch.size], ranks, proof_only(stretch))
  proof same_positions_have_same_listings(stretch, by_rank[..size], in_order)
  for at in 0..stretch.size { stretch[at] = given[by_rank[at]] }

  prove stretch == at_positions(old stretch, by_rank[..size])
}

spec fn at_positions(given: [Listing], positions: [u8]) -> [Listing] {
  require given.size > 0

  positions.map(position => given.get(position) else given[0])
}

spec fn are_ranks_of(ranks: [Int], given: [Listing]) -> Bool {
  0 < given.size <= ranks.size and is_sorted(given) and every j in 0..given.size {
    every i in 0..given.size {
      if ranks[i] < ranks[j] { standing(given[i]) <= standing(given[j]) }
    }
  }
}

spec fn rank_at(ranks: [Int], position: u8) -> Int { ranks.get(position) else 0 }

spec fn rises_in_rank(positions: [u8], ranks: [Int]) -> Bool {
  every j in 0..positions.size {
    every i in 0..j { rank_at(ranks, positions[i]) < rank_at(ranks, positions[j]) }
  }
}

spec fn rises(positions: [u8]) -> Bool {
  every j in 0..positions.size {
    every i in 0..j { positions[i] < positions[j] }
  }
}

// The same positions of the given listings, in their two orders.
spec fn are_two_orders(by_rank: [u8], by_hours: [u8], ranks: [Int], given: [Listing]) -> Bool {
  by_rank.size == by_hours.size
    and is_permutation(by_rank, by_hours)
    and rises_in_rank(by_rank, ranks)
    and rises(by_hours)
    and every position in by_rank { position < given.size }
}

// Given a subtree's positions in two orders, puts `by_rank` in depth-first order. Its first node is
// in place already, and the rest are dealt to the left or the right without leaving their order.
// allow(may-not-terminate): each call gets at most two thirds of the positions.
fn deal(
  edit by_rank: [u8],
  edit by_hours: [u8],
  ranks: [Int; most_keys],
  _given: ProofOnly<List<Listing>>,
) {
  proved require by_rank.size <= most_keys
  proved require are_ranks_of(ranks, _given) and are_two_orders(by_rank, by_hours, ranks, _given)
  claim is_permutation(by_rank, old by_rank) and is_depth_first(at_positions(_given, by_rank))

  size = by_rank.size
  proof ranked_positions_have_best_first(by_rank, ranks, _given)
  if size <= 2 * node_size {
    proof two_nodes_make_a_tree(at_positions(_given, by_rank))
    return
  }

  kept = size - node_size
  drop_the_root(edit by_hours, by_rank, ranks)
  left = left_size(size)
  spec rest = by_rank[node_size..]
  proof dealing_keeps_both_orders(rest, by_hours[..kept], left, ranks, _given)
  deal_to_two_sides(edit by_rank[node_size..], left, by_hours[left])
  spec dealt = by_rank
  prove by_rank[node_size..node_size + left] == rest.filter(position => position < by_hours[left])
  prove by_rank[node_size + left..] == rest.filter(position => position >= by_hours[left])
  prove by_hours[..kept][..left] == by_hours[..left]
    and by_hours[..kept][left..] == by_hours[left..kept]
  spec first_on_right = by_hours[left]
  deal(edit by_rank[node_size..node_size + left], edit by_hours[..left], ranks, proof_only(_given))
  deal(edit by_rank[node_size + left..], edit by_hours[left..kept], ranks, proof_only(_given))
  proof dealt_subtrees_make_a_tree(by_rank, dealt, old by_rank, first_on_right, ranks, _given)
}

// Moves the positions that aren't in the root to the front of `by_hours`.
inline fn drop_the_root(edit by_hours: [u8], by_rank: [u8], ranks: [Int; most_keys]) {
  spec kept = by_rank.size - node_size

  proved require by_rank.size > node_size and is_permutation(by_rank, by_hours)
  proved require rises_in_rank(by_rank, ranks) and rises(by_hours)
  proved require every position in by_rank { position < most_keys }
  claim kept <= by_hours.size
    and is_permutation(by_rank[node_size..], by_hours[..kept])
    and rises(by_hours[..kept])

  last_in_root = ranks[by_rank[node_size - 1]]
  var count = 0
  for at in 0..by_hours.size {
    invariant count <= at and by_hours[at..] == (old by_hours)[at..]
    invariant by_hours[..count]
      == (old by_hours)[..at].filter(each => rank_at(ranks, each) > last_in_root)

    position = by_hours[at]
    by_hours[count] = position
    count += Int(ranks[position] > last_in_root)
  }

  proof permutation_filter(by_rank, old by_hours, each => rank_at(ranks, each) > last_in_root)
  prove by_rank == by_rank[..node_size] + by_rank[node_size..]
  prove by_rank[..node_size].filter(each => rank_at(ranks, each) > last_in_root) == []
  prove by_rank[node_size..].filter(each => rank_at(ranks, each) > last_in_root)
    == by_rank[node_size..]
}

inline fn deal_to_two_sides(edit positions: [u8], left: Size, first_on_right: u8) {
  proved require positions.size <= most_keys
  proved require positions.filter(each => each < first_on_right).size == left
  claim left <= positions.size
  claim positions[..left] == (old positions).filter(each => each < first_on_right)
  claim positions[left..] == (old positions).filter(each => each >= first_on_right)

  var undealt = [u8(0); most_keys], to_left = 0, to_right = left
  undealt[..positions.size].copy_from(positions)
  for at, position in undealt[..positions.size] {
    invariant 0 <= to_left <= left <= to_right <= positions.size and to_left + to_right == left + at
    invariant positions[..to_left] == (old positions)[..at].filter(each => each < first_on_right)
    invariant positions[left..to_right]
      == (old positions)[..at].filter(each => each >= first_on_right)

    is_left = position < first_on_right
    positions[if is_left { to_left } else { to_right }] = position
    to_left += Int(is_left)
    to_right += Int(not is_left)
  }
}
