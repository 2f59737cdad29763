// Makes a sorted stretch of listings into a tree that's stored depth first: a root, its left
// subtree and then its right one.
import ./across { is_sorted }
import ./best { move_best_to_front }
import ./key { standing }
import ./listing { Listing }
import ./pay { fixed_point, order_of }
import ./places { Keys, most_keys, places_of }
import ./positions { left_share, left_size }
import ./reorder
import ./shape { place_across }
import ./tree { node_size }

pub spec fn is_depth_first(stretch: [Listing]) -> Bool {
  opaque

  decreases stretch.size

  if stretch.size <= node_size { return has_best_first(stretch) }
  middle = node_size + left_share(stretch.size)
  has_best_first(stretch)
    and is_all_left_of(stretch[node_size..middle], stretch[middle..])
    and is_depth_first(stretch[node_size..middle])
    and is_depth_first(stretch[middle..])
}

// It starts with a node's worth of its best listings, in order of rank.
pub spec fn has_best_first(stretch: [Listing]) -> Bool {
  every j in 0..stretch.size {
    every i in 0..min(j, node_size) { standing(stretch[i]) <= standing(stretch[j]) }
  }
}

pub spec fn is_all_left_of(left: [Listing], right: [Listing]) -> Bool {
  every a in left {
    every b in right { place_across(a) <= place_across(b) }
  }
}

// allow(may-not-terminate): each call gets at most two thirds of the stretch.
pub fn arrange(edit stretch: [Listing]) {
  proved require is_sorted(stretch)
  claim is_permutation(stretch, old stretch) and is_depth_first(stretch)

  // If the hours are all the same, it's in order of rank, and that's such a tree already.
  if stretch.is_empty() or stretch[0].minutes == stretch[stretch.size - 1].minutes {
    proof equal_hours_make_a_tree(stretch)
    return
  }

  if stretch.size <= most_keys { return arrange_short(edit stretch) }
  move_best_to_front(edit stretch)
  spec split = stretch
  middle = node_size + left_size(stretch.size)
  proof halves_are_sorted(stretch[node_size..], middle - node_size)
  arrange(edit stretch[node_size..middle])
  arrange(edit stretch[middle..])
  proof subtrees_make_a_tree(stretch, split)
}

proof fn halves_are_sorted(stretch: [Listing], middle: Int) {
  require is_sorted(stretch), 0 <= middle <= stretch.size
  claim is_sorted(stretch[..middle]) and is_sorted(stretch[middle..])
  claim is_all_left_of(stretch[..middle], stretch[middle..])
}

proof fn equal_hours_make_a_tree(stretch: [Listing]) {
  require is_sorted(stretch), every x in stretch { x.minutes == stretch[0].minutes }
  decreases stretch.size
  claim is_depth_first(stretch)

  if stretch.size > node_size {
    middle = node_size + left_share(stretch.size)
    equal_hours_make_a_tree(stretch[node_size..middle])
    equal_hours_make_a_tree(stretch[middle..])
  }
}

proof fn subtrees_make_a_tree(stretch: [Listing], split: [Listing]) {
  middle = node_size + left_share(split.size)

  require split.size > node_size,
    stretch.size == split.size,
    stretch[..node_size] == split[..node_size]
  require has_best_first(split), is_all_left_of(split[node_size..middle], split[middle..])
  require is_permutation(stretch[node_size..middle], split[node_size..middle])
  require is_permutation(stretch[middle..], split[middle..])
  require is_depth_first(stretch[node_size..middle]), is_depth_first(stretch[middle..])

  claim is_permutation(stretch, split) and is_depth_first(stretch)

  prove has_best_first(stretch)
}

// Ranks a short stretch once, and then only has to move positions, which are bytes.
fn arrange_short(edit stretch: [Listing]) {
  require 0 < stretch.size <= most_keys
  proved require is_sorted(stretch)
  claim is_permutation(stretch, old stretch) and is_depth_first(stretch)

  var keys = Keys {}, given = [stretch[0]; most_keys]
  for at, listing in stretch {
    given[at] = listing
    (keys.high[at], keys.low[at]) = (-order_of(listing.rate()), at)
  }

  ranks = places_of(keys, stretch.size)
  prove every j in 0..stretch.size {
    every i in 0..stretch.size {
      if ranks[i] < ranks[j] { standing(stretch[i]) <= standing(stretch[j]) }
    }
  } by {
    best.earlier_wins_a_tie(stretch, i, j)
  }

  var by_rank = [u8(0); most_keys], by_hours = [u8(0); most_keys]
  for at in 0..stretch.size {
    invariant every i in 0..at { by_rank[ranks[i]] == i and by_hours[i] == i }

    (by_rank[ranks[at]], by_hours[at]) = (u8(at), u8(at))
  }

  spec size = stretch.size
  proof reorder.moving_loses_nothing(by_hours[..size], by_rank[..size], ranks[..size])
  prove every rank in 0..size { by_rank[rank] < size and ranks[by_rank[rank]] == rank }

  prove at_positions(stretch, by_hours[..size]) == stretch
  spec in_order = by_hours[..size]
  deal(edit by_rank[..stretch.size], edit by_hours[..stretch.size], ranks, proof_only(stretch))
  proof same_positions_have_same_listings(stretch, by_rank[..size], in_order)
  prove every position in by_rank[..size] { position < size }
  for at in 0..stretch.size { stretch[at] = given[by_rank[at]] }

  prove stretch == at_positions(old stretch, by_rank[..size])
}

spec fn at_positions(given: [Listing], positions: [u8]) -> [Listing] {
  require given.size > 0

  positions.map(position => given.get(position) else given[0])
}

proof fn same_positions_have_same_listings(given: [Listing], a: [u8], b: [u8]) {
  require given.size > 0, is_permutation(a, b)
  claim is_permutation(at_positions(given, a), at_positions(given, b))
}

spec fn are_ranks_of(ranks: [Int], given: [Listing]) -> Bool {
  0 < given.size <= ranks.size and is_sorted(given) and every j in 0..given.size {
    every i in 0..given.size {
      if ranks[i] < ranks[j] { standing(given[i]) <= standing(given[j]) }
    }
  }
}

spec fn rank_at(ranks: [Int], position: u8) -> Int { ranks.get(position) else 0 }

spec fn rises_in_rank(positions: [u8], ranks: [Int]) -> Bool {
  every j in 0..positions.size {
    every i in 0..j { rank_at(ranks, positions[i]) < rank_at(ranks, positions[j]) }
  }
}

spec fn rises(positions: [u8]) -> Bool {
  every j in 0..positions.size {
    every i in 0..j { positions[i] < positions[j] }
  }
}

// The same positions of the given listings, in their two orders.
spec fn are_two_orders(by_rank: [u8], by_hours: [u8], ranks: [Int], given: [Listing]) -> Bool {
  by_rank.size == by_hours.size
    and is_permutation(by_rank, by_hours)
    and rises_in_rank(by_rank, ranks)
    and rises(by_hours)
    and every position in by_rank { position < given.size }
}

// Given a subtree's positions in two orders, puts `by_rank` in depth-first order. Its first node is
// in place already, and the rest are dealt to the left or the right without leaving their order.
// allow(may-not-terminate): each call gets at most two thirds of the positions.
fn deal(
  edit by_rank: [u8],
  edit by_hours: [u8],
  ranks: [Int; most_keys],
  _given: ProofOnly<List<Listing>>,
) {
  proved require by_rank.size <= most_keys
  proved require are_ranks_of(ranks, _given) and are_two_orders(by_rank, by_hours, ranks, _given)
  claim is_permutation(by_rank, old by_rank) and is_depth_first(at_positions(_given, by_rank))

  size = by_rank.size
  proof ranked_positions_have_best_first(by_rank, ranks, _given)
  if size <= 2 * node_size {
    proof two_nodes_make_a_tree(at_positions(_given, by_rank))
    return
  }

  kept = size - node_size
  drop_the_root(edit by_hours, by_rank, ranks)
  left = left_size(size)
  spec rest = by_rank[node_size..]
  proof dealing_keeps_both_orders(rest, by_hours[..kept], left, ranks, _given)
  deal_to_two_sides(edit by_rank[node_size..], left, by_hours[left])
  spec dealt = by_rank
  prove by_rank[node_size..node_size + left] == rest.filter(position => position < by_hours[left])
  prove by_rank[node_size + left..] == rest.filter(position => position >= by_hours[left])
  prove by_hours[..kept][..left] == by_hours[..left]
    and by_hours[..kept][left..] == by_hours[left..kept]
  spec first_on_right = by_hours[left]
  deal(edit by_rank[node_size..node_size + left], edit by_hours[..left], ranks, proof_only(_given))
  deal(edit by_rank[node_size + left..], edit by_hours[left..kept], ranks, proof_only(_given))
  proof dealt_subtrees_make_a_tree(by_rank, dealt, old by_rank, first_on_right, ranks, _given)
}

// Moves the positions that aren't in the root to the front of `by_hours`.
inline fn drop_the_root(edit by_hours: [u8], by_rank: [u8], ranks: [Int; most_keys]) {
  spec kept = by_rank.size - node_size

  proved require by_rank.size > node_size and is_permutation(by_rank, by_hours)
  proved require rises_in_rank(by_rank, ranks) and rises(by_hours)
  proved require every position in by_rank { position < most_keys }
  claim kept <= by_hours.size
    and is_permutation(by_rank[node_size..], by_hours[..kept])
    and rises(by_hours[..kept])

  last_in_root = ranks[by_rank[node_size - 1]]
  var count = 0
  for at in 0..by_hours.size {
    invariant count <= at and by_hours[at..] == (old by_hours)[at..]
    invariant by_hours[..count]
      == (old by_hours)[..at].filter(each => rank_at(ranks, each) > last_in_root)

    position = by_hours[at]
    by_hours[count] = position
    count += Int(ranks[position] > last_in_root)
  }

  proof permutation_filter(by_rank, old by_hours, each => rank_at(ranks, each) > last_in_root)
  prove by_rank == by_rank[..node_size] + by_rank[node_size..]
  prove by_rank[..node_size].filter(each => rank_at(ranks, each) > last_in_root) == []
  prove by_rank[node_size..].filter(each => rank_at(ranks, each) > last_in_root)
    == by_rank[node_size..]
}

inline fn deal_to_two_sides(edit positions: [u8], left: Size, first_on_right: u8) {
  proved require positions.size <= most_keys
  proved require positions.filter(each => each < first_on_right).size == left
  claim left <= positions.size
  claim positions[..left] == (old positions).filter(each => each < first_on_right)
  claim positions[left..] == (old positions).filter(each => each >= first_on_right)

  var undealt = [u8(0); most_keys], to_left = 0, to_right = left
  undealt[..positions.size].copy_from(positions)
  for at, position in undealt[..positions.size] {
    invariant 0 <= to_left <= left <= to_right <= positions.size and to_left + to_right == left + at
    invariant positions[..to_left] == (old positions)[..at].filter(each => each < first_on_right)
    invariant positions[left..to_right]
      == (old positions)[..at].filter(each => each >= first_on_right)

    is_left = position < first_on_right
    positions[if is_left { to_left } else { to_right }] = position
    to_left += Int(is_left)
    to_right += Int(not is_left)
  }
}

proof fn ranked_positions_have_best_first(by_rank: [u8], ranks: [Int], given: [Listing]) {
  require are_ranks_of(ranks, given),
    rises_in_rank(by_rank, ranks),
    every position in by_rank { position < given.size }
  claim is_in_rank_order(at_positions(given, by_rank))
}

spec fn is_in_rank_order(stretch: [Listing]) -> Bool {
  every j in 0..stretch.size {
    every i in 0..j { standing(stretch[i]) <= standing(stretch[j]) }
  }
}

proof fn two_nodes_make_a_tree(stretch: [Listing]) {
  require stretch.size <= 2 * node_size, is_in_rank_order(stretch)
  claim is_depth_first(stretch)
}

proof fn dealing_keeps_both_orders(
  by_rank: [u8],
  by_hours: [u8],
  left: Int,
  ranks: [Int],
  given: [Listing],
) {
  require are_two_orders(by_rank, by_hours, ranks, given), 0 <= left < by_hours.size
  claim are_two_orders(
    by_rank.filter(each => each < by_hours[left]),
    by_hours[..left],
    ranks,
    given,
  )
  claim are_two_orders(
    by_rank.filter(each => each >= by_hours[left]),
    by_hours[left..],
    ranks,
    given,
  )

  first = by_hours[left]
  permutation_filter(by_rank, by_hours, each => each < first)
  permutation_filter(by_rank, by_hours, each => each >= first)
  cutting_at(by_hours, left)
  filters_keep_order(by_rank, first, ranks)
}

proof fn cutting_at(positions: [u8], left: Int) {
  require rises(positions), 0 <= left < positions.size
  claim positions.filter(each => each < positions[left]) == positions[..left]
  claim positions.filter(each => each >= positions[left]) == positions[left..]

  all_on_one_side(positions[left..], positions[left])
}

proof fn all_on_one_side(positions: [u8], first: u8) {
  (left, right) = (positions.filter(each => each < first), positions.filter(each => each >= first))

  claim if positions.all(each => each < first) { left == positions and right == [] }
  claim if positions.all(each => each >= first) { right == positions and left == [] }
}

proof fn filters_keep_order(by_rank: [u8], first: u8, ranks: [Int]) {
  require rises_in_rank(by_rank, ranks)
  decreases by_rank.size
  claim rises_in_rank(by_rank.filter(each => each < first), ranks)
  claim rises_in_rank(by_rank.filter(each => each >= first), ranks)

  if by_rank.last() is some(last) {
    rest = by_rank[..by_rank.size - 1]
    filters_keep_order(rest, first, ranks)
  }
}

proof fn dealt_subtrees_make_a_tree(
  done: [u8],
  dealt: [u8],
  by_rank: [u8],
  first_on_right: u8,
  ranks: [Int],
  given: [Listing],
) {
  middle = node_size + left_share(by_rank.size)
  rest = by_rank[node_size..]

  require by_rank.size > node_size, done.size == by_rank.size, dealt.size == by_rank.size
  require are_ranks_of(ranks, given), every position in by_rank { position < given.size }
  require is_in_rank_order(at_positions(given, by_rank))
  require done[..node_size] == by_rank[..node_size], dealt[..node_size] == by_rank[..node_size]
  require dealt[node_size..middle] == rest.filter(each => each < first_on_right)
  require dealt[middle..] == rest.filter(each => each >= first_on_right)
  require is_permutation(done[node_size..middle], dealt[node_size..middle]),
    is_permutation(done[middle..], dealt[middle..])
  require is_depth_first(at_positions(given, done[node_size..middle])),
    is_depth_first(at_positions(given, done[middle..]))

  claim is_permutation(done, by_rank) and is_depth_first(at_positions(given, done))

  prove is_permutation(dealt[node_size..middle] + dealt[middle..], rest)
  stretch = at_positions(given, done)
  prove stretch[node_size..middle] == at_positions(given, done[node_size..middle])
  prove stretch[middle..] == at_positions(given, done[middle..])
  prove every j in node_size..middle { done[j] < first_on_right and rest.has(done[j]) }

  prove every j in middle..done.size { done[j] >= first_on_right and rest.has(done[j]) }

  prove every j in node_size..done.size {
    at_positions(given, by_rank)[node_size..].has(stretch[j])
  }

  prove stretch[..node_size] == at_positions(given, by_rank)[..node_size]
  prove every j in middle..done.size {
    every i in node_size..middle { place_across(stretch[i]) <= place_across(stretch[j]) }
  }
}
