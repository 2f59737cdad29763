part of depth_first

proof fn halves_are_sorted(stretch: [Listing], middle: Int) {
  require is_sorted(stretch), 0 <= middle <= stretch.size
  claim is_sorted(stretch[..middle]) and is_sorted(stretch[middle..])
  claim is_all_left_of(stretch[..middle], stretch[middle..])
}

proof fn equal_hours_make_a_tree(stretch: [Listing]) {
  require is_sorted(stretch),
    every x in stretch { x.fewest_minutes() == stretch[0].fewest_minutes() }
  decreases stretch.size
  claim is_depth_first(stretch)

  if stretch.size > node_size {
    middle = node_size + left_share(stretch.size)
    equal_hours_make_a_tree(stretch[node_size..middle])
    equal_hours_make_a_tree(stretch[middle..])
  }
}

proof fn subtrees_make_a_tree(stretch: [Listing], split: [Listing]) {
  middle = node_size + left_share(split.size)

  require split.size > node_size,
    stretch.size == split.size,
    stretch[..node_size] == split[..node_size]
  require has_best_first(split), is_all_left_of(split[node_size..middle], split[middle..])
  require is_permutation(stretch[node_size..middle], split[node_size..middle])
  require is_permutation(stretch[middle..], split[middle..])
  require is_depth_first(stretch[node_size..middle]), is_depth_first(stretch[middle..])

  claim is_permutation(stretch, split) and is_depth_first(stretch)

  prove has_best_first(stretch)
}

proof fn same_positions_have_same_listings(given: [Listing], a: [u8], b: [u8]) {
  require given.size > 0, is_permutation(a, b)
  claim is_permutation(at_positions(given, a), at_positions(given, b))
}

proof fn ranked_positions_have_best_first(by_rank: [u8], ranks: [Int], given: [Listing]) {
  require are_ranks_of(ranks, given),
    rises_in_rank(by_rank, ranks),
    every position in by_rank { position < given.size }
  claim is_in_rank_order(at_positions(given, by_rank))
}

spec fn is_in_rank_order(stretch: [Listing]) -> Bool {
  every j in 0..stretch.size {
    every i in 0..j { standing(stretch[i]) <= standing(stretch[j]) }
  }
}

proof fn two_nodes_make_a_tree(stretch: [Listing]) {
  require stretch.size <= 2 * node_size, is_in_rank_order(stretch)
  claim is_depth_first(stretch)
}

proof fn dealing_keeps_both_orders(
  by_rank: [u8],
  by_hours: [u8],
  left: Int,
  ranks: [Int],
  given: [Listing],
) {
  require are_two_orders(by_rank, by_hours, ranks, given), 0 <= left < by_hours.size
  claim are_two_orders(
    by_rank.filter(each => each < by_hours[left]),
    by_hours[..left],
    ranks,
    given,
  )
  claim are_two_orders(
    by_rank.filter(each => each >= by_hours[left]),
    by_hours[left..],
    ranks,
    given,
  )

  first = by_hours[left]
  permutation_filter(by_rank, by_hours, each => each < first)
  permutation_filter(by_rank, by_hours, each => each >= first)
  cutting_at(by_hours, left)
  filters_keep_order(by_rank, first, ranks)
}

proof fn cutting_at(positions: [u8], left: Int) {
  require rises(positions), 0 <= left < positions.size
  claim positions.filter(each => each < positions[left]) == positions[..left]
  claim positions.filter(each => each >= positions[left]) == positions[left..]
}

proof fn filters_keep_order(by_rank: [u8], first: u8, ranks: [Int]) {
  require rises_in_rank(by_rank, ranks)
  decreases by_rank.size
  claim rises_in_rank(by_rank.filter(each => each < first), ranks)
  claim rises_in_rank(by_rank.filter(each => each >= first), ranks)

  if by_rank.last() is some(last) {
    rest = by_rank[..by_rank.size - 1]
    filters_keep_order(rest, first, ranks)
  }
}

proof fn dealt_subtrees_make_a_tree(
  done: [u8],
  dealt: [u8],
  by_rank: [u8],
  first_on_right: u8,
  ranks: [Int],
  given: [Listing],
) {
  middle = node_size + left_share(by_rank.size)
  rest = by_rank[node_size..]

  require by_rank.size > node_size, done.size == by_rank.size, dealt.size == by_rank.size
  require are_ranks_of(ranks, given), every position in by_rank { position < given.size }
  require is_in_rank_order(at_positions(given, by_rank))
  require done[..node_size] == by_rank[..node_size], dealt[..node_size] == by_rank[..node_size]
  require dealt[node_size..middle] == rest.filter(each => each < first_on_right)
  require dealt[middle..] == rest.filter(each => each >= first_on_right)
  require is_permutation(done[node_size..middle], dealt[node_size..middle]),
    is_permutation(done[middle..], dealt[middle..])
  require is_depth_first(at_positions(given, done[node_size..middle])),
    is_depth_first(at_positions(given, done[middle..]))

  claim is_permutation(done, by_rank) and is_depth_first(at_positions(given, done))

  stretch = at_positions(given, done)
  prove stretch[middle..] == at_positions(given, done[middle..])
  prove every j in node_size..middle { done[j] < first_on_right and rest.has(done[j]) }

  prove every j in middle..done.size { done[j] >= first_on_right and rest.has(done[j]) }

  prove every j in node_size..done.size {
    at_positions(given, by_rank)[node_size..].has(stretch[j])
  }

  prove stretch[..node_size] == at_positions(given, by_rank)[..node_size]
  prove every j in middle..done.size {
    every i in node_size..middle { place_across(stretch[i]) <= place_across(stretch[j]) }
  }
}
