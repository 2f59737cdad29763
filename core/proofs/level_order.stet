part of level_order

spec fn is_rotated(rotated: [Listing], given: [Listing]) -> Bool {
  (short, left_over) = (start(given.size, node_at(given.size)), given.size % node_size)
  if left_over == 0 { return rotated == given }
  short + left_over <= given.size
    and rotated == given[..short] + given[short + left_over..] + given[short..short + left_over]
}

proof fn rotating_leaves_room(rotated: [Listing], given: [Listing], offset: Int) {
  full = given.size - given.size % node_size

  require is_rotated(rotated, given), 0 <= offset < given.size <= 1 << 56

  claim given.get(source(given.size, offset))
    == rotated.get(if offset < full { source(full, offset) } else { offset })

  positions.sources_differ(given.size, offset, offset)
  if offset < full < given.size {
    positions.starts_without_the_short_node(given.size, node_at(offset))
  }
}

proof fn filling_a_node(
  tree: [Listing],
  before: [Listing],
  given: [Listing],
  filled: SpecSet<Int>,
  first: Int,
  node: Int,
) {
  require has_filled(before, given, filled, first), tree.size == before.size, node >= first
  require every offset in 0..tree.size {
    if node_at(offset) != node {
      tree[offset] == before[offset]
    } else {
      given.get(source(given.size, offset)) is some(x)
        and tree[offset] == if offset % node_size == 0 { marked(x) } else { x }
    }
  }

  claim has_filled(tree, given, filled.with_key(node), first)
}

proof fn origins_differ(size: Size) {
  nodes = size / node_size

  require size % node_size == 0

  claim start(size, 1) == 0
  claim every node in 1..nodes + 1 {
    start(size, node) % node_size == 0 and start(size, node) < size
  }

  claim every a in 1..nodes + 1 {
    every b in 1..nodes + 1 { origin(size, a) != origin(size, b) or a == b }
  }

  prove every node in 1..nodes + 1 {
    start(size, node) % node_size == 0 and start(size, node) < size
  } by {
    positions.nodes_before_is_a_start(size, nodes, node)
    positions.a_subtree_fits(size, node)
  }

  prove every a in 1..nodes + 1 {
    every b in 1..nodes + 1 { origin(size, a) != origin(size, b) or a == b }
  } by {
    positions.sources_differ(size, first_of(a), first_of(b))
  }
}

proof fn three_nodes_stay_put(size: Size) {
  require size <= 3 * node_size
  claim every offset in 0..size { source(size, offset) == offset }
}

proof fn level_order_loses_nothing(tree: [Listing], given: [Listing]) {
  require is_in_level_order(tree, given), given.size <= 1 << 56
  claim is_permutation(tree, given)

  places = range_list(0, tree.size).map(offset => source(given.size, offset))
  prove every j in 0..tree.size {
    every i in 0..j { places[i] != places[j] }
  } by {
    positions.sources_differ(given.size, i, j)
  }

  reorder.moving_loses_nothing(tree, given, places)
}

// A node's subtree in the depth-first tree.
spec fn subtree(given: [Listing], node: Int) -> [Listing] {
  opaque

  from = start(given.size, node)
  end = from + weight(given.size, node)
  if end <= given.size { given[from..end] } else { [] }
}

proof fn a_subtree_is_a_stretch(given: [Listing], node: Int) {
  (from, size) = (start(given.size, node), weight(given.size, node))

  require node >= 1, given.size <= 1 << 56

  claim subtree(given, node).size == size and (size > 0) == (first_of(node) < given.size)
  claim size == 0
    or (from + size <= given.size and subtree(given, node) == given[from..from + size])

  positions.a_nodes_own_listings(given.size, node)
}

proof fn a_subtree_splits(given: [Listing], node: Int) {
  whole = subtree(given, node)
  root = min(whole.size, node_size)
  middle = root + left_share(whole.size)

  require node >= 1, given.size <= 1 << 56

  claim subtree(given, 2 * node) == whole[root..middle]
    and subtree(given, 2 * node + 1) == whole[middle..]

  a_subtree_is_a_stretch(given, node)
}

proof fn subtrees_are_depth_first(given: [Listing], node: Int) {
  require is_depth_first(given), node >= 1, given.size <= 1 << 56
  decreases node
  claim is_depth_first(subtree(given, node))

  if node > 1 {
    subtrees_are_depth_first(given, node / 2)
    a_subtree_splits(given, node / 2)
  }
}

// What's below an offset in level order is in the rest of its node's subtree.
proof fn below_is_in_the_subtree(tree: [Listing], given: [Listing], offset: Int, x: Listing) {
  (node, at) = (node_at(offset), offset % node_size)
  whole = subtree(given, node)

  require is_in_level_order(tree, given), given.size <= 1 << 56, is_below(tree, offset, x)
  decreases tree.size - offset

  claim at < whole.size and whole[at] == tree[offset] and whole[at..].has(x)

  a_subtree_is_a_stretch(given, node)
  positions.a_nodes_own_listings(given.size, node)
  if tree[offset] == x { return }
  if at + 1 < node_size {
    below_is_in_the_subtree(tree, given, offset + 1, x)
  } else {
    child = if is_in_subtree(tree, 2 * node, x) { 2 * node } else { 2 * node + 1 }
    below_is_in_the_subtree(tree, given, first_of(child), x)
  }
}

proof fn neighbors_are_in_order(given: [Listing], node: Int) {
  require is_depth_first(given), node >= 1, given.size <= 1 << 56, not is_first_on_level(node + 1)
  decreases node
  claim is_all_left_of(subtree(given, node), subtree(given, node + 1))

  if node == 1 { return }

  a_subtree_splits(given, node / 2)
  if node % 2 == 0 {
    subtrees_are_depth_first(given, node / 2)
  } else {
    neighbors_are_in_order(given, node / 2)
    a_subtree_splits(given, node / 2 + 1)
  }
}

proof fn a_node_heads_its_subtree(tree: [Listing], given: [Listing], node: Int) {
  require is_in_level_order(tree, given), given.size <= 1 << 56
  claim if tree.get(first_of(node)) is some(best) { subtree(given, node).has(best) }

  if tree.get(first_of(node)) is some(best) {
    below_is_in_the_subtree(tree, given, first_of(node), best)
  }
}

proof fn level_order_is_a_tree(tree: [Listing], given: [Listing]) {
  require is_in_level_order(tree, given), is_depth_first(given), given.size <= 1 << 56
  claim is_tree(tree)

  prove every offset in 0..tree.size {
    every x: Listing {
      if is_below(tree, offset, x) { standing(tree[offset]) <= standing(x) }
    }
  } by {
    below_is_in_the_subtree(tree, given, offset, x)
    subtrees_are_depth_first(given, node_at(offset))
  }

  prove every node in 1..tree.size + 1 { shape.is_between_neighbors(tree, node) } by {
    prove every x: Listing {
      if is_in_subtree(tree, node, x) { subtree(given, node).has(x) }
    }

    a_node_heads_its_subtree(tree, given, node - 1)
    a_node_heads_its_subtree(tree, given, node + 1)
    if node > 1 and not is_first_on_level(node) { neighbors_are_in_order(given, node - 1) }
    if not is_first_on_level(node + 1) { neighbors_are_in_order(given, node) }
  }
}
