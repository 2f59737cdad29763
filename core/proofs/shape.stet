part of shape

pub proof fn one_step_down(tree: [Listing], offset: Int) {
  require 0 <= offset < tree.size
  claim every x: Listing {
    is_below(tree, offset, x)
      == (tree[offset] == x or remains_in(tree, node_at(offset), offset + 1, x))
  }
}

pub proof fn a_nodes_last_is_its_worst(tree: [Listing], node: Int, offset: Int) {
  last = first_of(node + 1) - 1

  require is_tree(tree), node >= 1, first_of(node) <= offset <= last < tree.size
  decreases last - offset

  claim is_below(tree, offset, tree[last])
  claim every x: Listing {
    if is_below(tree, offset, x) {
      standing(x) <= standing(tree[last]) or is_under(tree, node, x)
    }
  }

  if offset < last { a_nodes_last_is_its_worst(tree, node, offset + 1) }
}

pub proof fn neighbors_are_bounds(tree: [Listing], node: Int) {
  require is_tree(tree)
  claim is_between_neighbors(tree, node)
}

pub proof fn first_nodes_are_powers_of_two(node: Int) {
  require 0 <= node <= 1 << 60
  decreases node
  claim is_first_on_level(node) == node.is_power_of_two()

  unfold is_first_on_level(node)
  if node > 1 { first_nodes_are_powers_of_two(node / 2) }
}

proof fn is_below_the_root(tree: [Listing], offset: Int, x: Listing) {
  require is_below(tree, offset, x)
  decreases offset
  claim is_below(tree, 0, x)

  if offset > 0 {
    above = if offset % node_size != 0 { offset - 1 } else { first_of(node_at(offset) / 2 + 1) - 1 }
    is_below_the_root(tree, above, x)
  }
}

pub proof fn below_is_in_the_tree(tree: [Listing], offset: Int, x: Listing) {
  require is_below(tree, offset, x)
  decreases tree.size - offset
  claim tree.has(x)

  if tree[offset] == x { return }
  left = first_of(2 * node_at(offset))
  if (offset + 1) % node_size != 0 {
    below_is_in_the_tree(tree, offset + 1, x)
  } else {
    below_is_in_the_tree(tree, if is_below(tree, left, x) { left } else { left + node_size }, x)
  }
}

pub proof fn a_root_leads_to_its_group(listings: [Listing], group: Group) {
  start = group_start(listings, group)
  tree = tree_of(listings, group)

  require is_arranged(listings)

  claim every x: Listing {
    if listings.has(x) and group_of(x) == group { is_in_subtree(tree, 1, x) }
  }

  prove every at in start..start + tree.size { is_below(tree, 0, listings[at]) } by {
    is_below_the_root(tree, at - start, listings[at])
  }
}

pub proof fn trees_are_filters(listings: [Listing], group: Group) {
  tree = tree_of(listings, group)

  require is_in_group_order(listings)

  claim tree == listings.filter(x => group_of(x) == group)
}
