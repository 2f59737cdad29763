// Moves the nodes of a tree that's stored depth first, so that it's stored level by level.
part proofs/level_order

import ./depth_first { is_all_left_of, is_depth_first }
import ./key { standing }
import ./listing { Listing, marked, marking_twice_restores, toggle_mark }
import ./positions { depth_first_position, left_share, source, start, weight }
import ./radix { are_alike }
import ./reorder
import ./shape { first_of, is_below, is_first_on_level, is_in_subtree, is_tree, node_at }
import ./tree { node_size, offset_of }

pub fn arrange(edit tree: [Listing]) {
  proved require is_depth_first(tree) and are_alike(tree, :group)
  claim is_permutation(tree, old tree) and is_tree(tree)

  // Only full nodes can trade places, so a short one goes to the end first.
  (nodes, left_over) = (tree.size / node_size, tree.size % node_size)
  if left_over > 0 {
    proof positions.nodes_before_is_a_start(tree.size, nodes + 1, nodes + 1)
    proof positions.a_subtree_fits(tree.size, nodes + 1)
    tree[depth_first_position(nodes + 1, nodes + 1) * node_size..].rotate_left(left_over)
  }

  spec rotated = tree
  move_full_nodes(edit tree[..nodes * node_size])
  prove every offset in 0..tree.size {
    (old tree).get(source(tree.size, offset)) == tree[offset]
  } by {
    rotating_leaves_room(rotated, old tree, offset)
  }

  proof level_order_loses_nothing(tree, old tree)
  proof level_order_is_a_tree(tree, old tree)
}

spec fn is_in_level_order(tree: [Listing], given: [Listing]) -> Bool {
  tree.size == given.size
    and every offset in 0..tree.size { given.get(source(given.size, offset)) == tree[offset] }
}

// Follows each cycle of the change from depth-first order, and marks the nodes that it fills so
// that no cycle is followed twice.
fn move_full_nodes(edit tree: [Listing]) {
  proved require tree.size % node_size == 0 and are_alike(tree, :group)
  claim is_in_level_order(tree, old tree)

  nodes = tree.size / node_size
  if nodes <= 3 {
    proof three_nodes_stay_put(tree.size)
    return
  }

  proof origins_differ(tree.size)
  occupation = tree[0].occupation
  var held = [tree[0]; node_size]
  spec var filled = SpecSet<Int>().with_key(1)
  for first in 2..nodes + 1 {
    invariant has_filled(tree, old tree, filled, first)
      and every node in 1..first { filled.has(node) }
    invariant every node in 1..nodes + 1 {
      if filled.has(origin(tree.size, node)) { filled.has(node) }
    }

    prove (tree[offset_of(first)].occupation == occupation) == not filled.has(first)
    if tree[offset_of(first)].occupation == occupation {
      held.copy_from(tree[offset_of(first)..offset_of(first + 1)])
      var node = first
      loop {
        invariant 1 <= node <= nodes
          and not filled.has(node)
          and (node == first or filled.has(first))
        invariant has_filled(tree, old tree, filled, first)
          and every other in 1..first { filled.has(other) }
        invariant every other in 1..nodes + 1 {
          from = origin(tree.size, other)
          if from != first and (from == node or filled.has(from)) { filled.has(other) }
        }

        proof positions.nodes_before_is_a_start(tree.size, nodes, node)
        from = 1 + depth_first_position(node, nodes)
        if from == first { break }
        spec before = tree
        tree.copy_items(offset_of(from), offset_of(node), node_size)
        toggle_mark(edit tree[offset_of(node)])
        proof filling_a_node(tree, before, old tree, filled, first, node)
        spec filled = filled.with_key(node)
        node = from
      }

      spec before = tree
      tree[offset_of(node)..offset_of(node + 1)].copy_from(held)
      toggle_mark(edit tree[offset_of(node)])
      proof filling_a_node(tree, before, old tree, filled, first, node)
      spec filled = filled.with_key(node)
    }

    proof marking_twice_restores((old tree)[source(tree.size, offset_of(first))])
    toggle_mark(edit tree[offset_of(first)])
  }
}

// The node of the depth-first tree that has to move to this one.
spec fn origin(size: Int, node: Int) -> Int { node_at(start(size, node)) }

// A node that's been filled has its new listings, and is marked until `first` has passed it.
spec fn has_filled(tree: [Listing], given: [Listing], filled: SpecSet<Int>, first: Int) -> Bool {
  tree.size == given.size and every offset in 0..tree.size {
    if not filled.has(node_at(offset)) {
      tree[offset] == given[offset]
    } else {
      given.get(source(given.size, offset)) is some(x)
        and tree[offset]
          == if offset % node_size == 0 and node_at(offset) >= first { marked(x) } else { x }
    }
  }
}
