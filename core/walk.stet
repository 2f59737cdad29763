// Walks a tree depth first, from the left. A node's number spells out the path to it, so this needs
// no stack: a walk goes on to node `2 * node`, or else skips that subtree with `node_after`.
import ./listing { Listing }
import ./shape { first_of, is_in_subtree, is_under }
import ./tree { Node }

// Climbs out of every subtree that ends with this one, and steps to the right.
pub inline fn node_after(node: Node) -> Node? {
  claim (result else 1) == after(node) and result != 1

  proof climbing_drops_zeros(node)
  next = (node + 1) >> (node + 1).trailing_zeros()
  if next == 1 { none } else { next }
}

pub spec fn after(node: Int) -> Int {
  opaque

  claim 1 <= result <= max(node + 1, 1) and (node % 2 == 0 or result <= max(node, 1))

  if node <= 1 { 1 } else if node % 2 == 0 { node + 1 } else { after(node / 2) }
}

proof fn climbing_drops_zeros(node: Node) {
  decreases node
  claim after(node) == (node + 1) >> (node + 1).trailing_zeros()

  if node > 1 and node % 2 == 1 {
    climbing_drops_zeros(node / 2)
    prove (node + 1) >> (node + 1).trailing_zeros()
      == (node / 2 + 1) >> (node / 2 + 1).trailing_zeros()
  }
}

// Whether a walk that has come to this node has yet to meet x.
pub spec fn is_yet_to_meet(tree: [Listing], node: Int, x: Listing) -> Bool {
  is_in_subtree(tree, node, x) or is_to_the_right(tree, node, x)
}

pub spec fn is_to_the_right(tree: [Listing], node: Int, x: Listing) -> Bool {
  opaque

  node > 1
    and ((node % 2 == 0 and is_in_subtree(tree, node + 1, x)) or is_to_the_right(tree, node / 2, x))
}

pub proof fn a_step_misses_nothing(tree: [Listing], node: Int) {
  require node >= 1
  claim every x: Listing {
    if is_under(tree, node, x) or is_to_the_right(tree, node, x) {
      is_yet_to_meet(tree, 2 * node, x)
    }
  }

  claim every x: Listing {
    if is_to_the_right(tree, node, x) { after(node) != 1 and is_yet_to_meet(tree, after(node), x) }
  }
}

// The most nodes that a walk can meet from this one on, counting those that it finds missing.
pub spec fn steps_left(tree: [Listing], node: Int) -> Int {
  steps_in(tree, node) + steps_to_the_right(tree, node)
}

pub spec fn steps_in(tree: [Listing], node: Int) -> Int {
  opaque

  decreases max(tree.size - first_of(node), 0)
  claim result >= 1

  if node < 1 or first_of(node) >= tree.size { return 1 }
  1 + steps_in(tree, 2 * node) + steps_in(tree, 2 * node + 1)
}

pub spec fn steps_to_the_right(tree: [Listing], node: Int) -> Int {
  opaque

  claim result >= 0

  if node <= 1 { return 0 }
  steps_to_the_right(tree, node / 2) + if node % 2 == 0 { steps_in(tree, node + 1) } else { 0 }
}

pub proof fn a_step_leaves_fewer(tree: [Listing], node: Int) {
  require node >= 1
  decreases node
  claim if first_of(node) < tree.size { steps_left(tree, 2 * node) < steps_left(tree, node) }
  claim if after(node) != 1 {
    steps_left(tree, after(node)) == steps_to_the_right(tree, node)
  }

  if node > 1 { a_step_leaves_fewer(tree, node / 2) }
}
