// Where a complete tree's subtrees lie when it's stored depth first.
part proofs/positions

import ./shape { first_of, node_at }
import ./tree { Node, node_size }

// The number of listings under the root's left child, in a tree that has more than a root.
pub fn left_size(size: Size) -> Int {
  require size > node_size
  claim result == left_share(size)

  proof widest_level_is_a_power(size.ceil_div(node_size))
  half_level = node_size << (size.ceil_div(node_size).bit_width() - 2)
  on_last_level = size - (2 * half_level - node_size)
  half_level - node_size + min(on_last_level, half_level)
}

pub spec fn left_share(size: Int) -> Int {
  opaque

  claim 0 <= result <= max(size - node_size, 0)
  claim if node_size < size <= 2 * node_size { result == size - node_size }
  claim if size > 2 * node_size { result < size - node_size }

  if size <= node_size { return 0 }
  half_level = node_size * widest_level((size + node_size - 1) / node_size) / 2
  min(size - half_level, 2 * half_level - node_size)
}

// How many nodes the last level of a tree of this many nodes has room for.
pub spec fn widest_level(nodes: Int) -> Int {
  opaque

  claim result >= 1 and (nodes < 1 or result <= nodes < 2 * result)
  claim nodes < 2 or result % 2 == 0

  if nodes <= 1 { 1 } else { 2 * widest_level(nodes / 2) }
}

// The number of listings in a node's subtree, in a tree of this size.
pub spec fn weight(size: Int, node: Int) -> Int {
  opaque

  claim 0 <= result <= max(size, 0)

  if node <= 1 { return max(size, 0) }
  parent = weight(size, node / 2)
  if node % 2 == 0 { left_share(parent) } else { max(parent - node_size, 0) - left_share(parent) }
}

// Where that subtree starts.
pub spec fn start(size: Int, node: Int) -> Int {
  opaque

  claim result >= 0

  if node <= 1 { return 0 }
  start(size, node / 2)
    + node_size
    + if node % 2 == 0 { 0 } else { left_share(weight(size, node / 2)) }
}

// The depth-first position of the listing that has this offset in level order.
pub spec fn source(size: Int, offset: Int) -> Int {
  start(size, node_at(offset)) + offset % node_size
}

// How many nodes a depth-first walk meets before this one, in a tree of that many nodes.
pub inline fn depth_first_position(node: Node, nodes: Node) -> Size {
  proved require node <= nodes
  claim result == nodes_before(node, nodes)

  proof unfold nodes_before(node, nodes)
  proof widest_level_is_a_power(nodes)
  (depth, height) = (node.bit_width() - 1, nodes.bit_width() - 1)
  nodes_to_left = node - (1 << depth)
  leaves_to_left = nodes_to_left << (height - depth)
  missing_leaves = max(leaves_to_left - (nodes + 1 - (1 << height)), 0)
  depth + 2 * leaves_to_left - nodes_to_left.count_ones() - missing_leaves
}

pub spec fn nodes_before(node: Node, nodes: Node) -> Int {
  opaque

  full_position(node, nodes)
    - max(leaves_before(node, nodes) - (nodes + 1 - widest_level(nodes)), 0)
}

// These three are about the tree whose last level is filled out.
spec fn full_position(node: Node, nodes: Node) -> Int {
  depth = node.bit_width() - 1
  depth + 2 * leaves_before(node, nodes) - index_on_level(node).count_ones()
}

spec fn leaves_before(node: Node, nodes: Node) -> Int {
  index_on_level(node) << max(nodes.bit_width() - node.bit_width(), 0)
}

spec fn index_on_level(node: Node) -> Int { node - (1 << (node.bit_width() - 1)) }
