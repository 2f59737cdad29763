part of positions

proof fn widest_level_is_a_power(nodes: Node) {
  decreases nodes
  claim widest_level(nodes) == 1 << (nodes.bit_width() - 1)

  if nodes > 1 { widest_level_is_a_power(nodes / 2) }
}

spec fn leaves_under(node: Node, nodes: Node) -> Int {
  1 << max(nodes.bit_width() - node.bit_width(), 0)
}

proof fn one_level_down(node: Node, nodes: Node) {
  parent = node / 2

  require node > 1, node.bit_width() <= nodes.bit_width()

  claim parent.bit_width() == node.bit_width() - 1
  claim leaves_under(parent, nodes) == 2 * leaves_under(node, nodes)
  claim leaves_before(node, nodes)
    == leaves_before(parent, nodes) + if node % 2 == 1 { leaves_under(node, nodes) } else { 0 }
  claim index_on_level(node).count_ones() == index_on_level(parent).count_ones() + node % 2

  prove parent.bit_width() == node.bit_width() - 1
  prove index_on_level(node) == 2 * index_on_level(parent) + node % 2
  one_more_bit(index_on_level(node))
  shifting_one_less(index_on_level(parent), node % 2, nodes.bit_width() - node.bit_width())
}

proof fn one_more_bit(number: Size) {
  claim number.count_ones() == (number / 2).count_ones() + number % 2
}

proof fn shifting_one_less(number: Size, bit: Int, shift: Int) {
  require 0 <= bit <= 1, 0 <= shift < 62
  claim (2 * number + bit) << shift
    == (number << (shift + 1)) + if bit == 1 { 1 << shift } else { 0 }
}

proof fn widest_level_between(bits: Int, nodes: Int) {
  require 0 <= bits < 62, 1 << bits <= nodes < 2 << bits
  decreases bits
  claim widest_level(nodes) == 1 << bits

  if bits > 0 { widest_level_between(bits - 1, nodes / 2) }
}

// A subtree is full but for its last level, which has `last` listings.
proof fn sharing_a_subtree(bits: Int, last: Int) {
  half = node_size << bits

  require 0 <= bits < 60, 0 <= last <= 2 * half

  claim left_share(2 * half - node_size + last) == half - node_size + min(last, half)

  size = 2 * half - node_size + last
  widest_level_between(if last > 0 { bits + 1 } else { bits }, (size + node_size - 1) / node_size)
}

proof fn closed_forms(size: Size, nodes: Node, node: Node) {
  last_level = size - node_size * (widest_level(nodes) - 1)
  to_spare = last_level - node_size * leaves_before(node, nodes)
  room = node_size * leaves_under(node, nodes)

  require first_of(nodes) < size <= first_of(nodes + 1), node.bit_width() <= nodes.bit_width()
  decreases node

  claim weight(size, node) == room - node_size + min(max(to_spare, 0), room)
  claim start(size, node) == node_size * full_position(node, nodes) + min(to_spare, 0)

  widest_level_is_a_power(nodes)
  if node > 1 {
    one_level_down(node, nodes)
    closed_forms(size, nodes, node / 2)
    parents_spare = last_level - node_size * leaves_before(node / 2, nodes)
    sharing_a_subtree(nodes.bit_width() - node.bit_width(), min(max(parents_spare, 0), 2 * room))
  }
}

pub proof fn nodes_before_is_a_start(size: Size, nodes: Node, node: Node) {
  require node <= nodes,
    size == first_of(nodes + 1) or (node == nodes and first_of(nodes) < size <= first_of(nodes + 1))
  claim start(size, node) == node_size * nodes_before(node, nodes)

  widest_level_is_a_power(nodes)
  closed_forms(size, nodes, node)
}

// Sharing out the listings by `left_share` makes the same nodes as filling the levels in turn.
pub proof fn a_nodes_own_listings(size: Size, node: Int) {
  require node >= 1
  decreases node
  claim min(weight(size, node), node_size) == min(max(size - first_of(node), 0), node_size)

  nodes = (size + node_size - 1) / node_size
  if size == 0 { return }
  widest_level_is_a_power(nodes)
  if node < 2 * widest_level(nodes) {
    closed_forms(size, nodes, node)
  } else {
    if node / 2 < 2 * widest_level(nodes) {
      closed_forms(size, nodes, node / 2)
    } else {
      a_nodes_own_listings(size, node / 2)
    }
  }
}

spec fn is_inside(size: Int, node: Int, position: Int) -> Bool {
  start(size, node) <= position < start(size, node) + weight(size, node)
}

// Goes down from a node to find the offset whose source is this position.
spec fn offset_at(size: Int, node: Int, position: Int) -> Int {
  opaque

  decreases size - node

  if node < 1 or node > size { return -1 }
  if position < start(size, node) + node_size {
    return first_of(node) + position - start(size, node)
  }

  offset_at(
    size,
    if position < start(size, 2 * node + 1) { 2 * node } else { 2 * node + 1 },
    position,
  )
}

proof fn the_root_leads_to(size: Size, node: Int, position: Int) {
  require node >= 1, is_inside(size, node, position)
  decreases node
  claim position < size and offset_at(size, 1, position) == offset_at(size, node, position)

  if node > 1 { the_root_leads_to(size, node / 2, position) }
}

pub proof fn sources_differ(size: Size, a: Int, b: Int) {
  require 0 <= a < size, 0 <= b < size
  claim source(size, a) < size and (source(size, a) != source(size, b) or a == b)

  a_source_leads_back(size, a)
}

proof fn a_source_leads_back(size: Size, offset: Int) {
  require 0 <= offset < size
  claim source(size, offset) < size and offset_at(size, 1, source(size, offset)) == offset

  a_nodes_own_listings(size, node_at(offset))
  the_root_leads_to(size, node_at(offset), source(size, offset))
}

pub proof fn a_subtree_fits(size: Size, node: Int) {
  require node >= 1, first_of(node) < size
  claim weight(size, node) > 0 and start(size, node) + weight(size, node) <= size

  a_nodes_own_listings(size, node)
}

// The next three are about taking away the last node, which is short.
proof fn the_short_node_is_apart(size: Size, node: Int) {
  (own, short) = (start(size, node), start(size, node_at(size)))

  require size % node_size > 0, 1 <= node < node_at(size)

  claim own + node_size <= short or short + size % node_size <= own

  if own <= short < own + node_size {
    sources_differ(size, first_of(node) + short - own, first_of(node_at(size)))
  } else if short < own < short + size % node_size {
    sources_differ(size, first_of(node), first_of(node_at(size)) + own - short)
  }
}

proof fn weights_without_the_short_node(size: Size, node: Int) {
  left_over = size % node_size

  require left_over > 0, node >= 1
  decreases size - node

  claim weight(size, node) - weight(size - left_over, node)
    == if is_inside(size, node, start(size, node_at(size))) { left_over } else { 0 }

  if node < node_at(size) {
    the_short_node_is_apart(size, node)
    weights_without_the_short_node(size, 2 * node)
    weights_without_the_short_node(size, 2 * node + 1)
  }
}

pub proof fn starts_without_the_short_node(size: Size, node: Int) {
  left_over = size % node_size
  (own, short) = (start(size, node), start(size, node_at(size)))

  require left_over > 0, 1 <= node < node_at(size)
  decreases node

  claim own + node_size <= short or short + left_over <= own
  claim start(size - left_over, node) == if own < short { own } else { own - left_over }

  the_short_node_is_apart(size, node)
  if node > 1 {
    starts_without_the_short_node(size, node / 2)
    weights_without_the_short_node(size, 2 * (node / 2))
  }
}
