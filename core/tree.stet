// An implicit priority search tree: one occupation's listings, with no links and no split keys.
//
// A node is `node_size` listings in order of rank, and only the last node may have fewer. Nodes are
// numbered from 1 and stored level by level, and the children of node n are 2n and 2n + 1. Two
// rules give the positions their meaning:
// - Nothing in a child ranks before anything in its parent, so the tree is a heap by pay.
// - On each level, a node's whole subtree comes before the next node's in `is_left_of`. So any
//   listings of a node's two neighbors bound the hours of all that's under it.
import ./across
import ./key
import ./listing { Listing, rank_of, toggle_mark }
import ./pay { order_of }
import ./places { Keys, most_keys, places_of }
import ./radix { end_of_run }
import ./shape

// Larger nodes make fewer entries in a search's queue, but more reads at the ends of its range.
pub const node_size = 8

pub type Node = Size where it >= 1

// The position of a node's best listing.
pub inline fn offset_of(node: Node) -> Size { (node - 1) * node_size }

// The order across the tree: by hours, and then by rank.
pub inline fn is_left_of(a: Listing, b: Listing) -> Bool {
  claim result == (shape.across(a) < shape.across(b))

  proof key.keys_are_in_order_of_rank(a, b)
  if a.minutes != b.minutes { a.minutes < b.minutes } else { rank_of(a).is_before(rank_of(b)) }
}

// Turns one occupation's listings, sorted by `is_left_of`, into a tree in n log n time.
pub fn arrange(edit tree: [Listing]) {
  proved require across.is_sorted(tree) and radix.are_alike(tree, :occupation)
  claim never allocates
  claim is_permutation(tree, old tree) and shape.is_tree(tree)

  arrange_depth_first(edit tree)

  // Only full nodes can trade places, so a short one goes to the end first.
  (nodes, left_over) = (tree.size / node_size, tree.size % node_size)
  if left_over > 0 {
    tree[depth_first_position(nodes + 1, nodes + 1) * node_size..].rotate_left(left_over)
  }

  put_in_level_order(edit tree[..nodes * node_size])
}

// Makes a sorted stretch into a root, its left subtree and then its right one.
// allow(may-not-terminate): each call gets at most two thirds of the stretch.
fn arrange_depth_first(edit stretch: [Listing]) {
  // If the hours are all the same, it's in order of rank, and that's such a tree already.
  if stretch.is_empty() or stretch[0].minutes == stretch[stretch.size - 1].minutes { return }
  if stretch.size <= most_keys { return arrange_short(edit stretch) }
  move_best_to_front(edit stretch)
  middle = node_size + left_size(stretch.size)
  arrange_depth_first(edit stretch[node_size..middle])
  arrange_depth_first(edit stretch[middle..])
}

// The number of listings under the root's left child, in a tree that has more than a root.
fn left_size(size: Size) -> Int {
  half_level = node_size << (size.ceil_div(node_size).bit_width() - 2)
  on_last_level = size - (2 * half_level - node_size)
  half_level - node_size + min(on_last_level, half_level)
}

// Moves a node's worth of the best listings to the front, and leaves the rest sorted behind them.
fn move_best_to_front(edit stretch: [Listing]) {
  require stretch.size >= node_size

  var positions = find_best(stretch), best = [stretch[0]; node_size]
  for at in 0..node_size { best[at] = stretch[positions[at]] }

  // This sorts the positions without a branch.
  for at in 1..node_size {
    for to in reverse 0..at {
      (positions[to], positions[to + 1]) =
        (min(positions[to], positions[to + 1]), max(positions[to], positions[to + 1]))
    }
  }

  // Each gap between two of the best moves back, by the number of them that come after it.
  for at in reverse 0..node_size {
    start = if at == 0 { 0 } else { positions[at - 1] + 1 }
    stretch.copy_items(start, start + node_size - at, positions[at] - start)
  }

  stretch[..node_size].copy_from(best)
}

// The positions of a sorted stretch's best listings, in order of rank. Of two that pay alike, the
// earlier ranks first.
fn find_best(stretch: [Listing]) -> [Int; node_size] {
  var positions = [0; node_size], rates = [-1; node_size], at = 0
  while at < stretch.size {
    rate = order_of(stretch[at].rate())
    if rate <= rates[node_size - 1] {
      // The rest with these hours pay no more.
      minutes = stretch[at].minutes
      at = end_of_run(stretch, at, each => each.minutes == minutes)
      continue
    }

    var place = node_size - 1
    while place > 0 and rates[place - 1] < rate {
      (rates[place], positions[place]) = (rates[place - 1], positions[place - 1])
      place -= 1
    }

    (rates[place], positions[place]) = (rate, at)
    at += 1
  }

  positions
}

// Ranks a short stretch once, and then only has to move positions, which are bytes.
fn arrange_short(edit stretch: [Listing]) {
  require 0 < stretch.size <= most_keys

  var keys = Keys {}, given = [stretch[0]; most_keys]
  for at, listing in stretch {
    given[at] = listing
    (keys.high[at], keys.low[at]) = (-order_of(listing.rate()), at)
  }

  ranks = places_of(keys, stretch.size)
  var by_rank = [u8(0); most_keys], by_hours = [u8(0); most_keys]
  for at in 0..stretch.size { (by_rank[ranks[at]], by_hours[at]) = (u8(at), u8(at)) }
  deal(edit by_rank[..stretch.size], edit by_hours[..stretch.size], ranks)
  for at in 0..stretch.size { stretch[at] = given[by_rank[at]] }
}

// Given a subtree's positions in two orders, puts `by_rank` in depth-first order. Its first node is
// in place already, and the rest are dealt to the left or the right without leaving their order.
// allow(may-not-terminate): each call gets at most two thirds of the positions.
fn deal(edit by_rank: [u8], edit by_hours: [u8], ranks: [Int; most_keys]) {
  size = by_rank.size
  if size <= 2 * node_size { return }

  last_in_root = ranks[by_rank[node_size - 1]]
  var kept = 0
  for at in 0..size {
    position = by_hours[at]
    by_hours[kept] = position
    kept += Int(ranks[position] > last_in_root)
  }

  left = left_size(size)
  first_on_right = by_hours[left]
  var undealt = [u8(0); most_keys], to_left = node_size, to_right = node_size + left
  undealt[..size].copy_from(by_rank)
  for position in undealt[node_size..size] {
    is_left = position < first_on_right
    by_rank[if is_left { to_left } else { to_right }] = position
    to_left += Int(is_left)
    to_right += Int(not is_left)
  }

  deal(edit by_rank[node_size..node_size + left], edit by_hours[..left], ranks)
  deal(edit by_rank[node_size + left..], edit by_hours[left..kept], ranks)
}

// Follows each cycle of the change from depth-first order, and marks the nodes that it fills so
// that no cycle is followed twice.
fn put_in_level_order(edit tree: [Listing]) {
  nodes = tree.size / node_size
  if nodes <= 3 { return }  // The two orders are the same.
  occupation = tree[0].occupation
  var held = [tree[0]; node_size]
  for first in 2..=nodes {
    if tree[offset_of(first)].occupation == occupation {
      held.copy_from(tree[offset_of(first)..offset_of(first + 1)])
      var node = first
      loop {
        source = 1 + depth_first_position(node, nodes)
        if source == first { break }
        tree.copy_items(offset_of(source), offset_of(node), node_size)
        toggle_mark(edit tree[offset_of(node)])
        node = source
      }

      tree[offset_of(node)..offset_of(node + 1)].copy_from(held)
      toggle_mark(edit tree[offset_of(node)])
    }

    toggle_mark(edit tree[offset_of(first)])
  }
}

// How many nodes a depth-first walk meets before this one, in a tree of that many nodes.
inline fn depth_first_position(node: Node, nodes: Node) -> Size {
  (depth, height) = (node.bit_width() - 1, nodes.bit_width() - 1)
  nodes_to_left = node - (1 << depth)
  leaves_to_left = nodes_to_left << (height - depth)
  missing_leaves = max(leaves_to_left - (nodes + 1 - (1 << height)), 0)
  depth + 2 * leaves_to_left - nodes_to_left.count_ones() - missing_leaves
}
