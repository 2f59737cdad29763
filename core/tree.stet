// An implicit priority search tree: one group's listings, with no links and no split keys.
//
// A node is `node_size` listings in order of rank, and only the last node may have fewer. Nodes are
// numbered from 1 and stored level by level, and the children of node n are 2n and 2n + 1. Two
// rules give the positions their meaning:
// - Nothing in a child ranks before anything in its parent, so the tree is a heap by pay.
// - On each level, a node's whole subtree comes before the next node's in `is_left_of`. So any
//   listings of a node's two neighbors bound the fewest hours of all that's under it.
//
// shape.stet states these for the proofs, as far as the queries rely on them.
import ./across
import ./depth_first
import ./key
import ./level_order
import ./listing { Listing, rank_of }
import ./radix
import ./shape

// Larger nodes make fewer entries in a search's queue, but more reads at the ends of its range.
pub const node_size = 8

pub type Node = Size where it >= 1

// The position of a node's best listing.
pub inline fn offset_of(node: Node) -> Size { (node - 1) * node_size }

// The order across the tree: by fewest hours, and then by rank.
pub inline fn is_left_of(a: Listing, b: Listing) -> Bool {
  claim result == (shape.place_across(a) < shape.place_across(b))

  proof key.keys_are_in_order_of_rank(a, b)
  if a.fewest_minutes() != b.fewest_minutes() {
    a.fewest_minutes() < b.fewest_minutes()
  } else {
    rank_of(a).is_before(rank_of(b))
  }
}

// Turns one group's listings, sorted by `is_left_of`, into a tree in n log n time.
pub fn arrange(edit tree: [Listing]) {
  proved require across.is_sorted(tree) and radix.are_alike(tree, :group)
  claim never allocates
  claim is_permutation(tree, old tree) and shape.is_tree(tree)

  depth_first.arrange(edit tree)
  level_order.arrange(edit tree)
}
