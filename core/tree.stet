// An implicit priority search tree: one occupation's listings, with no links and no split keys.
//
// Nodes are numbered from 1, level by level. Node n is at index n - 1, and its children are 2n and
// 2n + 1. Two rules give the positions their meaning:
// - No child ranks before its parent, so the tree is a heap by pay.
// - On each level, a node's whole subtree comes before the next node's in `is_left_of`. So each
//   level is sorted by hours, and a node's two neighbors bound the hours of all that's under it.
import sorted
import ./listing { Listing, rank_of }

pub type Node = Size where it >= 1

// The order across the tree: by hours, and then by rank.
pub inline fn is_left_of(a: Listing, b: Listing) -> Bool {
  if a.minutes != b.minutes { a.minutes < b.minutes } else { rank_of(a).is_before(rank_of(b)) }
}

// Turns listings that are sorted by `is_left_of` into a tree, in n log n time.
pub fn arrange(edit tree: [Listing]) {
  claim never allocates

  // The last level is whatever the others leave, and that's already in order.
  for depth in 0..tree.size.bit_width() - 1 { fill_level(edit tree, depth) }
}

// The listings from this level on are sorted, so each of its subtrees is a stretch of them. This
// moves the best of each stretch to the level, and leaves the rest sorted behind it.
fn fill_level(edit tree: [Listing], depth: Int) {
  first = 1 << depth
  var end = tree.size, rest_start = tree.size
  for node in reverse first..2 * first {
    start = end - subtree_size(tree.size, node)
    best = start + find_best(tree[start..end])
    for at in reverse start..end {
      if at == best { continue }
      rest_start -= 1
      tree.swap(at, rest_start)
    }

    end = start
  }

  // The swaps keep the order of the rest, but shuffle the listings that were chosen.
  sorted.sort_unstable(edit tree[end..rest_start], is_left_of)
}

fn subtree_size(tree_size: Size, node: Node) -> Int {
  levels_below = tree_size.bit_width() - node.bit_width()
  widest = 1 << levels_below
  on_last_level = (tree_size + 1 - node * widest).clamp(0, widest)
  widest - 1 + on_last_level
}

// The position of the best listing in a stretch that's sorted by `is_left_of`.
fn find_best(stretch: [Listing]) -> Size {
  var best = 0, best_rank = rank_of(stretch[0])
  for at in 1..stretch.size {
    // Of the listings that have the same hours, the first is the best.
    if stretch[at].minutes == stretch[at - 1].minutes { continue }
    rank = rank_of(stretch[at])
    if rank.is_before(best_rank) { (best, best_rank) = (at, rank) }
  }

  best
}
