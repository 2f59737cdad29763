// What it means for listings to be arranged. Arranging proves this, and queries rely on it.
part proofs/shape

import ./key { standing }
import ./listing { Group, Listing, group_of }
import ./tree { node_size }

// The listings are in order of group, and each group's are a tree.
pub spec fn is_arranged(listings: [Listing]) -> Bool {
  opaque

  is_in_group_order(listings) and every group: Group { is_tree(tree_of(listings, group)) }
}

pub spec fn is_in_group_order(listings: [Listing]) -> Bool {
  every j in 0..listings.size {
    every i in 0..j { group_of(listings[i]) <= group_of(listings[j]) }
  }
}

pub spec fn group_start(listings: [Listing], group: Int) -> Int {
  opaque

  claim 0 <= result <= listings.size

  listings.find_where(each => group_of(each) >= group) else listings.size
}

pub spec fn tree_of(listings: [Listing], group: Group) -> [Listing] {
  opaque

  start = group_start(listings, group)
  listings[start..max(start, group_start(listings, group + 1))]
}

// These are the two rules at the top of tree.stet.
pub spec fn is_tree(tree: [Listing]) -> Bool {
  opaque

  (every offset in 0..tree.size { is_best_below(tree, offset) })
    and every node in 1..tree.size + 1 { is_between_neighbors(tree, node) }
}

pub spec fn is_best_below(tree: [Listing], offset: Int) -> Bool {
  every x: Listing {
    if is_below(tree, offset, x) { standing(tree[offset]) <= standing(x) }
  }
}

pub spec fn is_between_neighbors(tree: [Listing], node: Int) -> Bool {
  every x: Listing {
    if is_in_subtree(tree, node, x) {
      (if not is_first_on_level(node) and tree.get(first_of(node - 1)) is some(left) {
        place_across(left) <= place_across(x)
      })
        and if not is_first_on_level(node + 1) and tree.get(first_of(node + 1)) is some(right) {
          place_across(x) <= place_across(right)
        }
    }
  }
}

pub spec fn is_first_on_level(node: Int) -> Bool {
  opaque

  node == 1 or (node > 1 and node % 2 == 0 and is_first_on_level(node / 2))
}

// A number that's lower for a listing that's further left: by hours, and then by rank.
pub spec fn place_across(listing: Listing) -> Int {
  (Int(listing.fewest_minutes()) << 128) + standing(listing)
}

// The offset of a node's best listing.
pub spec fn first_of(node: Int) -> Int { (node - 1) * node_size }

pub spec fn node_at(offset: Int) -> Int { offset / node_size + 1 }

// Whether x is at this offset, later in its node, or anywhere under the node.
pub spec fn is_below(tree: [Listing], offset: Int, x: Listing) -> Bool {
  opaque

  decreases tree.size - offset
  claim if result { 0 <= offset < tree.size }

  if offset < 0 or offset >= tree.size { return false }
  if tree[offset] == x { return true }
  if (offset + 1) % node_size != 0 { return is_below(tree, offset + 1, x) }
  is_below(tree, first_of(2 * node_at(offset)), x)
    or is_below(tree, first_of(2 * node_at(offset) + 1), x)
}

pub spec fn is_in_subtree(tree: [Listing], node: Int, x: Listing) -> Bool {
  is_below(tree, first_of(node), x)
}

pub spec fn is_under(tree: [Listing], node: Int, x: Listing) -> Bool {
  is_in_subtree(tree, 2 * node, x) or is_in_subtree(tree, 2 * node + 1, x)
}

// Whether x is still ahead of someone who has read a node up to this offset, which may be its end.
pub spec fn remains_in(tree: [Listing], node: Int, offset: Int, x: Listing) -> Bool {
  if offset == first_of(node + 1) { is_under(tree, node, x) } else { is_below(tree, offset, x) }
}
