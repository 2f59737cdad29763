// Finds the way through a board's trees. Every query reads its listings here, where they're
// counted.
import ./listing { Listing }
import ./tree { Node }

pub type Reader { listings: [Listing], pub readonly reads: Size = 0 }

// Where one occupation's tree is among the listings.
pub data Tree { start: Size, size: Size }

// A range of weekly minutes, including both ends.
pub data Window { least: Int, most: Int }

pub fn Window.new(least: Duration, most: Duration) -> Window {
  minute = 1m.micros()
  Window { least: least.micros().ceil_div(minute), most: most.micros().floor_div(minute) }
}

pub fn Window.has(self, listing: Listing) -> Bool { @least <= listing.minutes <= @most }

pub fn Reader.new(listings: [Listing]) -> Reader { Reader { listings } }

// An occupation that has no listings has an empty tree.
pub fn Reader.tree_of(edit self, occupation: u32) -> Tree {
  // Both searches cover the whole list, so that the second retraces the first through the cache.
  start = @count_while(each => each < occupation)
  end = @count_while(each => each <= occupation)
  Tree { start, size: end - start }
}

inline fn Reader.count_while(edit self, is_early: fn(u32) -> Bool) -> Size {
  var reads = 0
  count = @listings.partition_point(listing => {
    reads += 1
    is_early(listing.occupation)
  })

  @reads += reads
  count
}

pub inline fn Reader.at(edit self, tree: Tree, node: Node) -> Listing {
  @reads += 1
  @listings[tree.start + node - 1]
}

// The node before this one on its level. Nothing in this one's subtree is to the left of it.
pub inline fn Reader.left_bound(edit self, tree: Tree, node: Node) -> Listing? {
  if node.is_power_of_two() { none } else { @at(tree, node - 1) }
}

// The node after this one on its level. Nothing in this one's subtree is to the right of it.
pub inline fn Reader.right_bound(edit self, tree: Tree, node: Node) -> Listing? {
  if node == tree.size or (node + 1).is_power_of_two() { none } else { @at(tree, node + 1) }
}

// Whether a node's subtree might have something in the window, given the node's own listing. Of
// the nodes outside the window, only the nearest on each side passes, so at most two on a level.
pub inline fn Reader.may_reach(
  edit self,
  window: Window,
  tree: Tree,
  node: Node,
  listing: Listing,
) -> Bool {
  if listing.minutes < window.least {
    not (@right_bound(tree, node) is some(bound) and bound.minutes < window.least)
  } else if listing.minutes > window.most {
    not (@left_bound(tree, node) is some(bound) and bound.minutes > window.most)
  } else {
    true
  }
}

// Walks a tree depth first, from the left, and only goes below a node if `enter` returns true for
// it. A node's number spells out the path to it, so this needs no stack.
pub inline fn Tree.walk(self, enter: fn(Node) -> Bool) {
  var node = 1
  loop {
    if node <= @size and enter(node) {
      node *= 2
    } else {
      // Climb out of every subtree that ends here, and step to the right.
      node = (node + 1) >> (node + 1).trailing_zeros()
      if node == 1 { return }
    }
  }
}
