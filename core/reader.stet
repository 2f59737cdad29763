// Finds the way through a board's trees. Every query reads its listings here, where they're
// counted.
import ./listing { Listing }
import ./tree { Node, node_size, offset_of }

pub type Reader { listings: [Listing], pub readonly reads: Int = 0 }

// Where one occupation's tree starts among the listings. It ends where the occupation changes,
// which saves a second search to find its size.
pub data Tree { start: Size, occupation: u32 }

// A range of weekly minutes, including both ends.
pub data Window { least: Int, most: Int }

pub fn Window.new(least: Duration, most: Duration) -> Window {
  minute = 1m.micros()
  Window { least: least.micros().ceil_div(minute), most: most.micros().floor_div(minute) }
}

pub fn Window.has(self, listing: Listing) -> Bool { @least <= listing.minutes <= @most }

pub fn Reader.new(listings: [Listing]) -> Reader { Reader { listings } }

pub const batch_size = 32

// Finds where the trees of a batch of occupations start. The binary searches go side by side, so
// that their waits for memory overlap.
pub fn Reader.starts_of(edit self, occupations: [u32]) -> [Size; batch_size] {
  require occupations.size <= batch_size

  // Each start is at most `span` past the place that's been reached.
  var starts = [Size(0); batch_size], span = @listings.size
  while span > 0 {
    step = (span + 1) / 2
    span -= step
    next_step = (span + 1) / 2
    for at, occupation in occupations {
      (stay, move) = (starts[at], starts[at] + step)
      @listings.prefetch(stay + next_step - 1)
      @listings.prefetch(move + next_step - 1)
      starts[at] = if @listings[move - 1].occupation < occupation { move } else { stay }
    }

    @reads += occupations.size
  }

  starts
}

pub inline fn Reader.listing(edit self, position: Size) -> Listing {
  @reads += 1
  @listings[position]
}

// Returns none if the tree ends before this offset.
pub inline fn Reader.at(edit self, tree: Tree, offset: Size) -> Listing? {
  listing = try @listings.get(tree.start + offset)
  @reads += 1
  if listing.occupation == tree.occupation { listing } else { none }
}

// Starts to fetch a listing that may soon be read.
pub inline fn Reader.prefetch(self, tree: Tree, offset: Size) {
  @listings.prefetch(tree.start + offset)
}

// A node lies in two or three cache lines.
pub inline fn Reader.prefetch_node(self, tree: Tree, node: Node) {
  for offset in [0, node_size / 2, node_size - 1] { @prefetch(tree, offset_of(node) + offset) }
}

// The best of the node before this one on its level. This one's subtree has nothing to its left.
pub inline fn Reader.left_bound(edit self, tree: Tree, node: Node) -> Listing? {
  if node.is_power_of_two() { none } else { @at(tree, offset_of(node - 1)) }
}

// The best of the node after this one on its level. This one's subtree has nothing to its right.
pub inline fn Reader.right_bound(edit self, tree: Tree, node: Node) -> Listing? {
  if (node + 1).is_power_of_two() { none } else { @at(tree, offset_of(node + 1)) }
}

// Whether a node's subtree might have something in the window, given the node's best listing. Of
// the nodes whose best is outside the window, only the nearest on each side passes.
pub inline fn Reader.may_reach(
  edit self,
  window: Window,
  tree: Tree,
  node: Node,
  listing: Listing,
) -> Bool {
  if listing.minutes < window.least {
    not (@right_bound(tree, node) is some(bound) and bound.minutes < window.least)
  } else if listing.minutes > window.most {
    not (@left_bound(tree, node) is some(bound) and bound.minutes > window.most)
  } else {
    true
  }
}

// Walks a tree depth first, from the left, and only goes below a node if `enter` returns true for
// it, which it mustn't for a node that's missing. A node's number spells out the path to it, so
// this needs no stack.
pub inline fn walk(enter: fn(Node) -> Bool) {
  var node = 1
  loop {
    if enter(node) {
      node *= 2
    } else {
      // Climb out of every subtree that ends here, and step to the right.
      node = (node + 1) >> (node + 1).trailing_zeros()
      if node == 1 { return }
    }
  }
}
