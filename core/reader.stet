// Finds the way through a board's trees. Every query reads its listings here, where they're
// counted.
import ./listing { Listing }
import ./shape { place_across, is_arranged, is_in_subtree, is_tree, start_of, tree_of }
import ./tree { Node, node_size, offset_of }

pub type Reader { pub readonly listings: [Listing], pub readonly reads: Int = 0 }
  claim is_arranged(@listings)

// Where one occupation's tree starts among the listings. It ends where the occupation changes,
// which saves a second search to find its size.
pub data Tree { start: Size, occupation: u32 }

pub spec fn Tree.is_in(self, listings: [Listing]) -> Bool {
  @start == start_of(listings, @occupation)
}

pub spec fn Reader.items(self, tree: Tree) -> [Listing] { tree_of(@listings, tree.occupation) }

// A range of weekly minutes, including both ends.
pub data Window { least: Int, most: Int }

pub fn Window.new(least: Duration, most: Duration) -> Window {
  claim every x: Listing { result.has(x) == (least <= x.hours() <= most) }
  claim every x: Listing { (x.fewest_minutes() >= result.least) == (x.hours() >= least) }

  minute = 1m.micros()
  Window { least: least.micros().ceil_div(minute), most: most.micros().floor_div(minute) }
}

pub fn Window.has(self, listing: Listing) -> Bool { @least <= listing.fewest_minutes() <= @most }

pub fn Reader.new(listings: [Listing]) -> Reader {
  proved require is_arranged(listings)

  Reader { listings }
}

// This has a name so that a claim can allow for the count's overflow, after 2^63 reads.
pub inline fn Reader.count(edit self, reads: Size) { @reads += reads }

pub const batch_size = 32

// Finds where the trees of a batch of occupations start. The binary searches go side by side, so
// that their waits for memory overlap.
pub fn Reader.starts_of(edit self, occupations: [u32]) -> [Size; batch_size] {
  require occupations.size <= batch_size
  claim every at, occupation in occupations { result[at] == start_of(@listings, occupation) }

  // Each start is at most `span` past the place that's been reached.
  var starts = [Size(0); batch_size], span = @listings.size
  while span > 0 {
    invariant every at, occupation in occupations {
      is_near_start(@listings, occupation, starts[at], span)
    }

    step = (span + 1) / 2
    span -= step
    next_step = (span + 1) / 2
    for at, occupation in occupations {
      (stay, move) = (starts[at], starts[at] + step)
      @listings.prefetch(stay + next_step - 1)
      @listings.prefetch(move + next_step - 1)
      starts[at] = if @listings[move - 1].occupation < occupation { move } else { stay }
    }

    @count(occupations.size)
  }

  starts
}

spec fn is_near_start(listings: [Listing], occupation: u32, from: Int, span: Int) -> Bool {
  from <= start_of(listings, occupation) <= from + span <= listings.size
}

pub inline fn Reader.listing(edit self, position: Size) -> Listing {
  @count(1)
  @listings[position]
}

// Returns none if the tree ends before this offset.
pub inline fn Reader.at(edit self, tree: Tree, offset: Size) -> Listing? {
  proved require tree.is_in(@listings)
  claim result == @items(tree).get(offset) and is_tree(@items(tree))
  claim if result is some(found) {
    found.occupation == tree.occupation and @listings.get(tree.start + offset) == found
  }

  listing = try @listings.get(tree.start + offset)
  @count(1)
  if listing.occupation == tree.occupation { listing } else { none }
}

pub proof fn Reader.shows_its_tree(self, tree: Tree, offset: Int) {
  require tree.is_in(@listings)
  claim if @items(tree).get(offset) is some(found) {
    found.occupation == tree.occupation and @listings.get(tree.start + offset) == found
  }
}

// Starts to fetch a listing that may soon be read.
pub inline fn Reader.prefetch(self, tree: Tree, offset: Size) {
  @listings.prefetch(tree.start + offset)
}

// A node lies in two or three cache lines.
pub inline fn Reader.prefetch_node(self, tree: Tree, node: Node) {
  for offset in [0, node_size / 2, node_size - 1] { @prefetch(tree, offset_of(node) + offset) }
}

// The best of the node before this one on its level. This one's subtree has nothing to its left.
pub inline fn Reader.left_bound(edit self, tree: Tree, node: Node) -> Listing? {
  proved require tree.is_in(@listings)
  claim if result is some(bound) {
    every x: Listing {
      if is_in_subtree(@items(tree), node, x) { place_across(bound) <= place_across(x) }
    }
  }

  proof shape.first_nodes_are_powers_of_two(node)
  if node.is_power_of_two() { none } else { @at(tree, offset_of(node - 1)) }
}

// The best of the node after this one on its level. This one's subtree has nothing to its right.
pub inline fn Reader.right_bound(edit self, tree: Tree, node: Node) -> Listing? {
  proved require tree.is_in(@listings)
  claim if result is some(bound) {
    every x: Listing {
      if is_in_subtree(@items(tree), node, x) { place_across(x) <= place_across(bound) }
    }
  }

  proof shape.first_nodes_are_powers_of_two(node + 1)
  if (node + 1).is_power_of_two() { none } else { @at(tree, offset_of(node + 1)) }
}

// Whether a node's subtree might have something in the window, given the node's best listing. Of
// the nodes whose best is outside the window, only the nearest on each side passes.
pub inline fn Reader.may_reach(
  edit self,
  window: Window,
  tree: Tree,
  node: Node,
  listing: Listing,
) -> Bool {
  proved require tree.is_in(@listings)
  claim every x: Listing {
    if is_in_subtree(@items(tree), node, x) and window.has(x) { result }
  }

  if listing.fewest_minutes() < window.least {
    not (@right_bound(tree, node) is some(bound) and bound.fewest_minutes() < window.least)
  } else if listing.fewest_minutes() > window.most {
    not (@left_bound(tree, node) is some(bound) and bound.fewest_minutes() > window.most)
  } else {
    true
  }
}
