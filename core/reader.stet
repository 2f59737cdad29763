// Finds the way through a board's trees. Every query reads its listings here, where they're
// counted.
import ./listing { Group, Listing, fits, group_for, group_of }
import ./shape { place_across, is_arranged, is_in_subtree, is_tree, group_start, tree_of }
import ./tree { Node, node_size, offset_of }

pub type Reader { pub readonly listings: [Listing], pub readonly reads: Int = 0 }
  claim is_arranged(@listings)

// Where one group's tree starts among the listings. It ends where the group changes, which saves a
// second search to find its size.
pub data Tree { start: Size, group: Group }

pub spec fn Tree.occupation(self) -> u32 { u32(@group / 2) }
pub inline fn Tree.is_flexible(self) -> Bool { @group % 2 == 0 }

pub spec fn Tree.is_in(self, listings: [Listing]) -> Bool {
  @start == group_start(listings, @group)
}

pub spec fn Reader.items(self, tree: Tree) -> [Listing] { tree_of(@listings, tree.group) }

// A range of weekly minutes, including both ends.
pub data Window { least: Int, most: Int }

pub fn Window.new(least: Duration, most: Duration) -> Window {
  claim every x: Listing { result.has(x) == fits(x, least, most) }

  (first, last) = (minutes_rounded_up(least), most.micros().floor_div(1m.micros()))
  prove every x: Listing {
    fits(x, least, most) == (max(first, x.fewest_minutes()) <= min(last, x.most_minutes()))
  } by {
    listing.a_minute_that_fits(x, least, most, max(first, x.fewest_minutes()))
  }

  // A flexible job could span both ends of an empty range, so that's moved below every job.
  if first > last { Window { least: 0, most: -1 } } else { Window { least: first, most: last } }
}

pub fn minutes_rounded_up(time: Duration) -> Int {
  claim every x: Listing { (x.most_minutes() >= result) == (x.most_hours() >= time) }

  time.micros().ceil_div(1m.micros())
}

pub fn Window.has(self, listing: Listing) -> Bool {
  listing.fewest_minutes() <= @most and listing.most_minutes() >= @least
}

// Whether this is a flexible job whose most hours are below the window. Only its fewest hours have
// a place in its tree's order, so it has to be read to be ruled out.
pub inline fn Window.is_too_short(self, listing: Listing) -> Bool {
  listing.is_flexible() and listing.most_minutes() < @least
}

// No listing of this tree is in the window if its fewest minutes are below this.
pub inline fn Window.left_edge(self, tree: Tree) -> Int {
  if tree.is_flexible() { 0 } else { @least }
}

pub fn Reader.new(listings: [Listing]) -> Reader {
  proved require is_arranged(listings)

  Reader { listings }
}

// This has a name so that a claim can allow for the count's overflow, after 2^63 reads.
pub inline fn Reader.count(edit self, reads: Size) { @reads += reads }

pub const batch_size = 32

// Where the two trees of each of a batch of occupations start.
pub data Starts { flexible: [Size; batch_size], fixed: [Size; batch_size] }

pub inline fn Starts.fixed_tree(self, at: Size, occupation: u32) -> Tree {
  require at < batch_size

  Tree { start: @fixed[at], group: group_for(occupation, is_flexible: false) }
}

// Returns none if the occupation has no flexible listings.
pub inline fn Starts.flexible_tree(self, at: Size, occupation: u32) -> Tree? {
  require at < batch_size

  if @flexible[at] == @fixed[at] { return none }
  Tree { start: @flexible[at], group: group_for(occupation, is_flexible: true) }
}

// This looks at an occupation's first listing without counting it, so it's only for an occupation
// whose trees are then walked, which reads that same listing and counts it.
pub inline fn Starts.has_listings(self, at: Size, occupation: u32, listings: [Listing]) -> Bool {
  require at < batch_size

  listings.get(@flexible[at])?.occupation == occupation
}

pub inline fn Reader.starts_of(edit self, occupations: [u32]) -> Starts {
  require occupations.size <= batch_size
  claim are_starts(result.flexible, @listings, occupations, is_flexible: true)
  claim are_starts(result.fixed, @listings, occupations, is_flexible: false)

  // A binary search reads the listing at the place that it finds, which here is an occupation's
  // first. So it takes no further read to show that the occupation has no flexible tree.
  (flexible, has_met_flexible) = @find_groups(occupations, is_flexible: true)
  if not has_met_flexible { return Starts { flexible, fixed: flexible } }
  Starts { flexible, fixed: @find_groups(occupations, is_flexible: false).0 }
}

pub spec fn are_starts(
  starts: [Size; batch_size],
  listings: [Listing],
  occupations: [u32],
  is_flexible: Bool,
) -> Bool {
  occupations.size <= batch_size and every at, occupation in occupations {
    starts[at] == group_start(listings, group_for(occupation, is_flexible))
  }
}

// Finds where one group of each occupation starts, and says whether it read any flexible listing.
// The binary searches go side by side, so that their waits for memory overlap.
inline fn Reader.find_groups(
  edit self,
  occupations: [u32],
  is_flexible: Bool,
) -> ([Size; batch_size], Bool) {
  require occupations.size <= batch_size
  claim are_starts(result.0, @listings, occupations, is_flexible)
  claim result.1 or every at in 0..occupations.size { not is_flexible_at(@listings, result.0[at]) }

  // Each start is at most `span` past the place that's been reached.
  var starts = [Size(0); batch_size], span = @listings.size, has_met_flexible = false
  while span > 0 {
    invariant every at, occupation in occupations {
      start = group_start(@listings, group_for(occupation, is_flexible))
      starts[at] <= start <= starts[at] + span <= @listings.size
        and (has_met_flexible or start < starts[at] + span or not is_flexible_at(@listings, start))
    }

    step = (span + 1) / 2
    span -= step
    next_step = (span + 1) / 2
    for at, occupation in occupations {
      (stay, move) = (starts[at], starts[at] + step)
      @listings.prefetch(stay + next_step - 1)
      @listings.prefetch(move + next_step - 1)
      listing = @listings[move - 1]
      starts[at] = if is_before_group(listing, occupation, is_flexible) { move } else { stay }
      if listing.is_flexible() { has_met_flexible = true }
    }

    @count(occupations.size)
  }

  (starts, has_met_flexible)
}

// For an occupation's first group there's a quicker test, and every query starts with that one.
inline fn is_before_group(listing: Listing, occupation: u32, is_flexible: Bool) -> Bool {
  claim result == (group_of(listing) < group_for(occupation, is_flexible))

  if is_flexible { return listing.occupation < occupation }
  group_of(listing) < group_for(occupation, is_flexible)
}

spec fn is_flexible_at(listings: [Listing], position: Int) -> Bool {
  listings.get(position) is some(listing) and listing.is_flexible()
}

pub inline fn Reader.listing(edit self, position: Size) -> Listing {
  @count(1)
  @listings[position]
}

// Returns none if the tree ends before this offset.
pub inline fn Reader.at(edit self, tree: Tree, offset: Size) -> Listing? {
  proved require tree.is_in(@listings)
  claim result == @items(tree).get(offset) and is_tree(@items(tree))
  claim if result is some(found) {
    group_of(found) == tree.group and @listings.get(tree.start + offset) == found
  }

  listing = try @listings.get(tree.start + offset)
  @count(1)
  if group_of(listing) == tree.group { listing } else { none }
}

pub proof fn Reader.shows_its_tree(self, tree: Tree, offset: Int) {
  require tree.is_in(@listings)
  claim if @items(tree).get(offset) is some(found) {
    group_of(found) == tree.group and @listings.get(tree.start + offset) == found
  }
}

// A fixed tree has no job that starts below the window and reaches into it.
pub proof fn Reader.has_nothing_past_the_edge(self, window: Window, tree: Tree, node: Int) {
  claim every x: Listing {
    if is_in_subtree(@items(tree), node, x) and window.has(x) {
      x.fewest_minutes() >= window.left_edge(tree)
    }
  }

  prove every x: Listing {
    if is_in_subtree(@items(tree), node, x) { group_of(x) == tree.group }
  } by {
    shape.below_is_in_the_tree(@items(tree), shape.first_of(node), x)
  }
}

// Starts to fetch a listing that may soon be read.
pub inline fn Reader.prefetch(self, tree: Tree, offset: Size) {
  @listings.prefetch(tree.start + offset)
}

// A node lies in two or three cache lines.
pub inline fn Reader.prefetch_node(self, tree: Tree, node: Node) {
  for offset in [0, node_size / 2, node_size - 1] { @prefetch(tree, offset_of(node) + offset) }
}

// The best of the node before this one on its level. This one's subtree has nothing to its left.
pub inline fn Reader.left_bound(edit self, tree: Tree, node: Node) -> Listing? {
  proved require tree.is_in(@listings)
  claim if result is some(bound) {
    every x: Listing {
      if is_in_subtree(@items(tree), node, x) { place_across(bound) <= place_across(x) }
    }
  }

  proof shape.first_nodes_are_powers_of_two(node)
  if node.is_power_of_two() { none } else { @at(tree, offset_of(node - 1)) }
}

// The best of the node after this one on its level. This one's subtree has nothing to its right.
pub inline fn Reader.right_bound(edit self, tree: Tree, node: Node) -> Listing? {
  proved require tree.is_in(@listings)
  claim if result is some(bound) {
    every x: Listing {
      if is_in_subtree(@items(tree), node, x) { place_across(x) <= place_across(bound) }
    }
  }

  proof shape.first_nodes_are_powers_of_two(node + 1)
  if (node + 1).is_power_of_two() { none } else { @at(tree, offset_of(node + 1)) }
}

// Whether a node's subtree might have something in the window, given the node's best listing. Of
// the nodes whose best starts outside the window's edges, only the nearest on each side passes.
pub inline fn Reader.may_reach(
  edit self,
  window: Window,
  tree: Tree,
  node: Node,
  listing: Listing,
) -> Bool {
  proved require tree.is_in(@listings)
  claim every x: Listing {
    if is_in_subtree(@items(tree), node, x) and window.has(x) { result }
  }

  proof @has_nothing_past_the_edge(window, tree, node)
  left_edge = window.left_edge(tree)
  if listing.fewest_minutes() < left_edge {
    not (@right_bound(tree, node) is some(bound) and bound.fewest_minutes() < left_edge)
  } else if listing.fewest_minutes() > window.most {
    not (@left_bound(tree, node) is some(bound) and bound.fewest_minutes() > window.most)
  } else {
    true
  }
}
