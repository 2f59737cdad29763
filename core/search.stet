// Streams the listings of several trees, best first.
//
// One queue holds the nodes whose parents have been passed, from all the trees. Taking the best of
// them and adding its children gives the listings in order of rank.
import ./listing { Listing, Rank, rank_of, ranks_are_in_one_order }
import ./key { key_of }
import ./queue { Queue }
import ./reader { Reader, Tree, Window, batch_size, walk }
import ./tree { Node }

data Place { tree: Tree, node: Node }

// A search in progress, which borrows its board and its occupations. `room` is the number of
// listings that it can keep waiting.
pub type Search<room> {
  reader: Reader,
  occupations: [u32],
  window: Window,
  waiting: Queue<Place, room>,

  // Every job up to this rank has been returned, or lies outside the window.
  passed: Rank? = none,
}

pub fn start<room>(listings: [Listing], occupations: [u32], window: Window) -> Search<room> {
  filler = Place { tree: Tree { start: 0, occupation: 0 }, node: 1 }
  var search = Search<room> {
    reader: Reader(listings),
    occupations,
    window,
    waiting: Queue<Place, room>(filler),
  }

  search.fill_queue()
  search
}

pub Search<room> is Iterator {
  // Returns the best job that hasn't been returned yet, or none if there are no more.
  fn next(edit self) -> Listing? {
    claim never allocates
    tested claim @window == old @window
    tested claim if result is some(found) {
      @window.has(found) and @passed == rank_of(found) and not has_passed(old @passed, found)
    }

    loop {
      invariant if old @passed is some(first) {
        @passed is some(last) and (first == last or first.is_before(last))
      }

      best = @waiting.peek() else {
        if not @waiting.has_forgotten() { return none }
        @fill_queue()
        continue
      }

      Place { tree, node } = best
      @waiting.remove_best()
      if @offer(tree, 2 * node) { _ = @offer(tree, 2 * node + 1) }

      listing = @reader.at(tree, node) else panic("the queue only has nodes that exist")
      rank = rank_of(listing)
      if @passed is some(last) and not last.is_before(rank) {
        if rank.job == last.job { continue }  // It's another listing of the same job.
        panic("the queue gives listings in order of rank")
      }

      proof ranks_are_in_one_order(old @passed else rank, @passed else rank, rank)
      @passed = rank
      if @window.has(listing) { return listing }
    }
  }
}

// How many times the search has read a listing so far, for any reason.
pub fn Search.reads<room>(self) -> Size { @reader.reads }

// Returns false if the tree ends before this node.
inline fn Search.offer<room>(edit self, tree: Tree, node: Node) -> Bool {
  listing = @reader.at(tree, node) else return false
  if @reader.may_reach(@window, tree, node, listing) { @enqueue(tree, node, listing) }
  true
}

inline fn Search.enqueue<room>(edit self, tree: Tree, node: Node, listing: Listing) {
  @waiting.offer(key_of(listing), Place { tree, node })
}

// Queues the topmost nodes that haven't been passed. At first those are the roots. Later this
// recovers what a full queue had to forget.
fn Search.fill_queue<room>(edit self) {
  @waiting.reopen()
  occupations = @occupations
  for batch in occupations.chunks(batch_size) {
    starts = @reader.starts_of(batch)
    for at, occupation in batch { @fill_from(Tree { start: starts[at], occupation }) }
  }
}

inline fn Search.fill_from<room>(edit self, tree: Tree) {
  walk(node => {
    listing = @reader.at(tree, node) else return false
    if not @reader.may_reach(@window, tree, node, listing) { return false }
    if has_passed(@passed, listing) { return not @has_passed_subtree(tree, node) }
    @enqueue(tree, node, listing)
    false
  })
}

// Listings with equal hours are in order of rank across the tree. So if a subtree lies between two
// of those, and the second has been passed, all of it has.
fn Search.has_passed_subtree<room>(edit self, tree: Tree, node: Node) -> Bool {
  right = @reader.right_bound(tree, node) else return false
  has_passed(@passed, right)
    and @reader.left_bound(tree, node) is some(left)
    and left.minutes == right.minutes
}

inline fn has_passed(passed: Rank?, listing: Listing) -> Bool {
  passed is some(last) and not last.is_before(rank_of(listing))
}

// This lets proved.stet follow a search from one call to the next.
pub spec fn Search.has_just_passed<room>(self, listing: Listing) -> Bool {
  @passed == rank_of(listing)
}
