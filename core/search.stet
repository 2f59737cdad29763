// Streams the listings of several trees, best first.
//
// One queue holds the next listing of each node whose parent has been passed, from all the trees.
// Taking the best of them, and adding the one after it or else the node's children, gives the
// listings in order of rank.
import ./listing { Listing, Rank, rank_of, ranks_are_in_one_order }
import ./key { Key, after_all, key_of, spare_of }
import ./queue { Queue }
import ./slots { Entry }
import ./reader { Reader, Tree, Window, batch_size }
import ./tree { Node, node_size, offset_of }
import ./walk { node_after }

// A listing in the queue, by the start of its tree and its offset from there.
data Place {
  start: Size,
  offset: Size,

  // The key of the node's next listing in the window, with the distance to it in its spare bits. A
  // key takes a division, so it's worked out a turn before the queue needs it.
  ahead: Key = not_looked_up,
}

// These are the two values of `ahead` that aren't keys.
const not_looked_up: Key = after_all
const end_of_node: Key = i128(1) << 64

// A search in progress, which borrows its board and its occupations. `room` is the number of
// listings that it can keep waiting.
pub type Search<room> {
  reader: Reader,
  occupations: [u32],
  window: Window,
  waiting: Queue<Place, room>,

  // Every job up to this rank has been returned, or lies outside the window.
  passed: Rank? = none,
}

pub fn start<room>(listings: [Listing], occupations: [u32], window: Window) -> Search<room> {
  filler = Place { start: 0, offset: 0 }
  var search = Search<room> {
    reader: Reader(listings),
    occupations,
    window,
    waiting: Queue<Place, room>(filler),
  }

  search.fill_queue()
  search
}

pub Search<room> is Iterator {
  // Returns the best job that hasn't been returned yet, or none if there are no more.
  fn next(edit self) -> Listing? {
    claim never allocates
    claim @window == old @window
    claim if result is some(found) {
      @window.has(found) and @passed == rank_of(found) and not has_passed(old @passed, found)
    }

    loop {
      invariant if old @passed is some(first) {
        @passed is some(last) and (first == last or first.is_before(last))
      }

      best = @waiting.peek() else {
        if not @waiting.has_forgotten() { return none }
        @fill_queue()
        continue
      }

      place = best.value
      listing = @reader.listing(place.start + place.offset)
      @advance(Tree { start: place.start, occupation: listing.occupation }, place)

      rank = rank_of(listing)
      if @passed is some(last) and not last.is_before(rank) {
        if rank.job == last.job { continue }  // It's another listing of the same job.
        panic("the queue gives listings in order of rank")
      }

      proof ranks_are_in_one_order(old @passed else rank, @passed else rank, rank)
      @passed = rank
      if @window.has(listing) { return listing }
    }
  }
}

// How many times the search has read a listing so far, for any reason.
pub fn Search.reads<room>(self) -> Size { @reader.reads }

// Replaces the queue's best entry with the next listing of its node, or else with the children.
inline fn Search.advance<room>(edit self, tree: Tree, place: Place) {
  // By the end of a node, this has asked for both of its children.
  @reader.prefetch(tree, 2 * place.offset + node_size)

  ahead = if place.ahead == not_looked_up { @look_ahead(tree, place.offset) } else { place.ahead }
  if ahead == end_of_node { return @descend(tree, place.offset / node_size + 1) }
  distance = spare_of(ahead)
  offset = place.offset + distance
  next = Place { ..place, offset, ahead: @look_ahead(tree, offset) }
  @waiting.replace_best(Entry { key: ahead - distance, value: next })
}

// The `ahead` of the listing at this offset.
inline fn Search.look_ahead<room>(edit self, tree: Tree, offset: Size) -> Key {
  var next = offset + 1
  while next % node_size != 0 {
    listing = @reader.at(tree, next) else break
    if @window.has(listing) { return key_of(listing) + (next - offset) }
    next += 1
  }

  end_of_node
}

// This follows the rule of `may_reach`, but reads each child only once.
fn Search.descend<room>(edit self, tree: Tree, parent: Node) {
  (left, right) = (2 * parent, 2 * parent + 1)
  left_best = @reader.at(tree, offset_of(left)) else return @waiting.remove_best()
  right_best = if left_best.minutes > @window.most {
    none
  } else {
    @reader.at(tree, offset_of(right))
  }

  var first = left, first_best = left_best
  if right_best is some(best) and best.minutes < @window.least {
    (first, first_best) = (right, best)
  } else if right_best is some(best) {
    @waiting.replace_best(@enter(tree, left, left_best))
    return @waiting.offer(@enter(tree, right, best))
  }

  if not @reader.may_reach(@window, tree, first, first_best) { return @waiting.remove_best() }
  @waiting.replace_best(@enter(tree, first, first_best))
}

// The entry for a node's first listing in the window. If it has none, its last listing stands in
// for its children, which are only read if the search gets that far.
inline fn Search.enter<room>(edit self, tree: Tree, node: Node, best: Listing) -> Entry<Place> {
  @reader.prefetch_node(tree, node)
  @reader.prefetch(tree, offset_of(2 * node))
  @reader.prefetch(tree, offset_of(2 * node + 1))

  var offset = offset_of(node), listing = best
  while not @window.has(listing) and (offset + 1) % node_size != 0 {
    listing = @reader.at(tree, offset + 1) else break
    offset += 1
  }

  place = Place { start: tree.start, offset, ahead: @look_ahead(tree, offset) }
  Entry { key: key_of(listing), value: place }
}

// Queues the topmost listings that haven't been passed. At first those are the roots. Later this
// recovers what a full queue had to forget.
fn Search.fill_queue<room>(edit self) {
  @waiting.clear()
  occupations = @occupations
  for batch in occupations.chunks(batch_size) {
    starts = @reader.starts_of(batch)
    for at, occupation in batch { @fill_from(Tree { start: starts[at], occupation }) }
  }

  @waiting.play_all()
}

inline fn Search.fill_from<room>(edit self, tree: Tree) {
  // Once a node is found missing, later ones aren't looked for.
  var missing = Int.max_value(), node: Node = 1
  loop {
    node = if @fill_at(tree, node, edit missing) { 2 * node } else { node_after(node) else return }
  }
}

// Returns whether the walk has to go below this node.
inline fn Search.fill_at<room>(edit self, tree: Tree, node: Node, edit missing: Int) -> Bool {
  if node >= missing { return false }
  var offset = offset_of(node)
  var listing = @reader.at(tree, offset) else {
    missing = node
    return false
  }

  if not @reader.may_reach(@window, tree, node, listing) { return false }
  if has_passed(@passed, listing) {
    @reader.prefetch_node(tree, 2 * node)
    @reader.prefetch_node(tree, 2 * node + 1)
    if @reader.at(tree, offset + node_size - 1) is some(last) and has_passed(@passed, last) {
      return last.minutes != listing.minutes or not @has_passed_subtree(tree, node)
    }

    while has_passed(@passed, listing) {
      offset += 1
      listing = @reader.at(tree, offset) else return false
    }
  }

  @waiting.load(Entry { key: key_of(listing), value: Place { start: tree.start, offset } })
  false
}

// Listings with equal hours are in order of rank across the tree. So if a subtree lies between two
// of those, and the second has been passed, all of it has.
fn Search.has_passed_subtree<room>(edit self, tree: Tree, node: Node) -> Bool {
  right = @reader.right_bound(tree, node) else return false
  has_passed(@passed, right)
    and @reader.left_bound(tree, node) is some(left)
    and left.minutes == right.minutes
}

inline fn has_passed(passed: Rank?, listing: Listing) -> Bool {
  passed is some(last) and not last.is_before(rank_of(listing))
}

// This lets proved.stet follow a search from one call to the next.
pub spec fn Search.has_just_passed<room>(self, listing: Listing) -> Bool {
  @passed == rank_of(listing)
}
