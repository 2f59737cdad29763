// Moves through the nodes of a tree, stopping only at the listings that a search has to queue.
import ./key { Key, after_all, key_of, spare, spare_of, standing }
import ./listing { Listing, group_of }
import ./reader { Reader, Tree, Window }
import ./shape { is_below, is_in_subtree, remains_in, is_under, node_at, tree_of }
import ./slots { Entry }
import ./tree { Node, node_size, offset_of }

// A listing in the queue, by the start of its tree and its offset from there.
pub data Cursor {
  start: Size,
  offset: Size,

  // The key of the node's next listing in the window, with the distance to it in its spare bits. A
  // key takes a division, so it's worked out a turn before the queue needs it.
  ahead: Key = not_looked_up,
}

// These are the two values of `ahead` that aren't keys.
const not_looked_up: Key = after_all
const end_of_node: Key = i128(1) << 64

// The entry has the key of the listing that it points to, and is right about what's ahead.
pub spec fn points_into(
  entry: Entry<Cursor>,
  listings: [Listing],
  window: Window,
  tree: Tree,
) -> Bool {
  items = tree_of(listings, tree.group)
  cursor = entry.value
  tree.is_in(listings)
    and cursor.start == tree.start
    and items.get(cursor.offset) is some(listing)
    and listings.get(cursor.start + cursor.offset) == listing
    and group_of(listing) == tree.group
    and entry.key == standing(listing)
    and (cursor.ahead == not_looked_up
      or is_sound_lookahead(items, window, cursor.offset, cursor.ahead))
}

// Whether a cursor at this offset could have this `ahead`, and skip nothing in the window by it.
pub spec fn is_sound_lookahead(items: [Listing], window: Window, offset: Int, ahead: Int) -> Bool {
  opaque

  distance = spare(ahead)
  (ahead == end_of_node
      or (items.get(offset + distance) is some(next) and ahead - distance == standing(next)))
    and every x: Listing {
      if is_below(items, offset, x) and window.has(x) {
        x == items[offset]
          or if ahead == end_of_node {
            is_under(items, node_at(offset), x)
          } else {
            is_below(items, offset + distance, x)
          }
      }
    }
}

// The entry for the next listing of this one's node that's in the window, if there's any.
pub inline fn step(
  edit reader: Reader,
  window: Window,
  tree: Tree,
  entry: Entry<Cursor>,
) -> Entry<Cursor>? {
  spec items = (old reader).items(tree)

  proved require points_into(entry, reader.listings, window, tree)
  claim if result is some(next) { points_into(next, reader.listings, window, tree) }
  claim every x: Listing {
    if is_below(items, entry.value.offset, x) and window.has(x) and standing(x) != entry.key {
      if result is some(next) {
        is_below(items, next.value.offset, x)
      } else {
        is_under(items, node_at(entry.value.offset), x)
      }
    }
  }

  cursor = entry.value
  ahead = if cursor.ahead == not_looked_up {
    look_ahead(edit reader, window, tree, cursor.offset)
  } else {
    cursor.ahead
  }

  if ahead == end_of_node { return none }
  distance = spare_of(ahead)
  offset = cursor.offset + distance
  proof reader.shows_its_tree(tree, offset)
  Entry {
    key: ahead - distance,
    value: Cursor { ..cursor, offset, ahead: look_ahead(edit reader, window, tree, offset) },
  }
}

// The entry for a node's first listing in the window. If it has none, its last listing stands in
// for its children, which are only read if the search gets that far.
pub inline fn enter(
  edit reader: Reader,
  window: Window,
  tree: Tree,
  node: Node,
  best: Listing,
) -> Entry<Cursor> {
  spec items = (old reader).items(tree)

  proved require tree.is_in(reader.listings) and items.get(offset_of(node)) == best
  claim points_into(result, reader.listings, window, tree)
  claim every x: Listing {
    if is_in_subtree(items, node, x) and window.has(x) { is_below(items, result.value.offset, x) }
  }

  reader.prefetch_node(tree, node)
  reader.prefetch(tree, offset_of(2 * node))
  reader.prefetch(tree, offset_of(2 * node + 1))

  var offset = offset_of(node), listing = best
  while not window.has(listing) and (offset + 1) % node_size != 0 {
    invariant items.get(offset) == listing

    listing = reader.at(tree, offset + 1) else break
    offset += 1
  }

  proof reader.shows_its_tree(tree, offset)
  ahead = look_ahead(edit reader, window, tree, offset)
  Entry { key: key_of(listing), value: Cursor { start: tree.start, offset, ahead } }
}

// Like `step`, but from any offset, and it doesn't look further ahead for an entry that the search
// may never come to.
pub inline fn next_in_window(
  edit reader: Reader,
  window: Window,
  tree: Tree,
  offset: Size,
) -> Entry<Cursor>? {
  spec items = (old reader).items(tree)

  proved require tree.is_in(reader.listings) and offset < items.size
  claim if result is some(next) { points_into(next, reader.listings, window, tree) }
  claim every x: Listing {
    if is_below(items, offset, x) and window.has(x) and x != items[offset] {
      if result is some(next) {
        is_below(items, next.value.offset, x)
      } else {
        is_under(items, node_at(offset), x)
      }
    }
  }

  ahead = look_ahead(edit reader, window, tree, offset)
  if ahead == end_of_node { return none }
  distance = spare_of(ahead)
  proof reader.shows_its_tree(tree, offset + distance)
  Entry { key: ahead - distance, value: Cursor { start: tree.start, offset: offset + distance } }
}

// The `ahead` of the listing at this offset.
inline fn look_ahead(edit reader: Reader, window: Window, tree: Tree, offset: Size) -> Key {
  spec items = (old reader).items(tree)

  proved require tree.is_in(reader.listings) and offset < items.size
  claim is_sound_lookahead(items, window, offset, result)

  var next = offset + 1
  while next % node_size != 0 {
    invariant offset < next <= shape.first_of(node_at(offset) + 1)
    invariant every x: Listing {
      if is_below(items, offset, x) and window.has(x) {
        x == items[offset] or remains_in(items, node_at(offset), next, x)
      }
    }

    listing = reader.at(tree, next) else break
    if window.has(listing) { return key_of(listing) + (next - offset) }
    proof shape.one_step_down(items, next)
    next += 1
  }

  end_of_node
}

// The best listings of those of a node's children that might lead into the window. This follows the
// rule of `may_reach`, but reads each child only once.
pub inline fn children_in_reach(
  edit reader: Reader,
  window: Window,
  tree: Tree,
  parent: Node,
) -> (Listing?, Listing?) {
  spec items = (old reader).items(tree)

  proved require tree.is_in(reader.listings)
  claim if result.0 is some(best) { items.get(offset_of(2 * parent)) == best }
  claim if result.1 is some(best) { items.get(offset_of(2 * parent + 1)) == best }
  claim every x: Listing {
    (result.0 is not none or not (is_in_subtree(items, 2 * parent, x) and window.has(x)))
      and (result.1 is not none or not (is_in_subtree(items, 2 * parent + 1, x) and window.has(x)))
  }

  (left, right) = (2 * parent, 2 * parent + 1)
  left_best = reader.at(tree, offset_of(left)) else return (none, none)
  proof shape.neighbors_are_bounds(items, left)
  proof shape.neighbors_are_bounds(items, right)
  proof reader.has_nothing_past_the_edge(window, tree, left)
  if left_best.fewest_minutes() <= window.most
      and reader.at(tree, offset_of(right)) is some(right_best) {
    if right_best.fewest_minutes() >= window.left_edge(tree) { return (left_best, right_best) }
    return (none, if reader.may_reach(window, tree, right, right_best) { right_best } else { none })
  }

  (if reader.may_reach(window, tree, left, left_best) { left_best } else { none }, none)
}

// How far a search has got in a node's subtree. It may have passed all of it that could be in the
// window, or the whole node and maybe more, or else it has yet to pass one of the node's listings.
pub type Progress = missing | finished | below_the_node | at(Entry<Cursor>, Listing)

// Skips the listings up to the key `passed`.
pub inline fn progress_in(
  edit reader: Reader,
  window: Window,
  tree: Tree,
  node: Node,
  passed: Key,
) -> Progress {
  spec items = (old reader).items(tree)

  proved require tree.is_in(reader.listings)
  claim (result is :missing) == (shape.first_of(node) >= items.size)
  claim if result is :at(entry, listing) {
    points_into(entry, reader.listings, window, tree)
      and items.get(entry.value.offset) == listing
      and node_at(entry.value.offset) == node
  }

  claim every x: Listing {
    if is_in_subtree(items, node, x) and window.has(x) and standing(x) > passed {
      (result is :below_the_node and is_under(items, node, x))
        or (result is :at(entry, _) and is_below(items, entry.value.offset, x))
    }
  }

  var offset = offset_of(node)
  var listing = reader.at(tree, offset) else return :missing
  if not reader.may_reach(window, tree, node, listing) { return :finished }
  var key = key_of(listing)
  if key <= passed {
    reader.prefetch_node(tree, 2 * node)
    reader.prefetch_node(tree, 2 * node + 1)
    if reader.at(tree, offset + node_size - 1) is some(last) and key_of(last) <= passed {
      proof shape.a_nodes_last_is_its_worst(items, node, offset)
      is_finished = last.fewest_minutes() == listing.fewest_minutes()
        and has_passed_subtree(edit reader, tree, node, passed)
      return if is_finished { :finished } else { :below_the_node }
    }

    while key <= passed {
      invariant items.get(offset) == listing and key == standing(listing)
      invariant offset_of(node) <= offset < shape.first_of(node + 1)
      invariant every x: Listing {
        if is_in_subtree(items, node, x) and standing(x) > passed { is_below(items, offset, x) }
      }

      proof shape.one_step_down(items, offset)
      offset += 1
      listing = reader.at(tree, offset) else return :finished
      key = key_of(listing)
    }
  }

  proof reader.shows_its_tree(tree, offset)
  :at(Entry { key, value: Cursor { start: tree.start, offset } }, listing)
}

// Listings with equal fewest hours are in order of rank across the tree. So if a subtree lies
// between two of those, and the second has been passed, all of it has.
fn has_passed_subtree(edit reader: Reader, tree: Tree, node: Node, passed: Key) -> Bool {
  proved require tree.is_in(reader.listings)
  claim every x: Listing {
    if result and is_in_subtree(reader.items(tree), node, x) { standing(x) <= passed }
  }

  right = reader.right_bound(tree, node) else return false
  key_of(right) <= passed
    and reader.left_bound(tree, node) is some(left)
    and left.fewest_minutes() == right.fewest_minutes()
}
