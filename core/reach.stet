// Finds the job that pays a wage for the fewest hours.
import ./listing { Listing }
import ./pay { Rate, minutes_in_week }
import ./reader { Reader, Tree, Window, batch_size, walk }
import ./tree { is_left_of }

// Of the listings with at least these minutes that pay the wage or more, returns the one with the
// fewest. If several tie, it's the one that a search would give first.
pub fn shortest_paying(
  edit reader: Reader,
  wage: Rate,
  occupations: [u32],
  least: Int,
) -> Listing? {
  tested claim if result is some(found) {
    found.minutes >= least and found.rate().compare(wage) >= 0
  }

  window = Window { least, most: minutes_in_week }
  var shortest: Listing? = none
  for batch in occupations.chunks(batch_size) {
    starts = reader.starts_of(batch)
    for at, occupation in batch {
      improve(edit shortest, edit reader, Tree { start: starts[at], occupation }, wage, window)
    }
  }

  shortest
}

// This goes below at most two nodes on a level: the last with too few hours, and the first after it
// that pays enough.
inline fn improve(
  edit shortest: Listing?,
  edit reader: Reader,
  tree: Tree,
  wage: Rate,
  window: Window,
) {
  walk(node => {
    listing = reader.at(tree, node) else return false
    if listing.rate().compare(wage) < 0 { return false }
    if not window.has(listing) { return reader.may_reach(window, tree, node, listing) }
    if would_improve(shortest, listing) {
      shortest = listing
      return true
    }

    bound = reader.left_bound(tree, node) else return true
    would_improve(shortest, bound)
  })
}

inline fn would_improve(shortest: Listing?, listing: Listing) -> Bool {
  is_left_of(listing, shortest else return true)
}
