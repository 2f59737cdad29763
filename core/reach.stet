// Finds the job that pays a wage for the fewest hours.
import ./listing { Listing }
import ./pay { Rate, minutes_in_week }
import ./reader { Reader, Tree, Window, batch_size, walk }
import ./tree { is_left_of, offset_of }

// Of the listings with at least these minutes that pay the wage or more, returns the one with the
// fewest. If several tie, it's the one that a search would give first.
pub fn shortest_paying(
  edit reader: Reader,
  wage: Rate,
  occupations: [u32],
  least: Int,
) -> Listing? {
  claim if result is some(found) { found.minutes >= least and found.rate().compare(wage) >= 0 }

  window = Window { least, most: minutes_in_week }
  var shortest: Listing? = none
  for batch in occupations.chunks(batch_size) {
    starts = reader.starts_of(batch)
    for at, occupation in batch {
      improve(edit shortest, edit reader, Tree { start: starts[at], occupation }, wage, window)
    }
  }

  shortest
}

// This goes below at most two nodes on a level: the last with too few hours, and the first after it
// that pays enough.
inline fn improve(
  edit shortest: Listing?,
  edit reader: Reader,
  tree: Tree,
  wage: Rate,
  window: Window,
) {
  walk(node => {
    best = reader.at(tree, offset_of(node)) else return false
    if best.rate().compare(wage) < 0 or not reader.may_reach(window, tree, node, best) {
      return false
    }

    if window.has(best) {
      if would_improve(shortest, best) {
        shortest = best
      } else if reader.left_bound(tree, node) is some(bound)
          and not would_improve(shortest, bound) {
        return false
      }
    }

    for offset in offset_of(node) + 1..offset_of(node + 1) {
      listing = reader.at(tree, offset) else return false
      if listing.rate().compare(wage) < 0 { return false }
      if window.has(listing) and would_improve(shortest, listing) { shortest = listing }
    }

    true
  })
}

inline fn would_improve(shortest: Listing?, listing: Listing) -> Bool {
  is_left_of(listing, shortest else return true)
}
