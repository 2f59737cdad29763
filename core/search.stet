// Streams the listings of several trees, best first.
import ./conflicts
import ./frontier { Frontier, is_filed }
import ./key { keys_are_in_order_of_rank, standing }
import ./listing { Listing, is_same_job, rank_of }
import ./queue { fewest_slots, most_slots }
import ./reader { Window }
import ./shape { is_arranged }

// A search in progress, which borrows its board and its occupations. `room` is the number of
// listings that it can keep waiting, within the sizes that a queue can have.
pub type Search<room> { frontier: Frontier<min(max(room, fewest_slots), most_slots)> }
  claim @frontier.is_sound()

// Whether the search has yet to return this listing, or another of the same job.
pub spec fn Search.is_to_come<room>(self, listing: Listing) -> Bool {
  @frontier.is_to_come(listing)
}

pub fn start<room>(listings: [Listing], occupations: [u32], window: Window) -> Search<room> {
  proved require is_arranged(listings) and conflicts.are_none_in(listings)
  claim every x: Listing {
    result.is_to_come(x) == (is_filed(x, listings, occupations) and window.has(x))
  }

  var search = Search<room> { frontier: Frontier(listings, occupations, window) }
  search.frontier.fill_queue()
  search
}

pub Search<room> is Iterator {
  // Returns the best job that hasn't been returned yet, or none if there are no more.
  fn next(edit self) -> Listing? {
    // `stet prove` warns that this wasn't checked, because the library alone never calls `next`. It
    // is checked with the programs in the package that do, so an allocation here is refused.
    claim never allocates
    claim if result is some(found) { (old self).is_to_come(found) }

    // All that's left to come ranks after it.
    claim every x: Listing {
      if @is_to_come(x) {
        (old self).is_to_come(x) and result is some(found) and rank_of(found).is_before(rank_of(x))
      }
    }

    // Nothing is skipped, except for other listings of the same job.
    claim every x: Listing {
      if (old self).is_to_come(x) {
        @is_to_come(x) or (result is some(found) and is_same_job(found, x))
      }
    }

    next = @frontier.next()
    proof if next is some(found) {
      prove every x: Listing {
        (standing(found) < standing(x)) == rank_of(found).is_before(rank_of(x))
          and if standing(found) == standing(x) and @frontier.reader.listings.has(x) {
            is_same_job(found, x)
          }
      } by {
        keys_are_in_order_of_rank(found, x)
      }
    }

    next
  }
}

// How many times the search has read a listing so far, for any reason.
pub fn Search.reads<room>(self) -> Size { @frontier.reader.reads }
