// Takes a search's jobs and counts its reads, for the tests, scripts and benchmarks.
import bestpay { Listing, Search }

pub data Reading { listings: List<Listing>, reads: Size }

pub fn Reading.jobs(self) -> List<u32> { @listings.map(listing => listing.job) }

// Takes up to `most` jobs, or else all of them.
pub fn read<room>(take search: Search<room>, most: Int = Int.max_value()) -> Reading {
  var listings = List<Listing>()
  reads = read_each(edit search, most, listing => listings.push(listing))
  Reading { listings, reads }
}

// Returns just the reads, for when keeping the jobs would add to the time or memory being measured.
pub inline fn read_each<room>(edit search: Search<room>, most: Int, visit: fn(Listing)) -> Size {
  for _ in 0..most { visit(search.next() else break) }
  search.reads()
}
