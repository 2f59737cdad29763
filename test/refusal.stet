// Adds a bad filing to a live board of two million listings, and recovers from the refusal in the
// memory that the board already had.
import bestpay { Board, Listing }
import ../support/usage { Usage }

const jobs = 2_000_000

fn main() {
  var board = Board(List.filled_by(jobs, listing_of))
  never_refused = Usage.now().peak_memory

  bad = Listing(5, 0, 60h, 20_00, :hour)
  var listings = board.into_listings()
  listings.push(bad)
  listings = refused(listings)
  listings.swap_remove(listings.find(bad) else panic("the bad filing didn't come back"))
  board = Board(listings)

  growth = Usage.now().peak_memory - never_refused
  if growth > 2_000_000 { panic("recovering took {growth} more bytes") }

  var by_job = board.into_listings()
  by_job.sort_by_int(x => x.job)
  if by_job != List.filled_by(jobs, listing_of) { panic("a listing was lost or changed") }
}

fn listing_of(job: Int) -> Listing {
  hours = 4h + job % (46 * 60) * 1m
  Listing(u32(job), u32(job % 800), hours, u32(15_00 + job * 7919 % 75_01), :hour)
}

fn refused(take listings: List<Listing>) -> List<Listing> {
  _ = Board(listings) catch refusal {
    if "{refusal}" != "the listings of job 5 differ in their hours or hourly rate" {
      panic("the message is: {refusal}")
    }

    if refusal.listings.size != jobs + 1 { panic("{refusal.listings.size} listings came back") }
    return refusal.listings
  }

  panic("the listings should be refused")
}
