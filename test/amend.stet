// Amends a board of two million listings, and compares its time and its answers with a new board's.
import bestpay { Board, Listing }
import random { Rng }
import ../support/reading { read }
import ../support/usage { Usage }

const jobs = 2_000_000
const occupation_count = 800
const amendments = 1000

fn main() {
  var rng = random.new(1)
  var listings = List.filled_by(jobs, job => {
    draw(edit rng, u32(job), u32(rng.below(occupation_count)), is_flexible: job % 3 == 0)
  })

  var given = copy listings
  at_first = Usage.now()
  var board = Board(take given)
  arranged = Usage.now()

  for _ in 0..amendments {
    edit listing = listings[rng.below(jobs)]
    corrected = draw(edit rng, listing.job, listing.occupation, is_flexible: rng.below(2) == 0)
    if board.amend(corrected) != listing { panic("job {listing.job}'s listing didn't come back") }
    listing = corrected
  }

  amended = Usage.now()
  (arranging, amending) =
    (arranged.time - at_first.time, (amended.time - arranged.time) / amendments)
  Console.print("arranging took {arranging}, and an amendment {amending}")
  if amending >= arranging / 10 { panic("an amendment should take under a tenth of the time") }
  growth = amended.peak_memory - arranged.peak_memory
  if growth > 2_000_000 { panic("amending took {growth} more bytes") }

  occupations = List.filled_by(occupation_count, at => u32(at))
  found = read(board.search(occupations, 18h, 26h))
  new = read(Board(listings).search(occupations, 18h, 26h))
  Console.print(
    "{found.listings.size} jobs took {found.reads} reads, and {new.reads} on a new board"
  )
  if found.listings != new.listings { panic("the search differs from a new board's") }
  if (found.reads - new.reads).abs() > new.reads / 10 {
    panic("the reads should be within a tenth")
  }
}

// A flexible job allows from 2 to 16 hours more.
fn draw(edit rng: Rng, job: u32, occupation: u32, is_flexible: Bool) -> Listing {
  fewest = rng.between(4 * 60, 50 * 60) * 1m
  most = if is_flexible { fewest + rng.between(2 * 60, 16 * 60) * 1m } else { fewest }
  Listing.flexible(job, occupation, fewest, most, u32(rng.between(15_00, 90_00)), :hour)
}
