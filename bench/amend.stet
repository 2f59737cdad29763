// Times amendments to two million listings, as the occupations that they change grow or multiply.
import bestpay { Board, Listing }
import random

const size = 2_000_000
const amendments = 20

fn main() {
  for (occupations, filings) in [(800, 1), (800, 3), (800, 30), (800, 800), (10, 1), (1, 1)] {
    report(occupations, filings)
  }
}

// Job 0 is filed under the first `filings` occupations, and every other job under one.
fn report(occupations: Size, filings: Size) {
  var rng = random.new(1)
  listings = List.filled_by(size, at => {
    if at < filings { return Listing(0, u32(at), 20h, 30_00, :hour) }
    (hours, pay) = (rng.between(4 * 60, 50 * 60) * 1m, rng.between(15_00, 90_00))
    Listing(u32(at), u32(at % occupations), hours, u32(pay), :hour)
  })

  start = Clock.monotonic()
  var board = Board(listings)
  arranged = Clock.monotonic()
  for at in 0..amendments { _ = board.amend(Listing(0, 0, 21h + at * 1h, 31_00, :hour)) }
  amending = (Clock.monotonic() - arranged) / amendments
  Console.print("in {filings} of {occupations}: {amending}, and {arranged - start} for the board")
}
