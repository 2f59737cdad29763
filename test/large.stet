// Arranges two million listings, and compares queries on them with a plain scan.
import bestpay { Board, Listing, Rate }
import ../bench/market

const occupations: List<u32> = [0, 2]

fn main() {
  listings = market.listings(2_000_000, 3, 15m)
  board = Board(listings)

  for (least, most) in [(18h, 26h), (1h, 1h), (59h, 168h)] {
    var expected =
      listings.filter(x => occupations.has(x.occupation) and least <= x.hours() <= most)
    expected.sort_by(x => (x.fewest_minutes(), x.job))
    expected.sort_with(pays_more)
    expected.dedup_by(x => x.job)
    if board.search(occupations, least, most).map(x => x.job) != expected.map(x => x.job) {
      panic("the search from {least} to {most} differs from the scan")
    }
  }

  for cents in [u32(50_00), 79_99, 80_00, 80_01] {
    wage = Rate.hourly(cents)
    paying = listings.filter(
      x => occupations.has(x.occupation) and x.hours() >= 18h and x.rate().compare(wage) >= 0
    )
    expected = paying.map(x => x.hours() - 18h).min()
    if board.more_hours_for(wage, occupations, 18h, 18h)?.extra != expected {
      panic("the extra hours for {cents} differ from the scan's")
    }
  }
}

fn pays_more(a: Listing, b: Listing) -> Bool { a.rate().compare(b.rate()) > 0 }
