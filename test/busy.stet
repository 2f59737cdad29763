// Compares queries on a busy job board's feed with a plain sort and scan, which use only the exact
// comparison of rates. The export from every occupation outgrows a search's room.
import bestpay { Board, Listing, Rate }
import random
import ../bench/feed { Popularity }

fn main() {
  popularity = Popularity()
  var ranked = feed.listings(2_000_000, popularity, 1)
  board = Board(ranked)
  ranked.sort_by(x => (x.fewest_minutes(), x.job))
  ranked.sort_with((a, b) => a.rate().compare(b.rate()) > 0)

  compare(board, ranked, popularity.codes, 18h, 26h)
  compare(board, ranked, popularity.codes[..30], 0h, 168h)
  var rng = random.new(2)
  for seeker in 0..150 {
    var occupations = List<u32>()
    popularity.choose(
      edit rng,
      if seeker % 10 == 0 { 30 } else { 1 + seeker % 5 },
      edit occupations,
    )
    least = rng.below(50 * 4) * 15m
    compare(board, ranked, occupations, least, least + rng.below(20 * 60) * 1m)
  }
}

fn compare(board: Board, ranked: [Listing], occupations: [u32], least: Duration, most: Duration) {
  wanted = Set.of(occupations)
  long_enough = ranked.filter(x => x.hours() >= least and wanted.has(x.occupation))
  var expected = long_enough.filter(x => x.hours() <= most).map(x => x.job)
  expected.dedup()
  if board.search(occupations, least, most).map(x => x.job) != expected {
    panic("the search from {least} to {most} differs from the scan")
  }

  for cents in [u32(0), 12_00, 12_01, 30_00, 45_00, 60_00, 80_00] {
    wage = Rate.hourly(cents)
    shortest = long_enough.filter(x => x.rate().compare(wage) >= 0).min_by(x => x.fewest_minutes())
    if board.more_hours_for(wage, occupations, least, most)?.listing.job != shortest?.job {
      panic("the job that reaches {cents} from {least} differs from the scan's")
    }
  }
}
