// Counts the reads of ordinary searches on a busy job board's feed. The longer ones outgrow their
// room. Reads are the same on every machine, so each limit is within 5% of today's count.
import bestpay { Board }
import ../bench/feed { Popularity }

// The most reads for the first 20 jobs, and for all of them.
data Limit { occupations: Size, least: Duration, most: Duration, first_page: Int, all: Int }

const limits: List<Limit> = [
  Limit { occupations: 1, least: 18h, most: 26h, first_page: 135, all: 109_000 },
  Limit { occupations: 30, least: 18h, most: 26h, first_page: 830, all: 450_000 },
  Limit { occupations: 30, least: 0h, most: 168h, first_page: 735, all: 4_800_000 },
  Limit { occupations: 800, least: 40h, most: 40h, first_page: 19_000, all: 865_000 },
  Limit { occupations: 800, least: 18h, most: 26h, first_page: 18_900, all: 5_600_000 },
  Limit { occupations: 800, least: 0h, most: 168h, first_page: 18_500, all: 92_000_000 },
]

fn main() {
  popularity = Popularity()
  board = Board(feed.listings(2_000_000, popularity, 1))
  for limit in limits {
    var search = board.search(popularity.codes[..limit.occupations], limit.least, limit.most)
    for _ in 0..20 { _ = search.next() else panic("{limit} should fill a page") }
    if not is_near(search.reads(), limit.first_page) {
      panic("a page took {search.reads()} reads: {limit}")
    }

    while search.next() is not none {}
    if not is_near(search.reads(), limit.all) {
      panic("all the jobs took {search.reads()} reads: {limit}")
    }
  }
}

// Far fewer means that some reads aren't being counted, or else that the limit should come down.
fn is_near(reads: Int, limit: Int) -> Bool { limit * 9 / 10 <= reads <= limit }
