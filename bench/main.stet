// Times the package on a million listings in ten occupations, and counts what its searches read.
import bestpay { Board, Listing, Rate, Search }
import extra/timing
import ./market

const occupations: List<u32> = [2, 5, 7]

fn main() {
  report("Hours in steps of 30 minutes", 30m)
  report("Hours in steps of 1 minute", 1m)
}

fn report(title: Str, step: Duration) {
  listings = market.listings(1_000_000, 10, step)
  start = Clock.monotonic()
  board = Board(listings)
  Console.print("{title}: arranged in {Clock.monotonic() - start}")

  for count in [20, 200, 2000, board.listings.size] {
    (found, reads) = read(board.search(occupations, 18h, 26h), count)
    (_, cramped_reads) = read(board.search_with_room<512>(occupations, 18h, 26h), count)
    Console.print("{found} jobs take {reads} reads, or {cramped_reads} with room for 512")
  }

  starts = timing.inputs(List.filled_by(40, i => (i + 1) * 1h))
  timings = timing.run((edit bench) => {
    for count in [1, 20, 200, 2000, board.listings.size] {
      bench.time(
        "best {count}",
        starts,
        least => read(board.search(occupations, least, least + 8h), count),
      )
    }

    bench.time("all, with room for 512", starts, least => {
      read(board.search_with_room<512>(occupations, least, least + 8h), board.listings.size)
    })

    bench.time("more hours", starts, least => {
      board.more_hours_for(Rate.hourly(79_99), occupations, least, least + 8h)
    })

    bench.time(
      "all, by filtering and sorting",
      starts,
      least => filter_and_sort(board.listings, least, least + 8h),
    )
  })

  Console.print(timings.text())
}

// Takes up to `count` jobs, and returns how many there were and how many reads they took.
fn read<room>(take search: Search<room>, count: Size) -> (Size, Size) {
  var found = 0
  while found < count and search.next() is not none { found += 1 }
  (found, search.reads())
}

fn filter_and_sort(listings: [Listing], least: Duration, most: Duration) -> List<Listing> {
  var found = listings.filter(x => occupations.has(x.occupation) and least <= x.hours() <= most)
  found.sort_with((a, b) => a.rate().compare(b.rate()) > 0)
  found
}
