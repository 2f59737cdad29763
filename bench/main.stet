// Times the package on a million listings in ten occupations, and counts what its searches read.
import bestpay { Board, Listing, Rate }
import extra/timing
import ./market
import ../support/reading { read, read_each }

const occupations: List<u32> = [2, 5, 7]

fn main() {
  report("Hours in steps of 30 minutes", 30m)
  report("Hours in steps of 1 minute", 1m)
}

fn report(title: Str, step: Duration) {
  listings = market.listings(1_000_000, 10, step)
  start = Clock.monotonic()
  board = Board(listings)
  Console.print("{title}: arranged in {Clock.monotonic() - start}")

  for count in [20, 200, 2000, board.listings.size] {
    found = read(board.search(occupations, 18h, 26h), count)
    cramped = read(board.search_with_room<512>(occupations, 18h, 26h), count)
    Console.print(
      "{found.listings.size} jobs take {found.reads} reads, or {cramped.reads} with room for 512"
    )
  }

  starts = timing.inputs(List.filled_by(40, i => (i + 1) * 1h))
  timings = timing.run((edit bench) => {
    for count in [1, 20, 200, 2000, board.listings.size] {
      bench.time("best {count}", starts, least => {
        var search = board.search(occupations, least, least + 8h)
        read_each(edit search, count, _ => {})
      })
    }

    bench.time("all, with room for 512", starts, least => {
      var search = board.search_with_room<512>(occupations, least, least + 8h)
      read_each(edit search, board.listings.size, _ => {})
    })

    bench.time("more hours", starts, least => {
      board.more_hours_for(Rate.hourly(79_99), occupations, least, least + 8h)
    })

    bench.time(
      "all, by filtering and sorting",
      starts,
      least => filter_and_sort(board.listings, least, least + 8h),
    )
  })

  Console.print(timings.text())
}

fn filter_and_sort(listings: [Listing], least: Duration, most: Duration) -> List<Listing> {
  var found = listings.filter(x => occupations.has(x.occupation) and least <= x.hours() <= most)
  found.sort_with((a, b) => a.rate().compare(b.rate()) > 0)
  found
}
