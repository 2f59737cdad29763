# bestpay
A Stet package that streams the best-paid jobs within a range of weekly hours, across several occupations, and says how many more hours would reach a wage. It arranges your listings where they are, at 16 bytes each, and never allocates.

Add it to a program with `stet add PATH_TO_THIS_FOLDER jobs/bestpay`.

```stet
import jobs/bestpay { Board, Listing, Rate }

const nurse: u32 = 1
const aide: u32 = 2

fn main() {
  board = Board([
    Listing(job: 10, occupation: nurse, hours: 20h, pay: 31_00, per: :hour),
    Listing(job: 11, occupation: nurse, hours: 26h, pay: 44_616_00, per: :year),
    Listing(job: 11, occupation: aide, hours: 26h, pay: 44_616_00, per: :year),
    Listing(job: 12, occupation: aide, hours: 27.5h, pay: 1_100_00, per: :week),
  ])

  // Prints job 11 at 3300 cents, and then job 10 at 3100.
  for listing in board.search([nurse, aide], 18h, 26h) {
    Console.print("job {listing.job} at {listing.rate().per_hour_rounded_down()} cents an hour")
  }

  // Prints that 90 more minutes reach job 12.
  if board.more_hours_for(Rate.hourly(40_00), [nurse, aide], 18h, 26h) is some(more) {
    Console.print("{more.extra / 1m} more minutes reach job {more.listing.job}")
  }
}
```

demo/main.stet is a longer example. Build it with `stet build demo/main.stet -o tmp/demo`.

| Call | What it does |
|-|-|
| `Listing(job, occupation, hours, pay, per)` | Files a job under one occupation. `hours` is weekly, in whole minutes, up to 168h, and may be 0 only for hourly pay. `pay` is a u32 of the currency's smallest unit, for each `:hour`, `:day(days_per_week)`, `:week`, `:fortnight`, `:half_month`, `:month` or `:year`. |
| `Board(listings)` | Takes the list and arranges it. It fails if two listings of one job differ in hours or hourly rate. |
| `board.search(occupations, least, most)` | Returns an iterator of the jobs in that range of hours, including both ends. Better pay comes first, then fewer hours, then the lower job number. Its `reads()` counts the listings read so far. |
| `board.search_with_room<n>(…)` | The same, with a queue of another size (see below). |
| `board.more_hours_for(wage, occupations, least, most)` | Returns how far `most` has to rise to reach the wage, and the job that it reaches. That's `0s` if the range has such a job already, and none if more hours wouldn't help. The wage is `Rate.hourly(amount)` or some listing's `rate()`. |
| `board.into_listings()` | Gives the list back. To add or remove a job, change it and make a new board. |

## How it works, and what it costs
Each occupation's stretch of the list is a complete binary tree, stored level by level. No child pays more than its parent, and each level is sorted by hours. So a node's neighbors in the array bound the hours below it, and the tree needs no links or split keys (core/tree.stet).

A search keeps its place in a fixed queue of 512 entries, which is 20 KB inside the iterator. While that has room, the search makes at most three reads for each listing in range that it passes, and a few for each level of each tree. If the queue overflows, the answers are the same, but the search rereads listings to recover what it dropped. That hardly shows in the first few hundred jobs from a few dozen occupations. **To read thousands of jobs from many occupations, or with hundreds of different hours in range, give the search more room,** or the rereading will take most of its time.

bench/main.stet measured these on one core, with a million listings and a range of eight hours in three of ten occupations.

| | Hours in half hours | Hours to the minute |
|-|-|-|
| Arranging | 0.4 s | 0.3 s |
| The best 20 | 3 µs, 331 reads | 5 µs, 345 reads |
| The best 200 | 35 µs, 1,022 reads | 45 µs, 1,017 reads |
| All 40,000 or so | 6 ms, 95,000 reads | 92 ms, 4,500,000 reads |
| All, with room for 4,096 | 6 ms, 86,000 reads | 14 ms, 310,000 reads |
| More hours for a wage | 0.5 µs | 0.7 µs |

## What's proved
- Any two quotes, or a quote and an hourly wage, compare exactly as their hourly rates do.
- `Listing` accepts exactly the hours described above, and keeps what it was given.
- Arranging, searching and asking for more hours never allocate.
- A search returns only jobs within its hours.
- The job that `more_hours_for` names pays the wage, has at least `least` hours, and fits once `extra` is added to a `most` that isn't negative.

That pay never rises is checked at each step of a search, which would panic before it returned a job out of order. It's proved that no result gets past that check.

The rest is only tested, against a plain model (tests/model.tests) and against a scan of two million listings: that a search finds every job in its occupations and no other, that it gives each once, that no fewer hours would reach the wage, and that arranging loses no listing. The limits on reads are tested too. Some indexes and sums are checked at run time.
