# bestpay
This Stet package is for job boards. A job seeker names some occupations and the weekly hours that they can work, and it streams the jobs that fit, best pay first. It can also say how many more hours would reach a wage. It arranges your listings where they are, at 16 bytes each, and never allocates.

## Finding the best-paid jobs
Add the package to your program with `stet add PATH_TO_THIS_FOLDER jobs/bestpay`. Then save this as example.stet, and run it with `stet run example.stet`.

```stet
import jobs/bestpay { Board, Listing, Rate }

const nurse: u32 = 1
const aide: u32 = 2

fn main() {
  board = Board([
    Listing(job: 10, occupation: nurse, hours: 20h, pay: 31_00, per: :hour),
    Listing(job: 11, occupation: nurse, hours: 26h, pay: 44_616_00, per: :year),
    Listing(job: 11, occupation: aide, hours: 26h, pay: 44_616_00, per: :year),
    Listing(job: 12, occupation: aide, hours: 27.5h, pay: 1_100_00, per: :week),
  ])

  // Prints job 11 at 3300 cents, and then job 10 at 3100.
  for listing in board.search([nurse, aide], 18h, 26h) {
    Console.print("job {listing.job} at {listing.rate().per_hour_rounded_down()} cents an hour")
  }

  // Prints that 90 more minutes reach job 12.
  if board.more_hours_for(Rate.hourly(40_00), [nurse, aide], 18h, 26h) is some(more) {
    Console.print("{more.extra / 1m} more minutes reach job {more.listing.job}")
  }
}
```

Pay is in the currency's smallest unit, so `31_00` is 31.00. demo/main.stet is a longer example, which you can run from this folder with `stet run demo/main.stet`.

## What's proved
These rules hold for any listings and any query, within the limits that follow them. Their claims are in bestpay.stet, proved.stet and core/listing.stet.

- **Pay.** `Rate.compare` orders any two quotes, or a quote and an hourly wage, exactly as their hourly rates are ordered. `per_hour_rounded_down` is the pay for an hour, rounded down.
- **Listings.** `Listing` and `Listing.flexible` accept exactly the hours that are described under "The calls", and keep what they were given.
- **Arranging.** `Board` fails exactly when two listings of a job disagree on either end of its hours or on its rate, and names the lowest such job. The board or the refusal has the listings that were given, with none lost, changed or repeated. `into_listings` gives a board's listings back.
- **Searching.** A search that's read to its end gives every job in its occupations that has a whole number of minutes in common with its hours, and no other. It gives each job once. Pay never rises, and ties go by fewest hours and then by job number. All that holds even when the search outgrows its *room*, which is the fixed size of the queue that keeps its place.
- **More hours.** `more_hours_for` has an answer exactly when some job in the occupations pays the wage and allows at least `least` hours. It names the best paid of the shortest. With `extra` added to `most`, that job fits, and a search's first job pays the wage. With any less, a search finds no job that pays it.
- **Amending.** `amend` fails exactly when the board has no listing of that job in that occupation. The failure has both numbers, and the board is left as it was. Otherwise the old listing comes back, and the board has the corrected one. The job's listings in other occupations get the new hours and pay if they'd disagree with it, and are left alone if not. No listing is added or lost, or moves to another occupation, and every other job's are as they were. From then on, searches and advice go by the job's new hours and rate, in each of its occupations.
- **Memory.** Arranging, amending, searching and asking for more hours never allocate on the heap, even when they fail, and nor does `into_listings`. A search's queue has at most `room` entries, or 2 if `room` is less, and never more than 131,072.
- **Crashes.** Arranging, amending, searching and asking for more hours never panic, with the exceptions below.

### Where the proofs stop
- Searching is proved for the default room of 4,096, and for rooms of 0, 1, 2, 100, 131,072, 140,000 and 10,000,000. Any other room runs the same code but isn't proved, since Stet proves each size separately.
- It isn't proved that the stack is large enough, for arranging, amending or a search.
- When a queue overflows, it asks Stet's `sorted.select_nth` which entries to keep. That answer isn't proved, so it's checked on every call, and a wrong one would panic.
- `reads()` would panic after 2^56 reads, and a query after 2^63.
- If `most` is 36,000 years below zero, `extra` stops short, at the longest Duration.
- The proofs take as given what a quote means by the hour. A year is 52 weeks, 26 fortnights, 24 half months or 12 months, and pay that isn't hourly is for a job's most hours.

## What's only tested
- **Reads.** Nothing is proved about how many listings a query reads. Tests check that, along with the rule for a search's room and the costs of flexible jobs and repeated occupations. They use boards that are built to be hard, and boards of two million listings.
- **Finishing.** It's only tested that arranging, amending, `search_with_room` and getting a search's next job finish. It's proved that `more_hours_for` and the call that starts a `search` do.
- **Errors.** It's only tested that a listing with bad hours fails with the right error, and doesn't panic. No message's wording is proved.
- **Bytes and time.** Tests check that a listing takes 16 bytes, that recovering from a refusal adds under 2 MB to a board of two million, and that no room takes more memory than the largest. They also check that an amendment in one of 800 occupations takes under a tenth of the time that making the board does, and that Python can call a room of 32,768. The other figures on this page were only measured.

The tests also compare the answers with a slow, plain model and with plain scans, and they run the five programs on this page.

## The calls
| Call | What it does |
|-|-|
| `Listing(job, occupation, hours, pay, per)` | Files a job under one occupation. `hours` is weekly, in whole minutes, up to 168h, and may be 0 only for hourly pay. `pay` is a u32, for each `:hour`, `:day(days_per_week)`, `:week`, `:fortnight`, `:half_month`, `:month` or `:year`. |
| `Listing.flexible(job, occupation, fewest, most, pay, per)` | Files a job that offers a range of hours. `fewest` can't be above `most`, and may be 0 for any pay. With equal ends it's a fixed listing. |
| `listing.fewest_hours()`, `listing.most_hours()` | Return the two ends, which differ if `listing.is_flexible()`. `listing.hours()` is the fewest. The pay as it was quoted is `listing.pay` and `listing.per()`. |
| `Board(listings)` | Takes the list and arranges it. If two listings of a job disagree, it fails with `ConflictingListings { job, listings }`, which gives the list back in no promised order. **If you use your own list after the call, even in a `catch`, Stet copies it,** which doubles the memory. |
| `board.search(occupations, least, most)` | Returns an iterator of the jobs that fit those hours, including both ends. Its `reads()` counts the listings read so far. A repeated occupation only costs finding it, while no more of the different ones have listings than the search has room for. |
| `board.search_with_room<n>(…)` | Makes the same search with a queue of another size, for a long export or a small stack. |
| `board.more_hours_for(wage, occupations, least, most)` | Returns how far `most` has to rise to reach the wage, as `extra`, and the job that it reaches. That's `0s` if the range has such a job already, and none if more hours wouldn't help. The wage is `Rate.hourly(amount)` or some listing's `rate()`. A repeated occupation only costs finding it, while at most 4,096 of the different ones have listings. |
| `board.amend(corrected)` | Puts a listing in place of the one with its job number and occupation, and returns the old one. If there's none to replace, it fails with `NoSuchListing { job, occupation }`. |
| `board.listings` | Lets you read the list. With no flexible job, it's in order of occupation, with each one's best pay first. Nothing else about its order is promised. |
| `board.into_listings()` | Gives the list back. To add or remove a job, change it and make a new board. |

## Flexible jobs
A flexible job has one hourly rate. Pay that isn't quoted by the hour is for its most hours, and is pro rata for fewer. Wherever jobs are ordered by hours it counts as its fewest, whatever the seeker asked for.

```stet
import jobs/bestpay { Board, Listing, Rate }

fn main() {
  board = Board([
    Listing(job: 20, occupation: 1, hours: 20h, pay: 30_00, per: :hour),
    Listing.flexible(job: 21, occupation: 1, fewest: 16h, most: 24h, pay: 768_00, per: :week),
    Listing.flexible(job: 22, occupation: 1, fewest: 28h, most: 40h, pay: 45_00, per: :hour),
  ])

  // Prints job 21 at 3200 cents for 16 to 24 hours, and then job 20 at 3000 for 20 to 20.
  for listing in board.search([1], 18h, 26h) {
    cents = listing.rate().per_hour_rounded_down()
    (fewest, most) = (listing.fewest_hours() / 1h, listing.most_hours() / 1h)
    Console.print("job {listing.job} at {cents} cents an hour, for {fewest} to {most} hours")
  }

  // Prints that 120 more minutes reach job 22.
  if board.more_hours_for(Rate.hourly(40_00), [1], 18h, 26h) is some(more) {
    Console.print("{more.extra / 1m} more minutes reach job {more.listing.job}")
  }
}
```

**Copy a listing with `Listing.flexible` and both ends.** A copy that's made from `hours()` would be a fixed job, and its salary would be for the wrong hours.

### When they get costly
A job's width costs nothing. Neither query reads through the fixed jobs outside its hours, and a search doesn't read through the flexible ones that start above them. The cost is in the *short jobs*, which are the flexible ones whose most hours are below your `least`.

- A search reads each short job that pays better than the last job that you take, and all of them if you read to the end. If all of two million listings are short, it takes about 2.2 million reads to find nothing.
- **It may also read all those whose pay only ties with that job's,** as it does at a minimum wage. `more_hours_for` may likewise read all those that pay the wage.
- If they all pay less than that job, the search doesn't read through them, even when it outgrows its room. It can still take more reads than if they were fixed. With a million of them and a million that fit, the best 100,000 jobs take 1.5 million reads against 1.4 million. **Where the fixed board hardly outgrows its room, the gap has been about six times.**
- If a search outgrows its room while it's passing over better-paid short jobs, it may read poorly paid ones as well.

## Amending a listing
An amendment may change the hours, the pay and its period, and may make a fixed job flexible or a flexible one fixed.

```stet
import jobs/bestpay { Board, Listing }

fn main() {
  var board = Board([
    Listing(job: 30, occupation: 1, hours: 20h, pay: 30_00, per: :hour),
    Listing(job: 30, occupation: 2, hours: 20h, pay: 30_00, per: :hour),
    Listing(job: 31, occupation: 2, hours: 26h, pay: 44_616_00, per: :year),
  ])

  // Prints that job 30 paid 3000 cents.
  replaced = board.amend(Listing(job: 30, occupation: 1, hours: 20h, pay: 700_00, per: :week))
  Console.print("job {replaced.job} paid {replaced.rate().per_hour_rounded_down()} cents an hour")

  // The rise shows in occupation 2 too. Prints job 30 at 3500 cents, and then job 31 at 3300.
  for listing in board.search([2], 18h, 26h) {
    Console.print("job {listing.job} at {listing.rate().per_hour_rounded_down()} cents an hour")
  }

  // Prints that the board has no listing of job 31 in occupation 1.
  _ = board.amend(Listing(job: 31, occupation: 1, hours: 26h, pay: 34_00, per: :hour)) catch e {
    Console.print("{e}")
  }
}
```

**One call amends a job in all of its occupations,** since a job's listings have to agree. Only the listing that you named comes back. If the hours or the hourly rate change, the others get the corrected pay and period too, so any other way that they quoted the old rate is lost.

A search borrows its board, so Stet won't compile a program that goes on with a search after an amendment. Start a new one, which makes the reads that it would on a new board.

An amendment looks through the whole board once, and arranges again each occupation that it changes. That takes under a tenth of the time of making the board, until the job's occupations hold about a tenth of the listings. For a batch of more than a hundred or so changes, making a new board is quicker.

## Recovering from a refusal
Take the list from the refusal, remove the filing that's wrong, and make the board again. That all happens in the memory that the list already has. Each `take` makes it an error to use the old name again, where Stet would otherwise copy the list.

```stet
import jobs/bestpay { Board, Listing }

fn main() {
  var board = Board([
    Listing(job: 10, occupation: 1, hours: 20h, pay: 31_00, per: :hour),
    Listing(job: 11, occupation: 1, hours: 26h, pay: 44_616_00, per: :year),
  ])

  // Job 11 pays 33.00 an hour, so this disagrees.
  filing = Listing(job: 11, occupation: 2, hours: 26h, pay: 34_00, per: :hour)
  var listings = (take board).into_listings()
  listings.push(filing)

  board = Board(take listings) catch refusal {
    // Prints that the listings of job 11 differ in their hours or hourly rate.
    Console.print("{refusal}")
    var returned = take refusal.listings
    returned.retain(listing => listing != filing)
    Board(take returned)
  }

  // Prints job 11 at 3300 cents, and then job 10 at 3100.
  for listing in board.search([1, 2], 18h, 26h) {
    Console.print("job {listing.job} at {listing.rate().per_hour_rounded_down()} cents an hour")
  }
}
```

A refusal names one job. If you've added several filings, the next board may be refused too.

## Room for a long export
A search's room is set aside when it starts, and a first page seldom needs more than the default. A search that outgrows its room has to walk all of its trees again every few thousand jobs, so **the time for a long export can grow as the square of its length.** This much room is enough to prevent that:

**room = jobs / 8 + 64 × occupations**

`jobs` is the most that you'll read, and `occupations` is how many you ask for. Add to `jobs` every short job in those occupations. If a job has several listings in them, count it once for each. An occupation with over 16 million listings counts twice if some are flexible. The room has to be a constant.

For 350,000 jobs from 800 occupations, write `board.search_with_room<350_000 / 8 + 64 * 800>(occupations, 18h, 26h)`. From two million listings in equal occupations, that takes 2.4 reads a job, where the default room takes 44.

A room below 2 works as 2, and a room above 131,072 works as 131,072. That largest room covers a million jobs from up to 94 occupations, or 638,000 from 800, and nothing from more than 2,048.

### The stack
All of the working space is on the stack, and a program that runs out of stack stops with "Depth". Arranging and amending take about 170 KB, and `more_hours_for` has a table of 64 KB.

A search takes 64 bytes for each entry of its room, and 16 more while it fills its queue. Bringing more of the room into use takes up to 32 more for a moment, and never over 1 MB. So the largest room takes 10 MB, and the default room puts 256 KB inside the iterator, though most searches only touch the first 4 or 16 KB. **Pass a search by `edit`, and don't copy it.**

**In a library for another language, give a room of at most 32,768,** which needs under 3 MB. The calls run on the host's stack, which is usually 8 MB. There, a room of 65,536 can stop its own call, and one of 131,072 stops every call of the library, even those that use the default room. `stet build --lib` prints how much a call needs, which matters if your threads have less than 8 MB.

**In an unoptimized run, such as `stet run`, the searches in one function may each keep their own stack,** even if one ends before the next starts. Seven in a row with a room of 131,072 can be too many, though they work after `stet build`. To run several large exports, put the search in a function of its own, and call that for each one.

```stet
import jobs/bestpay { Board, Listing }

fn jobs_in(board: Board, occupation: u32) -> List<Listing> {
  board.search_with_room<131_072>([occupation], 18h, 26h).list()
}

fn main() {
  board = Board([Listing(job: 40, occupation: 7, hours: 20h, pay: 30_00, per: :hour)])

  // Prints that the exports found 1 job.
  care = jobs_in(board, 1) + jobs_in(board, 2) + jobs_in(board, 3) + jobs_in(board, 4)
  trades = jobs_in(board, 5) + jobs_in(board, 6) + jobs_in(board, 7) + jobs_in(board, 8)
  Console.print("the exports found {care.size + trades.size} job")
}
```

## How it works, and how fast it is
An occupation's fixed listings make one stretch of the list, and its flexible ones another. Each stretch is a complete binary tree, stored level by level, with eight listings in each node. Nothing in a child pays more than anything in its parent, and each level's nodes are in order of fewest hours. So a node's neighbors in the array bound the hours below it, and the tree needs no links (core/tree.stet). Arranging is a radix sort in place.

While its queue has room, a search makes at most three reads for each listing that it returns or passes over as short, and reads a few nodes on each level of each tree. Ranking a listing takes a 64-bit integer division, which is slow on some older processors.

All of these times are for one core. bench/busy.stet times a busy job board, with two million listings in 800 uneven occupations, which peaks at 33 MB of memory.

| Work | Time |
|-|-|
| Arranging | 85 ms |
| 300,000 seekers, who read 20 to 2,000 jobs and ask about more hours | 0.9 s |
| Ten exports of 18 to 26 hours from 30 large occupations, at about 2 reads a job | 31 ms |
| One such export from all 800, at about 15 reads a job | 42 ms |

bench/main.stet searches a range of eight hours in three of ten occupations, among a million listings.

| Work | Hours in half hours | Hours to the minute |
|-|-|-|
| Arranging | 25 ms | 41 ms |
| The best 20 | 0.9 µs, 201 reads | 0.9 µs, 243 reads |
| The best 200 | 5 µs, 857 reads | 5 µs, 852 reads |
| All 40,000 or so | 1.1 ms, 89,000 reads | 1.3 ms, 85,000 reads |
| All, with room for only 512 | 1.1 ms, 89,000 reads | 7 ms, 1,100,000 reads |
| More hours for a wage | 0.26 µs | 0.25 µs |

bench/amend.stet amends one job among two million listings in equal occupations.

| Occupations | The job is filed under | An amendment | Making the board |
|-|-|-|-|
| 800 | 1 | 1 ms | 115 ms |
| 800 | 30 | 5 ms | 115 ms |
| 800 | 800 | 95 ms | 115 ms |
| 10 | 1 | 7 ms | 77 ms |
| 1 | 1 | 50 ms | 58 ms |

## Working on the package
- bestpay.stet has the public calls. core/ has the code behind them, with each module's own tests beside it, and the longer lemmas in core/proofs/.
- tests/ holds the tests of the public calls, and the slow model that they compare with.
- test/ holds scripts that try built programs, mostly on two million listings. support/ has their helpers.
- bench/ holds the timing programs. To run one, build it first, as in `stet build bench/busy.stet -o tmp/busy`.
- proofs/ holds the proofs that took a long search. Commit what `stet prove` saves there.

A change has to pass `stet prove --thorough` and `stet test --thorough --scripts`. NOTES.md lists the rules that it has to keep.
