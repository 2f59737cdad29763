# bestpay
A Stet package that streams the best-paid jobs within a range of weekly hours, across several occupations, and says how many more hours would reach a wage. A job's own hours may be fixed or flexible. It arranges your listings where they are, at 16 bytes each, amends them there, and never allocates.

Add it to a program with `stet add PATH_TO_THIS_FOLDER jobs/bestpay`.

```stet
import jobs/bestpay { Board, Listing, Rate }

const nurse: u32 = 1
const aide: u32 = 2

fn main() {
  board = Board([
    Listing(job: 10, occupation: nurse, hours: 20h, pay: 31_00, per: :hour),
    Listing(job: 11, occupation: nurse, hours: 26h, pay: 44_616_00, per: :year),
    Listing(job: 11, occupation: aide, hours: 26h, pay: 44_616_00, per: :year),
    Listing(job: 12, occupation: aide, hours: 27.5h, pay: 1_100_00, per: :week),
  ])

  // Prints job 11 at 3300 cents, and then job 10 at 3100.
  for listing in board.search([nurse, aide], 18h, 26h) {
    Console.print("job {listing.job} at {listing.rate().per_hour_rounded_down()} cents an hour")
  }

  // Prints that 90 more minutes reach job 12.
  if board.more_hours_for(Rate.hourly(40_00), [nurse, aide], 18h, 26h) is some(more) {
    Console.print("{more.extra / 1m} more minutes reach job {more.listing.job}")
  }
}
```

demo/main.stet is a longer example. Build it with `stet build demo/main.stet -o tmp/demo`.

| Call | What it does |
|-|-|
| `Listing(job, occupation, hours, pay, per)` | Files a job under one occupation. `hours` is weekly, in whole minutes, up to 168h, and may be 0 only for hourly pay. `pay` is a u32 of the currency's smallest unit, for each `:hour`, `:day(days_per_week)`, `:week`, `:fortnight`, `:half_month`, `:month` or `:year`. |
| `Listing.flexible(job, occupation, fewest, most, pay, per)` | The same, for a job that offers a range of hours (see below). `fewest` can't be above `most`, and may be 0 for any pay. With equal ends it's a fixed listing. |
| `listing.fewest_hours()`, `listing.most_hours()` | The two ends, which differ if `listing.is_flexible()`. `listing.hours()` is the fewest. The pay as it was quoted is `listing.pay` and `listing.per()`. |
| `Board(listings)` | Takes the list and arranges it. If two listings of one job differ in either end of their hours or in hourly rate, it fails with `ConflictingListings { job, listings }`, which gives the list back in no promised order. If you use your own list after the call, even in a `catch`, Stet copies it, which doubles the memory. |
| `board.search(occupations, least, most)` | Returns an iterator of the jobs that allow some whole number of minutes in that range of hours, including both ends. Better pay comes first, then fewer hours, then the lower job number. A repeated occupation only costs finding it, while no more of the different ones have listings than the search has room for. Its `reads()` counts the listings read so far. |
| `board.search_with_room<n>(…)` | The same, with a queue of another size, for a long export (see below). |
| `board.more_hours_for(wage, occupations, least, most)` | Returns how far `most` has to rise to reach the wage, and the job that it reaches. That's `0s` if the range has such a job already, and none if more hours wouldn't help. The wage is `Rate.hourly(amount)` or some listing's `rate()`. A repeated occupation only costs finding it, while at most 4,096 of the different ones have listings. |
| `board.amend(corrected)` | Puts a listing in place of the one with its job number and occupation, and returns the old one. The job's other listings are kept in agreement (see below). If there's none to replace, it fails with `NoSuchListing { job, occupation }` and changes nothing. |
| `board.into_listings()` | Gives the list back. To add or remove a job, change it and make a new board. |

## Flexible jobs
A flexible job has one hourly rate. Pay that isn't quoted by the hour is for its most hours, and is pro rata for fewer. Wherever jobs are ordered by hours it counts as its fewest, whatever the seeker asked for. It counts toward a wage if its most hours are at least the seeker's `least`.

```stet
import jobs/bestpay { Board, Listing, Rate }

fn main() {
  board = Board([
    Listing(job: 20, occupation: 1, hours: 20h, pay: 30_00, per: :hour),
    Listing.flexible(job: 21, occupation: 1, fewest: 16h, most: 24h, pay: 768_00, per: :week),
    Listing.flexible(job: 22, occupation: 1, fewest: 28h, most: 40h, pay: 45_00, per: :hour),
  ])

  // Prints job 21 at 3200 cents for 16 to 24 hours, and then job 20 at 3000 for 20 to 20.
  for listing in board.search([1], 18h, 26h) {
    cents = listing.rate().per_hour_rounded_down()
    (fewest, most) = (listing.fewest_hours() / 1h, listing.most_hours() / 1h)
    Console.print("job {listing.job} at {cents} cents an hour, for {fewest} to {most} hours")
  }

  // Prints that 120 more minutes reach job 22.
  if board.more_hours_for(Rate.hourly(40_00), [1], 18h, 26h) is some(more) {
    Console.print("{more.extra / 1m} more minutes reach job {more.listing.job}")
  }
}
```

### When they get costly
A search passes over the flexible jobs that end too soon, which are those whose most hours are below its `least`. It reads each one that pays better than the last job that you take, and all of them if you read to the end. So it gets costly when your occupations have many well-paid flexible jobs that end too soon, and few that fit. If all of two million do, it takes 2.3 million reads and 25 ms to find nothing. **It may also read all those whose pay only ties with that job's,** as it does at a minimum wage, since fewer hours come first. `more_hours_for` may likewise read all those that pay the wage and end too soon.

If they all pay less than the last job that you take, it doesn't read through them, even when it outgrows its room. With a million of them and a million that fit, in 800 occupations, the best 100,000 jobs take 1.5 million reads, against 1.4 million if the short ones are fixed. With room for 512, the best 2,000 take 189,000 against 100,000. The gap can be wider where the fixed board hardly outgrows its room, and has been about six times. And if a search outgrows its room while it's passing over better-paid ones, it may read poorly paid ones as well.

A job's width costs nothing. Neither query reads through the fixed jobs outside its hours, and a search doesn't read through the flexible ones that start above them. With a third of two million jobs flexible, reading every job from 18 to 26 hours in 30 of 800 occupations takes 2.6 reads a job.

### Edits to a program from before flexible jobs
Calls that make fixed listings, arrange them and query them need no change. These do:

| Where it has | Write |
|-|-|
| `listing.minutes` | `listing.fewest_minutes()`. The other end is `listing.most_minutes()`. |
| `listing.per` | `listing.per()` |
| A pattern that takes a `Listing` apart | Name only `job`, `occupation` and `pay`, and end it with `..`. |
| A `match` that names every `HoursError` | Add an arm for `:fewest_above_most`. |
| The pattern `ConflictingListings { job }` | `ConflictingListings { job, .. }` |

Once a board has flexible jobs, copy a listing with `Listing.flexible` and both ends. A copy that's made from `hours()` would be a fixed job, and its salary would be for the wrong hours. The order of `board.listings` is only promised for a board with no flexible job.

## Amending a listing
An amendment may change the hours, the pay and its period, and may make a fixed job flexible or a flexible one fixed. It never adds a job, or files one under another occupation.

```stet
import jobs/bestpay { Board, Listing }

fn main() {
  var board = Board([
    Listing(job: 30, occupation: 1, hours: 20h, pay: 30_00, per: :hour),
    Listing(job: 30, occupation: 2, hours: 20h, pay: 30_00, per: :hour),
    Listing(job: 31, occupation: 2, hours: 26h, pay: 44_616_00, per: :year),
  ])

  // Prints that job 30 paid 3000 cents.
  replaced = board.amend(Listing(job: 30, occupation: 1, hours: 20h, pay: 700_00, per: :week))
  Console.print("job {replaced.job} paid {replaced.rate().per_hour_rounded_down()} cents an hour")

  // The rise shows in occupation 2 too. Prints job 30 at 3500 cents, and then job 31 at 3300.
  for listing in board.search([2], 18h, 26h) {
    Console.print("job {listing.job} at {listing.rate().per_hour_rounded_down()} cents an hour")
  }

  // Prints that the board has no listing of job 31 in occupation 1.
  _ = board.amend(Listing(job: 31, occupation: 1, hours: 26h, pay: 34_00, per: :hour)) catch e {
    Console.print("{e}")
  }
}
```

**One call amends a job in all of its occupations,** since a job's listings have to agree. If the hours or the hourly rate change, its other listings get the corrected hours, pay and period, and keep their occupations. Only the listing that you named comes back. The others had its hours and rate, but if they quoted that another way, those quotes aren't kept. If you only quote the same rate another way, the job's listings in other occupations are left alone.

A search borrows its board, so Stet won't compile a program that goes on with a search after an amendment. Start a new one. It makes the reads that it would on a new board, however many amendments there have been.

### What an amendment costs
It looks through the whole board once for the job's listings, and arranges again each occupation that it changes. So it takes about 1 ms for two million listings, plus those occupations' share of the time that making the board takes. It uses the same working space on the stack as arranging. bench/amend.stet measured these, on two million listings in equal occupations.

| Occupations | The job is filed under | An amendment | Making the board |
|-|-|-|-|
| 800 | 1 | 1 ms | 135 ms |
| 800 | 3 | 1.5 ms | 135 ms |
| 800 | 30 | 5 ms | 135 ms |
| 800 | 800 | 120 ms | 135 ms |
| 10 | 1 | 10 ms | 100 ms |
| 1 | 1 | 60 ms | 70 ms |

That's under a tenth of making the board until the job's occupations hold about a tenth of the listings, which is about 80 of 800. For a batch of more than a hundred or so changes, making a new board is quicker.

## Recovering from a refusal
Take the list from the refusal, remove the filing that's wrong, and make the board again. That all happens in the memory that the list already has. Each `take` makes it an error to use the old name again, where Stet would otherwise copy the list.

```stet
import jobs/bestpay { Board, Listing }

fn main() {
  var board = Board([
    Listing(job: 10, occupation: 1, hours: 20h, pay: 31_00, per: :hour),
    Listing(job: 11, occupation: 1, hours: 26h, pay: 44_616_00, per: :year),
  ])

  // Job 11 pays 33.00 an hour, so this disagrees.
  filing = Listing(job: 11, occupation: 2, hours: 26h, pay: 34_00, per: :hour)
  var listings = (take board).into_listings()
  listings.push(filing)

  board = Board(take listings) catch refusal {
    // Prints that the listings of job 11 differ in their hours or hourly rate.
    Console.print("{refusal}")
    var returned = take refusal.listings
    returned.retain(listing => listing != filing)
    Board(take returned)
  }

  // Prints job 11 at 3300 cents, and then job 10 at 3100.
  for listing in board.search([1, 2], 18h, 26h) {
    Console.print("job {listing.job} at {listing.rate().per_hour_rounded_down()} cents an hour")
  }
}
```

A refusal names one job. If you've added several filings, the next board may be refused too, and gives the list back in the same way.

## Room for a long export
A search never grows its queue, so tell it how much room to set aside. This much is enough:

**room = jobs / 8 + 64 × occupations**

`jobs` is the most that you'll read, and `occupations` is how many you ask for. Add to `jobs` every flexible job in those occupations whose most hours are below your `least`, since the search may pass over them all. If a job has several listings in those occupations, count it once for each, since the search reads them all. An occupation with over 16 million listings counts twice if some are flexible. The room has to be a constant.

For 350,000 jobs from 800 occupations, write `board.search_with_room<350_000 / 8 + 64 * 800>(occupations, 18h, 26h)`. From two million listings in equal occupations, that takes 2.4 reads a job, where the default room takes 44. The rule is generous, and a first page seldom needs more than the default.

The largest room is 131,072, which takes 10 MB of stack. Any room above that works as 131,072, with the same reads and memory. It covers a million jobs from up to 94 occupations, or 638,000 from 800, and nothing from more than 2,048. A larger export gets the same answers, but may read listings again. The least room is 2, and a room below 2 works as a room of 2.

### Large rooms and the stack
A search's room is on the stack, and a program that runs out of stack stops with "Depth". There are two limits to know of.

**In a library for another language, give a room of at most 32,768.** The calls run on the host's stack, which is usually 8 MB. There, a room of 65,536 can stop its own call, and one of 131,072 stops every call of the library, even those that use the default room. A room of 32,768 needs under 3 MB. `stet build --lib` prints how much a call needs, which matters if your threads have less than 8 MB.

**In an unoptimized run, such as `stet run`, the searches in one function may each keep their own stack,** even if one ends before the next starts. Seven in a row with a room of 131,072 can be too many, though they work after `stet build`. To run several large exports, put the search in a function of its own, and call that for each one.

```stet
import jobs/bestpay { Board, Listing }

fn jobs_in(board: Board, occupation: u32) -> List<Listing> {
  board.search_with_room<131_072>([occupation], 18h, 26h).list()
}

fn main() {
  board = Board([Listing(job: 40, occupation: 7, hours: 20h, pay: 30_00, per: :hour)])

  // Prints that the exports found 1 job.
  care = jobs_in(board, 1) + jobs_in(board, 2) + jobs_in(board, 3) + jobs_in(board, 4)
  trades = jobs_in(board, 5) + jobs_in(board, 6) + jobs_in(board, 7) + jobs_in(board, 8)
  Console.print("the exports found {care.size + trades.size} job")
}
```

## How it works, and what it costs
An occupation's fixed listings make one stretch of the list, and its flexible ones another. Each stretch is a complete binary tree, stored level by level, with eight listings in each node. Nothing in a child pays more than anything in its parent, and each level's nodes are in order of fewest hours. So a node's neighbors in the array bound those hours below it, and the tree needs no links or split keys (core/tree.stet). A search takes in a fixed tree from its `least` to its `most`, and a flexible one from 0 to its `most`. Arranging is a radix sort in place, on one core, with about 170 KB of stack.

A search keeps its place in a fixed queue of 4,096 entries. That's 256 KB inside the iterator, so pass a search by `edit` and don't copy it. Most searches only touch the first 4 or 16 KB. Filling the queue takes another 64 KB of stack, for a table that spots an occupation that's requested twice, and `more_hours_for` has such a table too. While the queue has room, the search makes at most three reads for each listing that it passes, whether that's in range or a flexible one that ends too soon, and reads a few nodes on each level of each tree.

If the queue overflows, the answers are the same, but the search walks all of its trees again to recover what it dropped, every few thousand jobs. So the time for a long export can grow as the square of its length. Where the stack is small, give a search less room. Each entry takes 64 bytes, and 16 in that table. Growing the queue takes up to 32 more for a moment, and never over 1 MB.

bench/busy.stet times a busy job board, with two million listings in 800 occupations. These are its times on one core. They were taken before the proofs were added, which cost about 3% here, and before flexible jobs, which cost the seekers about 6% more on this board of fixed ones. Each rate's key now takes a 64-bit integer division, which is slower on some older processors.

| | Before tuning | After |
|-|-|-|
| Arranging, each time | 0.67 s | 0.11 s |
| 300,000 seekers, who read 20 to 2,000 jobs and ask about more hours | 4.6 s | 1.1 s |
| Ten exports of 18 to 26 hours, from 30 large occupations | 0.59 s | 0.04 s |
| One such export from all 800 | 3.7 s | 0.06 s |
| Peak memory, nearly all of it the listings | 31.7 MB | 31.9 MB |

bench/main.stet measured these, with a million listings and a range of eight hours in three of ten occupations. bench/odd.stet times tiny and unusual boards.

| | Hours in half hours | Hours to the minute |
|-|-|-|
| Arranging | 0.04 s | 0.07 s |
| The best 20 | 1.1 µs, 201 reads | 1.2 µs, 243 reads |
| The best 200 | 6 µs, 857 reads | 7 µs, 852 reads |
| All 40,000 or so | 1.3 ms, 89,000 reads | 1.6 ms, 85,000 reads |
| All, with room for only 512 | 1.3 ms, 89,000 reads | 10 ms, 1,100,000 reads |
| More hours for a wage | 0.3 µs | 0.3 µs |

## What's proved
These hold for any listings and any query, within the limits under "Where the proofs stop". The claims are in bestpay.stet, proved.stet and core/listing.stet, and the longer lemmas are in core/proofs/.

- **Pay.** `Rate.compare` orders any two quotes, fixed or flexible, or a quote and an hourly wage, exactly as their hourly rates are ordered. `per_hour_rounded_down` is the pay for an hour, rounded down.
- **Listings.** `Listing` and `Listing.flexible` accept exactly the hours described above, and keep what they were given.
- **Arranging.** `Board` fails exactly when two listings of a job disagree on either end or on the rate, and names the lowest such job. The board or the refusal has the listings that were given, none lost, changed or repeated. `into_listings` gives a board's listings back.
- **Searching.** A search that's read to its end gives every job in its occupations that has a whole number of minutes in common with its hours, and no other. It gives each job once. Pay never rises, and ties go by fewest hours and then by job number. All that holds when its queue overflows too.
- **More hours.** `more_hours_for` has an answer exactly when some job in the occupations pays the wage and allows at least `least` hours. It names the best paid of the shortest. With `extra` added to `most`, that job fits, and a search's first job pays the wage. With any less, a search finds no job that pays it. (If `most` is 36,000 years below zero, `extra` stops short, at the longest Duration.)
- **Amending.** `amend` fails exactly when the board has no listing of that job in that occupation. The failure has both numbers, and the board is left as it was. Otherwise the old listing comes back, and the board has the corrected one. The job's listings in other occupations get the new hours and pay if they'd disagree with it, and are left alone if not. No listing is added or lost, or moves to another occupation, and every other job's are as they were. From then on, searches and advice on more hours go by the job's new hours and rate, in each of its occupations.
- **Memory.** Arranging, amending, searching and asking for more hours never allocate on the heap, and nor does a refusal, a failed amendment or `into_listings`. (Stet still copies your list if you use it again after giving it to `Board`.) A search's queue has at most `room` entries, or 2 if `room` is less, and never more than 131,072.
- **Crashes.** Arranging, amending, searching and asking for more hours never panic, with the exceptions below.

### Where the proofs stop
- Searching is proved for the default room of 4,096, and for rooms of 0, 1, 2, 100, 131,072, 140,000 and 10,000,000. Any other room, including the one in the export above, runs the same code but isn't proved, since Stet proves each size separately.
- It isn't proved that the stack is large enough, for arranging, amending or a search.
- `more_hours_for` and the call that starts a `search` are proved to finish. That arranging, amending, `search_with_room` and getting a search's next job finish is only tested.
- A listing with bad hours is proved not to be accepted. That it fails with the right error, and doesn't panic, is only tested. No message's wording is proved.
- When a queue overflows, it asks Stet's `sorted.select_nth` which entries to keep. That answer isn't proved, so it's checked on every call, and a wrong one would panic.
- `reads()` would panic after 2^56 reads, and a query after 2^63.
- The proofs take as given what a quote means by the hour: a year is 52 weeks, 26 fortnights, 24 half months or 12 months, and pay that isn't hourly is for a job's most hours. That's `pay_per_minute` in proved.stet.

### What's only tested
How much a query reads is only tested: on boards that are hard for it (tests/reads.tests, core/reach.tests), and on the two million listings of the busy board (test/reads.stet). There, reading every job from 18 to 26 hours takes about 2 reads for each job from 30 occupations, and 15 from all 800, which outgrows the default room. From 0 to 168 hours it takes 5 and 55. The rule for a search's room is tested on the hard boards, and on two million listings up to what the largest room covers (test/export.stet). What flexible jobs cost in reads and in room is tested on the hard boards too, and on two million listings (test/flexible.stet, test/too_short.stet). So is what a repeated occupation costs a search or advice (test/repeats.stet times advice), and that no room takes more memory than the largest (core/queue.tests, test/rooms.sh). That a board takes 16 bytes for each listing is tested too, and so is that recovering from a refusal adds under 2 MB to the peak memory of two million (test/refusal.stet). So are an amendment's time against making the board, and a search's reads afterward, on two million listings in 800 occupations (test/amend.stet). The other times and the stack sizes above were only measured.

The tests also compare the answers with a plain model (tests/model.tests), including on lopsided boards, boards of the closest rates that there are and boards that have been amended, and with scans of two million listings (test/). test/readme.sh runs the five programs on this page, unoptimized, and test/host.sh calls a room of 32,768 from Python on a stack of 8 MB.
