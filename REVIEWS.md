# Reviews

## 2027-01-09, at f5b67f2
One bug, and no wrong answer or lost listing.

### Bug: a room above the largest takes more stack, and from about 900,000 the search panics
Build this with `stet build`, in a program that has added the package, and run it.

```stet
import jobs/bestpay { Board, Listing }

fn main() {
  board = Board([Listing(1, 1, 20h, 30_00, :hour)])
  for x in board.search_with_room<1_000_000>([1], 18h, 26h) { Console.print("job {x.job}") }
}
```

**It should print `job 1`.** README.md says "The largest room is 131,072, which takes 10 MB of stack, and a queue uses no more if it's given more", so a generous room should do no harm.

**It builds with no warning, and then panics** with `stopped: Depth`, "The recursion is too deep, or a memory limit left too little stack". So does a room of 900,000, while 850,000 works. README.md's own rule leads there too: an export of seven million jobs with `search_with_room<7_000_000 / 8 + 64 * 800>` panics, and takes 2.4 s with 131,072. A room of 1,100,000 doesn't build.

Smaller rooms waste memory. These read all of two million listings in 800 occupations, each in the same 4,143,041 reads:

| Room | Peak memory |
|-|-|
| 131,072 | 42 MB |
| 301,200, which the rule gives | 54 MB |
| 500,000 | 69 MB |

### For the owner to decide
README.md or NOTES.md names or borders on each of these, so I don't count them as bugs.

1. **Amending a job that's filed twice loses one of its old quotes.** Job 1 is 20 hours, at 30.00 an hour in occupation 1 and 31,200.00 a year in occupation 2. I amend the first to 35.00 an hour, and then the second to 36,400.00 a year. The second call returns 35.00 an hour as the "old" listing, so my records never get 31,200.00 a year. If I instead undo the first amendment with the listing that came back, occupation 2 is left at 30.00 an hour. This is part of the open question in NOTES.md.
2. **Some amendments miss the ticket's tenth.** On two million listings, a job that's filed under all 800 occupations took 115 ms to amend, against 137 ms to make the board.
3. **A long export with the default room is slow, with no warning.** All of ten million listings in 800 occupations took 51 s, and 6 s with the largest room. Two million took 2.6 s and 0.6 s.
4. **Flexible jobs that end too soon are also read when their pay only ties,** as it does at a minimum wage. README.md only warns of those that pay better. With two million jobs at 12.00 an hour, of which 20 are fixed at 20 hours and the rest are flexible up to 12, the first job from 18 to 26 hours took 2,250,028 reads.
5. **`more_hours_for` pays in full for a repeated occupation.** On that board it took 5 ms with the occupation given once, 49 ms with it 10 times and 533 ms with it 100 times. NOTES.md says that a repeat "only costs the reads that find its trees", which may be meant of searches alone.

### What I tried
All of it was from a separate program that had added the package.

- 60,000 random boards of up to 20,000 listings, against a model of my own: 360,000 searches at up to eight rooms from 2 to 4,096, as many requests for more hours, 297,000 amendments, others that should fail, and 54,000 refusals. They had every pay period, many ties, the extremes of pay, hours and codes, jobs filed up to 200 times, and ranges that were backwards, between minutes or 36,000 years long. All agreed, and an amended board always made the same reads as a new one.
- The rule for a search's room, and its three reads a listing, on 8,000 boards, many of them built to be hard. Both held.
- 588 boards of two million listings that were sorted, reversed, tied or spread over many scales. Each was made in under 0.3 s, and with 800 equal occupations an amendment took under a twentieth of that board's time.
- Pages and exports from 1 to 200,000 occupations, and searches from two tasks at once.
- Amending during a search, and editing `board.listings`. Neither compiles.
- `stet prove` warns that `Search.next`'s "never allocates" wasn't checked. It is checked, with the programs in the package: an allocation that I added to a copy was refused.
