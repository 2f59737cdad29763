# Reviews

## 2027-01-09, at f5b67f2
One bug, and no wrong answer or lost listing.

### Bug: a room above the largest takes more stack, and from about 900,000 the search panics
Build this with `stet build`, in a program that has added the package, and run it.

```stet
import jobs/bestpay { Board, Listing }

fn main() {
  board = Board([Listing(1, 1, 20h, 30_00, :hour)])
  for x in board.search_with_room<1_000_000>([1], 18h, 26h) { Console.print("job {x.job}") }
}
```

**It should print `job 1`.** README.md says "The largest room is 131,072, which takes 10 MB of stack, and a queue uses no more if it's given more", so a generous room should do no harm.

**It builds with no warning, and then panics** with `stopped: Depth`, "The recursion is too deep, or a memory limit left too little stack". So does a room of 900,000, while 850,000 works. README.md's own rule leads there too: an export of seven million jobs with `search_with_room<7_000_000 / 8 + 64 * 800>` panics, and takes 2.4 s with 131,072. A room of 1,100,000 doesn't build.

Smaller rooms waste memory. These read all of two million listings in 800 occupations, each in the same 4,143,041 reads:

| Room | Peak memory |
|-|-|
| 131,072 | 42 MB |
| 301,200, which the rule gives | 54 MB |
| 500,000 | 69 MB |

### For the owner to decide
README.md or NOTES.md names or borders on each of these, so I don't count them as bugs.

1. **Amending a job that's filed twice loses one of its old quotes.** Job 1 is 20 hours, at 30.00 an hour in occupation 1 and 31,200.00 a year in occupation 2. I amend the first to 35.00 an hour, and then the second to 36,400.00 a year. The second call returns 35.00 an hour as the "old" listing, so my records never get 31,200.00 a year. If I instead undo the first amendment with the listing that came back, occupation 2 is left at 30.00 an hour. This is part of the open question in NOTES.md.
2. **Some amendments miss the ticket's tenth.** On two million listings, a job that's filed under all 800 occupations took 115 ms to amend, against 137 ms to make the board.
3. **A long export with the default room is slow, with no warning.** All of ten million listings in 800 occupations took 51 s, and 6 s with the largest room. Two million took 2.6 s and 0.6 s.
4. **Flexible jobs that end too soon are also read when their pay only ties,** as it does at a minimum wage. README.md only warns of those that pay better. With two million jobs at 12.00 an hour, of which 20 are fixed at 20 hours and the rest are flexible up to 12, the first job from 18 to 26 hours took 2,250,028 reads.
5. **`more_hours_for` pays in full for a repeated occupation.** On that board it took 5 ms with the occupation given once, 49 ms with it 10 times and 533 ms with it 100 times. NOTES.md says that a repeat "only costs the reads that find its trees", which may be meant of searches alone.

### What I tried
All of it was from a separate program that had added the package.

- 60,000 random boards of up to 20,000 listings, against a model of my own: 360,000 searches at up to eight rooms from 2 to 4,096, as many requests for more hours, 297,000 amendments, others that should fail, and 54,000 refusals. They had every pay period, many ties, the extremes of pay, hours and codes, jobs filed up to 200 times, and ranges that were backwards, between minutes or 36,000 years long. All agreed, and an amended board always made the same reads as a new one.
- The rule for a search's room, and its three reads a listing, on 8,000 boards, many of them built to be hard. Both held.
- 588 boards of two million listings that were sorted, reversed, tied or spread over many scales. Each was made in under 0.3 s, and with 800 equal occupations an amendment took under a twentieth of that board's time.
- Pages and exports from 1 to 200,000 occupations, and searches from two tasks at once.
- Amending during a search, and editing `board.listings`. Neither compiles.
- `stet prove` warns that `Search.next`'s "never allocates" wasn't checked. It is checked, with the programs in the package: an allocation that I added to a copy was refused.

## 2027-01-09, at 43d4a52
No new bug, and no wrong answer or lost listing. The bug above is still there: a room of 1,000,000 panics. This review looked at large rooms, and at the ways that a program can hold and call the package.

### For the owner to decide
README.md or NOTES.md names or borders on each of these, so I don't count them as bugs.

1. **A search that outgrows its room reads the flexible jobs that end too soon, even when they pay worse than any job it returns.** README.md only warns of the well-paid ones. Take two million listings in 800 occupations. Half are fixed at 30 to 40 hours and pay 20.00 to 90.00. The rest start at 4 to 12 hours and pay 12.00 to 19.00. These searches of all 800, from 30 to 40 hours, take no job under 83.00:

   | Search | The short jobs are fixed | They allow 8 hours more |
   |-|-|-|
   | 2,000 jobs, with room for 512 | 101,367 reads, 0.6 ms | 4,195,407 reads, 11 ms |
   | 100,000 jobs, with the default room | 1,422,668 reads, 11 ms | 18,716,010 reads, 49 ms |
   | 100,000 jobs, with room for 63,700 | 243,689 reads, 6 ms | 249,855 reads, 5 ms |

2. **Under `stet run`, large searches in one function can overflow the stack, though each ends before the next starts.** A `main` with seven lines of `Console.print("{board.search_with_room<131_072>([1], 18h, 26h).list().size}")` panics with `stopped: Depth`, on a board of one listing. So do ten `for` loops over such a search. Six of those lines work, and so do both programs after `stet build`.
3. **The largest room is too much for a library that Python calls.** With one export that used a room of 131,072, even a call of another export, which used the default room, stopped with `Depth` on the usual 8 MB stack. The build does say that a call needs 10,648 KiB. With only the default room it needs 472 KiB, and works.
4. **A room of 0 or 1 builds, and then panics** with `stopped: Requires`. README.md says to give less room where the stack is small, but not that the least is 2.

### What I tried
- 72 boards of 1.5 million listings in 3 to 400,000 occupations, against a model of my own, at seven rooms that aren't proved: 4,097, 10,007, 65,537, 94,950 (README.md's export), 131,071, 131,072 and 131,073. The first two read 100,000 and 200,000 jobs, and the rest read to the end. Each board had a job filed 150,000 times and 20 amendments, and each search repeated half of its occupations. The searches, and 360 requests for more hours, all agreed.
- Peak memory on 10,000 to ten million listings, for README.md's recovery from a refusal, a board inside a record, a refusal that's passed up and taken apart, amending with the board's own listings, and adding 20 jobs one at a time. In a built program it never grew.
- Four cores amending and searching one locked board of two million listings. No page had a job twice or pay that rose, and the peak was 37 MB.
- A board that's a `const`, a search that's copied midway, README.md's export room inside tasks, and a wrapper called from four Python threads. All gave the answers that I expected.
- Ways around the rules: building a `Board` or a `Listing` with braces, replacing the board or changing the occupations during a search, and using `==`, `<`, a sort or a Set on rates. None compiles.
- bench/busy.stet from before and after amendments were added, which has the same checksums and about the same times. The demo, bench/amend.stet, bench/main.stet, bench/odd.stet and `stet release` all work.

I didn't try a JavaScript or Wasm build.
