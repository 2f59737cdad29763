# Notes

## Open questions about the spec
- **Does "no memory beyond the packed records" cover a search too?** We take it to, but allow working space of a fixed size on the stack while a search or an arrangement runs. Nothing is allocated, and a board holds only its listings. The price is that a search which outgrows its queue has to read some listings again, that each query finds its trees by binary search, and that arranging uses one core.
- **When "no memory" and "reads few listings" conflict, which gives way?** We keep the first, so rule 7 fails for a long search that outgrows its room. With 800 equal occupations and hours to the minute, a full export takes 25 reads a job from 250,000 listings, 184 from two million and 389 from four million. The alternative is a search whose queue grows on the heap, at under 3 reads a job.
- **Should refused listings be given back?** `Board` drops the list when it finds a conflict. So a caller who adds a bad filing to a live board's listings loses them all, unless it keeps a copy at twice the memory. The alternatives are a failure that holds the list, or a call that looks for a conflict first.
- **Is "a desired wage" hourly, or a weekly income?** We take it as an hourly rate, like all other pay here. "More hours" is how far the seeker's upper limit has to rise before some job in range pays that rate.
- **How long is a month or a year?** We count 52 weeks, 26 fortnights, 24 half months and 12 months to the year, as payrolls do.
- **What if two filings of one job disagree on its hours or its hourly rate?** We refuse the listings and name the job, since showing either filing would be a guess.

## Rules that must always hold
1. I'm shown every job in my occupations that fits my hours, and no other.
2. Pay never rises as my list goes on.
3. Pay is compared exactly as an hourly rate, however it was quoted.
4. I never see a job twice, however many of my occupations it's filed under.
5. The extra hours that I'm told of reach my wage, and no fewer would.
6. Arranging and searching take no memory beyond the records, and lose none of them.
7. A search reads few listings beyond those that it returns.

## Other rules
- A job that's filed under several requested occupations is returned as one of those listings, with no promise of which.
- Filing a job twice under one occupation, or requesting an occupation twice, changes no result. A repeated request only costs the reads that find its tree, unless more different occupations have listings than the search has room for.
- An occupation with no listings, or a range whose `least` is above its `most`, finds nothing and isn't an error.
- A wage is reached by pay that equals it. The job that's named is the best paid of the shortest that do, even when the range already has one.
- Jobs with fewer hours than `least` never count toward reaching a wage.
- If several jobs have listings that disagree, the one with the lowest number is named.
- `Board.listings` is in order of occupation, with each one's best pay first. The rest of its order may change between versions.
- All of a board's pay is taken to be in one currency.
