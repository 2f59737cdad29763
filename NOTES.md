# Notes

## Open questions about the spec
- **Should refused listings be given back?** `Board` drops the list when it finds a conflict. So a caller who adds a bad filing to a live board's listings loses them all, unless it keeps a copy at twice the memory. The alternatives are a failure that holds the list, or a call that looks for a conflict first.

## Rules that must always hold
1. I'm shown every job in my occupations that fits my hours, and no other.
2. Pay never rises as my list goes on.
3. Pay is compared exactly as an hourly rate, however it was quoted.
4. I never see a job twice, however many of my occupations it's filed under.
5. The extra hours that I'm told of reach my hourly wage, and no fewer would.
6. Arranging and searching take no memory beyond the records and a working space of fixed size on the stack, and lose none of the records.
7. A search with enough room reads few listings beyond those that it returns. One that outgrows its room may read listings again, but never grows its queue on the heap.

## Other rules
- A year is 52 weeks, 26 fortnights, 24 half months or 12 months.
- A job that's filed under several requested occupations is returned as one of those listings, with no promise of which.
- Filing a job twice under one occupation, or requesting an occupation twice, changes no result. A repeated request only costs the reads that find its tree, unless more different occupations have listings than the search has room for.
- An occupation with no listings, or a range whose `least` is above its `most`, finds nothing and isn't an error.
- A wage is reached by pay that equals it. The job that's named is the best paid of the shortest that do, even when the range already has one.
- Jobs with fewer hours than `least` never count toward reaching a wage.
- If several jobs have listings that disagree, the one with the lowest number is named.
- `Board.listings` is in order of occupation, with each one's best pay first. The rest of its order may change between versions.
- All of a board's pay is taken to be in one currency.
