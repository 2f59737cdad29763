# Notes

## Open questions about the spec
- **Is adding `..` to a pattern too much of a change for a caller that only wants a refusal's job?** The ticket asks that such a caller need no change. That holds if it reads `refusal.job`, prints the refusal or catches it by its type. But Stet makes a record pattern name every field, even a private one, so `ConflictingListings { job }` no longer compiles, and has to be `ConflictingListings { job, .. }`. The alternative is a second way to make a board, with a refusal of its own, while `Board(listings)` goes on dropping the list.

## Rules that must always hold
1. I'm shown every job in my occupations that fits my hours, and no other.
2. Pay never rises as my list goes on.
3. Pay is compared exactly as an hourly rate, however it was quoted.
4. I never see a job twice, however many of my occupations it's filed under.
5. The extra hours that I'm told of reach my hourly wage, and no fewer would.
6. Arranging and searching take no memory beyond the records and a working space of fixed size on the stack, and lose none of the records. Whether my listings are accepted or refused, I can have every one of them back, and they never take twice their memory.
7. A search with enough room reads few listings beyond those that it returns, and the room that README.md tells me to give it is enough. One that outgrows its room may read listings again, but never grows its queue on the heap.

## Other rules
- A year is 52 weeks, 26 fortnights, 24 half months or 12 months.
- A job that's filed under several requested occupations is returned as one of those listings, with no promise of which.
- Filing a job twice under one occupation, or requesting an occupation twice, changes no result. A repeated request only costs the reads that find its tree, unless more different occupations have listings than the search has room for.
- An occupation with no listings, or a range whose `least` is above its `most`, finds nothing and isn't an error.
- A wage is reached by pay that equals it. The job that's named is the best paid of the shortest that do, even when the range already has one.
- Jobs with fewer hours than `least` never count toward reaching a wage.
- If several jobs have listings that disagree, the one with the lowest number is named.
- `Board.listings` is in order of occupation, with each one's best pay first. The rest of its order may change between versions.
- All of a board's pay is taken to be in one currency.
