# Notes

## Open questions about the spec
- **On which boards should poorly paid flexible jobs at most triple a search's reads?** The ticket asks it of boards like its case 3, and that case's two searches take under twice the reads. They aren't read through, but each filling of the queue has a second tree to find in each occupation, which about doubles its cost. And when the short jobs are fixed, they can slow the queue's growth, so that board may need fewer fillings. Where it needs only one or two, the flexible board has taken about six times its reads.

## Rules that must always hold
1. I'm shown a job in my occupations exactly when some whole number of weekly minutes is one that both it and I allow, and I'm shown no other.
2. Pay never rises as my list goes on, whether a job's hours are fixed or flexible.
3. Pay is compared exactly as an hourly rate, however it was quoted. Pay that isn't by the hour is for the job's most hours.
4. I never see a job twice, however many of my occupations it's filed under.
5. The extra hours that I'm told of bring a job at my hourly wage into my search, and no fewer would.
6. Arranging, amending and searching take no memory beyond the records and a working space of fixed size on the stack, and lose none of the records. Whether my listings are accepted or refused, I can have every one of them back, and they never take twice their memory. Every listing, fixed or flexible, takes 16 bytes.
7. A search with enough room reads few listings beyond those that it returns and the flexible jobs that it passes over, and the room that README.md tells me to give it is enough. One that outgrows its room may read listings again, but never grows its queue on the heap.
8. Flexible jobs, however wide, never make a search read through the fixed jobs outside its hours. If those that end too soon all pay less than the last job that I take, it doesn't read through them either, whatever its room.
9. Once a listing is amended, searches and advice on more hours go by its new hours and pay, in every occupation that its job is filed under.
10. An amendment that fails changes nothing. One that succeeds adds no job, and every other job stays as it was.
11. Every room gives me the same jobs in the same order, and none takes more memory than a room of 131,072.
12. Repeating an occupation changes no answer, and only costs finding its trees, in a search or in advice. That cost holds while the different occupations with listings are no more than the search's room, or 4,096 for advice.

## Other rules
- A year is 52 weeks, 26 fortnights, 24 half months or 12 months.
- A job that's filed under several requested occupations is returned as one of those listings, with no promise of which.
- Filing a job twice under one occupation changes no result.
- An occupation with no listings, or a range that holds no whole minute, finds nothing and isn't an error. That includes a range whose `least` is above its `most`, even if a flexible job spans both.
- A wage is reached by pay that equals it. The job that's named is the best paid of the shortest that do, even when the range already has one. A flexible job is as short as its fewest hours, even if they're below `least`.
- Jobs whose most hours are below `least` never count toward reaching a wage.
- A listing with several faults is refused for the first of these: an end outside a week, an end that isn't whole minutes, fewest above most, and a salary for no hours.
- If several jobs have listings that disagree, the one with the lowest number is named.
- If a job is filed twice under the occupation that's amended, both listings are replaced, and either may be the one that comes back.
- On a board with no flexible job, `Board.listings` is in order of occupation, with each one's best pay first. Nothing else about its order is promised.
- All of a board's pay is taken to be in one currency.
