# Notes

## Rules that must always hold
1. I'm shown a job in my occupations exactly when some whole number of weekly minutes is one that both it and I allow. I see it once, however many of my occupations it's filed under, and I'm shown no other job.
2. Pay never rises as my list goes on. It's compared exactly as an hourly rate, however it was quoted, and pay that isn't by the hour is for the job's most hours.
3. The extra hours that I'm told of bring a job at my hourly wage into my search, and no fewer would.
4. Every listing takes 16 bytes. Arranging, amending and searching take no memory beyond those records and a working space of fixed size on the stack, even when a search outgrows its room. No room takes more memory than a room of 131,072.
5. None of my listings is lost. Whether they're accepted or refused, I can have every one of them back, and they never take twice their memory.
6. Every room gives me the same jobs in the same order. With enough room, a search reads few listings beyond those that it returns and the flexible jobs that it passes over, and the room that README.md tells me to give it is enough. With less, it may read listings again.
7. Flexible jobs, however wide, never make a search read through the fixed jobs outside its hours. If those that end too soon all pay less than the last job that I take, it doesn't read through them either, whatever its room.
8. An amendment that fails changes nothing. One that succeeds adds no job, and every other job stays as it was. Searches and advice on more hours then go by the job's new hours and pay, in every occupation that it's filed under.
9. Repeating an occupation changes no answer, and only costs finding its trees, in a search or in advice. That cost holds while the different occupations with listings are no more than the search's room, or 4,096 for advice.

## Other rules
- On the boards that are tested, poorly paid flexible jobs that end too soon at most triple a search's reads. That limit isn't asked of any other board.
- A job that's filed under several requested occupations is returned as one of those listings, with no promise of which.
- Filing a job twice under one occupation changes no result. If that occupation's listing is amended, both are replaced, and either may be the one that comes back.
- An occupation with no listings, or a range that holds no whole minute, finds nothing and isn't an error. That includes a range whose `least` is above its `most`, even if a flexible job spans both.
- A wage is reached by pay that equals it. Advice names the best paid of the shortest such jobs even when the range already has one, and a flexible job is as short as its fewest hours even if they're below `least`.
- A listing with several faults is refused for the first of these: an end outside a week, an end that isn't whole minutes, fewest above most, and a salary for no hours.
- All of a board's pay is taken to be in one currency.
