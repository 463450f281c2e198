# Notes

## Open questions
- **Must only the affected segments be rewritten?** The log is kept in the library's store, whose files are its segments, and the store can only rewrite them all. So erasures share a rewrite, and it takes longer as the log grows.
- **Should consumers still get a held event's personal fields once their erasure is due?** They do, since a dispute needs its evidence. Whoever reads them meanwhile gets a notice too when the hold ends.
- **May an operator excuse a consumer that's gone for good?** No. The request stays open until someone signs in under that consumer's name and confirms.
- **Is a made-up traveler id personal?** It's taken not to be. It leaves the events with the fields, but stays in the request, as the record that the erasure was done.

## Rules that must always hold
1. An event keeps its position and its shared fields for good, and no position is skipped or used twice.
2. Erasing one traveler never changes another traveler's fields.
3. Once my details are erased, they're in no later delivery.
4. Every consumer that was sent my erased details gets a notice, and no other consumer does.
5. My request is complete only when each of those consumers has confirmed its own notice, and my details are gone from the server's files.
6. Nothing is erased from an event while a dispute holds it, and what was put off is erased when its last hold ends.
7. My details aren't delivered after their time is up, unless a dispute holds them.
