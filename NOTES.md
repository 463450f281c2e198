# Notes

## Open questions
- May an ERASE's batch end early because of what other consumers were sent? It doesn't, since rule 14 forbids that. So one change looks up who was sent each of up to 100 events. If 1,000 consumers were each sent 60 KB of field names under lists, that takes about half a second for each 64 positions of the log that it touches, and the store refuses a change that reads for about a minute.

## Rules that must always hold
1. An event keeps its position and its shared fields for good, and no position is skipped or used twice.
2. Erasing one traveler never changes another traveler's fields.
3. Once my details are erased, they're in no later delivery.
4. When my details are erased, exactly the consumers that were ever sent any of them get a notice, however grants have changed since.
5. My request is complete only when each of those consumers has confirmed its own notice, and my details are gone from the server's files.
6. Nothing is erased from an event while a dispute holds it, and what was put off is erased when its last hold ends.
7. My details aren't delivered after their time is up, unless a dispute holds them.
8. My details are never in the server's log lines or in a reply to an operator, and once they're erased, no reply depends on them. A field's value is a personal detail, but its name isn't. The one exception is that who was sent an event may depend on its values, as after a FIND, and replies that follow that record may show it.
9. A consumer is never sent a personal value outside its grant, and nothing that it's sent depends on such a value.
10. TRACE names exactly who was sent which of my stored fields, and never shows a value.
11. Going on from each `next` of a FIND, a consumer gets every matching event once, in order, and no other. An event matches by the fields that a READ would send that consumer.
12. A consumer never gets a notice for an event that FIND only passed over.
13. However many connections consumers keep open, they leave room for producers and operators.
14. My notice numbers never depend on another consumer's notices.
15. Any booking that was accepted can be erased, by ERASE, by its time or by RELEASE, with a notice for exactly those who were sent its values. That's at a memory limit of 64 MB or more, with up to 1,000 consumers.

## Other rules
- A position and its fields count as sent just before their page goes out. If the connection or the server fails then, the consumer may be in a TRACE, and get a notice, for values that never arrived.
- What was recorded as sent before there were grants counts as sent with all its fields.
- A page that's already on its way may arrive after an erasure or a GRANT, since a "later delivery" is a page that's made later. Its consumer gets a notice, but can confirm that on one connection while the page is unread on another.
- Consumers still get a held event's granted fields once their erasure is due, since a dispute needs its evidence. Whoever is sent them meanwhile gets a notice too when the hold ends.
- No operator can excuse a consumer, even one that's gone for good. The request stays open until someone signs in under that consumer's name and confirms.
- A made-up traveler id isn't personal. It leaves the events with the fields, but stays in the request, as the record that the erasure was done.
- A consumer is its name. A new token under the same name has the same notices and the same grant.
- A traveler has one open request at most. Another ERASE, or an expiry, joins it, and it's complete only when all of that is. An expiry that finds none open starts one, which has no `asked` time.
- ERASE doesn't cover events that are appended after it, so a traveler can book again.
- An ERASE that's cut off goes on by itself after five seconds. A RELEASE that's cut off only finishes erasing the events whose holds it had ended, so its remaining holds stay until it's sent again.
- The server trusts its clock. One that's ahead, even briefly, erases fields early and for good, and gives the events that are appended meanwhile a late time limit.
- An event's time limit is fixed when it's appended. Changing `--keep` only affects new events.
- A hold covers every traveler in its event, and doesn't bring back what's been erased. Releasing a dispute that holds nothing succeeds, with a count of 0.
- Notices that were saved when all consumers shared one sequence keep their numbers. A consumer's new ones go on from the highest that it has had.
- A notice lists 100 positions at most, or fewer if the traveler has 20,000 fields in them, so one request may give a consumer several. Confirming twice is harmless.
- A page ends early at about 128 KiB, or if it had many overdue fields to erase, so a READ has only reached the end of the log when its page is empty. A READ from beyond the next position is `missing`, and any further input ends a READ's wait, as does the end of the input.
- Hidden fields don't count toward a page's size. So a READ of 1,000 of the largest events, with little of them granted, holds up other writes for up to a second. So does a FIND that passes over them.
- FIND doesn't match an erased field, or an overdue one unless its event is held. Like a READ, it erases the overdue fields of each event that it looks at.
- A FIND for a field outside the consumer's grant isn't refused. It doesn't match a traveler's field of that name, but still matches a shared one.
- Nonstop searching slows bookings, since other writes wait for each FIND.
- TRACE goes by what's stored, so it lists overdue fields until they're erased.
- Only `"*"` in place of a list means all. `["*"]` grants a field of that name.
- Keys are each producer's own and are kept for good, as are shared fields, so neither may hold personal details.
- A retry is only compared with what hasn't been erased. So a different event under a used key, if it only differs in the erased travelers, gets the old position and isn't stored.
- A large event's expiry or RELEASE erases a few travelers at a time, each together with their notices. A HOLD in between keeps the rest, even under the dispute that's being released. A READ or a FIND that reaches the event waits for all of them, which takes about 12 s for 500 travelers and 1,000 consumers. Later expiries, or other RELEASEs, wait their turn too.
- Erasures share one rewrite of all the files, which takes longer as the log grows.
- The files are rewritten within a few seconds of an erasure, or on a large log, after four times as long as the last rewrite took.
- Part of an APPEND that a crash cut off stays in the files until the next rewrite, even past `--keep`. So every ERASE waits for a rewrite, even if it finds nothing.
- A READ or a FIND that can't be recorded, as when the disk is full, is refused.
- A producer or an operator that's silent for a minute is disconnected. A consumer isn't, so that it can listen for reminders.
- After 30 wrong tokens, a public address gets one try every two seconds, and is `denied` in between. That doesn't apply to a token of 16 bytes or more.
