# Notes

## Rules that must always hold
1. An event keeps its position and its shared fields for good, and no position is skipped or used twice.
2. Erasing one traveler never changes another traveler's fields.
3. A traveler's details are in no delivery after they're erased. Nor are they delivered after their time is up, unless a dispute holds them.
4. When details are erased, exactly the consumers that were ever sent any of them get a notice, however grants have changed since. An event that FIND only passed over wasn't sent, and brings no notice.
5. A request is complete only when each of those consumers has confirmed its own notice, and the details are gone from the server's files.
6. Nothing is erased from an event while a dispute holds it, and what was put off is erased when its last hold ends.
7. A traveler's details are never in the server's log lines or in a reply to an operator, and once they're erased, no reply depends on them. A field's value is a personal detail, but its name isn't. The one exception is that who was sent an event may depend on its values, as after a FIND, and replies that follow that record may show it.
8. A consumer is never sent a personal value outside its grant, and nothing that it's sent depends on such a value. Nor do its notice numbers ever depend on another consumer's notices, so an ERASE's batch never ends early because of what other consumers were sent.
9. TRACE names exactly who was sent which of a traveler's stored fields.
10. Going on from each `next` of a FIND, a consumer gets every matching event once, in order, and no other. An event matches by the fields that a READ would send that consumer.
11. However many connections consumers keep open, they leave room for producers and operators.
12. Any booking that was accepted can be erased, by ERASE, by its time or by RELEASE. That's at a memory limit of 64 MB or more, with up to 1,000 consumers. README.md gives the limits that remain there.

## Other rules

### Bookings
- Keys are each producer's own and are kept for good, as are shared fields, so neither may hold personal details.
- A retry is only compared with what hasn't been erased, and with the number of travelers that the event had. So under a used key, an event that only differs in the erased travelers gets the old position, and any other gets `conflict`.

### Pages
- A position and its fields count as sent just before their page goes out. If the connection or the server fails then, the consumer may be in a TRACE, and get a notice, for values that never arrived.
- A READ or a FIND that can't be recorded, as when the disk is full, is refused.
- A delivery counts from when its page is made, so one that's already on its way may arrive after an erasure or a GRANT.
- A page ends early at about 128 KiB, or if it had many overdue fields to erase. Hidden fields don't count toward its size.
- A READ or a FIND from beyond the next position is `missing`. Any further input ends a READ's wait, as does the end of the input.
- A READ or a FIND erases the overdue fields of each event that it looks at. TRACE goes by what's stored, so it lists overdue fields until they're erased.
- A FIND for a field outside the consumer's grant isn't refused, and still matches a shared field of that name.

### Consumers
- A consumer is its name. A new token under the same name has the same notices and the same grant.
- No operator can excuse a consumer, even one that has no token any more. It still gets its notices, and the request stays open until someone signs in under its name and confirms.
- Only `"*"` in place of a list means all. `["*"]` grants a field of that name.

### Requests
- A made-up traveler id isn't personal. It leaves the events with the fields, but stays in the request, as the record that the erasure was done.
- Another ERASE, or an expiry, joins the traveler's open request, which is complete only when all of that is. An expiry that finds none open starts one, which has no `asked` time. The first ERASE sets `asked`, and nothing changes that or `opened` afterward.
- An ERASE that's cut off goes on by itself after five seconds.
- Erasures share one rewrite of all the files. It comes within a few seconds of an erasure, or on a large log, after four times as long as the last rewrite took.
- Part of an APPEND that a crash cut off stays in the files until the next rewrite, even past `--keep`. So every ERASE waits for a rewrite, even if it finds nothing.

### Time limits and holds
- An event's time limit is fixed when it's appended. Changing `--keep` only affects new events.
- The server trusts its clock. One that's ahead, even briefly, erases fields early and for good, and gives the events that are appended meanwhile a late time limit.
- A hold covers every traveler in its event. An event can be held after its fields are erased, which neither brings them back nor keeps their request open.
- Releasing a dispute that holds nothing succeeds, with a count of 0.
- A RELEASE that's cut off only finishes erasing the events whose holds it had ended, so its remaining holds stay until it's sent again.
- A large event's expiry or RELEASE erases a few travelers at a time, each together with their notices. A HOLD in between keeps the rest, even under the dispute that's being released.

### Connections
- A producer or an operator that's silent for a minute is disconnected. A consumer isn't, so that it can listen for reminders.
- After 30 wrong tokens, a public address gets one try every two seconds, and is `denied` in between. That doesn't apply to a token of 16 bytes or more.

### Data from earlier builds
- What was recorded as sent before there were grants counts as sent with all its fields.
- Notices that were saved when all consumers shared one sequence keep their numbers. A consumer's new ones go on from the highest that it has had.
