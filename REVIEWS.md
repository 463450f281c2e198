# Reviews

## 2027-01-08, of commit 023299c

One bug, which takes very wide events and a small memory limit. None was found in FIND.

### Bug: an ERASE of very wide events never succeeds at a 64 MB limit
- **Input.** Start a new server with `STET_MEMORY=64M`, the limit that test/run.stet uses, and `--keep 90d`. Append this 100 times, under different keys: `{"personal":{"t":{"f0":"x","f1":"x",…,"f4999":"x"}}}`. It has 58,910 bytes, and each is accepted. Then send `ERASE t`.
- **Right answer.** `OK {"request":1}`, and no later page has t's fields. README.md says that ERASE erases the traveler from every event that isn't held, and to send a command again if there's no reply.
- **What it did.** It reset the connection with no reply, on each try, and after a restart too. REPORT was `{"open":0,"requests":[]}`, and `READ 1 1` still had t's fields. The server's log said `task stopped: Memory`.
- With 100 small events of t's before those, the request is opened, but was still `erasing` 75 s later, and `READ 200 1` still had the fields.
- It works at 128 MB. At 64 MB it works with 4,000 fields, or with one value of 60,000 characters.

### For the owner to decide
README.md or NOTES.md names each of these gaps but the last. Each was seen in the built server.
1. **An event that can't expire also blocks readers.** With 500 travelers, ids of 110 characters, 100 consumers that were sent it, and a 128 MB limit, the event didn't expire, as NOTES.md says. It doesn't say that a READ or a FIND that reaches that event then has its connection reset, even a FIND that would pass over it. REPORT showed nothing open.
2. **A reused key can lose a booking.** Append t-1's name under key `k`, `ERASE t-1`, and append t-2's name under `k`. The answer was `OK {"position":1}`, and t-2's booking wasn't stored.
3. **Values can arrive after their request is complete.** crm left a page unread on one connection, and confirmed on another. STATUS said `"complete":true`, and crm then read the name from that page.
4. **FIND by a field outside the grant looks like "no such booking".** With help granted `["name"]`, a FIND for a stored mail was `OK` with no events. This is NOTES.md's open question.
5. **A held booking can be found after its ERASE.** After `HOLD d 2` and `ERASE t-3`, a consumer that had never been sent it found it by t-3's mail, and got the name too.
6. **A later booking can keep an earlier request open.** With `--keep 6s`: `ERASE t`, t books again, and that event is held and expires. The request stayed open for the hold, though all that was asked for had been erased and confirmed.
7. **An ERASE that a crash cuts off goes on delivering until it resumes.** Just after the restart, crm was sent fields that were yet to be erased. It did get a notice for them.
8. **A long search slows bookings.** On 20,000 small events, one producer made about 3,800 APPENDs a second alone, 90 beside one consumer that sent FINDs of 1,000 without a pause, and 30 beside four. NOTES.md only mentions this for the largest events.
9. **Half of an APPEND can outlast `--keep`.** With `--keep 2s`, and the journal cut inside an APPEND as by a crash, the value was still in state.torn 10 s after the restart. An ERASE's rewrite removed it.

### What else was tried
- 48,000 random steps against a separate model of READ, FIND, grants, holds, erasures, notices, TRACE, SENT and REPORT, with 133 kills. Every answer agreed.
- Thirteen clients at once, with expiries and six kills. No answered APPEND was lost, no erased value came in a later page, and every value that arrived brought a notice.
- Kills during an ERASE or its rewrite, with the data folder behind a link. No erased value was in the files once its request was complete.
- Malformed and repeated JSON keys, odd Unicode, empty names, the largest numbers and lines, a line cut short, strangers, retries, a second server on one folder, and a `--keep` of 2,700 years.
- Files cut short, damaged, removed or replaced while in use. Each was refused or reported in the log. A journal that's cut after a kill starts without its last changes, even an ERASE, and only the log says so.
- 300,000 expiries with three consumers, 20,000 notices under one request, a READ's longest wait, and reminders over two minutes.
- Holding and releasing 300,000 events at 64 MB worked. At 431,000, memory was full: HOLD was `down` and one ERASE was cut off, but RELEASE worked after a restart.

### What's called proved
These seven slips were planted together in a scratch copy, and `stet prove` still passed. The tests weren't run on them. The committed code has none of them, but README.md's list of what's proved ruled them out, so it needed correcting.
- READ and FIND go by the time of an hour ago. FIND always starts at position 1. HOLD holds just its first position. APPEND drops `personal`. ERASE always answers with request 1.
- A rewrite is credited with one erasure more than had been saved when it began.
- A CONFIRM ends its request's search of the log early.

## 2027-01-08, a second review, of commit 4080625

Two bugs. The first takes a very large group and a small memory limit, and the second gives little away.

### Bug: a RELEASE of a large group never succeeds at a 64 MB limit, and keeps the dispute's other events held
- **Input.** Start a new server with `STET_MEMORY=64M`, `--keep 3s` and 60 consumers, system-0 to system-59. Append an event with 500 travelers, each with a UUID as its id and `{"name":"A"}`. Append `{"personal":{"ann":{"name":"Ann"}}}`, and at once send `HOLD d 1 2`. Each consumer sends `READ 1 2` and disconnects. Wait 5 s, and send `RELEASE d`.
- **Right answer.** `OK {"released":2}`, with both events' fields erased. README.md says that RELEASE ends the holds and erases what waited for them, and to send it again if there's no reply.
- **What it did.** It reset the connection on all six tries, three of them after a restart. `READ 2 1` still had Ann's overdue name, and `ERASE ann` couldn't remove it, since her event was still held.
- It works with 40 consumers, or on the same data at 128 MB. With 50, it only worked after a restart. With no memory limit set, 800 consumers and 460 ids of 128 characters, it was `ERR down`.
- NOTES.md gives a limit like this for an expiry, but none for RELEASE, and doesn't say that other events are caught by it.

### Bug: a consumer's notice numbers depend on values outside its grant
- **Input.** On a new server, grant billing `["name"]`, and append `{"personal":{"t-1":{"mail":"a@x"},"t-2":{"name":"Bo"}}}`. help sends `FIND 1 10 {"field":"mail","value":"a@x"}`, and billing sends `READ 1 10`. Send `ERASE t-1` and `ERASE t-2`, and then billing's `NOTICES`. Do the same on another new server, but with `b@x` as the stored mail.
- **Right answer.** billing is sent the same on both, apart from times. NOTES.md's rule 9 says that nothing a consumer is sent depends on a value outside its grant.
- **What it did.** billing's notice was number 2 on the first server and 1 on the second, in NOTICES and in REMIND.
- It happens without FIND too. With four events, the number depended on whether their hidden cards had 4 characters or 50,000, after help's `READ 1 10`.
- The harm is small: to learn a value, billing would have to know what help looked for, and what else was erased.

### For the owner to decide
Each was seen in the built server, except the last, which was in a simulation. NOTES.md names 2 to 5.
1. **After a FIND, SENT depends on a personal value, even an erased one.** At the end of the second bug's steps, `SENT 1` lists help only where the mail was `a@x`. The ticket asks for that. But rule 8 says that no reply depends on an erased value, and README.md says that operators' replies and notices don't depend on personal ones.
2. **A consumer that's gone buries real requests in REPORT.** crm read 5,000 bookings and then lost its token. Their expiries left 5,000 open requests, and an operator's new ERASE came behind them all, at 100 to a page.
3. **Shortening `--keep` doesn't shorten it for stored events.** After a restart from `90d` to `2s`, a card number was still delivered 4 s later.
4. **A RELEASE that a crash cuts off isn't resumed.** 17,300 of 20,000 events stayed held, and so unerased, until it was sent again.
5. **A HOLD that comes too late looks as if it worked.** It's `OK {}` for an event whose fields are all gone.
6. **A GRANT with a misspelled consumer limits nobody.** Granting `CRM` `[]` was `OK {}`, and crm was then sent the card number. That follows from allowing a grant before there's a token.
7. **One consumer can lock everyone out.** At 64 MB, 32 silent connections of crm's left producers and operators with `ERR down` at sign-in. At 256 MB it took 128. Consumers are never disconnected for silence.
8. **A clock that's briefly wrong has lasting effects.** With the clock a year ahead for five seconds, new bookings lost their fields for good. One that was appended meanwhile still had its name 400 days later, with `--keep 90d`.

### What else was tried
None of these showed anything wrong.
- 1.6 million events (1.1 GB) at 64 MB. An ERASE was complete within 4 s, its value was in no file, and no APPEND meanwhile took over 10 ms.
- One traveler in 300,000 events, with 200,000 held, through ERASE, RELEASE and every CONFIRM. Also 100 disputes on each of 1,000 events, and a start with 30,000 overdue travelers and 20 consumers.
- Fifteen SIGTERMs among producers, a consumer and ERASEs. All 322,198 answered APPENDs were kept, and every position that arrived brought a notice.
- Writes that fail and then recover, and a nearly full disk, both made by a limit on file size. Also running out of file descriptors. No request was complete before its value had left the files.
- A rewrite beside 500 waiting READs and a consumer that had stopped reading.
- Starting on data from the build before grants, killed in mid-ERASE with holds in place. The erasure finished. The old build refused data that had a grant.
- Odd values of `--keep`, `--data` and CONSUMERS, retries with their JSON keys reordered, nulls, CRLF, and values that look like replies.

Backups weren't tried, since this toolchain lacks the backup tool.
