# Reviews

## 2027-01-08, of commit 023299c

One bug, which takes very wide events and a small memory limit. None was found in FIND.

### Bug: an ERASE of very wide events never succeeds at a 64 MB limit
- **Input.** Start a new server with `STET_MEMORY=64M`, the limit that test/run.stet uses, and `--keep 90d`. Append this 100 times, under different keys: `{"personal":{"t":{"f0":"x","f1":"x",…,"f4999":"x"}}}`. It has 58,910 bytes, and each is accepted. Then send `ERASE t`.
- **Right answer.** `OK {"request":1}`, and no later page has t's fields. README.md says that ERASE erases the traveler from every event that isn't held, and to send a command again if there's no reply.
- **What it did.** It reset the connection with no reply, on each try, and after a restart too. REPORT was `{"open":0,"requests":[]}`, and `READ 1 1` still had t's fields. The server's log said `task stopped: Memory`.
- With 100 small events of t's before those, the request is opened, but was still `erasing` 75 s later, and `READ 200 1` still had the fields.
- It works at 128 MB. At 64 MB it works with 4,000 fields, or with one value of 60,000 characters.

### For the owner to decide
README.md or NOTES.md names each of these gaps but the last. Each was seen in the built server.
1. **An event that can't expire also blocks readers.** With 500 travelers, ids of 110 characters, 100 consumers that were sent it, and a 128 MB limit, the event didn't expire, as NOTES.md says. It doesn't say that a READ or a FIND that reaches that event then has its connection reset, even a FIND that would pass over it. REPORT showed nothing open.
2. **A reused key can lose a booking.** Append t-1's name under key `k`, `ERASE t-1`, and append t-2's name under `k`. The answer was `OK {"position":1}`, and t-2's booking wasn't stored.
3. **Values can arrive after their request is complete.** crm left a page unread on one connection, and confirmed on another. STATUS said `"complete":true`, and crm then read the name from that page.
4. **FIND by a field outside the grant looks like "no such booking".** With help granted `["name"]`, a FIND for a stored mail was `OK` with no events. This is NOTES.md's open question.
5. **A held booking can be found after its ERASE.** After `HOLD d 2` and `ERASE t-3`, a consumer that had never been sent it found it by t-3's mail, and got the name too.
6. **A later booking can keep an earlier request open.** With `--keep 6s`: `ERASE t`, t books again, and that event is held and expires. The request stayed open for the hold, though all that was asked for had been erased and confirmed.
7. **An ERASE that a crash cuts off goes on delivering until it resumes.** Just after the restart, crm was sent fields that were yet to be erased. It did get a notice for them.
8. **A long search slows bookings.** On 20,000 small events, one producer made about 3,800 APPENDs a second alone, 90 beside one consumer that sent FINDs of 1,000 without a pause, and 30 beside four. NOTES.md only mentions this for the largest events.
9. **Half of an APPEND can outlast `--keep`.** With `--keep 2s`, and the journal cut inside an APPEND as by a crash, the value was still in state.torn 10 s after the restart. An ERASE's rewrite removed it.

### What else was tried
- 48,000 random steps against a separate model of READ, FIND, grants, holds, erasures, notices, TRACE, SENT and REPORT, with 133 kills. Every answer agreed.
- Thirteen clients at once, with expiries and six kills. No answered APPEND was lost, no erased value came in a later page, and every value that arrived brought a notice.
- Kills during an ERASE or its rewrite, with the data folder behind a link. No erased value was in the files once its request was complete.
- Malformed and repeated JSON keys, odd Unicode, empty names, the largest numbers and lines, a line cut short, strangers, retries, a second server on one folder, and a `--keep` of 2,700 years.
- Files cut short, damaged, removed or replaced while in use. Each was refused or reported in the log. A journal that's cut after a kill starts without its last changes, even an ERASE, and only the log says so.
- 300,000 expiries with three consumers, 20,000 notices under one request, a READ's longest wait, and reminders over two minutes.
- Holding and releasing 300,000 events at 64 MB worked. At 431,000, memory was full: HOLD was `down` and one ERASE was cut off, but RELEASE worked after a restart.

### What's called proved
These seven slips were planted together in a scratch copy, and `stet prove` still passed. The tests weren't run on them. The committed code has none of them, but README.md's list of what's proved ruled them out, so it needed correcting.
- READ and FIND go by the time of an hour ago. FIND always starts at position 1. HOLD holds just its first position. APPEND drops `personal`. ERASE always answers with request 1.
- A rewrite is credited with one erasure more than had been saved when it began.
- A CONFIRM ends its request's search of the log early.
