# Erasable booking event log

This is a TCP server that keeps a log of booking events, and can forget a traveler. It's for a railway ticketing center that shares its bookings with many internal systems. When someone asks, or after a set time, it removes a traveler's personal details from the log and its files. It then chases a confirmation from each system that was sent those details.

## How it works

Each *event* has a *position* in the log, which never changes. Its *shared fields*, such as the train, are kept for good. Its *personal fields*, such as a name, are grouped by *traveler*, under a made-up id. One event may have several travelers.

There are three kinds of client, and each signs in with a token.
- A *producer*, such as the ticket shop, appends events.
- A *consumer*, such as billing, reads events a *page* at a time. The server records which positions and fields it was sent.
- An *operator*, such as the privacy desk, has travelers erased and follows the progress. An operator can also give a consumer a *grant*, which lists the only personal fields that it may be sent.

A traveler's fields are erased when an operator asks, or when their event's time is up, which is called its *expiry*.
- A *request* is the record of one traveler's erasure. It's *complete* once the fields are erased, the server has *rewritten* its files without them, and each consumer that was sent them has confirmed.
- A *notice* tells one consumer to forget a traveler's fields from certain positions. The consumer deletes its own copies, and then confirms the notice.
- A *hold* keeps an event's fields from being erased during a *dispute*, which needs them as evidence. Consumers still get the granted fields meanwhile, and a request for them stays open. When the last hold ends, what was put off is erased, and everyone who was sent it by then gets a notice.

## Running it

Build the server, and start it on a new data folder.

    stet build
    export PRODUCERS=shop:shop-token-0123456789
    export CONSUMERS=billing:billing-token-0123456789,crm:crm-token-0123456789
    export OPERATORS=desk:desk-token-0123456789
    tmp/main --listen 127.0.0.1:7000 --data data --keep 90d

Each variable lists `name:token` pairs. Make real tokens from 16 random bytes. `--keep` is how long an event's personal fields are kept. There's no TLS, so use a private network or a tunnel. An erasure doesn't reach backups or freed disk blocks, so expire the first and encrypt the disk.

Then run this in another terminal, with bash. It books Ann and Bo, and takes Ann's erasure through to the end.

    as() {
      exec 3<>/dev/tcp/127.0.0.1/7000
      printf '%s\n' "AUTH $1-token-0123456789" "$2" >&3
      grep -m2 -v ^REMIND <&3 | tail -1
    }
    as shop 'APPEND b-1 {"fields":{"train":"IC 5"},"personal":{"t-1":{"name":"Ann"},"t-2":{"name":"Bo"}}}'
    as billing 'READ 1 10'    # The page has Ann and Bo.
    as desk 'TRACE t-1'       # This shows that billing was sent her name.
    as desk 'ERASE t-1'       # The reply is OK {"request":1}.
    as crm 'READ 1 10'        # The page has only Bo, so crm gets no notice.
    as desk 'REPORT'          # The request is waiting for billing.
    as billing 'NOTICES'      # Notice 1 is for t-1, at position 1.
    as billing 'CONFIRM 1'
    sleep 5                   # The server rewrites its files meanwhile.
    as desk 'STATUS 1'        # The reply has "complete":true.

`stet prove --thorough` checks the proofs, and `stet test --thorough --scripts` runs all the tests.

## The protocol

A command is one line of up to 64 KiB, and the first is `AUTH token`. Each gets one line back, `OK {json}` or `ERR word`. Keys, traveler ids and disputes are 1 to 128 letters, digits or `-_.:`. NOTES.md has the finer rules.

The errors are `bad` (arguments), `denied`, `missing`, `conflict` (the key belongs to a different event), `many` (over 100 disputes on one event), `long`, `unknown` and `down`. A bad token, `long` and `unknown` close the connection. After `down` or no reply, the command may have been done wholly or partly, so send it again.

### Producers

`APPEND key {json}` adds an event, and returns its `position`, counting from 1. `fields` has the shared fields, and `personal` has the fields of up to 500 travelers. All values are strings. A retry with the same key stores nothing.

**A producer must never reuse a key** for a different event. After an erasure the server can't always tell that from a retry, and then it answers `OK` and stores nothing.

### Consumers

- `READ from count [seconds]` returns up to `count` (1,000 at most) `events`, and the `next` position. A page may end early, so only an empty one means the end of the log. There it waits up to `seconds` (30 at most). An event has only the personal fields that the consumer is granted when the page is made, and leaves out a traveler with none to show. Its `erased` is how many travelers it has lost, which is the same for every consumer.
- `FIND from count {"field":"mail","value":"a@x"}` looks through up to `count` (1,000 at most) events, and returns those that match, as a READ would. `next` is the first position that it didn't look at. An event matches if a shared field, or a traveler's field that the consumer is granted, has exactly that name and value. Either may be empty. It never waits for new events.
- `NOTICES [after]` lists the consumer's unconfirmed notices, which are numbered 1, 2, 3 and so on for each consumer. Each names a traveler, and the positions at which this consumer was ever sent any of their fields, whatever its grant is now. A notice lists 100 positions at most, or fewer if the traveler has 20,000 fields in them, so one request may bring several.
- `CONFIRM notice` says that the consumer has forgotten those fields. The number is that of its own notice, and one that it never had is `missing`. Confirming twice is harmless.

**A FIND's page can be empty in the middle of the log.** Go on from each `next`: the end is where `next` equals `from`. It may stop early where a READ would, but only matching events count toward the page's size, and it always looks at one event if there is one.

A consumer with unconfirmed notices is also sent `REMIND {"oldest":1,"newest":3}` between replies: when it signs in, when it has a new notice, and each minute until it has confirmed them all.

**A consumer must finish its earlier READs, on all its connections, before it confirms a notice.** A page that was already on its way may still have the erased values.

### Operators

- `ERASE traveler` erases the traveler from every event so far that isn't held, and returns the `request`. It doesn't cover later events, so the traveler can book again.
- `STATUS request` says whether the request is `complete`, and what it waits for: `erasing`, `rewriting`, `held` events or `unconfirmed` consumers.
- `REPORT [after]` counts the `open` requests, and lists their statuses, oldest first.
- `HOLD dispute position…` holds up to 1,000 events at a time.
- `RELEASE dispute` ends the dispute's holds, and erases what was waiting only for them before it answers.
- `HOLDS [after]` lists the held positions, and their disputes.
- `SENT position` lists the consumers that were sent that event, with or without personal fields.
- `GRANT {"consumer":"crm","fields":["mail"]}` replaces the list of personal fields that the consumer may be sent. The list has up to 100 different names, which match exactly. `"*"` in place of the list means all, which every consumer starts with. The consumer needn't have a token yet.
- `GRANTS` lists the `grants`, in that form, of each consumer that has a token or a list.
- `TRACE traveler [after]` lists the `events` that still have the traveler. Each has its `position`, the names of the traveler's `fields`, and whether it's `held`. Its `sent` names each `consumer` that was ever sent any of those `fields`, and which.

### Long lists

NOTICES, REPORT, HOLDS and TRACE list 100 at a time. For more, pass the last number that you got as `after`. TRACE also ends early at about 128 KiB, so only an empty list means the end. GRANTS and TRACE sort consumers and field names by their bytes. Operators see the names of fields, so keep personal details out of those.

## Limits

There's room for one connection for each 2 MB of the memory limit, which is `STET_MEMORY` or else the machine's memory. Consumers together may hold three quarters of those, and any one consumer a quarter. At `STET_MEMORY=64M`, that's 24 and 8 of 32. A consumer's sign-in beyond that gets `ERR down`, and its connection closes. More memory raises these limits, as far as the limit on open files allows.

The server makes one change at a time, so some work holds up other work:
- A READ of 1,000 of the largest events, with little of them granted, holds up other writes for up to a second. So does a FIND that passes over them, and nonstop searching slows bookings even when the events are small.
- The expiry or RELEASE of an event with 500 travelers takes about 12 seconds if 1,000 consumers were sent it. Bookings go on meanwhile, but a READ or a FIND that reaches the event waits for all of it, and so do later expiries or other RELEASEs.
- A rewrite copies all the files, so it takes longer as the log grows.

These limits remain at 64 MB with 1,000 consumers:
- TRACE loses its connection on a booking of 5,000 fields that they all read. With 100 fields it answers.
- With very long consumer names or field names, a REPORT or an ERASE may lose its connection, and have to be sent again.
- An ERASE looks up who was sent each of up to 100 events in one change, however much they were sent. If each consumer was sent 60 KB of field names under a list of granted fields, that takes about half a second for each 64 positions of the log that it touches. The store refuses a change that reads for about a minute, so an ERASE of 100 such events, all far apart, may be refused.

## What's proved

These rules are proved of every change that the server makes:
- A stored event's position and shared fields never change, and no position is skipped.
- Personal fields in an earlier event are never altered, and never put back once erased.
- A traveler's fields are only erased under their own open request, and only if an operator asked for it or the event's time is up. Nothing is erased from a held event.
- Each consumer that's on record as sent any of the erased fields gets a notice under that request, and no other does, whatever the grants are. The record of what was sent is never lost.
- A notice stays until its own consumer's confirmation is recorded.
- A request is never dropped. It's never completed while it has an unconfirmed notice, or while a hold keeps fields that it was to erase.

These are proved of what clients may do, once they've signed in:
- Only a consumer can read, find or confirm, and only under its own name.
- Only an operator can erase, hold, release or grant.
- A consumer's connection is only served after it has been given a place, called a seat. Consumers never have more seats than three quarters of the room for connections, nor any one more than a quarter. Working out the room, giving a seat whenever one is free, and keeping it for just as long as the connection, are only tested.

These are proved of the code that does each command's work:
- **Once STATUS calls an ERASE's request complete, the traveler has no fields in any event from before that ERASE.** This supposes that the lookup of a traveler's events misses none, which is only tested. It also supposes that no other command ends the ERASE's search early, which is checked as each request is completed.
- ERASE leaves other travelers alone, and what this one books afterward. An expiry leaves other events alone. RELEASE, READ and FIND only erase what's overdue, or what a hold had put off.
- A HOLD that's accepted holds each event that it names. Neither HOLD nor RELEASE changes another dispute's holds.
- APPEND with a new key stores the event as it was sent, at the next position.
- A READ's page starts where it was asked to, skips no position, and is only empty at the end of the log.
- A FIND looks at up to `count` events, and at one at least unless it's at the end of the log. Its page has those that match, once each and in order, and no other. A hidden or an erased value never matches.
- Neither kind of page has more than `count` events, even if overdue fields had to be erased first.
- An event in either kind of page has exactly its shared fields, and the stored personal fields that the consumer is granted. It has none whose time is up, unless it's held. It names no traveler without a field, and `erased` doesn't count hidden ones.
- Exactly the positions and fields in a page are recorded as sent. So an event that FIND only passed over brings no notice.
- GRANT replaces that consumer's grant, and no other's.
- For each event that it lists, TRACE names exactly the traveler's stored fields, and exactly who is on record as sent which of them.

**The way from a command to that code, and back, is only tested.** That is, no proof says that the server runs it to the end, gives it all of the client's arguments and the present time, and replies with its answer.

The proofs take the library's store on trust, and are about changes that finish: a full disk, too little memory or a failed check can still refuse one. Most follow a store from when it was empty, so they don't vouch for what an earlier build saved.

## What's checked as it runs

A change that fails a check isn't saved. Besides repeating the simpler rules above, the server checks these, which aren't proved:
- A traveler has one open request at most. So another request can't erase their fields and take over the wait for consumers.
- When an event's last hold ends, it stays marked as being erased until nothing that was put off is left, or it's held again. The proof about overdue fields relies on that.
- When a request is completed, a last lookup finds none of its traveler's fields in the events that it covered.
- A rewrite is only recorded for a request whose last erasure it covered.

## What's only tested

Tests cover these, but no proof does:
- The work gets done. An ERASE and a RELEASE end, fields expire without being read, and a request with nothing to wait for is completed.
- The largest bookings can be erased in each way at 64 MB, with 1,000 consumers.
- A consumer's notice numbers don't depend on the others' notices. Random histories are run with and without the other consumers.
- NOTICES, REPORT, HOLDS, GRANTS and the rest of STATUS list the right things, and TRACE lists all of a traveler's events, in order. Random histories, some with hundreds of events and with steps in the middle of long erasures, are compared with a plain model.
- Erased values have left the files before a request is complete. It's proved that each ERASE and each erasure asks for a new rewrite, and that a rewrite is only recorded if it succeeded. Tests alone cover what it removes, that it only counts for erasures that were saved before it began, and that nothing else ends a request's wait for one.
- Personal values stay out of the server's log lines, and what a FIND looks for isn't saved.
- Operators' replies and notices don't depend on personal values, and no reply depends on an erased one. Nothing that a consumer is sent, even where its page ends, depends on one outside its grant. Timing isn't compared. The exception is that who was sent an event may depend on its values, as after a FIND, and replies that follow that record, such as SENT, may show it.
- The server copes with crashes, power failures, a bad disk and clients that race. Those are tried in simulation.
- Data that earlier builds saved still opens, and keeps its record of what was sent and its notices' numbers.
- Parsing, sign-in, the other commands' roles, an APPEND's retry and reminders work as described above. So do a READ's wait and FIND's lack of one, where a page or a notice ends, the order of names and the JSON of the replies.
