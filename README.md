# Erasable booking event log

A TCP log of booking events that can forget a traveler. Producers mark personal fields with a made-up traveler id. When an operator asks, or when their time is up, the server removes those fields, rewrites its files, and chases a confirmation from each consumer that was sent them.

## Running it

    stet build
    export PRODUCERS=shop:shop-token-0123456789
    export CONSUMERS=billing:billing-token-0123456789,crm:crm-token-0123456789
    export OPERATORS=desk:desk-token-0123456789
    tmp/main --listen 127.0.0.1:7000 --data data --keep 90d

Each variable lists `name:token` pairs. Make real tokens from 16 random bytes. `--keep` is how long an event's personal fields are kept. There's no TLS, so use a private network or a tunnel. An erasure doesn't reach backups or freed disk blocks, so expire the first and encrypt the disk.

In another terminal, with bash:

    as() {
      exec 3<>/dev/tcp/127.0.0.1/7000
      printf '%s\n' "AUTH $1-token-0123456789" "$2" >&3
      grep -m2 -v ^REMIND <&3 | tail -1
    }
    as shop 'APPEND b-1 {"fields":{"train":"IC 5"},"personal":{"t-1":{"name":"Ann"},"t-2":{"name":"Bo"}}}'
    as billing 'READ 1 10'    # has Ann and Bo
    as desk 'ERASE t-1'       # OK {"request":1}
    as crm 'READ 1 10'        # has only Bo, so crm gets no notice
    as desk 'REPORT'          # billing hasn't confirmed
    as billing 'NOTICES'
    as billing 'CONFIRM 1'
    sleep 5                   # for the files to be rewritten
    as desk 'STATUS 1'        # "complete":true

## The protocol

A command is one line of up to 64 KiB, and the first is `AUTH token`. Each gets one line back, `OK {json}` or `ERR word`. Keys, traveler ids and disputes are 1 to 128 letters, digits or `-_.:`.

| Role | Command | What it does |
|-|-|-|
| producer | `APPEND key {json}` | Adds an event, and returns its `position`, counting from 1. Values are strings. `fields` are kept for good, and `personal` has the fields of up to 500 travelers. A retry with the same key stores nothing. |
| consumer | `READ from count [seconds]` | Returns up to `count` (1,000 at most) `events`, and the `next` position. At the end of the log, it waits up to `seconds` (30 at most). An event's `erased` is how many travelers it has lost. |
| consumer | `NOTICES [after]` | Lists its unconfirmed notices. Each names a traveler, and the positions at which this consumer was sent their fields. |
| consumer | `CONFIRM notice` | Says that it has forgotten those fields. |
| operator | `ERASE traveler` | Erases the traveler from every event so far that isn't held, and returns the `request`. |
| operator | `STATUS request` | Says whether it's `complete`, and what it waits for: `erasing`, `rewriting`, `held` events or `unconfirmed` consumers. |
| operator | `REPORT [after]` | Counts the `open` requests, and lists their statuses, oldest first. |
| operator | `HOLD dispute position…` | Holds up to 1,000 events at a time, which puts off their erasure. |
| operator | `RELEASE dispute` | Ends the dispute's holds, and erases what was waiting only for them. |
| operator | `HOLDS [after]` | Lists the held positions, and their disputes. |
| operator | `SENT position` | Lists the consumers that were sent it. |

NOTICES, REPORT and HOLDS list 100 at a time. For more, pass the last number that you got as `after`.

A consumer with unconfirmed notices is also sent `REMIND {"oldest":1,"newest":3}` between replies: when it signs in, when it has a new notice, and each minute until it has confirmed them all.

The errors are `bad` (arguments), `denied`, `missing`, `conflict` (the key belongs to a different event), `many` (over 100 disputes on one event), `long`, `unknown` and `down`. A bad token, `long` and `unknown` close the connection. After `down` or no reply, the command may have been done wholly or partly, so send it again.

## What's proved

These take the library's store on trust. The first four hold for every change that the server makes, and are also checked before each is saved.
- A stored event's position and shared fields never change.
- Personal fields in an earlier event are never altered, and never put back once erased.
- Nothing is erased from a held event.
- A request is never completed while it has an unconfirmed notice, and a notice stays until its own consumer's confirmation is recorded.
- The step that erases a traveler from a list of events removes exactly that traveler's fields in those that aren't held. It adds notices for exactly the consumers that are on record as sent each one.
- The page that's built for a READ has no fields of a traveler who was erased from its events before that READ, and each of its events is recorded as sent. Recording one delivery adds no other, and loses none.

## What's only tested

- That a request finds all of a traveler's events, that a release finds all that was put off, and that fields expire on time.
- That nothing outside a page is recorded as sent, and that NOTICES and REPORT list the right things. Random histories are compared with a plain model.
- That erased values have left the files before a request is complete.
- Crashes, power failures, a bad disk and clients that race, all in simulation.
- Parsing, sign-in, roles, reminders and the JSON of the replies.
