// These tests run the real main on a simulated network, disk and clock.
import fake_net
import sim
import tasks
import server/scenarios {
  checkpoint, kill, move_clock, power_loss, send_sigterm, set_disk_fault, start, wait, write_bytes,
}
import ./scenes/clients {
  append_all, body_of, exchange, is_complete, send, sign_in_line, token_of, with_server,
}
import ./scenes/file_search { is_in_files, tagged }

with scenarios

const ann_alone = `{"fields":{"train":"IC 5"},"personal":{"t-ann":{"name":"Ann Ash"}}}`

const ann_and_bo =
  `{"fields":{"train":"IC 7"},"personal":{"t-ann":{"name":"Ann Ash"},"t-bo":{"name":"Bo Birch"}}}`

// ## Appending

test "events get the next position, and a retry gets its first one, even after a power failure" {
  with_server(() => {
    expect send("shop", "APPEND k1 {ann_alone}") == `OK {"position":1}`
    expect send("shop", "APPEND k2 {ann_and_bo}") == `OK {"position":2}`

    power_loss()
    start([])
    expect send("shop", "APPEND k1 {ann_alone}") == `OK {"position":1}`

    // Each producer has its own keys.
    expect send("kiosk", "APPEND k1 \{}") == `OK {"position":3}`
  })
}

test "a key can't be used for a different event" {
  with_server(() => {
    expect send("shop", "APPEND k1 {ann_alone}") == `OK {"position":1}`
    for other in [
      ann_alone.replace("IC 5", "IC 6"),
      ann_alone.replace("Ash", "Elm"),
      ann_alone.replace("t-ann", "t-cy"),
      ann_and_bo.replace("IC 7", "IC 5"),
    ] {
      expect send("shop", "APPEND k1 {other}") == "ERR conflict"
    }
  })
}

test "producers that append at once get different positions" {
  with_server(() => {
    replies = simulate(only: [], () => {
      tasks.map(["shop", "kiosk"], name => send(name, "APPEND {name} {ann_alone}"))
    })

    expect replies.sorted() == [`OK {"position":1}`, `OK {"position":2}`]
  })
}

// ## Reading

test "a consumer reads events in order, and the positions that it was sent are saved" {
  with_server(() => {
    append_all([ann_alone, ann_and_bo, `{}`])
    expect send("billing", "READ 1 1")
      == `OK {"events":[{"position":1,"fields":{"train":"IC 5"},"personal":{"t-ann":{"name":"Ann Ash"}},"erased":0}],"next":2}`
    expect send("crm", "READ 1 2").ends_with(`"t-bo":{"name":"Bo Birch"}},"erased":0}],"next":3}`)
    expect send("crm", "READ 4 9") == `OK {"events":[],"next":4}`
    expect send("crm", "READ 5 9") == "ERR missing"

    power_loss()
    start([])
    expect send("desk", "SENT 1") == `OK {"consumers":["billing","crm"]}`
    expect send("desk", "SENT 2") == `OK {"consumers":["crm"]}`
    expect send("desk", "SENT 3") == `OK {"consumers":[]}`
    expect send("desk", "SENT 4") == "ERR missing"
  })
}

test "an event isn't sent if that can't be recorded" {
  with_server(() => {
    append_all([ann_alone])
    set_disk_fault(:full)
    expect send("billing", "READ 1 1") == "ERR down"
    set_disk_fault(:ok)
    expect send("desk", "SENT 1") == `OK {"consumers":[]}`
  })
}

test "a READ can wait for an event, until its time is up or the next command comes" {
  with_server(() => {
    empty = `OK {"events":[],"next":1}`
    expect exchange("tail", "{sign_in_line("crm")}READ 1 9 3\n") == "OK \{}\n"
    wait(3s)
    expect exchange("tail", "READ 1 9 30\n") == "{empty}\n"
    expect exchange("tail", "NOTICES\n") == "{empty}\n{no_notices}\n"

    expect exchange("tail", "READ 1 9 30\n") == ""
    append_all([ann_alone])
    expect exchange("tail", "").contains("Ann Ash")
  })
}

test "a READ goes on waiting when a traveler is erased" {
  with_server(() => {
    expect exchange("tail", "{sign_in_line("crm")}READ 1 9 30\n") == "OK \{}\n"
    expect send("desk", "ERASE t-ann") == `OK {"request":1}`
    expect exchange("tail", "") == ""
  })
}

test "no change but a new event makes a READ's wait any shorter or longer" {
  with_server(() => {
    append_all([ann_and_bo])
    expect exchange("tail", "{sign_in_line("crm")}READ 2 9 30\n") == "OK \{}\n"
    began = Clock.monotonic()
    for (client, command) in [
      ("shop", "APPEND k1 {ann_and_bo}"),
      ("billing", "READ 1 1"),
      ("legal", "HOLD case-1 1"),
      ("desk", "ERASE t-ann"),
      ("legal", "RELEASE case-1"),
      ("billing", "CONFIRM 1"),
    ] {
      expect send(client, command).starts_with("OK")
      wait(2s)
    }

    move_clock(scenarios.day * 90)
    wait(began + 27s - Clock.monotonic())
    expect exchange("tail", "") == ""
    wait(2s)
    expect exchange("tail", "") == `OK {"events":[],"next":2}` + "\n"
  })
}

test "a shutdown doesn't wait for consumers that are waiting" {
  with_server(() => {
    _ = exchange("tail", "{sign_in_line("crm")}READ 1 9 30\n")
    _ = exchange("idle", sign_in_line("stats"))
    since = checkpoint()
    send_sigterm()
    expect since.exit_codes() == [0] and checkpoint().at - since.at < 1000
  })
}

// ## Erasing

const bo_without_ann =
  `{"position":2,"fields":{"train":"IC 7"},"personal":{"t-bo":{"name":"Bo Birch"}},"erased":1}`

test "an erasure keeps every position, and the other traveler's fields" {
  with_server(() => {
    append_all([ann_alone, ann_and_bo])
    expect send("desk", "ERASE t-ann") == `OK {"request":1}`
    expect send("crm", "READ 1 1")
      == `OK {"events":[{"position":1,"fields":{"train":"IC 5"},"personal":{},"erased":1}],"next":2}`
    expect send("crm", "READ 2 1").contains(bo_without_ann)
    expect send("shop", `APPEND k3 {}`) == `OK {"position":3}`
  })
}

test "a producer's retry doesn't bring erased fields back" {
  with_server(() => {
    append_all([ann_alone])
    expect send("desk", "ERASE t-ann") == `OK {"request":1}`
    expect send("shop", "APPEND k1 {ann_alone}") == `OK {"position":1}`
    expect send("crm", "READ 1 9").ends_with(`"personal":{},"erased":1}],"next":2}`)
  })
}

test "a request for a traveler who isn't in the log only waits for a rewrite" {
  with_server(() => {
    expect send("desk", "STATUS 1") == "ERR missing"
    expect send("desk", "ERASE t-nobody") == `OK {"request":1}`
    expect not is_complete(1)
    wait(5s)
    expect is_complete(1)
  })
}

test "a request is complete only once the values are gone from the files" {
  with_server(() => {
    append_all([tagged(ann_alone, "Ann Ash"), tagged(tagged(ann_and_bo, "Ann Ash"), "Bo Birch")])
    expect send("desk", "ERASE t-ann") == `OK {"request":1}`
    expect is_in_files("Ann Ash") and not is_complete(1)

    wait(5s)
    expect not is_in_files("Ann Ash") and is_complete(1)
    expect is_in_files("Bo Birch")
  })
}

test "the search of the rewritten files finds every value that's left, however alike they are" {
  with_server(() => {
    names = List.filled_by(each(2, 270), i => "Passenger number {i} of the group")
    rows = List.filled_by(names.size, i => tagged("\"t-{i}\":\{\"name\":\"{names[i]}\"}", names[i]))
    append_all(["\{\"personal\":\{{rows.join(",")}}}"])
    expect send("desk", "ERASE t-0") == `OK {"request":1}`
    wait(5s)
    expect is_complete(1) and names.filter(name => not is_in_files(name)) == names[..1]
  })
}

test "an erasure that's saved during a rewrite waits for the next one" {
  with_server(() => {
    append_all([tagged(ann_and_bo, "Bo Birch")])
    expect send("desk", "ERASE t-ann") == `OK {"request":1}`
    set_disk_fault(:slow(200ms))
    wait(1500ms + 250ms * each(0..10))
    expect send("desk", "ERASE t-bo") == `OK {"request":2}`
    expect scenarios.becomes_true(1m, () => is_complete(2))
    expect not is_in_files("Bo Birch")
  })
}

// ## Notices

const no_notices = `OK {"notices":[]}`

fn read_events(consumer: Str, from: Int, count: Int) -> Text {
  page = send(consumer, "READ {from} {count}")
  expect page.starts_with("OK")
  page
}

test "notices go to just the consumers that were sent the values, and list what each was sent" {
  with_server(() => {
    append_all([ann_alone, ann_and_bo, `{"personal":{"t-bo":{"name":"Bo Birch"}}}`])
    _ = read_events("billing", 1, 3)
    _ = read_events("crm", 2, 2)
    _ = read_events("stats", 3, 1)
    expect send("desk", "ERASE t-ann") == `OK {"request":1}`

    // This comes too late to be sent the values.
    _ = read_events("stats", 1, 3)
    expect send("desk", "ERASE t-ann") == `OK {"request":1}`

    expect send("billing", "NOTICES")
      == `OK {"notices":[{"notice":1,"traveler":"t-ann","positions":[1,2]}]}`
    expect send("crm", "NOTICES")
      == `OK {"notices":[{"notice":1,"traveler":"t-ann","positions":[2]}]}`
    expect send("crm", "NOTICES 2") == no_notices
    expect send("stats", "NOTICES") == no_notices
  })
}

test "a request is complete once each consumer has confirmed its own notice" {
  with_server(() => {
    append_all([ann_alone])
    for consumer in ["billing", "crm"] { _ = read_events(consumer, 1, 1) }
    expect send("desk", "ERASE t-ann") == `OK {"request":1}`

    wait(5s)
    for _ in 0..2 { expect send("billing", "CONFIRM 1") == `OK {}` }
    expect send("billing", "CONFIRM 2") == "ERR missing"
    expect send("stats", "CONFIRM 1") == "ERR missing"
    expect send("crm", "CONFIRM 2") == "ERR missing"
    expect send("desk", "STATUS 1")
      .ends_with(`"unconfirmed":[{"consumer":"crm"}],"confirmed":["billing"]}`)
    expect not is_complete(1)

    expect send("crm", "CONFIRM 1") == `OK {}`
    expect send("crm", "NOTICES") == no_notices
    expect is_complete(1)
  })
}

test "a consumer that reads during an erasure gets a notice exactly if it got the values" {
  with_server(() => {
    append_all([ann_alone])
    commands = [("billing", "READ 1 1"), ("desk", "ERASE t-ann"), ("crm", "READ 1 1")]
    replies =
      simulate(only: [], () => tasks.map(commands, ((client, command)) => send(client, command)))
    expect replies.all(reply => reply.starts_with("OK"))
    expect replies[0].contains("Ann Ash") == (send("billing", "NOTICES") != no_notices)
    expect replies[2].contains("Ann Ash") == (send("crm", "NOTICES") != no_notices)
  })
}

test "when consumers confirm at once, the last of them completes the request" {
  with_server(() => {
    append_all([ann_alone])
    consumers = ["billing", "crm"]
    for consumer in consumers { _ = read_events(consumer, 1, 1) }
    expect send("desk", "ERASE t-ann") == `OK {"request":1}`
    wait(5s)
    replies =
      simulate(only: [], () => tasks.map(consumers, consumer => send(consumer, "CONFIRM 1")))
    expect replies == [`OK {}`, `OK {}`] and is_complete(1)
  })
}

test "a consumer is reminded of a new notice, at sign-in, and each minute until it confirms" {
  with_server(() => {
    reminder = `REMIND {"oldest":1,"newest":1}` + "\n"
    append_all([ann_and_bo])
    _ = read_events("crm", 1, 1)
    for consumer in ["crm", "stats"] {
      expect exchange("{consumer} waits", sign_in_line(consumer)) == "OK \{}\n"
    }

    expect send("desk", "ERASE t-ann") == `OK {"request":1}`
    expect exchange("crm waits", "") == reminder
    expect exchange("crm again", sign_in_line("crm")) == "OK \{}\n{reminder}"
    wait(55s)
    expect exchange("crm waits", "") == ""
    wait(5s)
    expect exchange("crm waits", "") == reminder

    expect send("desk", "ERASE t-bo") == `OK {"request":2}`
    expect exchange("crm waits", "") == `REMIND {"oldest":1,"newest":2}` + "\n"
    expect exchange("crm waits", "CONFIRM 2\nCONFIRM 1\n") == "OK \{}\nOK \{}\n"
    wait(2m)
    expect exchange("crm waits", "") == ""
    expect exchange("stats waits", "NOTICES\n") == "{no_notices}\n"
  })
}

// ## Holds

test "a held event is erased when its last dispute ends, and its later readers are notified too" {
  with_server(() => {
    append_all([tagged(ann_alone, "Ann Ash"), tagged(ann_and_bo, "Ann Ash")])
    for dispute in ["case-1", "case-2"] { expect send("legal", "HOLD {dispute} 2") == `OK {}` }
    expect send("desk", "ERASE t-ann") == `OK {"request":1}`
    expect not read_events("billing", 1, 1).contains("Ann Ash")

    expect send("legal", "RELEASE case-1") == `OK {"released":1}`
    expect send("legal", "RELEASE case-1") == `OK {"released":0}`
    expect send("legal", "HOLDS") == `OK {"holds":[{"position":2,"disputes":["case-2"]}]}`
    expect send("legal", "HOLDS 2") == `OK {"holds":[]}`
    wait(10s)
    expect send("desk", "STATUS 1").contains(`"rewriting":false,"held_count":1,"held":[2]`)
    expect not is_complete(1)
    expect read_events("crm", 2, 1).contains("Ann Ash")

    expect send("legal", "RELEASE case-2") == `OK {"released":1}`
    expect read_events("billing", 2, 1).contains(bo_without_ann)
    expect send("billing", "NOTICES") == no_notices
    expect send("crm", "CONFIRM 1") == `OK {}`
    wait(10s)
    expect is_complete(1) and not is_in_files("Ann Ash")
  })
}

test "a hold that names a missing event holds nothing" {
  with_server(() => {
    append_all([ann_alone])
    expect send("legal", "HOLD case-1 1 2") == "ERR missing"
    expect send("legal", "HOLDS") == `OK {"holds":[]}`
  })
}

// ## Long erasures

// The positions at which this consumer is sent Ann's fields now.
fn read_ann(consumer: Str) -> List<Int> {
  var positions = List<Int>()
  page = body_of(send(consumer, "READ 1 1000"))
  for event in page.at("events").items() {
    if event.at("erased").int() == 0 { positions.push(event.at("position").int()) }
  }

  positions
}

// Returns the positions that the notices listed.
fn confirm_all(consumer: Str) -> List<Int> {
  var positions = List<Int>()
  listing = body_of(send(consumer, "NOTICES"))
  for notice in listing.at("notices").items() {
    for position in notice.at("positions").items() { positions.push(position.int()) }
    expect send(consumer, "CONFIRM {notice.at("notice").int()}") == `OK {}`
  }

  positions
}

test "others can read, hold and confirm between the batches of an ERASE or a RELEASE" {
  with_server(() => {
    all = List.filled_by(450, i => i + 1)
    append_all(List<Text>.filled(all.size, ann_and_bo))
    expect read_ann("billing") == all
    (command, reply) =
      each(("ERASE t-ann", `OK {"request":1}`), ("RELEASE case-1", `OK {"released":450}`))
    if command.starts_with("RELEASE") {
      expect send("legal", "HOLD case-1 {all.map(at => "{at}").join(" ")}") == `OK {}`
      expect send("desk", "ERASE t-ann") == `OK {"request":1}`
    }

    set_disk_fault(:slow(500ms))
    (_, seen, confirmed, _) = tasks.all(
      () => {
        expect send("desk", command) == reply
        expect read_ann("stats") == [450]
      },
      () => {
        wait(700ms)
        read_ann("crm")
      },
      () => {
        wait(700ms)
        confirm_all("billing")
      },
      () => {
        wait(700ms)
        expect send("legal", "HOLD case-2 1 450") == `OK {}`
      },
    )
    set_disk_fault(:ok)
    expect 1 < seen.size < 450 and 0 < confirmed.size < 449

    expect send("legal", "RELEASE case-2") == `OK {"released":2}`
    wait(1m)
    expect (confirmed + confirm_all("billing")).sorted() == all
    expect confirm_all("crm").sorted() == seen
    expect not is_complete(1)
    expect confirm_all("stats") == [450] and is_complete(1)
  })
}

// ## Expiry

test "fields are erased when their time is up, and an erasure that's asked for then waits too" {
  with_server(() => {
    append_all([tagged(ann_alone, "Ann Ash")])
    _ = read_events("billing", 1, 1)
    move_clock(scenarios.day * 89)
    append_all([tagged(`{"personal":{"t-ann":{"seat":"Window 41"}}}`, "Window 41")], from: 2)
    wait(10s)
    expect send("billing", "NOTICES") == no_notices

    move_clock(scenarios.day)
    wait(10s)
    expect not is_in_files("Ann Ash") and is_in_files("Window 41")
    expect send("billing", "NOTICES").contains(`"traveler":"t-ann","positions":[1]`)

    expect send("desk", "ERASE t-ann") == `OK {"request":1}`
    wait(10s)
    expect not is_complete(1)
    expect send("billing", "CONFIRM 1") == `OK {}`
    expect is_complete(1)
  })
}

test "a READ has no overdue fields, even before the background work has noticed them" {
  with_server(() => {
    append_all([ann_alone])
    move_clock(scenarios.day * 90 - 1m)
    expect read_events("billing", 1, 1).contains("Ann Ash")
    move_clock(1m)
    expect not read_events("crm", 1, 1).contains("Ann Ash")
  })
}

test "a hold keeps fields past their time, until it ends" {
  with_server(() => {
    append_all([ann_and_bo])
    expect send("legal", "HOLD case-1 1") == `OK {}`
    move_clock(scenarios.day * 91)
    wait(10s)
    expect read_events("billing", 1, 1).contains(`"erased":0`)
    expect send("legal", "RELEASE case-1") == `OK {"released":1}`
    expect read_events("billing", 1, 1).contains(`"personal":{},"erased":2`)
  })
}

test "a time limit that's far in the future doesn't wrap around" {
  with_server(keep: "9999999d", () => {
    append_all([ann_alone])
    kill()
    start([])
    wait(10s)
    expect read_events("billing", 1, 1).contains("Ann Ash")
  })
}

// ## Large groups

const crowd = List.filled_by(30, i => "system-{i}")
const group_size = 200

// Leaves a group that takes several batches partway through its expiry or its RELEASE, and then
// calls `interrupt`.
fn erase_group_despite(is_held: Bool, interrupt: concurrent fn()) {
  start(clients.accounts(crowd))
  members = List.filled_by(group_size, i => "\"g-{i}\":\{\"name\":\"A\"}")
  append_all(["\{\"personal\":\{{members.join(",")}}}"])
  for name in crowd { _ = read_events(name, 1, 1) }
  if is_held { expect send("legal", "HOLD case-1 1") == `OK {}` }

  set_disk_fault(:slow(500ms))
  move_clock(scenarios.day * 90)
  if is_held { wait(10s) }
  _ = tasks.all(
    () => if is_held { _ = send("legal", "RELEASE case-1") },
    () => {
      while send("system-0", "NOTICES") == no_notices {}
      expect send("system-0", "NOTICES {group_size - 1}") == no_notices
      interrupt()
    },
  )
  set_disk_fault(:ok)
}

fn has_notices(consumer: Str, count: Int) -> Bool {
  send(consumer, "NOTICES {count - 1}").count("traveler") == 1
}

test "a kill partway through a group loses no notice, and the rest are erased unasked" {
  with_server(() => {
    erase_group_despite(is_held: each(false, true), () => kill())
    start([])
    wait(10s)
    expect crowd.all(name => has_notices(name, group_size))
  })
}

test "a HOLD partway through a group keeps the rest, and they're erased once it ends" {
  with_server(() => {
    dispute: Str = each("case-1", "case-2")
    erase_group_despite(is_held: each(false, true), () => {
      expect send("desk", "HOLD {dispute} 1") == `OK {}`
    })

    wait(10s)
    kept = read_events("system-0", 1, 1).count("name")
    expect 0 < kept < group_size and has_notices("system-1", group_size - kept)
    expect send("desk", "RELEASE {dispute}") == `OK {"released":1}`
    expect has_notices("system-1", group_size)
  })
}

test "consumers that read partway through a group are sent none of it" {
  with_server(() => {
    erase_group_despite(is_held: each(false, true), () => {
      pages = tasks.map(crowd[..3], name => read_events(name, 1, 1))
      expect pages.all(page => page.contains("\"personal\":\{},\"erased\":{group_size}"))
    })

    expect crowd.all(name => has_notices(name, group_size))
  })
}

// ## The report

test "the report lists the open requests, and what each is waiting for" {
  with_server(() => {
    append_all([ann_alone, ann_and_bo])
    expect send("desk", "REPORT") == `OK {"open":0,"requests":[]}`
    for consumer in ["billing", "crm"] { _ = read_events(consumer, 1, 2) }
    expect send("legal", "HOLD case-1 2") == `OK {}`
    expect send("desk", "ERASE t-nobody") == `OK {"request":1}`
    expect send("desk", "ERASE t-ann") == `OK {"request":2}`
    expect send("billing", "CONFIRM 1") == `OK {}`
    wait(10s)
    expect send("desk", "REPORT")
      == `OK {"open":1,"requests":[{"request":2,"traveler":"t-ann","complete":false,`
        + `"erasing":false,"rewriting":false,"held_count":1,"held":[2],`
        + `"unconfirmed":[{"consumer":"crm"}],"confirmed":["billing"]}]}`
  })
}

// ## Failures

// Each run has a different fault inside `simulate`: a crash, a power loss, a full disk or a failed
// sync.
test "whatever fails, a consumer that got the values is notified, and an erasure stays done" {
  with_server(() => {
    append_all([ann_alone, ann_and_bo])
    since = checkpoint()
    (page, reply) = simulate(() => (send("billing", "READ 1 9"), send("desk", "ERASE t-ann")))
    expect since.places_reached("Ann Ash").is_empty()

    if not reply.starts_with("OK") { expect send("desk", "ERASE t-ann").starts_with("OK") }
    later = read_events("crm", 1, 9)
    expect later.contains(bo_without_ann) and not later.contains("Ann Ash")
    expect send("crm", "NOTICES") == no_notices
    if page.contains("Ann Ash") {
      expect send("billing", "NOTICES").contains(`"positions":[1,2]`) and not is_complete(1)
    }
  })
}

// The store stops a change that can't read a row, and a test counts that as a panic. It has a code,
// which a panic of our own doesn't.
fn survive(faults: fn()) {
  since = checkpoint()
  faults()
  expect not since.was_logged(`"the work panicked" ("no code")`)
  expect since.places_reached("Ann Ash").is_empty()
}

// A test only has time for so many faults, so two tests share them out.
fn rewrite_despite(faults: fn()) {
  with_server(() => {
    append_all([tagged(ann_alone, "Ann Ash"), tagged(ann_and_bo, "Ann Ash")])
    expect send("desk", "ERASE t-ann") == `OK {"request":1}`
    survive(faults)

    expect is_complete(1) or scenarios.becomes_true(5m, () => is_complete(1))
    expect not is_in_files("Ann Ash")
    expect read_events("crm", 2, 1).contains(bo_without_ann)
  })
}

test "if the disk fails during a rewrite, it's finished later, and isn't reported before that" {
  sim.allow_panics(1)
  rewrite_despite(() => simulate(only: [:error], () => wait(4s)))
}

test "whatever else fails during a rewrite, it's finished later, and isn't reported before that" {
  rewrite_despite(() => simulate(except: [:error], () => wait(4s)))
}

test "whatever fails while fields expire, they're erased and their reader is notified once" {
  with_server(() => {
    append_all([ann_alone])
    _ = read_events("billing", 1, 1)
    move_clock(scenarios.day * 90)
    sim.allow_panics(1)
    survive(() => simulate(() => wait(2500ms)))

    wait(1m, jumps: 10)
    expect send("billing", "NOTICES")
      == `OK {"notices":[{"notice":1,"traveler":"t-ann","positions":[1]}]}`
    expect not read_events("crm", 1, 1).contains("Ann Ash")
  })
}

fn erase_after(faults: fn(Str)) {
  with_server(() => {
    append_all([`{}`])
    faults("APPEND k2 {tagged(ann_and_bo, "Ann Ash").replace("Birch", "Birch ".repeat(1_500))}")

    expect send("desk", "ERASE t-ann") == `OK {"request":1}`
    expect scenarios.becomes_true(1m, () => is_complete(1))
    expect not file_search.has_trace("Ann Ash")
  })
}

test "a request isn't complete while the files have half of an APPEND that a crash cut off" {
  erase_after(append => {
    _ = simulate(
      replay: "cut_short(file_write, 1), crash(Disk.truncate_and_reopen, 1)",
      () => send("shop", append),
    )
    expect is_in_files("Ann Ash") and send("desk", "SENT 2") == "ERR missing"
  })
}

test "whatever fails in an APPEND, a complete request leaves none of its values in the files" {
  erase_after(append => { _ = simulate(() => send("shop", append)) })
}

// Stops an ERASE of this many events between two of its batches.
fn erase_despite(count: Size, cut_off: concurrent fn()) {
  with_server(() => {
    append_all(List.filled(count, tagged(ann_alone, "Ann Ash")))
    set_disk_fault(:slow(1s))
    (reply, _) = tasks.all(
      () => send("desk", "ERASE t-ann"),
      () => {
        wait(1500ms)
        cut_off()
      },
    )
    expect not reply.starts_with("OK")
    set_disk_fault(:ok)
    if not scenarios.program_is_running() { start([]) }

    // The server may check its indexes before it listens.
    expect scenarios.becomes_true(2s, () => send("desk", "STATUS 1").contains(`"erasing":true`))

    wait(15s)
    expect is_complete(1) and not is_in_files("Ann Ash")
    expect not read_events("crm", count, 1).contains("Ann Ash")
  })
}

test "an erasure that a crash cuts off between batches goes on by itself" {
  erase_despite(201, () => kill())
}

test "a long erasure that a crash cuts off is finished within seconds" {
  erase_despite(1_000, () => kill())
}

test "whatever cuts an erasure off, the time that it then takes is only that of its work" {
  how: Str = each("power", "shutdown", "disk")
  erase_despite(each(650, 900), () => match how {
    "power" => power_loss()
    "shutdown" => send_sigterm()
    else => set_disk_fault(:full)
  })
}

// ## Connections

fn main_with_room_for_32() -> u8 {
  run(room: 32) catch _ { return 1 }
  0
}

test "consumers that sign in at once leave room for the others, even at one public address" {
  scenarios.run(main_with_room_for_32, autostart: false, () => {
    start(clients.flags() + clients.accounts(List.filled_by(4, i => "system-{i}")))
    fake_net.at("1.2.3.4")
    sockets = List.filled_by(24, _ => clients.connect())
    replies = tasks.map_index(24, i => {
      expect Net.write(sockets[i], sign_in_line("system-{i % 3}")) is :sent
      var received = List<u8>()
      expect Net.read(sockets[i], edit received, 100) is :ok(_)
      received
    })

    expect replies.all(reply => reply == "OK \{}\n")
    expect clients.pipe(sign_in_line("system-3")) == ["ERR down"]
    expect clients.pipe("{sign_in_line("shop")}APPEND k1 \{}\n") == [`OK {}`, `OK {"position":1}`]
    expect clients.pipe("{sign_in_line("desk")}ERASE t-ann\n") == [`OK {}`, `OK {"request":1}`]
  })
}

test "a line that isn't a command, or is too long, closes the connection" {
  with_server(() => {
    reply = write_bytes("first", "{sign_in_line("shop")}HELLO\nAPPEND k1 \{}\n", 5s)
    expect reply.bytes() == "OK \{}\nERR unknown\n" and reply.is_closed()

    long = write_bytes("second", "{sign_in_line("shop")}APPEND k1 {" ".repeat(65_536)}\{}\n", 5s)
    expect long.bytes() == "OK \{}\nERR long\n" and long.is_closed()
  })
}

test "a READ that would wait is answered if its client has closed its sending side" {
  with_server(() => {
    expect clients.pipe("{sign_in_line("crm")}READ 1 9 30\n")
      == [`OK {}`, `OK {"events":[],"next":1}`]
  })
}

test "nothing runs without a valid token" {
  with_server(() => {
    for first_line in ["AUTH {token_of("nobody")}", "AUTH ", "AUTH", `APPEND k1 {}`] {
      reply = write_bytes(first_line, "{first_line}\nAPPEND k2 \{}\n", 5s)
      expect reply.bytes() == "ERR denied\n" and reply.is_closed()
    }

    expect send("shop", `APPEND k3 {}`) == `OK {"position":1}`
  })
}

// Each is paired with a client that may send it.
const every_command: List<(Text, Text)> = [
  ("shop", `APPEND k1 {}`),
  ("billing", "READ 1 1"),
  ("billing", "READ 2 1 1"),
  ("billing", `FIND 1 1 {"field":"train","value":"IC 5"}`),
  ("billing", "NOTICES"),
  ("billing", "CONFIRM 1"),
  ("desk", "SENT 1"),
  ("desk", "ERASE t-ann"),
  ("desk", "STATUS 1"),
  ("desk", "REPORT"),
  ("desk", "HOLD case-1 1"),
  ("desk", "HOLDS"),
  ("desk", "RELEASE case-1"),
  ("desk", `GRANT {"consumer":"crm","fields":[]}`),
  ("desk", "GRANTS"),
  ("desk", "TRACE t-ann"),
]

test "each command gets its one reply, even if the client has closed its sending side" {
  with_server(() => {
    for (client, command) in every_command {
      expect clients.pipe("{sign_in_line(client)}{command}\n") is [`OK {}`, reply]
        and reply.starts_with(if command == "CONFIRM 1" { "ERR missing" } else { "OK" })
    }
  })
}

test "each command is for one role" {
  with_server(() => {
    for (allowed, command) in every_command {
      for client in ["shop", "billing", "desk"] {
        expect (send(client, command) == "ERR denied") == (client != allowed)
      }
    }
  })
}

test "a READ that isn't allowed is refused without waiting for an event" {
  with_server(() => {
    expect exchange("tail", "{sign_in_line(each("shop", "desk"))}READ 1 9 30\n")
      == "OK \{}\nERR denied\n"
  })
}

// Wrong tries are only limited for short tokens, and from a public address.
fn with_short_tokens(scene: fn()) {
  with_server(() => {
    start([
      "PRODUCERS=shop:shop-1",
      "CONSUMERS=crm:crm-1",
      "OPERATORS=desk:desk-1,legal:{token_of("legal")}",
    ])
    fake_net.at("1.2.3.4")
    scene()
  })
}

test "an operator who keeps signing in isn't locked out" {
  with_short_tokens(() => {
    for _ in 0..20 { expect clients.pipe("AUTH desk-1\n") == [`OK {}`] }
  })
}

test "an address has 30 wrong tries, and no role's right token uses one up" {
  with_short_tokens(() => {
    right = "AUTH {each("shop", "crm", "desk")}-1\n"
    for guess in 0..30 {
      expect clients.pipe(right) == [`OK {}`]
      expect clients.pipe("AUTH guess-{guess}\n") == ["ERR denied"]
    }

    expect clients.pipe(right) == ["ERR denied"]
    expect clients.pipe(sign_in_line("legal")) == [`OK {}`]
  })
}

test "the server doesn't start if a token has two roles" {
  with_server(() => {
    kill()
    since = checkpoint()
    start([each("CONSUMERS=a:{token_of("shop")}", "OPERATORS=a:{token_of("crm")}")])
    expect since.exit_codes() == [2]
  })
}
