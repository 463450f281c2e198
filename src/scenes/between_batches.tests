// Scenes in which something comes between the batches of a long erasure.
import tasks
import server/scenarios { kill, move_clock, power_loss, send_sigterm, set_disk_fault, start, wait }
import ./clients { append_all, body_of, is_complete, read_events, send, with_server }
import ./file_search { is_in_files, tagged }
import ./samples { ann_alone, ann_and_bo, no_notices }

with scenarios

// ## Many events

// The positions at which this consumer is sent Ann's fields now.
fn read_ann(consumer: Str) -> List<Int> {
  var positions = List<Int>()
  page = body_of(send(consumer, "READ 1 1000"))
  for event in page.at("events").items() {
    if event.at("erased").int() == 0 { positions.push(event.at("position").int()) }
  }

  positions
}

// Returns the positions that the notices listed.
fn confirm_all(consumer: Str) -> List<Int> {
  var positions = List<Int>()
  listing = body_of(send(consumer, "NOTICES"))
  for notice in listing.at("notices").items() {
    for position in notice.at("positions").items() { positions.push(position.int()) }
    expect send(consumer, "CONFIRM {notice.at("notice").int()}") == `OK {}`
  }

  positions
}

test "others can read, hold and confirm between the batches of an ERASE or a RELEASE" {
  with_server(() => {
    all = List.filled_by(450, i => i + 1)
    append_all(List<Text>.filled(all.size, ann_and_bo))
    expect read_ann("billing") == all
    (command, reply) =
      each(("ERASE t-ann", `OK {"request":1}`), ("RELEASE case-1", `OK {"released":450}`))
    if command.starts_with("RELEASE") {
      expect send("legal", "HOLD case-1 {all.map(at => "{at}").join(" ")}") == `OK {}`
      expect send("desk", "ERASE t-ann") == `OK {"request":1}`
    }

    set_disk_fault(:slow(500ms))
    (_, seen, confirmed, _) = tasks.all(
      () => {
        expect send("desk", command) == reply
        expect read_ann("stats") == [450]
      },
      () => {
        wait(700ms)
        read_ann("crm")
      },
      () => {
        wait(700ms)
        confirm_all("billing")
      },
      () => {
        wait(700ms)
        expect send("legal", "HOLD case-2 1 450") == `OK {}`
      },
    )
    set_disk_fault(:ok)
    expect 1 < seen.size < 450 and 0 < confirmed.size < 449

    expect send("legal", "RELEASE case-2") == `OK {"released":2}`
    wait(1m)
    expect (confirmed + confirm_all("billing")).sorted() == all
    expect confirm_all("crm").sorted() == seen
    expect not is_complete(1)
    expect confirm_all("stats") == [450] and is_complete(1)
  })
}

// Stops an ERASE of this many events between two of its batches.
fn erase_despite(count: Size, cut_off: concurrent fn()) {
  with_server(() => {
    append_all(List.filled(count, tagged(ann_alone, "Ann Ash")))
    set_disk_fault(:slow(1s))
    (reply, _) = tasks.all(
      () => send("desk", "ERASE t-ann"),
      () => {
        wait(1500ms)
        cut_off()
      },
    )
    expect not reply.starts_with("OK")
    set_disk_fault(:ok)
    if not scenarios.program_is_running() { start([]) }

    // The server may check its indexes before it listens.
    expect scenarios.becomes_true(2s, () => send("desk", "STATUS 1").contains(`"erasing":true`))

    wait(15s)
    expect is_complete(1) and not is_in_files("Ann Ash")
    expect not read_events("crm", count, 1).contains("Ann Ash")
  })
}

test "an erasure that a crash cuts off between batches goes on by itself" {
  erase_despite(201, () => kill())
}

test "a long erasure that a crash cuts off is finished within seconds" {
  erase_despite(1_000, () => kill())
}

test "whatever cuts an erasure off, the time that it then takes is only that of its work" {
  how: Str = each("power", "shutdown", "disk")
  erase_despite(each(650, 900), () => match how {
    "power" => power_loss()
    "shutdown" => send_sigterm()
    else => set_disk_fault(:full)
  })
}

// ## Large groups

const crowd = List.filled_by(30, i => "system-{i}")
const group_size = 200

// Leaves a group that takes several batches partway through its expiry or its RELEASE, and then
// calls `interrupt`.
fn erase_group_despite(is_held: Bool, interrupt: concurrent fn()) {
  start(clients.accounts(crowd))
  members = List.filled_by(group_size, i => "\"g-{i}\":\{\"name\":\"A\"}")
  append_all(["\{\"personal\":\{{members.join(",")}}}"])
  for name in crowd { _ = read_events(name, 1, 1) }
  if is_held { expect send("legal", "HOLD case-1 1") == `OK {}` }

  set_disk_fault(:slow(500ms))
  move_clock(scenarios.day * 90)
  if is_held { wait(10s) }
  _ = tasks.all(
    () => if is_held { _ = send("legal", "RELEASE case-1") },
    () => {
      while send("system-0", "NOTICES") == no_notices {}
      expect send("system-0", "NOTICES {group_size - 1}") == no_notices
      interrupt()
    },
  )
  set_disk_fault(:ok)
}

fn has_notices(consumer: Str, count: Int) -> Bool {
  send(consumer, "NOTICES {count - 1}").count("traveler") == 1
}

test "a kill partway through a group loses no notice, and the rest are erased unasked" {
  with_server(() => {
    erase_group_despite(is_held: each(false, true), () => kill())
    start([])
    wait(10s)
    expect crowd.all(name => has_notices(name, group_size))
  })
}

test "a HOLD partway through a group keeps the rest, and they're erased once it ends" {
  with_server(() => {
    dispute: Str = each("case-1", "case-2")
    erase_group_despite(is_held: each(false, true), () => {
      expect send("desk", "HOLD {dispute} 1") == `OK {}`
    })

    wait(10s)
    kept = read_events("system-0", 1, 1).count("name")
    expect 0 < kept < group_size and has_notices("system-1", group_size - kept)
    expect send("desk", "RELEASE {dispute}") == `OK {"released":1}`
    expect has_notices("system-1", group_size)
  })
}

test "consumers that read partway through a group are sent none of it" {
  with_server(() => {
    erase_group_despite(is_held: each(false, true), () => {
      pages = tasks.map(crowd[..3], name => read_events(name, 1, 1))
      expect pages.all(page => page.contains("\"personal\":\{},\"erased\":{group_size}"))
    })

    expect crowd.all(name => has_notices(name, group_size))
  })
}
