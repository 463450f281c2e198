// Scenes that are run once for each fault that `simulate` can cause: a crash, a power loss, a full
// disk or a failed sync.
import sim
import server/scenarios { checkpoint, move_clock, wait }
import ./clients { append_all, is_complete, read_events, send, with_server }
import ./file_search { is_in_files, tagged }
import ./samples { ann_alone, ann_and_bo, bo_without_ann, no_notices }

with scenarios

test "whatever fails, a consumer that got the values is notified, and an erasure stays done" {
  with_server(() => {
    append_all([ann_alone, ann_and_bo])
    since = checkpoint()
    (page, reply) = simulate(() => (send("billing", "READ 1 9"), send("desk", "ERASE t-ann")))
    expect since.places_reached("Ann Ash").is_empty()

    if not reply.starts_with("OK") { expect send("desk", "ERASE t-ann").starts_with("OK") }
    later = read_events("crm", 1, 9)
    expect later.contains(bo_without_ann) and not later.contains("Ann Ash")
    expect send("crm", "NOTICES") == no_notices
    if page.contains("Ann Ash") {
      expect send("billing", "NOTICES").contains(`"positions":[1,2]`) and not is_complete(1)
    }
  })
}

// The store stops a change that can't read a row, and a test counts that as a panic. It has a code,
// which a panic of our own doesn't.
fn survive(faults: fn()) {
  since = checkpoint()
  faults()
  expect not since.was_logged(`"the work panicked" ("no code")`)
  expect since.places_reached("Ann Ash").is_empty()
}

// A test only has time for so many faults, so two tests share them out.
fn rewrite_despite(faults: fn()) {
  with_server(() => {
    append_all([tagged(ann_alone, "Ann Ash"), tagged(ann_and_bo, "Ann Ash")])
    expect send("desk", "ERASE t-ann") == `OK {"request":1}`
    survive(faults)

    expect is_complete(1) or scenarios.becomes_true(5m, () => is_complete(1))
    expect not is_in_files("Ann Ash")
    expect read_events("crm", 2, 1).contains(bo_without_ann)
  })
}

test "if the disk fails during a rewrite, it's finished later, and isn't reported before that" {
  sim.allow_panics(1)
  rewrite_despite(() => simulate(only: [:error], () => wait(4s)))
}

test "whatever else fails during a rewrite, it's finished later, and isn't reported before that" {
  rewrite_despite(() => simulate(except: [:error], () => wait(4s)))
}

test "whatever fails while fields expire, they're erased and their reader is notified once" {
  with_server(() => {
    append_all([ann_alone])
    _ = read_events("billing", 1, 1)
    move_clock(scenarios.day * 90)
    sim.allow_panics(1)
    survive(() => simulate(() => wait(2500ms)))

    wait(1m, jumps: 10)
    expect send("billing", "NOTICES")
      == `OK {"notices":[{"notice":1,"traveler":"t-ann","positions":[1]}]}`
    expect not read_events("crm", 1, 1).contains("Ann Ash")
  })
}

fn erase_after(faults: fn(Str)) {
  with_server(() => {
    append_all([`{}`])
    faults("APPEND k2 {tagged(ann_and_bo, "Ann Ash").replace("Birch", "Birch ".repeat(1_500))}")

    expect send("desk", "ERASE t-ann") == `OK {"request":1}`
    expect scenarios.becomes_true(1m, () => is_complete(1))
    expect not file_search.has_trace("Ann Ash")
  })
}

test "a request isn't complete while the files have half of an APPEND that a crash cut off" {
  erase_after(append => {
    _ = simulate(
      replay: "cut_short(file_write, 1), crash(Disk.truncate_and_reopen, 1)",
      () => send("shop", append),
    )
    expect is_in_files("Ann Ash") and send("desk", "SENT 2") == "ERR missing"
  })
}

test "whatever fails in an APPEND, a complete request leaves none of its values in the files" {
  erase_after(append => { _ = simulate(() => send("shop", append)) })
}
