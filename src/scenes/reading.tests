// Scenes in which consumers read events, or wait for them.
import server/scenarios {
  checkpoint, move_clock, power_loss, send_sigterm, set_disk_fault, start, wait,
}
import ./clients { append_all, exchange, send, sign_in_line, with_server }
import ./samples { ann_alone, ann_and_bo, no_notices }

with scenarios

test "a consumer reads events in order, and the positions that it was sent are saved" {
  with_server(() => {
    append_all([ann_alone, ann_and_bo, `{}`])
    expect send("billing", "READ 1 1")
      == `OK {"events":[{"position":1,"fields":{"train":"IC 5"},"personal":{"t-ann":{"name":"Ann Ash"}},"erased":0}],"next":2}`
    expect send("crm", "READ 1 2").ends_with(`"t-bo":{"name":"Bo Birch"}},"erased":0}],"next":3}`)
    expect send("crm", "READ 4 9") == `OK {"events":[],"next":4}`
    expect send("crm", "READ 5 9") == "ERR missing"

    power_loss()
    start([])
    expect send("desk", "SENT 1") == `OK {"consumers":["billing","crm"]}`
    expect send("desk", "SENT 2") == `OK {"consumers":["crm"]}`
    expect send("desk", "SENT 3") == `OK {"consumers":[]}`
    expect send("desk", "SENT 4") == "ERR missing"
  })
}

test "an event isn't sent if that can't be recorded" {
  with_server(() => {
    append_all([ann_alone])
    set_disk_fault(:full)
    expect send("billing", "READ 1 1") == "ERR down"
    set_disk_fault(:ok)
    expect send("desk", "SENT 1") == `OK {"consumers":[]}`
  })
}

test "a READ can wait for an event, until its time is up or the next command comes" {
  with_server(() => {
    empty = `OK {"events":[],"next":1}`
    expect exchange("tail", "{sign_in_line("crm")}READ 1 9 3\n") == "OK \{}\n"
    wait(3s)
    expect exchange("tail", "READ 1 9 30\n") == "{empty}\n"
    expect exchange("tail", "NOTICES\n") == "{empty}\n{no_notices}\n"

    expect exchange("tail", "READ 1 9 30\n") == ""
    append_all([ann_alone])
    expect exchange("tail", "").contains("Ann Ash")
  })
}

test "a READ goes on waiting when a traveler is erased" {
  with_server(() => {
    expect exchange("tail", "{sign_in_line("crm")}READ 1 9 30\n") == "OK \{}\n"
    expect send("desk", "ERASE t-ann") == `OK {"request":1}`
    expect exchange("tail", "") == ""
  })
}

test "no change but a new event makes a READ's wait any shorter or longer" {
  with_server(() => {
    append_all([ann_and_bo])
    expect exchange("tail", "{sign_in_line("crm")}READ 2 9 30\n") == "OK \{}\n"
    began = Clock.monotonic()
    for (client, command) in [
      ("shop", "APPEND k1 {ann_and_bo}"),
      ("billing", "READ 1 1"),
      ("legal", "HOLD case-1 1"),
      ("desk", "ERASE t-ann"),
      ("legal", "RELEASE case-1"),
      ("billing", "CONFIRM 1"),
    ] {
      expect send(client, command).starts_with("OK")
      wait(2s)
    }

    move_clock(scenarios.day * 90)
    wait(began + 27s - Clock.monotonic())
    expect exchange("tail", "") == ""
    wait(2s)
    expect exchange("tail", "") == `OK {"events":[],"next":2}` + "\n"
  })
}

test "a shutdown doesn't wait for consumers that are waiting" {
  with_server(() => {
    _ = exchange("tail", "{sign_in_line("crm")}READ 1 9 30\n")
    _ = exchange("idle", sign_in_line("stats"))
    since = checkpoint()
    send_sigterm()
    expect since.exit_codes() == [0] and checkpoint().at - since.at < 1000
  })
}
