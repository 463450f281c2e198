// Scenes in which an event's time is up.
import json { Json }
import server/scenarios { kill, move_clock, start, wait }
import ./clients { append_all, is_complete, read_events, send, with_server }
import ./file_search { is_in_files, tagged }
import ./samples { ann_alone, ann_and_bo, no_notices, notices_reply, only_anns_name, only_bos_name }

with scenarios

test "fields are erased when their time is up, and an erasure that's asked for then waits too" {
  with_server(() => {
    append_all([tagged(ann_alone, "Ann Ash")])
    _ = read_events("billing", 1, 1)
    move_clock(scenarios.day * 89)
    append_all([tagged(`{"personal":{"t-ann":{"seat":"Window 41"}}}`, "Window 41")], from: 2)
    wait(10s)
    expect send("billing", "NOTICES") == no_notices

    move_clock(scenarios.day)
    wait(10s)
    expect not is_in_files("Ann Ash") and is_in_files("Window 41")
    expect send("billing", "NOTICES").contains(`"traveler":"t-ann","positions":[1]`)

    expect send("desk", "ERASE t-ann") == `OK {"request":1}`
    wait(10s)
    expect not is_complete(1)
    expect send("billing", "CONFIRM 1") == `OK {}`
    expect is_complete(1)
  })
}

test "a READ has no overdue fields, even before the background work has noticed them" {
  with_server(() => {
    append_all([ann_alone])
    move_clock(scenarios.day * 90 - 1m)
    expect read_events("billing", 1, 1).contains("Ann Ash")
    move_clock(1m)
    expect not read_events("crm", 1, 1).contains("Ann Ash")
  })
}

test "a hold keeps fields past their time, until it ends" {
  with_server(() => {
    append_all([ann_and_bo])
    expect send("legal", "HOLD case-1 1") == `OK {}`
    move_clock(scenarios.day * 91)
    wait(10s)
    expect read_events("billing", 1, 1).contains(`"erased":0`)
    expect send("legal", "RELEASE case-1") == `OK {"released":1}`
    expect read_events("billing", 1, 1).contains(`"personal":{},"erased":2`)
  })
}

test "a time limit that's far in the future doesn't wrap around" {
  with_server(keep: "9999999d", () => {
    append_all([ann_alone])
    kill()
    start([])
    wait(10s)
    expect read_events("billing", 1, 1).contains("Ann Ash")
  })
}

test "a shorter --keep only applies to new events, which expire ahead of the older ones" {
  with_server(() => {
    append_all([only_anns_name])
    start(clients.flags(keep: "3s"))
    append_all([only_bos_name], from: 2)
    _ = read_events("crm", 1, 10)

    wait(6s)
    expect send("crm", "NOTICES") == notices_reply([(1, "t-2", [2])])
    expect read_events("crm", 1, 10)
      == `OK {"events":[{"position":1,"fields":{},"personal":{"t-1":{"name":"Ann"}},"erased":0},`
        + `{"position":2,"fields":{},"personal":{},"erased":1}],"next":3}`
  })
}

data RequestTimes is Json { opened: Moment, asked: Moment? }

fn times_of_first_request() -> RequestTimes {
  status = clients.send_keeping_times("desk", "STATUS 1").trim_prefix("OK ")
  json.decode<RequestTimes>(status) catch e { panic("it isn't a status: {e}") }
}

test "an expiry's request has no `asked` time until the first ERASE joins it" {
  with_server(keep: "3s", () => {
    append_all([only_anns_name])
    _ = read_events("crm", 1, 10)
    wait(6s)
    expired = times_of_first_request()
    expect not clients.send_keeping_times("desk", "STATUS 1").contains("asked")

    expect send("desk", "ERASE t-1") == `OK {"request":1}`
    joined = times_of_first_request()
    expect joined.opened == expired.opened and joined.asked is some(asked) and asked > joined.opened

    wait(1s)
    expect send("desk", "ERASE t-1") == `OK {"request":1}`
    expect times_of_first_request() == joined
  })
}
