// Scenes in which consumers get notices, and a request waits for them to confirm.
import tasks
import server/scenarios { start, wait }
import ./clients {
  append_all, exchange, is_complete, read_events, send, sign_in_line, token_of, with_server,
}
import ./samples { ann_alone, ann_and_bo, no_notices, notices_reply, only_anns_name }

with scenarios

test "notices go to just the consumers that were sent the values, and list what each was sent" {
  with_server(() => {
    append_all([ann_alone, ann_and_bo, `{"personal":{"t-bo":{"name":"Bo Birch"}}}`])
    _ = read_events("billing", 1, 3)
    _ = read_events("crm", 2, 2)
    _ = read_events("stats", 3, 1)
    expect send("desk", "ERASE t-ann") == `OK {"request":1}`

    // This comes too late to be sent the values.
    _ = read_events("stats", 1, 3)
    expect send("desk", "ERASE t-ann") == `OK {"request":1}`

    expect send("billing", "NOTICES")
      == `OK {"notices":[{"notice":1,"traveler":"t-ann","positions":[1,2]}]}`
    expect send("crm", "NOTICES")
      == `OK {"notices":[{"notice":1,"traveler":"t-ann","positions":[2]}]}`
    expect send("crm", "NOTICES 2") == no_notices
    expect send("stats", "NOTICES") == no_notices
  })
}

test "a request is complete once each consumer has confirmed its own notice" {
  with_server(() => {
    append_all([ann_alone])
    for consumer in ["billing", "crm"] { _ = read_events(consumer, 1, 1) }
    expect send("desk", "ERASE t-ann") == `OK {"request":1}`

    wait(5s)
    for _ in 0..2 { expect send("billing", "CONFIRM 1") == `OK {}` }
    expect send("billing", "CONFIRM 2") == "ERR missing"
    expect send("stats", "CONFIRM 1") == "ERR missing"
    expect send("crm", "CONFIRM 2") == "ERR missing"
    expect send("desk", "STATUS 1")
      .ends_with(`"unconfirmed":[{"consumer":"crm"}],"confirmed":["billing"]}`)
    expect not is_complete(1)

    expect send("crm", "CONFIRM 1") == `OK {}`
    expect send("crm", "NOTICES") == no_notices
    expect is_complete(1)
  })
}

test "a consumer that has lost its token is still waited for, and can confirm under a new one" {
  with_server(() => {
    append_all([only_anns_name])
    expect send("desk", `GRANT {"consumer":"crm","fields":["name"]}`) == `OK {}`
    _ = read_events("crm", 1, 10)

    start(clients.accounts(consumers: ["billing"]))
    expect send("desk", "ERASE t-1") == `OK {"request":1}`
    wait(5s)
    expect send("desk", "STATUS 1")
      == `OK {"request":1,"traveler":"t-1","complete":false,"erasing":false,"rewriting":false,`
        + `"held_count":0,"held":[],"unconfirmed":[{"consumer":"crm"}],"confirmed":[]}`

    start(["CONSUMERS=billing:{token_of("billing")},crm:{token_of("new-crm")}"])
    expect send("desk", "GRANTS")
      == `OK {"grants":[{"consumer":"billing","fields":"*"},{"consumer":"crm","fields":["name"]}]}`
    expect send("new-crm", "NOTICES") == notices_reply([(1, "t-1", [1])])
    expect send("new-crm", "CONFIRM 1") == `OK {}` and is_complete(1)
  })
}

fn positions(first: Int, last: Int) -> List<Int> {
  List.filled_by(last + 1 - first, i => first + i)
}

test "a notice ends at 100 positions, or at the one that brings it to 20,000 fields" {
  with_server(() => {
    fields = List.filled_by(5_000, i => "\"f{i}\":\"x\"").join(",")
    wide = `{"personal":{"t-2":{<fields>}}}`.replace("<fields>", fields)
    append_all(List<Text>.filled(250, only_anns_name) + List.filled(5, wide))
    var next = 1
    while next <= 255 {
      next = clients.body_of(read_events("crm", next, 1_000)).at("next").int()
    }

    expect send("desk", "ERASE t-1") == `OK {"request":1}`
    expect send("desk", "ERASE t-2") == `OK {"request":2}`
    expect send("crm", "NOTICES") == notices_reply([
      (1, "t-1", positions(1, 100)),
      (2, "t-1", positions(101, 200)),
      (3, "t-1", positions(201, 250)),
      (4, "t-2", positions(251, 254)),
      (5, "t-2", [255]),
    ])
  })
}

test "a consumer that reads during an erasure gets a notice exactly if it got the values" {
  with_server(() => {
    append_all([ann_alone])
    commands = [("billing", "READ 1 1"), ("desk", "ERASE t-ann"), ("crm", "READ 1 1")]
    replies =
      simulate(only: [], () => tasks.map(commands, ((client, command)) => send(client, command)))
    expect replies.all(reply => reply.starts_with("OK"))
    expect replies[0].contains("Ann Ash") == (send("billing", "NOTICES") != no_notices)
    expect replies[2].contains("Ann Ash") == (send("crm", "NOTICES") != no_notices)
  })
}

test "when consumers confirm at once, the last of them completes the request" {
  with_server(() => {
    append_all([ann_alone])
    consumers = ["billing", "crm"]
    for consumer in consumers { _ = read_events(consumer, 1, 1) }
    expect send("desk", "ERASE t-ann") == `OK {"request":1}`
    wait(5s)
    replies =
      simulate(only: [], () => tasks.map(consumers, consumer => send(consumer, "CONFIRM 1")))
    expect replies == [`OK {}`, `OK {}`] and is_complete(1)
  })
}

test "a consumer is reminded of a new notice, at sign-in, and each minute until it confirms" {
  with_server(() => {
    reminder = `REMIND {"oldest":1,"newest":1}` + "\n"
    append_all([ann_and_bo])
    _ = read_events("crm", 1, 1)
    for consumer in ["crm", "stats"] {
      expect exchange("{consumer} waits", sign_in_line(consumer)) == "OK \{}\n"
    }

    expect send("desk", "ERASE t-ann") == `OK {"request":1}`
    expect exchange("crm waits", "") == reminder
    expect exchange("crm again", sign_in_line("crm")) == "OK \{}\n{reminder}"
    wait(55s)
    expect exchange("crm waits", "") == ""
    wait(5s)
    expect exchange("crm waits", "") == reminder

    expect send("desk", "ERASE t-bo") == `OK {"request":2}`
    expect exchange("crm waits", "") == `REMIND {"oldest":1,"newest":2}` + "\n"
    expect exchange("crm waits", "CONFIRM 2\nCONFIRM 1\n") == "OK \{}\nOK \{}\n"
    wait(2m)
    expect exchange("crm waits", "") == ""
    expect exchange("stats waits", "NOTICES\n") == "{no_notices}\n"
  })
}

test "the report lists the open requests, and what each is waiting for" {
  with_server(() => {
    append_all([ann_alone, ann_and_bo])
    expect send("desk", "REPORT") == `OK {"open":0,"requests":[]}`
    for consumer in ["billing", "crm"] { _ = read_events(consumer, 1, 2) }
    expect send("legal", "HOLD case-1 2") == `OK {}`
    expect send("desk", "ERASE t-nobody") == `OK {"request":1}`
    expect send("desk", "ERASE t-ann") == `OK {"request":2}`
    expect send("billing", "CONFIRM 1") == `OK {}`
    wait(10s)
    expect send("desk", "REPORT")
      == `OK {"open":1,"requests":[{"request":2,"traveler":"t-ann","complete":false,`
        + `"erasing":false,"rewriting":false,"held_count":1,"held":[2],`
        + `"unconfirmed":[{"consumer":"crm"}],"confirmed":["billing"]}]}`
  })
}
