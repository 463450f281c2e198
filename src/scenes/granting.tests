// Scenes in which consumers are only granted some of the personal fields.
import json
import tasks
import server/scenarios { kill, power_loss, start, wait }
import ./clients { all_notices, append_all, exchange, is_complete, send, sign_in_line, with_server }

with scenarios

fn entry(consumer: Str, fields: Str) -> Text {
  "\{\"consumer\":{json.quote(consumer)},\"fields\":{fields}}"
}

fn grant(consumer: Str, fields: Str) {
  expect send("desk", "GRANT {entry(consumer, fields)}") == `OK {}`
}

fn grants_reply(entries: [(Str, Str)]) -> Text {
  "OK \{\"grants\":[{entries.map(((consumer, fields)) => entry(consumer, fields)).join(",")}]}"
}

// audit is left with all the fields.
fn grant_as_needed() {
  grant("billing", `["name","card","name"]`)
  grant("crm", `["mail"]`)
  grant("seats", "[]")
}

// ## GRANT and GRANTS

// crm has two tokens, and has to be listed once.
const with_tokens: List<Text> = ["seats", "crm", "billing", "audit", "crm"]

test "GRANTS lists each consumer that has a token or a list, even after a power failure" {
  with_server(consumers: with_tokens, () => {
    grant_as_needed()
    grant("future", `["name"]`)
    power_loss()
    start([])
    listed = [
      ("audit", `"*"`),
      ("billing", `["card","name"]`),
      ("crm", `["mail"]`),
      ("future", `["name"]`),
      ("seats", "[]"),
    ]
    expect send("desk", "GRANTS") == grants_reply(listed)

    grant("future", `"*"`)
    expect send("desk", "GRANTS") == grants_reply(listed.filter(each => each.0 != "future"))
  })
}

test "a GRANT that's refused changes nothing" {
  with_server(consumers: with_tokens, () => {
    grant_as_needed()
    listed = send("desk", "GRANTS")
    too_many = json.encode(List.filled_by(101, i => "f{i}"))
    for fields in [`"mail"`, "[1]", too_many] {
      expect send("desk", "GRANT {entry("crm", fields)}") == "ERR bad"
    }

    expect send("desk", `GRANT {"consumer":"crm"}`) == "ERR bad"
    for client in ["crm", "shop"] {
      expect send(client, `GRANT {"consumer":"crm","fields":"*"}`) == "ERR denied"
    }

    expect send("desk", "GRANTS") == listed
  })
}

test "a name can be any text, however long, and names are sorted by their bytes" {
  with_server(consumers: with_tokens, () => {
    long = "x{each("é", "\0").repeat(9_000)}"
    (first, second, third) = ("{long}1", "{long}2", "{long}3")
    for consumer in [third, second, first] { grant(consumer, "[]") }
    grant(first, `["*"]`)
    grant(second, `"*"`)
    grant("Z  z", `["é","b","","Z","a  b"]`)
    power_loss()
    start([])
    expect send("desk", "GRANTS") == grants_reply([
      ("Z  z", `["","Z","a  b","b","é"]`),
      ("audit", `"*"`),
      ("billing", `"*"`),
      ("crm", `"*"`),
      ("seats", `"*"`),
      (first, `["*"]`),
      (third, "[]"),
    ])
  })
}

// ## Pages and notices

const ann_and_bo = `{"fields":{"train":"IC 5"},"personal":{"t-1":{"name":"Ann","mail":"a@x","card":"4111"},"t-2":{"name":"Bo"}}}`

// Reads the log's last event.
fn expect_read(consumer: Str, position: Int, personal: Str, erased: Int = 0) {
  expect send(consumer, "READ {position} 10")
    .ends_with("\"personal\":{personal},\"erased\":{erased}}],\"next\":{position + 1}}")
}

// Those who have a list read the first event.
fn share_first_event() {
  grant_as_needed()
  append_all([ann_and_bo])
  expect_read("billing", 1, `{"t-1":{"name":"Ann","card":"4111"},"t-2":{"name":"Bo"}}`)
  expect_read("crm", 1, `{"t-1":{"mail":"a@x"}}`)
  expect send("seats", "READ 1 10")
    == `OK {"events":[{"position":1,"fields":{"train":"IC 5"},"personal":{},"erased":0}],"next":2}`
}

test "a page has only the granted fields, and SENT lists everyone who got its position" {
  with_server(() => {
    share_first_event()
    expect send("desk", "SENT 1") == `OK {"consumers":["billing","crm","seats"]}`
  })
}

test "a wider grant brings no notice for fields that were never sent" {
  with_server(() => {
    share_first_event()
    grant("crm", `"*"`)
    expect send("desk", "ERASE t-2") == `OK {"request":1}`
    expect all_notices() == ["billing t-2 [1]"]

    expect send("billing", "CONFIRM 1") == `OK {}`
    wait(5s)
    expect is_complete(1)
    expect_read("seats", 1, `{}`, erased: 1)
  })
}

test "a narrower grant excuses no notice, even after a crash" {
  with_server(() => {
    share_first_event()
    grant("crm", `["name"]`)
    expect_read("crm", 1, `{"t-1":{"name":"Ann"},"t-2":{"name":"Bo"}}`)
    grant("crm", "[]")
    kill()
    start([])
    expect_read("crm", 1, `{}`)

    expect all_notices().is_empty()
    expect send("desk", "ERASE t-1") == `OK {"request":1}`
    grant("billing", "[]")
    expect all_notices() == ["billing t-1 [1]", "crm t-1 [1]"]
    expect send("billing", "CONFIRM 1") == `OK {}`
    wait(5s)
    expect not is_complete(1)
    expect send("crm", "CONFIRM 1") == `OK {}` and is_complete(1)
  })
}

test "a held event goes by the grants, and a traveler with no fields is sent to nobody" {
  with_server(() => {
    share_first_event()
    append_all([`{"personal":{"t-3":{"mail":"c@x"},"t-4":{}}}`], from: 2)
    expect send("desk", "HOLD d-1 2") == `OK {}`
    expect send("desk", "ERASE t-3") == `OK {"request":1}`
    expect_read("billing", 2, `{}`)
    expect_read("audit", 2, `{"t-3":{"mail":"c@x"}}`)
    expect send("desk", "TRACE t-3")
      == `OK {"events":[{"position":2,"fields":["mail"],"held":true,`
        + `"sent":[{"consumer":"audit","fields":["mail"]}]}]}`
    expect send("desk", "TRACE t-4")
      == `OK {"events":[{"position":2,"fields":[],"held":true,"sent":[]}]}`

    expect send("desk", "RELEASE d-1") == `OK {"released":1}`
    expect all_notices() == ["audit t-3 [2]"]
    expect send("desk", "ERASE t-4") == `OK {"request":2}`
    expect all_notices() == ["audit t-3 [2]"]
  })
}

test "a READ that's waiting goes by the grant in force when its page is made" {
  with_server(() => {
    grant_as_needed()
    expect exchange("tail", "{sign_in_line("billing")}READ 1 1 30\n") == "OK \{}\n"
    grant("billing", `["name"]`)
    expect exchange("tail", "") == ""
    append_all([`{"personal":{"t-5":{"name":"Di","Name":"DI","card":"5500"}}}`])
    expect exchange("tail", "").contains(`"personal":{"t-5":{"name":"Di"}},`)
  })
}

test "an expiry gives each consumer a notice for just the travelers that it was sent" {
  with_server(keep: "3s", () => {
    grant("seats", "[]")
    grant("crm", `["mail"]`)
    append_all([ann_and_bo])
    pages = tasks.map(["billing", "crm", "seats"], consumer => send(consumer, "READ 1 1"))
    expect pages.all(page => page.contains(`"erased":0`))
    wait(10s)
    expect all_notices() == ["billing t-1 [1]", "billing t-2 [1]", "crm t-1 [1]"]
  })
}

test "when a GRANT, a READ and an ERASE race, there's a notice exactly if a value was sent" {
  with_server(() => {
    (first, second) = each(("[]", `["name"]`), (`"*"`, `["mail"]`))
    grant("crm", first)
    append_all([ann_and_bo])
    commands: List<(Text, Text)> = [
      ("crm", "READ 1 1"),
      ("desk", "GRANT {entry("crm", second)}"),
      ("legal", "ERASE t-2"),
    ]
    replies =
      simulate(only: [], () => tasks.map(commands, ((client, command)) => send(client, command)))
    expect replies.all(reply => reply.starts_with("OK"))
    expect all_notices().join(" ") == if replies[0].contains("Bo") { "crm t-2 [1]" } else { "" }
  })
}

test "whatever fails, a GRANT that was answered stays in force, and what was sent is on record" {
  with_server(() => {
    append_all([ann_and_bo])
    (reply, page) = simulate(() => {
      (send("desk", "GRANT {entry("crm", `["mail"]`)}"), send("crm", "READ 1 1"))
    })

    expect send("desk", "ERASE t-1") == `OK {"request":1}`
    if page.contains("a@x") { expect all_notices() == ["crm t-1 [1]"] }
    if reply == `OK {}` {
      expect not page.contains("Ann")
      expect_read("crm", 1, `{}`, erased: 1)
    }
  })
}

// ## TRACE

test "TRACE names the fields that each consumer was ever sent, until they're erased" {
  with_server(() => {
    no_events = `OK {"events":[]}`
    traced = `OK {"events":[{"position":1,"fields":["card","mail","name"],"held":false,"sent":[`
      + `{"consumer":"billing","fields":["card","name"]},{"consumer":"crm","fields":["mail"]}]}]}`
    share_first_event()
    for command in ["TRACE t-1", "TRACE t-1 0"] { expect send("desk", command) == traced }
    for command in ["TRACE t-1 1", "TRACE nobody"] { expect send("desk", command) == no_events }

    grant("crm", `"*"`)
    expect send("desk", "ERASE t-2") == `OK {"request":1}`
    expect send("desk", "TRACE t-2") == no_events and send("desk", "TRACE t-1") == traced

    grant("crm", `["name"]`)
    expect_read("crm", 1, `{"t-1":{"name":"Ann"}}`, erased: 1)
    grant("crm", "[]")
    kill()
    start([])
    expect_read("crm", 1, `{}`, erased: 1)
    expect send("desk", "TRACE t-1") == traced.replace(`["mail"]`, `["mail","name"]`)

    expect send("desk", "ERASE t-1") == `OK {"request":2}`
    expect send("desk", "TRACE t-1") == no_events
  })
}

// ## Old data

// The journal that the program wrote before it had grants, once seats had read `ann_and_bo`.
const old_journal = embed "../../test/before-grants/"

test "what was sent before there were grants counts as sent with all its fields" {
  with_server(saved: old_journal, () => {
    grant("seats", "[]")
    expect_read("seats", 1, `{}`)
    expect send("desk", "SENT 1") == `OK {"consumers":["seats"]}`
    expect send("desk", "TRACE t-1")
      .ends_with(`"sent":[{"consumer":"seats","fields":["card","mail","name"]}]}]}`)
    expect send("desk", "ERASE t-1") == `OK {"request":1}`
    expect all_notices() == ["seats t-1 [1]"]
  })
}
