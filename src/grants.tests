// Scenes in which consumers are only granted some of the personal fields.
import json
import server/scenarios { power_loss, start }
import ./clients { send }
import ./main

with scenarios

fn with_server(scene: fn(), keep: Str = "90d") {
  scenarios.run(main.main, autostart: false, settings: clients.settings_keeping(keep), () => {
    tokens = ["seats", "crm", "billing", "audit"].map(name => "{name}:the-test-token-of-{name}")
    start(["CONSUMERS={tokens.join(",")},crm:the-second-token-of-crm"])
    scene()
  })
}

fn entry(consumer: Str, fields: Str) -> Text {
  "\{\"consumer\":{json.quote(consumer)},\"fields\":{fields}}"
}

fn grant(consumer: Str, fields: Str) {
  expect send("desk", "GRANT {entry(consumer, fields)}") == `OK {}`
}

fn grants_reply(entries: [(Str, Str)]) -> Text {
  "OK \{\"grants\":[{entries.map(((consumer, fields)) => entry(consumer, fields)).join(",")}]}"
}

// audit is left with all the fields.
fn grant_as_needed() {
  grant("billing", `["name","card","name"]`)
  grant("crm", `["mail"]`)
  grant("seats", "[]")
}

// ## GRANT and GRANTS

test "GRANTS lists each consumer that has a token or a list, even after a power failure" {
  with_server(() => {
    grant_as_needed()
    grant("future", `["name"]`)
    power_loss()
    start([])
    listed = [
      ("audit", `"*"`),
      ("billing", `["card","name"]`),
      ("crm", `["mail"]`),
      ("future", `["name"]`),
      ("seats", "[]"),
    ]
    expect send("desk", "GRANTS") == grants_reply(listed)

    grant("future", `"*"`)
    expect send("desk", "GRANTS") == grants_reply(listed.filter(each => each.0 != "future"))
  })
}

test "a GRANT that's refused changes nothing" {
  with_server(() => {
    grant_as_needed()
    listed = send("desk", "GRANTS")
    too_many = json.encode(List.filled_by(101, i => "f{i}"))
    for fields in [`"mail"`, "[1]", too_many] {
      expect send("desk", "GRANT {entry("crm", fields)}") == "ERR bad"
    }

    expect send("desk", `GRANT {"consumer":"crm"}`) == "ERR bad"
    for client in ["crm", "shop"] {
      expect send(client, `GRANT {"consumer":"crm","fields":"*"}`) == "ERR denied"
    }

    expect send("desk", "GRANTS") == listed
  })
}

test "a name can be any text, however long, and names are sorted by their bytes" {
  with_server(() => {
    long = "x{each("é", "\0").repeat(9_000)}"
    (first, second, third) = ("{long}1", "{long}2", "{long}3")
    for consumer in [third, second, first] { grant(consumer, "[]") }
    grant(first, `["*"]`)
    grant(second, `"*"`)
    grant("Z  z", `["é","b","","Z","a  b"]`)
    power_loss()
    start([])
    expect send("desk", "GRANTS") == grants_reply([
      ("Z  z", `["","Z","a  b","b","é"]`),
      ("audit", `"*"`),
      ("billing", `"*"`),
      ("crm", `"*"`),
      ("seats", `"*"`),
      (first, `["*"]`),
      (third, "[]"),
    ])
  })
}
