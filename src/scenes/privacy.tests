// Scenes that look for a personal value where it mustn't be, and for any reply that depends on one.
import server/scenarios { checkpoint, kill, move_clock, set_disk_fault, start, wait }
import ./clients { append_all, exchange, find_command, send, with_server }
import ./file_search

with scenarios

const name = "Ann Ash"

fn booking_for(traveler: Str, value: Str) -> Text {
  "\{\"personal\":\{\"{traveler}\":\{\"{value}\":\"{value}\"},\"t-bo\":\{\"name\":\"Bo Birch\"}}}"
}

// Runs the scene for two names, each on a new disk, and expects it to see the same in both. The
// second is long enough to fill a page, if its size were still counted.
fn expect_same_for_any_name(scene: fn(Str) -> List<Text>) {
  with_server(() => {
    var seen = List<List<Text>>()
    values: List<Text> = [name, "Zed Yew ".repeat(3_000)]
    for world, value in values {
      start(clients.flags(folder: "world-{world}"))
      seen.push(scene(value))
    }

    expect seen[0] == seen[1]
  })
}

fn ask_everything() -> List<Text> {
  ["REPORT", "STATUS 1", "STATUS 2", "HOLDS", "SENT 1", "GRANTS"].map(
    command => send("desk", command)
  )
}

test "nothing that an operator is told depends on a personal value, and nor does a notice" {
  expect_same_for_any_name(value => {
    append_all(List.filled(2, booking_for("t-ann", value)))
    expect send("crm", "READ 1 9").contains(value)
    var seen = ask_everything()
    for command in ["HOLD case-1 1", "READ 1 9", "ERASE t-ann", "RELEASE case-1"] {
      seen.push(send("desk", command))
      wait(5s)
      seen += ask_everything() + [send("crm", "NOTICES")]
    }

    for notice in 1..=2 { expect send("crm", "CONFIRM {notice}") == `OK {}` }
    seen + ask_everything()
  })
}

test "no later reply depends on a value that was erased, even to a client that guesses it" {
  has_expired = each(false, true)
  expect_same_for_any_name(value => {
    append_all(List.filled(5, booking_for("t-ann", value)))
    expect send("crm", "READ 1 1").contains(value)
    if has_expired {
      move_clock(scenarios.day * 90)
      wait(3s)
    } else {
      expect send("desk", "ERASE t-ann").starts_with("OK")
    }

    var seen = List<Text>()
    for _ in 0..2 {
      for guess in [name, "Cy Elm"] {
        seen.push(send("shop", "APPEND k1 {booking_for("t-ann", guess)}"))
        seen.push(send("stats", find_command("1 9", guess, guess)))
      }

      seen += [send("billing", "READ 1 9"), send("crm", "READ 1 9"), send("crm", "NOTICES")]
      wait(5s)
      seen += ask_everything() + [send("desk", "TRACE t-ann"), send("desk", "TRACE t-bo")]
      start([])
    }

    expect seen.all(reply => not reply.is_empty() and not reply.contains(value))
    seen
  })
}

// TRACE shows the names of fields, so here the value isn't used as one.
test "a TRACE doesn't depend on a personal value" {
  expect_same_for_any_name(value => {
    expect send("desk", `GRANT {"consumer":"crm","fields":["name"]}`) == `OK {}`
    event = `{"personal":{"t-ann":{"card":"<value>","name":"<value>"}}}`.replace("<value>", value)
    append_all(List.filled(5, event))
    for consumer in ["billing", "crm"] { expect send(consumer, "READ 1 1").contains(value) }

    reply = send("desk", "TRACE t-ann")
    expect reply.count("position") == 5
    [reply]
  })
}

test "nothing that a consumer is sent depends on a value outside its grant" {
  granted: Str = each("[]", `["name"]`)
  expect_same_for_any_name(value => {
    expect send("desk", "GRANT \{\"consumer\":\"crm\",\"fields\":{granted}}") == `OK {}`
    event = `{"personal":{"t-ann":{"card":"<value>"},"t-bo":{"card":"<value>","name":"Bo"}}}`
    append_all(List.filled(5, event.replace("<value>", value)))
    expect send("billing", "READ 1 1").contains(value)
    var seen: List<Text> = [send("crm", "READ 1 9")]
    for command in ["HOLD case-1 1", "ERASE t-ann", "ERASE t-bo", "RELEASE case-1"] {
      expect send("desk", command).starts_with("OK")
      seen += [send("crm", "READ 1 9"), send("crm", "NOTICES")]
    }

    expect seen.all(reply => reply.starts_with("OK"))
    seen
  })
}

test "FIND doesn't confirm a guess at a value outside the grant, or show its size" {
  granted: Str = each("[]", `["name"]`)
  expect_same_for_any_name(value => {
    expect send("desk", "GRANT \{\"consumer\":\"crm\",\"fields\":{granted}}") == `OK {}`
    event =
      `{"fields":{"train":"IC 5"},"personal":{"t-bo":{"a":"<value>","b":"<value>","name":"Bo"}}}`
    append_all(List.filled(5, event.replace("<value>", value)))
    expect send("billing", find_command("1 1", "a", value)).contains(value)
    var seen: List<Text> = [send("crm", find_command("1 9", "a", name)), send("desk", "SENT 1")]
    seen.push(send("crm", find_command("2 9", "train", "IC 5")))
    seen += [send("desk", "ERASE t-bo"), send("crm", "NOTICES")]
    expect seen.all(reply => reply.starts_with("OK"))
    seen
  })
}

test "what a FIND looks for is neither logged nor saved" {
  with_server(() => {
    append_all([booking_for("t-cy", "Cy Elm")])
    since = checkpoint()
    expect send("crm", file_search.tagged(find_command("1 9", "name", name), name))
      .starts_with("OK")
    wait(10s)
    expect since.places_reached(name).is_empty() and not file_search.has_trace(name)
  })
}

test "a personal value isn't logged or quoted when its command is refused" {
  with_server(() => {
    since = checkpoint()
    event = booking_for("t-ann", name)
    append_all([event])
    for (client, command, reply) in [
      ("shop", "APPEND k1 {booking_for("t-cy", name)}", "ERR conflict"),
      ("shop", "APPEND k2 {booking_for(name, name)}", "ERR bad"),
      ("shop", "APPEND k2 {event.replace("personal", name)}", "ERR bad"),
      ("shop", "APPEND k2 {event.trim_suffix("}")}", "ERR bad"),
      ("shop", "APPEND k2 {event}{" ".repeat(65_536)}", "ERR long"),
      ("shop", "APEND k2 {event}", "ERR unknown"),
      ("desk", "APPEND k2 {event}", "ERR denied"),
      ("crm", find_command("1 9", "name", name).replace("field", "feld"), "ERR bad"),
      ("crm", find_command("3 9", "name", name), "ERR missing"),
      ("desk", find_command("1 9", "name", name), "ERR denied"),
    ] {
      expect send(client, command) == reply
    }

    expect exchange("stranger", "APPEND k2 {event}\n") == "ERR denied\n"
    wait(10s)
    expect since.places_reached(name).is_empty()
  })
}

test "a personal value isn't logged at any point in its life, even if the disk fails there" {
  steps = [
    ("shop", "APPEND k1 {booking_for("t-ann", name)}"),
    ("desk", `GRANT {"consumer":"billing","fields":["name"]}`),
    ("billing", "READ 1 9"),
    ("crm", "READ 1 9"),
    ("stats", find_command("1 9", name, name)),
    ("legal", "HOLD case-1 1"),
    ("desk", "ERASE t-ann"),
    ("legal", "RELEASE case-1"),
    ("crm", "CONFIRM 1"),
  ]
  failing = each(0..steps.size)
  with_server(() => {
    since = checkpoint()
    for i, (client, command) in steps {
      if i == failing {
        set_disk_fault(each(:full, :error))
        expect send(client, command) == "ERR down"
        wait(5s)
        set_disk_fault(:ok)
        kill()
        start([])
      }

      expect send(client, command).starts_with("OK")
    }

    move_clock(scenarios.day * 90)
    wait(1m)
    expect send("crm", "NOTICES").contains("t-bo")
    expect since.places_reached("can't use the store") == [:log]
    expect since.places_reached(name).is_empty() and since.places_reached("Bo Birch").is_empty()
  })
}
