// Scenes in which consumers look for events with FIND.
import tasks
import server/scenarios { kill, move_clock, set_disk_fault, start, wait, write_bytes }
import ./clients {
  all_notices, append_all, body_of, exchange, find_command, send, sign_in_line, with_server,
}

with scenarios

const four_bookings: List<Text> = [
  `{"fields":{"train":"IC 5"},"personal":{"t-1":{"name":"Ann","mail":"a@x"},"t-2":{"name":"Bo"}}}`,
  `{"fields":{"train":"IC 7"},"personal":{"t-3":{"name":"Cy","mail":"c@x"}}}`,
  `{"fields":{"train":"IC 5"},"personal":{"t-1":{"mail":"a@x"},"t-4":{"mail":"a@x"}}}`,
  `{"fields":{"train":"IC 55","note":""}}`,
]

fn find(consumer: Str, range: Str, field: Str, value: Str) -> Text {
  send(consumer, find_command(range, field, value))
}

fn empty_page(next: Int) -> Text { "OK \{\"events\":[],\"next\":{next}}" }

fn expect_page(reply: Str, positions: [Int], next: Int) {
  page = body_of(reply)
  expect page.at("events").items().map(event => event.at("position").int()) == positions
  expect page.at("next").int() == next
}

// ## What's found

fn help_finds_a_mail() {
  expect find("help", "1 10", "mail", "a@x")
    == `OK {"events":[{"position":1,"fields":{"train":"IC 5"},`
      + `"personal":{"t-1":{"name":"Ann","mail":"a@x"},"t-2":{"name":"Bo"}},"erased":0},`
      + `{"position":3,"fields":{"train":"IC 5"},`
      + `"personal":{"t-1":{"mail":"a@x"},"t-4":{"mail":"a@x"}},"erased":0}],"next":5}`
}

fn crm_finds_a_train() {
  expect_page(find("crm", "1 2", "train", "IC 5"), [1], next: 3)
  expect find("crm", "2 1", "train", "IC 5") == empty_page(3)
  expect_page(find("crm", "3 1000", "train", "IC 5"), [3], next: 5)
}

fn billing_finds_an_empty_note() {
  for (field, value) in [("train", "ic 5"), ("train", "IC"), ("Train", "IC 5"), ("name", "a@x")] {
    expect find("billing", "1 10", field, value) == empty_page(5)
  }

  expect_page(send("billing", `FIND 1 10 {"value":"","field":"note"}`), [4], next: 5)
}

test "each matching event comes once, just as a READ has it" {
  with_server(() => {
    append_all(four_bookings)
    help_finds_a_mail()
    _ = exchange("raw", sign_in_line("help"))
    found = exchange("raw", "{find_command("1 1", "mail", "a@x")}\n")
    expect found.contains(`"at":"`) and found == exchange("raw", "READ 1 1\n")
  })
}

test "FIND looks at `count` events, and doesn't wait at the end of the log" {
  with_server(() => {
    append_all(four_bookings)
    crm_finds_a_train()
    began = Clock.monotonic()
    expect find("crm", "5 10", "train", "IC 5") == empty_page(5)
    expect Clock.monotonic() - began < 150ms  // Any `send` takes about 110 ms.
    expect find("crm", "6 10", "train", "IC 5") == "ERR missing"
  })
}

test "names and values match whole and exactly, and may be empty" {
  with_server(() => {
    append_all(four_bookings)
    billing_finds_an_empty_note()
    append_all([`{"personal":{"t-5":{"":""}}}`], from: 5)
    expect_page(find("billing", "1 10", "", ""), [5], next: 6)
  })
}

test "a field outside the grant only matches where it's shared, and isn't sent with a match" {
  with_server(() => {
    append_all(four_bookings + [`{"fields":{"mail":"a@x"}}`])
    expect send("desk", `GRANT {"consumer":"help","fields":["name"]}`) == `OK {}`
    expect_page(find("help", "1 10", "mail", "a@x"), [5], next: 6)
    expect send("desk", "SENT 1") == `OK {"consumers":[]}`
    expect find("help", "1 10", "name", "Bo")
      .ends_with(`"personal":{"t-1":{"name":"Ann"},"t-2":{"name":"Bo"}},"erased":0}],"next":6}`)
  })
}

test "a malformed FIND leaves the connection open, and only a consumer may send one" {
  with_server(() => {
    append_all(four_bookings)
    malformed: List<Text> = [
      "FIND",
      "FIND 1 10",
      `FIND 1 10 {"field":"mail"}`,
      `FIND 1 10 {"field":"seat","value":12}`,
      `FIND 1 10 {"field":"mail","value":"a@x","x":"y"}`,
    ]
    bad_ranges =
      ["0 10", "1 0", "1 1001", "1 10 5"].map(range => find_command(range, "mail", "a@x"))
    _ = exchange("raw", sign_in_line("help"))
    for line in malformed + bad_ranges { expect exchange("raw", "{line}\n") == "ERR bad\n" }
    for client in ["shop", "desk"] { expect find(client, "1 10", "mail", "a@x") == "ERR denied" }
  })
}

// ## Where a page ends

fn with_note(train: Str, size: Size) -> Text {
  "\{\"fields\":\{\"train\":\"{train}\",\"note\":\"{"x".repeat(size)}\"}}"
}

test "a page can be empty in the middle of the log" {
  events = List.filled_by(2_500, i => with_note(if i + 1 == 2_400 { "IC 9" } else { "IC 5" }, 500))
  with_server(() => {
    append_all(events)
    expect find("help", "1 1000", "train", "IC 9") == empty_page(1_001)
    expect find("help", "1001 1000", "train", "IC 9") == empty_page(2_001)
    expect_page(find("help", "2001 1000", "train", "IC 9"), [2_400], next: 2_501)
  })
}

test "a page of large matches ends early, and the next goes on from there" {
  with_server(() => {
    append_all(List.filled(10, with_note("IC 9", 50_000)))
    expect_page(find("help", "1 10", "train", "IC 9"), [1, 2, 3], next: 4)
    expect send("desk", "SENT 4") == `OK {"consumers":[]}`
    expect_page(find("help", "4 10", "train", "IC 9"), [4, 5, 6], next: 7)
    expect_page(find("help", "7 10", "train", "IC 9"), [7, 8, 9], next: 10)
    expect_page(find("help", "10 10", "train", "IC 9"), [10], next: 11)
  })
}

// ## What counts as sent

test "only what was found counts as sent and brings a notice, even after a crash" {
  with_server(() => {
    append_all(four_bookings)
    help_finds_a_mail()
    crm_finds_a_train()
    billing_finds_an_empty_note()
    kill()
    start([])
    expect send("desk", "SENT 1") == `OK {"consumers":["crm","help"]}`
    expect send("desk", "SENT 2") == `OK {"consumers":[]}`
    expect send("desk", "SENT 4") == `OK {"consumers":["billing"]}`
    expect send("desk", "TRACE t-3")
      == `OK {"events":[{"position":2,"fields":["mail","name"],"held":false,"sent":[]}]}`

    expect send("desk", "ERASE t-3") == `OK {"request":1}`
    expect all_notices().is_empty()
    expect send("desk", "ERASE t-2") == `OK {"request":2}`
    expect all_notices() == ["crm t-2 [1]", "help t-2 [1]"]
  })
}

test "an expiry brings no notice for an event that was passed over" {
  with_server(() => {
    append_all(four_bookings)
    expect_page(find("help", "1 10", "mail", "c@x"), [2], next: 5)
    move_clock(scenarios.day * 90)
    expect find("crm", "1 10", "mail", "c@x") == empty_page(5)
    wait(10s)
    expect all_notices() == ["help t-3 [2]"]
  })
}

test "when FINDs, a GRANT and an ERASE race, there's a notice exactly if a value was sent" {
  with_server(() => {
    append_all(four_bookings)
    commands: List<(Text, Text)> = [
      ("help", find_command("1 10", "mail", "c@x")),
      ("crm", find_command("1 10", "train", "IC 5")),
      ("desk", `GRANT {"consumer":"help","fields":["name"]}`),
      ("legal", "ERASE t-3"),
    ]
    replies =
      simulate(only: [], () => tasks.map(commands, ((client, command)) => send(client, command)))
    expect replies.all(reply => reply.starts_with("OK"))
    was_found = replies[0] != empty_page(5)
    expect was_found == replies[0].contains("c@x")
    expect all_notices().join(" ") == if was_found { "help t-3 [2]" } else { "" }
  })
}

test "a match isn't sent if that can't be recorded" {
  with_server(() => {
    append_all(four_bookings)
    set_disk_fault(:full)
    expect find("help", "1 10", "mail", "c@x") == "ERR down"
  })
}

test "whatever fails, a match that arrived is on record, and nothing that was passed over is" {
  with_server(() => {
    append_all(four_bookings)
    page = simulate(() => find("help", "1 10", "mail", "c@x"))
    expect send("desk", "ERASE t-1") == `OK {"request":1}` and all_notices().is_empty()
    expect send("desk", "ERASE t-3") == `OK {"request":2}`
    if page.contains("Cy") { expect all_notices() == ["help t-3 [2]"] }
  })
}
