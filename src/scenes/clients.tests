// What the scenes share: the server, and clients that talk to it.
import json
import net
import server/scenarios { close, start, write_bytes, write_bytes_until }
import ../main

const usual_consumers: List<Text> = ["audit", "billing", "crm", "help", "seats", "stats"]

// Runs the scene against the real main, on a simulated network, disk and clock. `saved` is what the
// data folder starts with.
pub fn with_server(
  scene: fn(),
  keep: Str = "90d",
  consumers: [Text] = usual_consumers,
  saved: [(Str, [u8])] = [],
) {
  scenarios.run(main.main, autostart: false, () => {
    for (name, contents) in saved { scenarios.write_file("data/{name}", contents) }
    start(flags(keep) + accounts(consumers))
    scene()
  })
}

pub fn flags(keep: Str = "90d", folder: Str = "data") -> List<Text> {
  ["--listen", "127.0.0.1:8090", "--data", folder, "--keep", keep]
}

pub fn accounts(consumers: [Text] = usual_consumers) -> List<Text> {
  [
    "PRODUCERS={tokens_of(["shop", "kiosk"])}",
    "CONSUMERS={tokens_of(consumers)}",
    "OPERATORS={tokens_of(["desk", "legal"])}",
  ]
}

// A name that's listed twice gets a second token.
fn tokens_of(clients: [Text]) -> Text {
  pairs = List.filled_by(clients.size, i => {
    name = clients[i]
    "{name}:{token_of(name)}{if clients[..i].has(name) { "-2" } else { "" }}"
  })

  pairs.join(",")
}

pub fn token_of(client: Str) -> Text { "the-test-token-of-{client}" }
pub fn sign_in_line(client: Str) -> Text { "AUTH {token_of(client)}\n" }

pub fn find_command(range: Str, field: Str, value: Str) -> Text {
  "FIND {range} \{\"field\":{json.quote(field)},\"value\":{json.quote(value)}}"
}

// Signs in on a new connection, and sends one command. Returns the reply without its times, or an
// empty text if there wasn't one.
pub fn send(client: Str, command: Str) -> Text {
  without_times(send_keeping_times(client, command))
}

pub fn send_keeping_times(client: Str, command: Str) -> Text {
  received = write_bytes_until(
    client,
    "{sign_in_line(client)}{command}\n",
    10s,
    reply => replies_in(reply.bytes()).size == 2 and reply.bytes().ends_with("\n"),
  )
  close(client)
  replies_in(received.bytes()).get(1) else ""
}

// The JSON of a reply, which has to be OK.
pub fn body_of(reply: Str) -> json.Doc {
  expect reply.starts_with("OK ")
  json.parse(reply.trim_prefix("OK "))
}

// Has shop append these to a log that ends at `from`. The key at position 1 is k1, and so on.
pub fn append_all(events: [Text], from: Int = 1) {
  appends = List.filled_by(events.size, i => "APPEND k{from + i} {events[i]}\n")
  received = write_bytes("bulk", sign_in_line("shop") + appends.join(""), 1m)
  close("bulk")
  expect replies_in(received.bytes())[1..]
    == List.filled_by(events.size, i => "OK \{\"position\":{from + i}}")
}

pub fn read_events(consumer: Str, from: Int, count: Int) -> Text {
  page = send(consumer, "READ {from} {count}")
  expect page.starts_with("OK")
  page
}

pub fn is_complete(request: Int) -> Bool {
  body_of(send("desk", "STATUS {request}")).at("complete").bool()
}

// The usual consumers' unconfirmed notices, each as its consumer, its traveler and its positions.
pub fn all_notices() -> List<Text> {
  usual_consumers.flat_map(consumer => {
    listing = body_of(send(consumer, "NOTICES"))
    listing.at("notices")
      .items()
      .map(notice => "{consumer} {notice.at("traveler").text()} {notice.at("positions").json()}")
  })
}

fn without_times(reply: Str) -> Text {
  var text: Text = reply
  for name in ["at", "opened", "asked", "completed", "since"] {
    while text.cut_text(",\"{name}\":\"") is (before, some(rest)) {
      text = before + (rest.cut('"').1 else "")
    }
  }

  text
}

fn replies_in(received: [u8]) -> List<Text> {
  var replies = List<Text>()
  for line in received.utf8_lossy().lines() {
    if line.starts_with("OK") or line.starts_with("ERR") { replies.push(line) }
  }

  replies
}

// Writes on a connection that stays open, and returns all that arrives within a second.
pub fn exchange(connection: Str, text: Str) -> Text {
  write_bytes(connection, text, 1s).bytes().utf8_lossy()
}

pub fn connect() -> net.Conn {
  net.connect("127.0.0.1", 8090) catch e { panic("can't connect: {e}") }
}

// Writes on a new connection and closes its sending side, as a shell's pipe does.
pub fn pipe(text: Str) -> List<Text> {
  socket = connect()
  expect Net.write(socket, text) is :sent
  Net.shutdown(socket)
  var received = List<u8>()
  while Net.read(socket, edit received, 1 << 16) is :ok(_) {}
  replies_in(received)
}
