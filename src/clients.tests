// What the scenes share: the server's settings, and clients that talk to it.
import json
import net
import server/scenarios { close, write_bytes, write_bytes_until }

pub fn settings_keeping(keep: Str) -> List<Str> {
  [
    "--listen",
    "127.0.0.1:8090",
    "--data",
    "data",
    "--keep",
    keep,
    "PRODUCERS=shop:the-test-token-of-shop,kiosk:the-test-token-of-kiosk",
    "CONSUMERS=billing:the-test-token-of-billing,crm:the-test-token-of-crm,stats:the-test-token-of-stats",
    "OPERATORS=desk:the-test-token-of-desk,legal:the-test-token-of-legal",
  ]
}

pub fn sign_in_line(client: Str) -> Text { "AUTH the-test-token-of-{client}\n" }

pub fn find_command(range: Str, field: Str, value: Str) -> Text {
  "FIND {range} \{\"field\":{json.quote(field)},\"value\":{json.quote(value)}}"
}

// Signs in on a new connection, and sends one command. Returns the reply without its times, or an
// empty text if there wasn't one.
pub fn send(client: Str, command: Str) -> Text {
  received = write_bytes_until(
    client,
    "{sign_in_line(client)}{command}\n",
    10s,
    reply => replies_in(reply.bytes()).size == 2 and reply.bytes().ends_with("\n"),
  )
  close(client)
  without_times(replies_in(received.bytes()).get(1) else "")
}

// Every unconfirmed notice, as its consumer, its traveler and its positions.
pub fn notices_of(consumers: [Text]) -> List<Text> {
  consumers.flat_map(consumer => {
    listing = json.parse(send(consumer, "NOTICES").trim_prefix("OK "))
    listing.at("notices")
      .items()
      .map(notice => "{consumer} {notice.at("traveler").text()} {notice.at("positions").json()}")
  })
}

fn without_times(reply: Str) -> Text {
  var text: Text = reply
  for name in ["at", "opened", "asked", "completed", "since"] {
    while text.cut_text(",\"{name}\":\"") is (before, some(rest)) {
      text = before + (rest.cut('"').1 else "")
    }
  }

  text
}

fn replies_in(received: [u8]) -> List<Text> {
  var replies = List<Text>()
  for line in received.utf8_lossy().lines() {
    if line.starts_with("OK") or line.starts_with("ERR") { replies.push(line) }
  }

  replies
}

// Writes on a connection that stays open, and returns all that arrives within a second.
pub fn exchange(connection: Str, text: Str) -> Text {
  write_bytes(connection, text, 1s).bytes().utf8_lossy()
}

pub fn connect() -> net.Conn {
  net.connect("127.0.0.1", 8090) catch e { panic("can't connect: {e}") }
}

// Writes on a new connection and closes its sending side, as a shell's pipe does.
pub fn pipe(text: Str) -> List<Text> {
  socket = connect()
  expect Net.write(socket, text) is :sent
  Net.shutdown(socket)
  var received = List<u8>()
  while Net.read(socket, edit received, 1 << 16) is :ok(_) {}
  replies_in(received)
}
