// What the scenes share: the server's settings, and clients that talk to it.
import server/scenarios { write_bytes }

pub const settings: [Str] = ["--listen", "127.0.0.1:8090", "--data", "data"]

// Sends a line on the named connection, and returns the reply, which is empty if there wasn't one.
pub fn send(client: Str, line: Str) -> Text {
  write_bytes(client, "{line}\n", 10s).bytes().utf8_lossy().trim_end()
}
