// These tests run the real main on a simulated network, disk and clock.
import tasks
import server/scenarios { power_loss, start, write_bytes }
import ./clients { send }

with scenarios

fn with_server(scene: fn()) { scenarios.run(main, settings: clients.settings, scene) }

const ann_alone = `{"fields":{"train":"IC 5"},"personal":{"t-ann":{"name":"Ann Ash"}}}`

const ann_and_bo =
  `{"fields":{"train":"IC 7"},"personal":{"t-ann":{"name":"Ann Ash"},"t-bo":{"name":"Bo Birch"}}}`

// ## Appending

test "events get the next position, and a retry gets its first one, even after a power failure" {
  with_server(() => {
    expect send("shop", "APPEND k1 {ann_alone}") == `OK {"position":1}`
    expect send("shop", "APPEND k2 {ann_and_bo}") == `OK {"position":2}`

    power_loss()
    start([])
    expect send("kiosk", "APPEND k1 {ann_alone}") == `OK {"position":1}`
    expect send("kiosk", "APPEND k3 \{}") == `OK {"position":3}`
  })
}

test "a key can't be used for a different event" {
  with_server(() => {
    expect send("shop", "APPEND k1 {ann_alone}") == `OK {"position":1}`
    for other in [
      ann_alone.replace("IC 5", "IC 6"),
      ann_alone.replace("Ash", "Elm"),
      ann_alone.replace("t-ann", "t-cy"),
      ann_and_bo.replace("IC 7", "IC 5"),
    ] {
      expect send("shop", "APPEND k1 {other}") == "ERR conflict"
    }
  })
}

test "producers that append at once get different positions" {
  with_server(() => {
    replies = simulate(only: [], () => {
      tasks.map(["shop", "kiosk"], name => send(name, "APPEND {name} {ann_alone}"))
    })

    expect replies.sorted() == [`OK {"position":1}`, `OK {"position":2}`]
  })
}

test "a line that isn't a command, or is too long, closes the connection" {
  with_server(() => {
    reply = write_bytes("shop", "HELLO\nAPPEND k1 \{}\n", 5s)
    expect reply.bytes() == "ERR unknown\n" and reply.is_closed()

    long = write_bytes("kiosk", "APPEND k1 {" ".repeat(65_536)}\{}\n", 5s)
    expect long.bytes() == "ERR long\n" and long.is_closed()
  })
}
