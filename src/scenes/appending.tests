// Scenes in which producers append events.
import tasks
import server/scenarios { power_loss, start }
import ./clients { send, with_server }
import ./samples { ann_alone, ann_and_bo }

with scenarios

test "events get the next position, and a retry gets its first one, even after a power failure" {
  with_server(() => {
    expect send("shop", "APPEND k1 {ann_alone}") == `OK {"position":1}`
    expect send("shop", "APPEND k2 {ann_and_bo}") == `OK {"position":2}`

    power_loss()
    start([])
    expect send("shop", "APPEND k1 {ann_alone}") == `OK {"position":1}`

    // Each producer has its own keys.
    expect send("kiosk", "APPEND k1 \{}") == `OK {"position":3}`
  })
}

test "a key can't be used for a different event" {
  with_server(() => {
    expect send("shop", "APPEND k1 {ann_alone}") == `OK {"position":1}`
    for other in [
      ann_alone.replace("IC 5", "IC 6"),
      ann_alone.replace("Ash", "Elm"),
      ann_alone.replace("t-ann", "t-cy"),
      ann_and_bo.replace("IC 7", "IC 5"),
    ] {
      expect send("shop", "APPEND k1 {other}") == "ERR conflict"
    }
  })
}

test "producers that append at once get different positions" {
  with_server(() => {
    replies = simulate(only: [], () => {
      tasks.map(["shop", "kiosk"], name => send(name, "APPEND {name} {ann_alone}"))
    })

    expect replies.sorted() == [`OK {"position":1}`, `OK {"position":2}`]
  })
}
