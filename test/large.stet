// Erasures that are too large for one change, at a memory limit of 64 MB.
import json
import net
import ./harness { Setup, as_client, call, check_equal, send, systems, wait_until, with_server }

fn setup(folder: Str) -> Setup { Setup { folder, consumers: systems(60), memory: "64M" } }

// ## A traveler with very many fields

fn erase_many_fields(port: net.Port, small_count: Int) {
  fields = List.filled_by(5_000, i => "\"f{i}\":\"x\"").join(",")
  last = small_count + 100
  as_client(port, "shop", shop => {
    for i in 0..last {
      own = if i < small_count { `"name":"T"` } else { fields }
      _ = call(edit shop, "APPEND k{i} \{\"personal\":\{\"t\":\{{own}}}}")
    }
  })

  _ = send(port, "system-0", "READ {last} 1")
  check_equal(send(port, "desk", "ERASE t"), `{"request":1}`)
  check_equal(send(port, "desk", "TRACE t"), `{"events":[]}`)
  check_equal("{send(port, "system-1", "READ 1 {last}").count(`"personal":{},`)}", "{last}")
  check_equal(send(port, "system-1", "NOTICES"), `{"notices":[]}`)
  notices = json.parse(send(port, "system-0", "NOTICES"))
  check_equal(
    notices.at("notices").items().map(it => it.at("positions").json()).join(""),
    "[{last}]",
  )

  _ = send(port, "system-0", "CONFIRM 1")
  wait_until(1m, () => send(port, "desk", "STATUS 1").contains(`"complete":true`))
}

fn main() {
  for small_count in [0, 100] {
    with_server(setup("fields-{small_count}"), port => erase_many_fields(port, small_count))
  }
}
