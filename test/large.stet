// Erasures that are too large for one change, at a memory limit of 64 MB.
import json
import net
import tasks
import uuid
import ./harness {
  Setup, as_client, call, check_equal, send, systems, to_forget, wait_until, with_server,
}

fn setup(folder: Str, port_offset: u8 = 0) -> Setup {
  Setup { folder, port_offset, consumers: systems(60), memory: "64M" }
}

// ## A large group

const keep = 10s

fn book_and_read(port: net.Port, group: [Text]) {
  members = group.map(id => "\"{id}\":\{\"name\":\"A\"}").join(",")
  _ = send(port, "shop", "APPEND group \{\"personal\":\{{members}}}")
  _ = send(port, "shop", `APPEND ann {"personal":{"ann":{"name":"Ann"}}}`)
  for name in systems(60) {
    check_equal("{send(port, name, "READ 1 2").count("name")}", "501")
  }
}

fn has_every_request(port: net.Port) -> Bool {
  send(port, "desk", "REPORT").starts_with(`{"open":501,`)
}

fn check_group_erased(port: net.Port, group: [Text]) {
  if not has_every_request(port) { panic("requests are missing") }

  var everything = Map<Text, List<Int>>()
  for id in group { everything[id] = [1] }
  everything["ann"] = [2]
  for name in systems(60) {
    if to_forget(port, name) != everything { panic("{name} has the wrong notices") }
  }

  page = send(port, "system-0", "READ 1 2")
  for count in [500, 1] {
    if not page.contains("\"personal\":\{},\"erased\":{count}}") { panic("fields are left") }
  }

  found = send(port, "system-0", `FIND 1 2 {"field":"name","value":"A"}`)
  check_equal(found, `{"events":[],"next":3}`)
}

fn expire_unread(group: [Text]) {
  with_server(Setup { ..setup("unread"), keep }, port => {
    book_and_read(port, group)
    wait_until(30s, () => has_every_request(port))
    check_group_erased(port, group)
  })
}

fn expire_across_kills(group: [Text]) {
  killed = Setup { ..setup("killed", port_offset: 1), keep, is_killed: true }
  with_server(killed, port => book_and_read(port, group))
  _ = tasks.sleep(keep)
  with_server(killed, port => {
    page = send(port, "system-0", "READ 1 1")
    if not page.ends_with(`"personal":{},"erased":500}],"next":2}`) { panic("fields are left") }
  })

  with_server(killed, port => {
    wait_until(20s, () => has_every_request(port))
    check_group_erased(port, group)
  })
}

fn release_overdue(group: [Text]) {
  with_server(Setup { ..setup("held", port_offset: 2), keep }, port => {
    book_and_read(port, group)
    _ = send(port, "desk", "HOLD d 1 2")
    _ = tasks.sleep(keep + 5s)
    check_equal(send(port, "desk", "RELEASE d"), `{"released":2}`)
    check_equal(send(port, "desk", "HOLDS"), `{"holds":[]}`)
    check_group_erased(port, group)
  })
}

// ## A traveler with very many fields

fn erase_many_fields(port: net.Port, small_count: Int) {
  fields = List.filled_by(5_000, i => "\"f{i}\":\"x\"").join(",")
  last = small_count + 100
  as_client(port, "shop", shop => {
    for i in 0..last {
      own = if i < small_count { `"name":"T"` } else { fields }
      _ = call(edit shop, "APPEND k{i} \{\"personal\":\{\"t\":\{{own}}}}")
    }
  })

  _ = send(port, "system-0", "READ {last} 1")
  check_equal(send(port, "desk", "ERASE t"), `{"request":1}`)
  check_equal(send(port, "desk", "TRACE t"), `{"events":[]}`)
  check_equal("{send(port, "system-1", "READ 1 {last}").count(`"personal":{},`)}", "{last}")
  check_equal(send(port, "system-1", "NOTICES"), `{"notices":[]}`)
  notices = json.parse(send(port, "system-0", "NOTICES"))
  check_equal(
    notices.at("notices").items().map(it => it.at("positions").json()).join(""),
    "[{last}]",
  )

  _ = send(port, "system-0", "CONFIRM 1")
  wait_until(1m, () => send(port, "desk", "STATUS 1").contains(`"complete":true`))
}

fn main() {
  group = List.filled_by(500, _ => "{uuid.v4(Random.bytes(16))}")
  _ = tasks.all(
    () => expire_unread(group),
    () => expire_across_kills(group),
    () => release_overdue(group),
  )
  for small_count in [0, 100] {
    with_server(setup("fields-{small_count}"), port => erase_many_fields(port, small_count))
  }
}
