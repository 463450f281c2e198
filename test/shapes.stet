// Checks that bookings of a given shape can be erased in each way at 64 MB, with a notice for just
// those who were sent them.
import json
import net
import tasks
import ./harness {
  Setup, as_client, call, check_equal, read_log, send, systems, to_forget, wait_until, with_server,
}

// The same travelers are in each event, with as many fields as fit in its line.
pub data Shape {
  events: Size = 1,
  travelers: Size = 1,
  id_size: Size = 3,
  name_size: Size = 3,
  consumers: Size = 1_000,  // All but the first read every event.
  has_lists: Bool = false,  // whether they read under a list of 100 fields
}

pub fn draw_shape() -> Shape {
  events = 1 + Random.below(1 << Random.below(8))
  Shape {
    events,
    travelers: 1 + Random.below(500 / events),
    id_size: 3 + Random.below(60),
    name_size: 3 + Random.below(1 << Random.below(6)),
    consumers: 2 + Random.below(200 / events),
    has_lists: Random.below(2) == 0,
  }
}

fn names(count: Size, size: Size) -> List<Text> {
  List.filled_by(count, i => i.to_radix(36, 3).pad_end(size, '-'))
}

fn Shape.ids(self) -> List<Text> { names(@travelers, @id_size) }
fn Shape.positions(self) -> List<Int> { List.filled_by(@events, i => i + 1) }

fn Shape.field_names(self) -> List<Text> {
  names((65_000 / @travelers - @id_size - 5) / (@name_size + 6), @name_size)
}

fn object(keys: [Text], value: Str) -> Text {
  "\{{keys.map(key => "\"{key}\":{value}").join(",")}}"
}

// The events are left held, so that they can't expire before they're read.
fn Shape.fill(self, port: net.Port) {
  personal = object(@ids(), object(@field_names(), `""`))
  for position in @positions() {
    _ = send(port, "shop", "APPEND k{position} \{\"personal\":{personal}}")
    _ = send(port, "desk", "HOLD d {position}")
  }

  listed = json.encode(@field_names().first_items(100))
  for name in systems(@consumers)[1..] {
    if @has_lists { grant(port, name, listed) }
    as_client(port, name, consumer => { _ = read_log(edit consumer, @events) })

    // Grants are kept in memory, and 1,000 of the longest wouldn't fit.
    if @has_lists { grant(port, name, `"*"`) }
  }
}

fn grant(port: net.Port, name: Str, fields: Str) {
  _ = send(port, "desk", "GRANT \{\"consumer\":\"{name}\",\"fields\":{fields}}")
}

fn Shape.check_erased(self, port: net.Port) {
  everything = Map.of(@ids(), id => (id, @positions()))
  for reader in [1, 1 + Random.below(@consumers - 1), @consumers - 1] {
    if to_forget(port, "system-{reader}") != everything { panic("{reader} has the wrong notices") }
  }

  as_client(port, "system-0", consumer => {
    erased = read_log(edit consumer, @events).count("\"personal\":\{},\"erased\":{@travelers}}")
    check_equal("{erased}", "{@events}")
    check_equal(call(edit consumer, "NOTICES"), `{"notices":[]}`)
  })

  wait_until(2m, () => send(port, "desk", "STATUS {@travelers}").contains(`"rewriting":false`))
  awaited = send(port, "desk", "REPORT").count(`"consumer"`)
  check_equal("{awaited}", "{min(@travelers, 100) * (@consumers - 1)}")
}

table Way | keep: Duration {
  erase   | 24h
  expire  | 12s
  release | 3s
}

fn Shape.await_requests(self, port: net.Port) {
  wait_until(2m, () => {
    json.parse(send(port, "desk", "REPORT {@travelers}")).at("open").int() == @travelers
  })
}

fn Shape.erase(self, port: net.Port, way: Way) {
  if way is :release { _ = tasks.sleep(way.keep) }
  _ = send(port, "desk", "RELEASE d")
  match way {
    :release => {}
    :erase => for id in @ids() { _ = send(port, "desk", "ERASE {id}") }
    :expire => {
      _ = tasks.sleep(way.keep)
      @await_requests(port)
      for id in @ids() {
        wait_until(1m, () => send(port, "desk", "TRACE {id} {@events - 1}") == `{"events":[]}`)
      }
    }
  }
}

pub fn erase_each_way(shapes: [Shape]) {
  _ = tasks.map(Way.all, way => {
    for i, shape in shapes {
      Log.line("trying to {way} {shape}")
      setup = Setup {
        folder: "{way}-{i}",
        keep: way.keep,
        consumers: systems(shape.consumers),
        memory: "64M",
        port_offset: u8(Int(way)),
      }

      with_server(setup, port => {
        shape.fill(port)
        shape.erase(port, way)
        shape.check_erased(port)
      })
    }
  })
}
