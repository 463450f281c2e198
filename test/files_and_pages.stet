// Takes the built server through an erasure, with real sockets and files, the largest events and
// pages, and consumers that read all the while. Then it searches and reads the most that a grant
// can hide.
import codec
import io
import json
import net
import sha256
import tasks
import server/listener
import ./harness { Setup, as_client, call, read_log, wait_until, with_server }

const producers = 10
const events_each = 500

const event_count = producers * events_each
const piece_size = 10

const ann = "Ann Ash"
const bo = "Bo Birch"

// The store compresses its files, so a plain search misses most values that are still there. Each
// name is therefore stored with a random tag of its own, and any piece of that gives it away.
fn tag_of(name: Str, event: Int) -> Text {
  codec.base64(sha256.sha256("{name} {event}")).first_bytes(4 * piece_size)
}

// The number of events whose tag for this name is in the files.
fn count_in_files(name: Str) -> Int {
  var events_by_piece = Map<List<u8>, Int>(), found = Set<Int>()
  for event in 0..event_count {
    tag = tag_of(name, event)
    for piece in tag.bytes.chunks(piece_size) { events_by_piece[piece] = event }
  }

  // "room" is the large, empty file in which the store reserves space.
  for file in io.walk("data", _ => true) {
    if file.stat.kind is not :file or file.name.contains("room") { continue }
    contents = io.read(file.path)
    for end in piece_size..=contents.size {
      if events_by_piece.get(contents[end - piece_size..end]) is some(event) { found.add(event) }
    }
  }

  found.size
}

fn fill(port: net.Port) {
  _ = tasks.map_index(producers, producer => as_client(port, "shop", shop => {
    for event in producer * events_each..(producer + 1) * events_each {
      pair = `{"personal":{"t-ann":{"name":"<ann>"},"t-bo":{"name":"<bo>"}}}`
        .replace("<ann>", "{ann} {tag_of(ann, event)}")
        .replace("<bo>", "{bo} {tag_of(bo, event)}")
      _ = call(edit shop, "APPEND k{event} {pair}")
    }
  }))

  group = List.filled_by(500, i => "\"g{i}\":\{\"name\":\"{"x".repeat(110)}\"}").join(",")
  largest = "APPEND group \{\"personal\":\{{group}}}".pad_end(64 << 10)
  as_client(port, "shop", shop => { _ = call(edit shop, largest) })
}

fn erase_and_await_rewrite(edit desk: listener.Connection) {
  _ = call(edit desk, "ERASE t-ann")
  wait_until(1m, () => call(edit desk, "STATUS 1").contains(`"rewriting":false`))
}

fn confirm_all(edit consumer: listener.Connection) {
  var positions = 0
  listing = json.parse(call(edit consumer, "NOTICES"))
  for notice in listing.at("notices").items() {
    for _ in notice.at("positions").items() { positions += 1 }
    _ = call(edit consumer, "CONFIRM {notice.at("notice").int()}")
  }

  if positions != event_count { panic("the notices list {positions} positions") }
}

// Appends 1,000 of the largest events, and hides nearly all of each from crm.
fn fill_and_hide(port: net.Port) {
  group = List.filled_by(499, i => "\"h{i}\":\{\"card\":\"{"x".repeat(110)}\"}").join(",")
  event = `{"personal":{"t-cy":{"f0":"Cy"},<group>}}`.replace("<group>", group)
  _ = tasks.map_index(producers, producer => as_client(port, "shop", shop => {
    for i in 0..1_000 / producers { _ = call(edit shop, "APPEND h{producer}-{i} {event}") }
  }))

  fields = json.encode(List.filled_by(100, i => "f{i}"))
  as_client(port, "desk", desk => {
    _ = call(edit desk, "GRANT \{\"consumer\":\"crm\",\"fields\":{fields}}".pad_end(64 << 10))
  })
}

// Passes over 1,000 of the largest events, by a granted field and by a hidden one.
fn find_past_hidden(port: net.Port) {
  from = event_count + 2
  as_client(port, "crm", crm => {
    for field in ["f0", "card"] {
      search = "\{\"field\":\"{field}\",\"value\":\"{"x".repeat(110)}\"}"
      page = call(edit crm, "FIND {from} 1000 {search}".pad_end(64 << 10))
      if page != "\{\"events\":[],\"next\":{from + 1_000}}" { panic("FIND didn't pass them over") }
    }
  })
}

fn read_past_hidden(port: net.Port) {
  as_client(port, "crm", crm => {
    page = call(edit crm, "READ {event_count + 2} 1000")
    if page.count("Cy") != 1_000 or page.contains("card") { panic("the page isn't as granted") }
  })

  as_client(port, "desk", desk => {
    traced = call(edit desk, "TRACE t-cy").count(`{"consumer":"crm","fields":["f0"]}`)
    if traced != 100 { panic("TRACE has {traced} deliveries") }
  })
}

fn erase_while_reading(port: net.Port) {
  fill(port)
  as_client(port, "crm", crm => {
    if read_log(edit crm, event_count + 1).count(ann) != event_count { panic("events are missing") }
  })

  _ = tasks.all(
    () => as_client(port, "desk", desk => erase_and_await_rewrite(edit desk)),
    () => as_client(port, "crm", crm => {
      for _ in 0..30 { _ = read_log(edit crm, event_count + 1) }
    }),
  )
  if count_in_files(ann) > 0 { panic("the erased name is still in a file") }
  if count_in_files(bo) != event_count { panic("a name that was kept can't be found in a file") }

  as_client(port, "crm", crm => {
    log = read_log(edit crm, event_count + 1)
    if log.contains(ann) or log.count(bo) != event_count { panic("wrong fields") }
    confirm_all(edit crm)
  })

  as_client(port, "desk", desk => {
    if call(edit desk, "REPORT") != `{"open":0,"requests":[]}` { panic("the request is open") }
  })
}

fn main() {
  with_server(Setup {}, port => {
    erase_while_reading(port)
    fill_and_hide(port)
  })

  // The hidden fields wouldn't fit in this.
  with_server(Setup { memory: "64M" }, port => {
    find_past_hidden(port)
    read_past_hidden(port)
  })
}
