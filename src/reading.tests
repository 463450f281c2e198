import json
import ./bookings { book, keep, now, read_page }
import ./disputes

test "fields that are overdue aren't delivered, even if the background work hasn't got to them" {
  var state = State {}
  for _ in 0..2 { book(edit state, ["t-ann"]) }
  disputes.hold(edit state, "case-1", [2])

  in_time = read_page(edit state, "billing", 1, 9, now + keep - 1ms)
  expect in_time.events.map(event => event.personal.size) == [1, 1]
  late = read_page(edit state, "crm", 1, 9, now + keep)
  expect late.events.map(event => event.personal.size) == [0, 1]
  expect state.requests.notices.waiting.all().keys().map(key => key.1) == ["billing"]
}

test "a page ends early if it's large, and the rest isn't recorded as sent" {
  var state = State {}
  for _ in 0..4 { book(edit state, ["t-ann"], seat: "x".repeat(60_000)) }
  expect read_page(edit state, "crm", 1, 9, now).next == 4
  expect state.sent.recipients(3) == ["crm"] and state.sent.recipients(4).is_empty()
}

test "a page ends early if it's large because of its escapes" {
  var state = State {}
  for _ in 0..9 { book(edit state, ["t-ann"], seat: `"`.repeat(30_000)) }
  expect json.encode(read_page(edit state, "crm", 1, 9, now)).size < (128 + 64) << 10
}

test "whatever its values, a page ends with the event that takes it past 128 KiB" (text: Text) {
  seat = text.first_bytes(20).repeat(50).pad_end(200)
  var state = State {}
  for _ in 0..500 { book(edit state, ["t-ann"], seat) }
  page = read_page(edit state, "crm", 1, 1_000, now).events
  expect json.encode(page).size >= 128 << 10
  expect page[..page.size - 1].sum(event => json.encode(event).size) < 128 << 10
}

test "a page ends early if it has much to erase" {
  var state = State {}
  for _ in 0..60 { book(edit state, ["t-ann", "t-bo"]) }
  expect read_page(edit state, "crm", 1, 1_000, now + keep).next == 51
}

test "where a page ends doesn't depend on how many consumers need a notice" {
  var state = State {}
  for _ in 0..4 { book(edit state, bookings.group(40)) }
  if each(false, true) { bookings.send_to_crowd(edit state, 1) }

  page = read_page(edit state, "crm", 1, 9, now + keep)
  expect page.events.map(event => event.erased) == [40, 40, 40] and page.next == 4
}

// ## With a search

fn for_seat(value: Str) -> Search { Search { field: "seat", value } }
fn Page.positions(self) -> List<Position> { @events.map(event => event.position) }

test "a search doesn't match overdue fields unless they're held, even before they're erased" {
  var state = State {}
  for _ in 0..2 { book(edit state, ["t-ann"]) }
  disputes.hold(edit state, "case-1", [2])

  expect read_page(edit state, "billing", 1, 9, now + keep - 1ms, for_seat("4")).positions()
    == [1, 2]
  expect read_page(edit state, "crm", 1, 9, now + keep, for_seat("4")).positions() == [2]
  expect state.sent.recipients(1) == ["billing"] and state.sent.recipients(2) == ["billing", "crm"]
}

test "only the events that match count toward a page's size" {
  var state = State {}
  for i in 0..12 { book(edit state, ["t-ann"], seat: "{i % 4}".repeat(60_000)) }
  page = read_page(edit state, "crm", 1, 99, now, for_seat("1".repeat(60_000)))
  expect page.positions() == [2, 6, 10] and page.next == 11
}

test "a search that has much to erase ends early, but looks at one event at least" {
  var state = State {}
  for _ in 0..2 {
    book(edit state, List.filled_by(101, i => bookings.name("t-{i}")))
  }

  for from in 1..=2 {
    page = read_page(edit state, "crm", from, 9, now + keep, for_seat("4"))
    expect page == Page { events: [], next: from + 1 }
  }
}
