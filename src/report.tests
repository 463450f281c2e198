import ./bookings { book, name, now }
import ./disputes
import ./names { NoticeId, Position }
import ./sweeping

test "requests, notices and holds come 100 at a time, and a page goes on from the last one" {
  var state = State {}
  for position in 1..=101 {
    traveler = name("t-{position}")
    book(edit state, [traveler])
    _ = bookings.read_page(edit state, "crm", position, 1, now)
    _ = sweeping.ask(edit state, traveler, now)
    disputes.hold(edit state, "case-1", [position])
  }

  for (after, expected) in [(0, 100), (100, 1), (101, 0), (Int.max_value(), 0)] {
    page = bookings.read_report(state, RequestId(after))
    expect page.open == 101 and page.requests.size == expected
    expect state.requests.notices.list("crm", NoticeId(after)).notices.size == expected
    expect state.holds.list(Position.of(after)).holds.size == expected
  }
}

test "a report that's sent in parts has each request as STATUS gives it" {
  var state = State {}
  travelers = bookings.group(20)
  book(edit state, travelers)
  for i, traveler in travelers {
    bookings.send_to_crowd(edit state, 1, size: 20 * (i + 1))
    _ = sweeping.ask(edit state, traveler, now + 1s * i)
    state.requests.confirm("system-{i}", NoticeId(i + 1), now)
  }

  expect bookings.read_report(state, RequestId(0)).requests
    == List.filled_by(20, i => statuses.of(state, RequestId(i + 1)))
}
