import ./bookings { book, name, now }
import ./erasure
import ./state { State }

test "requests, notices and holds come 100 at a time, and a page goes on from the last one" {
  var state = State {}
  for position in 1..=101 {
    traveler = name("t-{position}")
    book(edit state, [traveler])
    _ = bookings.read_page(edit state, "crm", position, 1, now)
    _ = erasure.ask(edit state, traveler, now)
    erasure.hold(edit state, "case-1", [position])
  }

  for (after, expected) in [(0, 100), (100, 1), (101, 0), (Int.max_value(), 0)] {
    page = outstanding(state.requests, RequestId(after))
    expect page.open == 101 and page.requests.size == expected
    expect notices_for(state.requests, "crm", NoticeId(after)).notices.size == expected
    expect holds_after(state.holds, Position.of(after)).holds.size == expected
  }
}
