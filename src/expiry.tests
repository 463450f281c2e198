import ./bookings { book, keep, now, travelers_at }
import ./disputes

test "a large group expires in batches, and a hold between two of them keeps the rest" {
  var state = State {}
  book(edit state, bookings.group(30))
  bookings.send_to_crowd(edit state, 1)

  expect expire(edit state, [1], now + keep) is :unfinished
  left = travelers_at(state, 1)
  expect 0 < state.log.personal.size() < 30

  disputes.hold(edit state, "case-1", [1])
  expect expire(edit state, [1], now + keep) is :finished and travelers_at(state, 1) == left
  expect state.requests.put_off.size() == state.log.personal.size()
}
