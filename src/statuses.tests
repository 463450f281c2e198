import ./bookings { book, now }
import ./disputes
import ./sweeping

test "a request whose event is freed, but not yet erased, is erasing and not held" {
  var state = State {}
  for _ in 0..102 { book(edit state, ["t-ann"]) }
  disputes.hold(edit state, "case-1", List<Position>.filled_by(102, i => i + 1))
  id = sweeping.ask(edit state, "t-ann", now)
  sweeping.sweep(edit state, id, now)
  _ = state.holds.lift("case-1", 1)

  found = of(state, id)
  expect found.erasing and found.held_count == 101
  expect found.held == List<Position>.filled_by(100, i => i + 2)
}
