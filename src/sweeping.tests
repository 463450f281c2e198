import ./bookings { book, now, travelers_at }

test "a long history is erased in batches, and what's booked meanwhile is left alone" {
  count = each(99, 100, 101, 201)
  var state = State {}
  for _ in 0..count { book(edit state, ["t-ann", "t-ann2"]) }

  id = ask(edit state, "t-ann", now)
  expect is_sweeping(state, id) == (count > 100)
  book(edit state, ["t-ann"])
  while is_sweeping(state, id) { sweep(edit state, id, now) }

  for position in 1..=count { expect travelers_at(state, position) == "t-ann2" }
  expect travelers_at(state, count + 1) == "t-ann"
}

test "a batch ends sooner for many fields, but not for long values" {
  var state = State {}
  for _ in 0..5 {
    book(edit state, ["t-ann"], seat: each("4", "4".repeat(60_000)))
  }

  for _ in 0..5 {
    bookings.book_wide(edit state, ["t-ann"], field_count: 5_000)
  }

  id = ask(edit state, "t-ann", now)
  expect state.log.positions_of("t-ann", 1, 11, 10) == [10] and is_sweeping(state, id)
}

test "asking again during a sweep extends it to the new events" {
  var state = State {}
  for _ in 0..250 { book(edit state, ["t-ann"]) }

  id = ask(edit state, "t-ann", now)
  book(edit state, ["t-ann"])
  expect ask(edit state, "t-ann", now) == id
  while is_sweeping(state, id) { sweep(edit state, id, now) }
  expect state.log.personal.size() == 0
}

test "a notice lists just the positions at which one of the traveler's fields was sent" {
  var state = State {}
  for _ in 0..3 { book(edit state, ["t-ann"]) }
  state.sent.record("crm", 1)
  state.sent.record("crm", 2, Set<Text>.of(["mail"]))
  state.sent.record("crm", 3, Set<Text>.of(["seat"]))
  state.sent.record("stats", 3, Set())

  _ = ask(edit state, "t-ann", now)
  expect state.requests.notices.waiting.all().to_list() is [((_, "crm", _), notice)]
    and notice.positions == [1, 3]
}
