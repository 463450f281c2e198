import ./bookings { book, broken_rule, keep, name, now, travelers_at }

test "a long history is erased in batches, and what's booked meanwhile is left alone" {
  count = each(99, 100, 101, 201)
  var state = State {}
  for _ in 0..count { book(edit state, ["t-ann", "t-ann2"]) }

  id = ask(edit state, "t-ann", now)
  expect is_sweeping(state, id) == (count > 100)
  book(edit state, ["t-ann"])
  while is_sweeping(state, id) { sweep(edit state, id, now) }

  for position in 1..=count { expect travelers_at(state, position) == "t-ann2" }
  expect travelers_at(state, count + 1) == "t-ann"
}

test "a batch ends sooner for many fields, but not for long values" {
  var state = State {}
  for _ in 0..5 {
    book(edit state, ["t-ann"], seat: each("4", "4".repeat(60_000)))
  }

  for _ in 0..5 {
    bookings.book_wide(edit state, ["t-ann"], field_count: 5_000)
  }

  id = ask(edit state, "t-ann", now)
  expect state.log.positions_of("t-ann", 1, 11, 10) == [10] and is_sweeping(state, id)
}

test "a large group expires in batches, and a hold between two of them keeps the rest" {
  var state = State {}
  book(edit state, bookings.group(30))
  bookings.send_to_crowd(edit state, 1)

  expect expire(edit state, [1], now + keep) is :unfinished
  left = travelers_at(state, 1)
  expect 0 < state.log.personal.size() < 30

  hold(edit state, "case-1", [1])
  expect expire(edit state, [1], now + keep) is :finished and travelers_at(state, 1) == left
  expect state.requests.put_off.size() == state.log.personal.size()
}

test "asking again during a sweep extends it to the new events" {
  var state = State {}
  for _ in 0..250 { book(edit state, ["t-ann"]) }

  id = ask(edit state, "t-ann", now)
  book(edit state, ["t-ann"])
  expect ask(edit state, "t-ann", now) == id
  while is_sweeping(state, id) { sweep(edit state, id, now) }
  expect state.log.personal.size() == 0
}

test "a sweep gets past more held events than fit in a batch, and a release gets to them all" {
  var state = State {}
  for _ in 0..160 { book(edit state, ["t-ann", "t-bo", "t-cy"]) }
  hold(edit state, "case-1", List<Position>.filled_by(150, i => i + 1))

  travelers: List<Traveler> = ["t-ann", "t-bo"]
  for traveler in travelers {
    id = ask(edit state, traveler, now)
    while is_sweeping(state, id) { sweep(edit state, id, now) }
  }

  expect travelers_at(state, 150) == "t-ann t-bo t-cy" and travelers_at(state, 151) == "t-cy"
  state.holds.begin_release("case-1")
  for expected in [50, 50, 50, 0] { expect release(edit state, "case-1", now) == expected }
  for position in 1..=160 { expect travelers_at(state, position) == "t-cy" }
}

// Returns once the first batch is erased.
fn begin_releasing_group() -> State {
  var state = State {}
  book(edit state, bookings.group(100))
  bookings.send_to_crowd(edit state, 1)
  book(edit state, ["t-ann"])
  hold(edit state, "case-1", [1, 2])

  // The background work may not have seen that the time is up.
  has_seen = each(true, false)
  if has_seen { expect expire(edit state, [1], now + keep) is :finished }
  state.holds.begin_release("case-1")
  expect release(edit state, "case-1", now + keep) == if has_seen { 1 } else { 2 }
  expect 0 < state.log.personal.count_under(1) < 100
  state
}

test "a hold between two batches of a release keeps what's left, even under the same dispute" {
  var state = begin_releasing_group()
  left = travelers_at(state, 1)
  dispute: Dispute = each("case-1", "case-2")
  hold(edit state, dispute, [1, 2])
  bookings.finish_release(edit state, "case-1", now + keep)
  expect bookings.read_page(edit state, "crm", 1, 1, now + keep).events[0].personal.size > 0
  expect travelers_at(state, 1) == left and travelers_at(state, 2) == "t-ann"

  bookings.release_all(edit state, dispute, now + keep)
  expect state.log.personal.size() == 0
}

test "a release that's sent again finishes the group whose hold had already ended" {
  var state = begin_releasing_group()
  bookings.release_all(edit state, "case-1", now + keep)
  expect state.log.personal.size() == 0 and state.holds.held.size() == 0
}

test "a READ or an ERASE between two batches of a release leaves nothing waiting" {
  var state = begin_releasing_group()
  id = ask(edit state, "g-9", now + keep)
  expect state.requests.put_off.count_under(id) == 0

  expect bookings.read_page(edit state, "crm", 1, 1, now + keep).events[0].erased == 100
  expect state.requests.put_off.size() == 0 and state.requests.notices.waiting.size() == 100 * 200
}

test "the store refuses to end an event's last hold and keep what was put off" {
  var before = State {}
  book(edit before, ["t-ann"])
  hold(edit before, "case-1", [1])
  if each(true, false) {
    _ = ask(edit before, "t-ann", now)
  } else {
    _ = expire(edit before, [1], now + keep)
  }

  var freed = copy before
  _ = freed.holds.lift("case-1", 1)
  var after = copy freed
  after.holds.clear_freed()
  expect broken_rule(if each(true, false) { before } else { freed }, after)
    == "what was put off is erased when its last hold ends"
}

test "a notice lists just the positions at which one of the traveler's fields was sent" {
  var state = State {}
  for _ in 0..3 { book(edit state, ["t-ann"]) }
  state.sent.record("crm", 1)
  state.sent.record("crm", 2, Set<Text>.of(["mail"]))
  state.sent.record("crm", 3, Set<Text>.of(["seat"]))
  state.sent.record("stats", 3, Set())

  _ = ask(edit state, "t-ann", now)
  expect state.requests.notices.waiting.all().to_list() is [((_, "crm", _), notice)]
    and notice.positions == [1, 3]
}

test "an event has 100 disputes at most" {
  var state = State {}
  book(edit state, ["t-ann"])
  for i in 0..100 { hold(edit state, name("case-{i}"), [1]) }
  hold(edit state, "case-0", [1])
  expect hold(edit state, "case-100", [1]) fails :many
}
