import ./bookings { book, broken_rule, keep, name, now, travelers_at }
import ./sweeping

test "a sweep gets past more held events than fit in a batch, and a release gets to them all" {
  var state = State {}
  for _ in 0..160 { book(edit state, ["t-ann", "t-bo", "t-cy"]) }
  hold(edit state, "case-1", List<Position>.filled_by(150, i => i + 1))

  travelers: List<Traveler> = ["t-ann", "t-bo"]
  for traveler in travelers {
    id = sweeping.ask(edit state, traveler, now)
    while sweeping.is_sweeping(state, id) { sweeping.sweep(edit state, id, now) }
  }

  expect travelers_at(state, 150) == "t-ann t-bo t-cy" and travelers_at(state, 151) == "t-cy"
  state.holds.begin_release("case-1")
  for expected in [50, 50, 50, 0] { expect release(edit state, "case-1", now) == expected }
  for position in 1..=160 { expect travelers_at(state, position) == "t-cy" }
}

// Returns once the first batch is erased.
fn begin_releasing_group() -> State {
  var state = State {}
  book(edit state, bookings.group(100))
  bookings.send_to_crowd(edit state, 1)
  book(edit state, ["t-ann"])
  hold(edit state, "case-1", [1, 2])

  // The background work may not have seen that the time is up.
  has_seen = each(true, false)
  if has_seen {
    expect expiry.expire(edit state, [1], now + keep) is :finished
  }

  state.holds.begin_release("case-1")
  expect release(edit state, "case-1", now + keep) == if has_seen { 1 } else { 2 }
  expect 0 < state.log.personal.count_under(1) < 100
  state
}

test "a hold between two batches of a release keeps what's left, even under the same dispute" {
  var state = begin_releasing_group()
  left = travelers_at(state, 1)
  dispute: Dispute = each("case-1", "case-2")
  hold(edit state, dispute, [1, 2])
  bookings.finish_release(edit state, "case-1", now + keep)
  expect bookings.read_page(edit state, "crm", 1, 1, now + keep).events[0].personal.size > 0
  expect travelers_at(state, 1) == left and travelers_at(state, 2) == "t-ann"

  bookings.release_all(edit state, dispute, now + keep)
  expect state.log.personal.size() == 0
}

test "a release that's sent again finishes the group whose hold had already ended" {
  var state = begin_releasing_group()
  bookings.release_all(edit state, "case-1", now + keep)
  expect state.log.personal.size() == 0 and state.holds.held.size() == 0
}

test "a READ or an ERASE between two batches of a release leaves nothing waiting" {
  var state = begin_releasing_group()
  id = sweeping.ask(edit state, "g-9", now + keep)
  expect state.requests.put_off.count_under(id) == 0

  expect bookings.read_page(edit state, "crm", 1, 1, now + keep).events[0].erased == 100
  expect state.requests.put_off.size() == 0 and state.requests.notices.waiting.size() == 100 * 200
}

test "the store refuses to end an event's last hold and keep what was put off" {
  var before = State {}
  book(edit before, ["t-ann"])
  hold(edit before, "case-1", [1])
  if each(true, false) {
    _ = sweeping.ask(edit before, "t-ann", now)
  } else {
    _ = expiry.expire(edit before, [1], now + keep)
  }

  var freed = copy before
  _ = freed.holds.lift("case-1", 1)
  var after = copy freed
  after.holds.clear_freed()
  expect broken_rule(if each(true, false) { before } else { freed }, after)
    == "an event stays held or freed while an erasure waits for it"
}

test "an event has 100 disputes at most" {
  var state = State {}
  book(edit state, ["t-ann"])
  for i in 0..100 { hold(edit state, name("case-{i}"), [1]) }
  hold(edit state, "case-0", [1])
  expect hold(edit state, "case-100", [1]) fails :many
}
