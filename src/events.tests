import sim
import ./bookings { book, broken_rule, keep, now }
import ./disputes
import ./state { State }

// Edits a log whose first event is held, and whose second has had Ann erased.
fn rule_broken_by(make_edit: fn(edit EventLog), at: Moment = now) -> Text? {
  var before = State {}
  for _ in 0..2 { book(edit before, ["t-ann", "t-bo"]) }
  disputes.hold(edit before, "case-1", [1])
  before.log.erase(2, "t-ann")

  var after = copy before
  make_edit(edit after.log)
  broken_rule(before, after, at)
}

test "the store refuses to remove an event, or to use its position again" {
  rule = "an event is never changed, moved or removed"
  expect rule_broken_by(log => log.events.remove(2)) == rule
  expect rule_broken_by(log => { log.next = 2 }) == rule
}

test "the store refuses to skip a position" {
  rule = "no position is skipped"
  event = Event { at: now, fields: Map(), traveler_count: 0 }
  expect rule_broken_by(log => { log.next = 4 }) == rule
  expect rule_broken_by(log => log.events.insert(3, event)) == rule
  expect rule_broken_by(log => {
    log.events.insert(each(3, 4), event)
    log.next = 5
  }) == rule
}

test "the store refuses to move a time limit, or to drop it early" {
  rule = "an event's time limit stays as it is until it's up"
  expect rule_broken_by(log => log.expiries.put(2, now + keep * 2), at: now + keep) == rule
  expect rule_broken_by(log => log.clear_expiry(2), at: now + keep - 1ms) == rule
  expect rule_broken_by(log => log.clear_expiry(1), at: now + keep) is none
}

test "the store refuses to change personal fields, or put them back" {
  traveler: Traveler = each("t-ann", "t-bo")
  expect rule_broken_by(log => log.personal.put((2, traveler), Map()))
    == "an old event's personal fields are never changed or put back"
}

test "the store refuses to erase from a held event" {
  expect rule_broken_by(log => log.erase(1, "t-bo")) == "nothing is erased from a held event"
  expect rule_broken_by(log => log.erase(2, "t-bo")) is none
}

// The proof that a complete request leaves nothing behind has this as its condition.
test "the index finds a traveler's events in order, and misses none" (_seed: u64) {
  travelers: List<Traveler> = ["t-an", "t-ann", "t-ann2"]
  var state = State {}
  for position in 1..=20 {
    book(edit state, travelers.filter(_ => Sim.below(3) > 0))
    state.log.erase(1 + Sim.below(position), sim.one_of(travelers))

    traveler = sim.one_of(travelers)
    from: Position = 1 + Sim.below(position)
    before: Position = from + Sim.below(12)
    limit = 1 + Sim.below(6)
    stored =
      state.log.personal.all().keys().filter(key => key.1 == traveler and from <= key.0 < before)
    expect state.log.positions_of(traveler, from, before, limit)
      == stored.first_items(limit).map(key => key.0)
  }
}
