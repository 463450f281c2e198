// Erases a traveler's fields. Each function here is one change to the store, or part of one.
import ./names { Dispute, Position, RequestId, Traveler }
import ./notices { Duty }
import ./rejection { Rejection }
import ./requests { Sweep }
import ./state { State }

// Other writers wait for a change, so long work is cut into batches of about this many erasures.
pub const batch_size = 100

const resume_after = 5s

// Begins to erase a traveler from every event so far. Call `sweep` until `is_sweeping` is false.
pub fn ask(edit state: State, traveler: Traveler, now: Moment) -> RequestId {
  id = state.requests.open_for(traveler, now)
  state.requests.begin_sweep(id, state.log.next, now)
  sweep(edit state, id, now)
  id
}

pub fn is_sweeping(state: State, id: RequestId) -> Bool {
  state.requests.open.get(id)?.sweep is not none
}

// Erases the next batch of a request's events, if it has any left.
pub fn sweep(edit state: State, id: RequestId, now: Moment) {
  request = state.requests.open.get(id) else return
  range = request.sweep else return
  found = state.log.positions_of(request.traveler, range.from, range.before, batch_size + 1)
  erase_unless_held(edit state, id, request.traveler, found.first_items(batch_size), now)

  rest = found.get(batch_size).map(from => Sweep { ..range, from, resume_at: now + resume_after })
  state.requests.set_sweep(id, rest)
  state.requests.settle(id, now)
}

// Erases every traveler from an event if its time is up, and returns how many it had.
pub fn expire(edit state: State, position: Position, now: Moment) -> Size {
  claim has_expired(old state, state, position, position + 1, now)

  if not state.log.is_overdue(position, now) { return 0 }
  state.log.clear_expiry(position)
  travelers = state.log.personal_at(position).keys()
  for done, traveler in travelers {
    invariant every key: (Position, Traveler) {
      is_done = key.0 == position and travelers[..done].has(key.1)
      has_erased_if(is_done, old state, state, key)
    }

    id = state.requests.open_for(traveler, now)
    erase_unless_held(edit state, id, traveler, [position], now)
  }

  travelers.size
}

pub fn hold(edit state: State, dispute: Dispute, positions: [Position]) {
  for position in positions {
    if position >= state.log.next { fail Rejection.missing }
    state.holds.place(dispute, position)
  }
}

// Ends a batch of a dispute's holds, and carries out the erasures that were waiting for them.
// Returns how many it ended, so call it until that's 0.
pub fn release(edit state: State, dispute: Dispute, now: Moment) -> Int {
  claim only_erases_unheld(old state, state)

  var released = 0, erasure_count = 0, due = Map<(RequestId, Traveler), List<Position>>()
  for position in state.holds.positions_of(dispute, batch_size) {
    if erasure_count >= batch_size { break }
    released += 1
    if not state.holds.lift(dispute, position) { continue }
    for waiting in state.requests.take_put_off(position) {
      due.get_or_insert(waiting, []).push(position)
      erasure_count += 1
    }
  }

  for (id, traveler), positions in due {
    invariant only_erases_unheld(old state, state)

    erase_unless_held(edit state, id, traveler, positions, now)
  }

  released
}

// Removes the traveler's fields from these events, or for a held one, puts that off. Each consumer
// that was sent any of the removed fields gets one notice, which lists just those events.
fn erase_unless_held(
  edit state: State,
  id: RequestId,
  traveler: Traveler,
  positions: [Position],
  now: Moment,
) {
  // It removes exactly this traveler's fields in those of the events that aren't held.
  claim every key: (Position, Traveler) {
    has_erased_if(key.1 == traveler and positions.has(key.0), old state, state, key)
  }

  // A consumer is asked to forget exactly the removed fields that it was sent.
  claim every duty: Duty {
    is_new = duty.request == id
      and duty.traveler == traveler
      and positions.has(duty.position)
      and state.holds.held.row(duty.position) is none
      and state.sent.was_sent(duty.consumer, duty.position)
    state.requests.notices.asks(duty) == ((old state).requests.notices.asks(duty) or is_new)
  }

  var erased = List<Position>()
  for done, position in positions {
    invariant every at: Position {
      erased.has(at) == (positions[..done].has(at) and state.holds.held.row(at) is none)
    }

    invariant identical(state.requests.notices, (old state).requests.notices)

    if state.holds.held.has(position) {
      state.requests.await_release(id, position, traveler)
    } else {
      state.log.erase(position, traveler)
      erased.push(position)
    }
  }

  if not erased.is_empty() { state.requests.await_rewrite(id) }
  state.requests.notify_all(id, traveler, state.sent.by_recipient(erased), now)
}

// These fields are gone if they were due and their event isn't held, and otherwise as they were.
spec fn has_erased_if(
  is_due: Bool,
  before: State,
  after: State,
  key: (Position, Traveler),
) -> Bool {
  if is_due and after.holds.held.row(key.0) is none {
    after.log.personal.row(key) is none
  } else {
    identical(after.log.personal.row(key), before.log.personal.row(key))
  }
}

// The overdue events in `from..end` have lost their time limits, and their personal fields unless
// they're held. No other event has lost either.
pub spec fn has_expired(before: State, after: State, from: Int, end: Int, now: Moment) -> Bool {
  every at: Position {
    limit = before.log.expiries.row(at)
    is_due = from <= at < end and limit is some(expires) and expires <= now
    after.log.expiries.row(at) == (if is_due { none } else { limit })
      and every traveler: Traveler { has_erased_if(is_due, before, after, (at, traveler)) }
  }
}

// All personal fields are as they were, except for some that are gone from events with no hold.
pub spec fn only_erases_unheld(before: State, after: State) -> Bool {
  every key: (Position, Traveler) {
    identical(after.log.personal.row(key), before.log.personal.row(key))
      or (after.log.personal.row(key) is none and after.holds.held.row(key.0) is none)
  }
}
