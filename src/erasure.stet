// The step that ERASE, expiry and RELEASE share: erasing one traveler from some events, with a
// notice for each consumer that was sent those fields.
import ./batches { Batch }
import ./events { Fields }
import ./names { Consumer, Position, RequestId, Traveler }
import ./notices { Duty }
import ./promises { Key, is_erased, is_stored }
import ./state { State }

// How many of these events to erase together, under one notice. Consumers see where a notice ends,
// so this mustn't go by the sizes of values, or by who else was sent them.
pub fn count_for_notice(state: State, traveler: Traveler, positions: [Position]) -> Size {
  claim min(1, positions.size) <= result <= min(positions.size, notices.max_positions)

  most = min(positions.size, notices.max_positions)
  var field_count = 0
  for count in 1..most {
    field_count += state.log.personal.read((positions[count - 1], traveler), it => it.size) else 0
    if field_count >= notices.max_fields { return count }
  }

  most
}

// Removes the traveler's fields from these events, or for a held one, puts that off. Each consumer
// that was sent any of the removed fields gets one notice, which lists just those events.
pub fn erase_unless_held(
  edit state: State,
  id: RequestId,
  traveler: Traveler,
  positions: [Position],
  edit batch: Batch,
  now: Moment,
) {
  // It removes exactly this traveler's fields in those of the events that aren't held.
  claim every key: Key {
    has_erased_if(key.1 == traveler and positions.has(key.0), old state, state, key)
  }

  // A consumer is asked to forget exactly the removed fields that it was sent.
  claim every duty: Duty {
    is_new = duty.request == id
      and is_erased(old state, state, (duty.position, duty.traveler))
      and promises.was_sent(old state, duty.consumer, (duty.position, duty.traveler))
    state.requests.notices.asks(duty) == ((old state).requests.notices.asks(duty) or is_new)
  }

  // The held ones are put off, and the freed ones no longer are.
  claim every entry: (RequestId, Position) {
    is_named = entry.0 == id and positions.has(entry.1)
    has_put_off_if(is_named, old state, state, entry, traveler)
  }

  claim every key: Key {
    if is_erased(old state, state, key) and promises.may_erase(old state, id, key, now) {
      promises.chases(old state, state, id, key, now)
    }
  }

  claim state.requests.only_waits_longer((old state).requests)
  claim state.requests.keeps_notices((old state).requests)
  claim if every at in positions { may_act(old state, id, (at, traveler), now) } {
    promises.are_kept(old state, state, now)
  }

  var erased = Map<Position, Fields>()
  for done, position in positions {
    invariant every at: Position {
      was = (old state).log.personal.row((at, traveler))
      identical(erased.get(at), if is_stored(state, (at, traveler)) { none } else { was })
    }

    invariant every key: Key {
      has_erased_if(key.1 == traveler and positions[..done].has(key.0), old state, state, key)
    }

    invariant every entry: (RequestId, Position) {
      is_named = entry.0 == id and positions[..done].has(entry.1)
      has_put_off_if(is_named, old state, state, entry, traveler)
    }

    invariant identical(state.requests.notices, (old state).requests.notices)
    invariant identical(state.requests.open, (old state).requests.open)
    invariant state.requests.erasure_count == (old state).requests.erasure_count

    fields = state.log.personal.get((position, traveler)) else continue
    if state.holds.held.has(position) {
      state.requests.await_release(id, position, traveler)
    } else {
      state.log.erase(position, traveler)
      erased[position] = fields
      if state.holds.freed.has(position) { state.requests.stop_waiting(id, position) }
    }
  }

  if not erased.is_empty() { state.requests.await_rewrite(id) }
  prove state.requests.only_waits_longer((old state).requests)
  prove every key: Key {
    if is_erased(old state, state, key) { erased.has(key.0) and not erased.is_empty() }
  }

  copies = state.sent.copies_of(erased, on_read: size => batch.add_bytes(size))
  state.requests.notify_all(id, traveler, copies.positions, now)
  prove state.requests.only_waits_longer((old state).requests)

  // Consumers that were notified earlier count too, since they're in the request's row.
  notified = state.requests.open.read(id, request => request.notified.size) else 0
  batch.add_rows(positions.size + notified)
  batch.add_fields(erased.map((_, fields) => fields.size).sum())
}

spec fn may_act(state: State, id: RequestId, key: Key, now: Moment) -> Bool {
  if state.holds.held.row(key.0) is none {
    promises.may_erase(state, id, key, now)
  } else {
    promises.may_put_off(state, id, key)
  }
}

// These fields are gone if they were due and their event isn't held, and otherwise as they were.
pub spec fn has_erased_if(is_due: Bool, before: State, after: State, key: Key) -> Bool {
  if is_due and after.holds.held.row(key.0) is none {
    after.log.personal.row(key) is none
  } else {
    identical(after.log.personal.row(key), before.log.personal.row(key))
  }
}

spec fn has_put_off_if(
  is_due: Bool,
  before: State,
  after: State,
  entry: (RequestId, Position),
  traveler: Traveler,
) -> Bool {
  has_fields = is_due and is_stored(before, (entry.1, traveler))
  after.requests.put_off.row(entry)
    == if has_fields and after.holds.held.row(entry.1) is not none {
      some(traveler)
    } else if has_fields and after.holds.freed.has(entry.1) {
      none
    } else {
      before.requests.put_off.row(entry)
    }
}

// Only fields that were overdue or put off are gone, and none from a held event. Only a time limit
// that was up is gone, and no fields are left without theirs.
pub spec fn only_erases_due(before: State, after: State, now: Moment) -> Bool {
  only_due_fields_go = every key: Key {
    is_due = before.log.is_past_limit(key.0, now) or before.requests.has_put_off(key)
    has_erased_if(false, before, after, key) or has_erased_if(is_due, before, after, key)
  }

  only_passed_limits_go = every at: Position {
    after.log.expiries.row(at) == before.log.expiries.row(at)
      or (after.log.expiries.row(at) is none and before.log.is_past_limit(at, now))
  }

  only_due_fields_go
    and only_passed_limits_go
    and (promises.limits_all_fields(after) or not promises.limits_all_fields(before))
}
