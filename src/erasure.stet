// Erases a traveler's fields. Each function here is one change to the store, or part of one.
import ./events { Fields }
import ./names { Consumer, Dispute, Position, RequestId, Traveler }
import ./notices { Duty }
import ./promises { Key, is_erased, is_stored }
import ./rejection { Rejection }
import ./requests { Sweep }
import ./state { State }

// Other writers wait for a change, so long work is cut into batches of about this many erasures.
pub const batch_size = 100

// A change also keeps the rows that it edits in memory. So it stops at about this many bytes, read
// or written, which is its weight.
const max_weight = 2_000_000
const field_weight = 100
const row_weight = 1_000

// Begins to erase a traveler from every event so far. Call `sweep` until `is_sweeping` is false.
pub fn ask(edit state: State, traveler: Traveler, now: Moment) -> RequestId {
  claim promises.are_kept(old state, state, now)

  // It leaves other travelers alone.
  claim every key: Key {
    if is_erased(old state, state, key) { key.1 == traveler }
  }

  // The request is this traveler's, and covers every event so far.
  claim state.requests.covers(result, traveler, state.log.next)

  // No earlier rewrite will do for it, even if it finds no rows. The files may also hold what was
  // written of an APPEND that failed.
  claim state.requests.open.row(result)?.unrewritten is some(erasure)
    and erasure > (old state).requests.erasure_count

  claim if events.index_has_missed_nothing() { promises.passes_nothing_over(old state, state) }

  id = state.requests.open_for(traveler, now)
  state.requests.await_rewrite(id)
  state.requests.begin_sweep(id, state.log.next, now)
  sweep(edit state, id, now)
  id
}

pub fn is_sweeping(state: State, id: RequestId) -> Bool {
  state.requests.open.get(id)?.sweep is not none
}

// Erases the next batch of a request's events, if it has any left. Unless it's called again within
// `resume_after`, the background work goes on with them.
pub fn sweep(edit state: State, id: RequestId, now: Moment, resume_after: Duration = 5s) {
  claim promises.are_kept(old state, state, now)

  // It leaves other travelers alone, and what this one has booked since the request.
  claim every key: Key {
    if is_erased(old state, state, key) { (old state).requests.will_sweep(id, key) }
  }

  // Nor does it give a later batch any more to erase.
  claim every other: RequestId {
    every key: Key {
      if state.requests.will_sweep(other, key) { (old state).requests.will_sweep(other, key) }
    }
  }

  claim if events.index_has_missed_nothing() { promises.passes_nothing_over(old state, state) }

  claim if (old state).requests.open.row(id) is some(was) {
    state.requests.covers(id, was.traveler, was.asked_before)
  }

  request = state.requests.open.get(id) else return
  range = request.sweep else return
  found = state.log.positions_of(request.traveler, range.from, range.before, batch_size + 1)
  count = count_for_notice(state, request.traveler, found.first_items(batch_size))
  _ = erase_unless_held(edit state, id, request.traveler, found[..count], now)
  prove if promises.is_valid(old state) {
    every at in found { promises.may_put_off(old state, id, (at, request.traveler)) }
  }

  prove promises.are_kept(old state, state, now)

  rest = found.get(count).map(from => Sweep { ..range, from, resume_at: now + resume_after })
  state.requests.set_sweep(id, rest)
  prove promises.are_kept(old state, state, now)
  state.requests.settle(id, now)
}

// Erases a batch of travelers from those of these events whose time is up, in order. Returns
// whether that was all of them.
pub fn expire(edit state: State, positions: [Position], now: Moment) -> Bool {
  claim only_expires(old state, state, positions, now) and keeps_promises(old state, state, now)
  claim if result {
    every at in positions { not state.log.is_past_limit(at, now) }
  }

  var weight = 0
  for done, position in positions {
    invariant only_expires(old state, state, positions, now)
    invariant keeps_promises(old state, state, now)
    invariant every at in positions[..done] { not state.log.is_past_limit(at, now) }

    if not state.log.is_overdue(position, now) { continue }
    if weight >= max_weight { return false }
    spec earlier = state
    is_done = expire_event(edit state, position, edit weight, now)
    proof promises.add_up(old state, earlier, state, now)
    if not is_done { return false }
  }

  true
}

// The event stays overdue until its last traveler is erased, so a crash or a hold can come between
// any two batches. Putting a traveler off takes little, so a held event needs only one.
fn expire_event(edit state: State, position: Position, edit weight: Int, now: Moment) -> Bool {
  proved require state.log.is_past_limit(position, now)

  claim only_expires(old state, state, [position], now) and keeps_promises(old state, state, now)
  claim result == (state.log.expiries.row(position) is none)

  is_held = state.holds.held.has(position)
  if is_held { state.log.clear_expiry(position) }
  travelers = state.log.personal_at(position).keys()
  for done, traveler in travelers {
    invariant every key: Key {
      is_done = key.0 == position and travelers[..done].has(key.1)
      has_erased_if(is_done, old state, state, key)
    }

    invariant keeps_promises(old state, state, now)

    if weight >= max_weight and not is_held { return false }
    spec earlier = state
    id = state.requests.open_for(traveler, now)
    proof promises.add_up(old state, earlier, state, now)
    spec opened = state
    weight += erase_unless_held(edit state, id, traveler, [position], now)
    proof promises.add_up(old state, opened, state, now)
  }

  spec emptied = state
  state.log.clear_expiry(position)
  proof promises.add_up(old state, emptied, state, now)
  true
}

pub fn hold(edit state: State, dispute: Dispute, positions: [Position]) {
  claim state.holds.differs_only_in((old state).holds, dispute)
  claim if succeeds {
    every at: Position {
      state.holds.has(dispute, at) == ((old state).holds.has(dispute, at) or positions.has(at))
    }
  }

  for position in positions {
    if position >= state.log.next { fail Rejection.missing }
    state.holds.place(dispute, position)
  }
}

// Ends a batch of a dispute's holds, and carries out the erasures that were waiting for them.
// Returns how many it ended, so call it until that's 0.
pub fn release(edit state: State, dispute: Dispute, now: Moment) -> Int {
  claim promises.are_kept(old state, state, now) and promises.only_erases(old state, state)
  claim if promises.is_valid(old state) { promises.keeps_what_is_put_off(old state, state) }
  claim if promises.limits_all_fields(old state) { promises.limits_all_fields(state) }
  claim state.holds.differs_only_in((old state).holds, dispute)

  // It only erases what had been put off.
  claim every key: Key {
    identical(state.log.personal.row(key), (old state).log.personal.row(key))
      or (has_erased_if(true, old state, state, key) and (old state).requests.has_put_off(key))
  }

  batch = state.holds.positions_of(dispute, batch_size)
  (released, due) = end_holds(edit state, dispute, batch)
  spec freed = state
  erase_due(edit state, due, now)
  proof promises.add_up(old state, freed, state, now)

  for done, position in batch {
    invariant every key: Key {
      if batch[..done].has(key.0) { not promises.overstays(state, key) }
    }

    if has_overstayed(state, position) { panic("the index finds all that was put off") }
  }

  released
}

// The events that a release has freed, for each request that was waiting for them.
type Due = Map<(RequestId, Traveler), List<Position>>

// Ends these holds until a batch of erasures is due. Returns how many it ended, and those erasures.
fn end_holds(edit state: State, dispute: Dispute, positions: [Position]) -> (Int, Due) {
  claim has_only_lifted(old state, state, dispute, positions)
  claim has_taken(old state, state, result.1)

  var released = 0, erasure_count = 0, due: Due = Map()
  for position in positions {
    invariant has_only_lifted(old state, state, dispute, positions)
    invariant has_taken(old state, state, due)

    if erasure_count >= batch_size { break }
    released += 1
    if not state.holds.lift(dispute, position) { continue }
    spec listed = due
    taken = state.requests.take_put_off(position)
    for done, waiting in taken {
      invariant every id: RequestId {
        every key: Key {
          lists(due, id, key)
            == (lists(listed, id, key) or (key.0 == position and taken[..done].has((id, key.1))))
        }
      }

      due.get_or_insert(waiting, []).push(position)
      erasure_count += 1
    }
  }

  (released, due)
}

fn erase_due(edit state: State, due: Due, now: Moment) {
  claim promises.only_erases(old state, state)
  claim if may_erase_all(old state, due) { promises.are_kept(old state, state, now) }
  claim has_erased_only(old state, state, due)
  claim every id: RequestId {
    every key: Key {
      has_put_off_if(lists(due, id, key), old state, state, id, key)
    }
  }

  for (id, traveler), positions in due {
    invariant promises.only_erases(old state, state)
    invariant if may_erase_all(old state, due) { promises.are_kept(old state, state, now) }
    invariant has_erased_only(old state, state, due)
    invariant every request: RequestId {
      every key: Key {
        is_done = lists(due, request, key) and not _rest.has((request, key.1))
        has_put_off_if(is_done, old state, state, request, key)
      }
    }

    prove every at in positions {
      lists(due, id, (at, traveler))
        and if may_erase_all(old state, due) { promises.may_put_off(state, id, (at, traveler)) }
    }

    spec earlier = state
    _ = erase_unless_held(edit state, id, traveler, positions, now)
    proof promises.add_up(old state, earlier, state, now)
  }
}

// Whether the event has personal fields, though its time is up and nothing holds it.
fn has_overstayed(state: State, position: Position) -> Bool {
  claim every traveler: Traveler {
    result or not promises.overstays(state, (position, traveler))
  }

  not state.holds.held.has(position)
    and not state.log.expiries.has(position)
    and state.log.personal.count_under(position) > 0
}

// How many of these events to erase together, under one notice. Consumers see where a notice ends,
// so this mustn't go by the sizes of values, or by who else was sent them.
fn count_for_notice(state: State, traveler: Traveler, positions: [Position]) -> Size {
  claim min(1, positions.size) <= result <= positions.size

  var field_count = 0
  for count in 1..positions.size {
    field_count += state.log.personal.read((positions[count - 1], traveler), it => it.size) else 0
    if field_count * field_weight >= max_weight { return count }
  }

  positions.size
}

// Removes the traveler's fields from these events, or for a held one, puts that off. Each consumer
// that was sent any of the removed fields gets one notice, which lists just those events. Returns
// the weight of that.
fn erase_unless_held(
  edit state: State,
  id: RequestId,
  traveler: Traveler,
  positions: [Position],
  now: Moment,
) -> Int {
  // It removes exactly this traveler's fields in those of the events that aren't held.
  claim every key: Key {
    has_erased_if(key.1 == traveler and positions.has(key.0), old state, state, key)
  }

  // A consumer is asked to forget exactly the removed fields that it was sent.
  claim every duty: Duty {
    is_new = duty.request == id
      and is_erased(old state, state, (duty.position, duty.traveler))
      and promises.was_sent(old state, duty.consumer, (duty.position, duty.traveler))
    state.requests.notices.asks(duty) == ((old state).requests.notices.asks(duty) or is_new)
  }

  // The held ones are put off.
  claim every entry: (RequestId, Position) {
    is_new = entry.0 == id and positions.has(entry.1) and is_stored(state, (entry.1, traveler))
    state.requests.put_off.row(entry)
      == if is_new { some(traveler) } else { (old state).requests.put_off.row(entry) }
  }

  claim every key: Key {
    if is_erased(old state, state, key) and promises.may_erase(old state, id, key, now) {
      promises.chases(old state, state, id, key, now)
    }
  }

  claim state.requests.only_waits_longer((old state).requests)
  claim state.requests.still_waits((old state).requests)
  claim if every at in positions { may_act(old state, id, (at, traveler), now) } {
    promises.are_kept(old state, state, now)
  }

  var erased = Map<Position, Fields>()
  for done, position in positions {
    invariant every at: Position {
      was = (old state).log.personal.row((at, traveler))
      identical(erased.get(at), if is_stored(state, (at, traveler)) { none } else { was })
    }

    invariant every key: Key {
      has_erased_if(key.1 == traveler and positions[..done].has(key.0), old state, state, key)
    }

    invariant identical(state.requests.notices, (old state).requests.notices)
    invariant identical(state.requests.open, (old state).requests.open)
    invariant state.requests.erasure_count == (old state).requests.erasure_count

    fields = state.log.personal.get((position, traveler)) else continue
    if state.holds.held.has(position) {
      state.requests.await_release(id, position, traveler)
    } else {
      state.log.erase(position, traveler)
      erased[position] = fields
    }
  }

  if not erased.is_empty() { state.requests.await_rewrite(id) }
  prove state.requests.only_waits_longer((old state).requests)
  prove every key: Key {
    if is_erased(old state, state, key) { erased.has(key.0) and not erased.is_empty() }
  }

  copies = state.sent.copies_of(erased)
  state.requests.notify_all(id, traveler, copies.positions, now)
  prove state.requests.only_waits_longer((old state).requests)

  // Consumers that were notified earlier count too, since they're in the request's row.
  rows = positions.size + (state.requests.open.read(id, request => request.notified.size) else 0)
  field_count = erased.map((_, fields) => fields.size).sum()
  rows * row_weight + field_count * field_weight + copies.bytes_read
}

spec fn may_act(state: State, id: RequestId, key: Key, now: Moment) -> Bool {
  if state.holds.held.row(key.0) is none {
    promises.may_erase(state, id, key, now)
  } else {
    promises.may_put_off(state, id, key)
  }
}

// What an expiry's caller needs to know, to show that its change follows the store's rules.
pub spec fn keeps_promises(before: State, after: State, now: Moment) -> Bool {
  promises.are_kept(before, after, now)
    and promises.only_erases(before, after)
    and after.requests.still_waits(before.requests)
}

// These fields are gone if they were due and their event isn't held, and otherwise as they were.
spec fn has_erased_if(is_due: Bool, before: State, after: State, key: Key) -> Bool {
  if is_due and after.holds.held.row(key.0) is none {
    after.log.personal.row(key) is none
  } else {
    identical(after.log.personal.row(key), before.log.personal.row(key))
  }
}

// No event has lost anything but these, and only if they were overdue. A held one keeps its
// personal fields, and any other keeps its time limit until it has none left.
pub spec fn only_expires(before: State, after: State, positions: [Position], now: Moment) -> Bool {
  every at: Position {
    is_due = positions.has(at) and before.log.is_past_limit(at, now)
    is_done = after.log.expiries.row(at) != before.log.expiries.row(at)
    (not is_done or (is_due and after.log.expiries.row(at) is none)) and every traveler: Traveler {
      has_erased_if(is_due, before, after, (at, traveler))
        or has_erased_if(is_done, before, after, (at, traveler))
    }
  }
}

spec fn lists(due: Due, id: RequestId, key: Key) -> Bool {
  due.get((id, key.1)) is some(positions) and positions.has(key.0)
}

spec fn has_only_lifted(
  before: State,
  after: State,
  dispute: Dispute,
  positions: [Position],
) -> Bool {
  after.holds.differs_only_in(before.holds, dispute) and every at: Position {
    positions.has(at) or identical(after.holds.held.row(at), before.holds.held.row(at))
  }
}

// All that's due had been put off, and whatever is no longer put off is due.
spec fn has_taken(before: State, after: State, due: Due) -> Bool {
  every id: RequestId {
    every at: Position {
      was = before.requests.put_off.row((id, at))
      is_due = was is some(traveler) and lists(due, id, (at, traveler))
      (after.requests.put_off.row((id, at)) == was
          or (after.requests.put_off.row((id, at)) is none and is_due))
        and every who: Traveler { was == who or not lists(due, id, (at, who)) }
    }
  }
}

spec fn may_erase_all(state: State, due: Due) -> Bool {
  every id: RequestId {
    every key: Key {
      promises.may_put_off(state, id, key) or not lists(due, id, key)
    }
  }
}

spec fn has_erased_only(before: State, after: State, due: Due) -> Bool {
  every key: Key {
    has_erased_if(false, before, after, key)
      or (has_erased_if(true, before, after, key) and any id: RequestId { lists(due, id, key) })
  }
}

// The request waits for these fields if it did before, or if they were due and are still stored.
spec fn has_put_off_if(is_due: Bool, before: State, after: State, id: RequestId, key: Key) -> Bool {
  if before.requests.put_off.row((id, key.0)) is not none or (is_due and is_stored(after, key)) {
    after.requests.put_off.row((id, key.0)) is not none
  }
}
