// Erases a traveler's fields. Each function here is one change to the store, or part of one.
import ./batches { Batch, Progress }
import ./events { Fields }
import ./names { Consumer, Dispute, Position, RequestId, Traveler }
import ./notices { Duty }
import ./promises { Key, is_erased, is_stored }
import ./rejection { Rejection }
import ./requests { Sweep }
import ./state { State }

// The most events that a batch of the background work expires.
const events_per_batch = 100

// A RELEASE ends this many holds at a time, or fewer once they've freed this many erasures. A
// notice only lists events that were freed together, so consumers can see both numbers.
const holds_per_batch = 100
const erasures_per_batch = 100

// Begins to erase a traveler from every event so far. Call `sweep` until `is_sweeping` is false.
pub fn ask(edit state: State, traveler: Traveler, now: Moment) -> RequestId {
  claim promises.are_kept(old state, state, now)

  // It leaves other travelers alone.
  claim every key: Key {
    if is_erased(old state, state, key) { key.1 == traveler }
  }

  // The request is this traveler's, and covers every event so far.
  claim state.requests.covers(result, traveler, state.log.next)

  // No earlier rewrite will do for it, even if it finds no rows. The files may also hold what was
  // written of an APPEND that failed.
  claim state.requests.open.row(result)?.unrewritten is some(erasure)
    and erasure > (old state).requests.erasure_count

  claim if events.index_has_missed_nothing() { promises.passes_nothing_over(old state, state) }

  id = state.requests.open_for(traveler, now)
  state.requests.await_rewrite(id)
  state.requests.begin_sweep(id, state.log.next, now)
  sweep(edit state, id, now)
  id
}

pub fn is_sweeping(state: State, id: RequestId) -> Bool {
  state.requests.open.get(id)?.sweep is not none
}

// Erases the next batch of a request's events, if it has any left. Unless it's called again within
// `resume_after`, the background work goes on with them.
pub fn sweep(edit state: State, id: RequestId, now: Moment, resume_after: Duration = 5s) {
  claim promises.are_kept(old state, state, now)

  // It leaves other travelers alone, and what this one has booked since the request.
  claim every key: Key {
    if is_erased(old state, state, key) { (old state).requests.will_sweep(id, key) }
  }

  // Nor does it give a later batch any more to erase.
  claim every other: RequestId {
    every key: Key {
      if state.requests.will_sweep(other, key) { (old state).requests.will_sweep(other, key) }
    }
  }

  claim if events.index_has_missed_nothing() { promises.passes_nothing_over(old state, state) }

  claim if (old state).requests.open.row(id) is some(was) {
    state.requests.covers(id, was.traveler, was.asked_before)
  }

  // A request that's waiting for a rewrite goes on waiting.
  claim if (old state).requests.open.row(id)?.unrewritten is some(was) {
    state.requests.open.row(id)?.unrewritten is some(erasure)
      and (erasure == was or erasure > (old state).requests.erasure_count)
  }

  request = state.requests.open.get(id) else return
  range = request.sweep else return
  found =
    state.log.positions_of(request.traveler, range.from, range.before, notices.max_positions + 1)
  count = count_for_notice(state, request.traveler, found)

  // The batch is one notice's events, whatever they weigh.
  var batch = Batch()
  erase_unless_held(edit state, id, request.traveler, found[..count], edit batch, now)
  prove if promises.is_valid(old state) {
    every at in found { promises.may_put_off(old state, id, (at, request.traveler)) }
  }

  prove promises.are_kept(old state, state, now)

  prove if found.get(count) is some(next) {
    next <= found[found.size - 1] and every at in found { at >= next or found[..count].has(at) }
  }

  rest = found.get(count).map(from => Sweep { ..range, from, resume_at: now + resume_after })
  state.requests.set_sweep(id, rest)
  prove promises.are_kept(old state, state, now)
  state.requests.settle(id, now)
}

pub fn expire_oldest(edit state: State, now: Moment) {
  _ = expire(edit state, state.log.longest_overdue(now, events_per_batch), now)
}

// Erases a batch of travelers from those of these events whose time is up, in order.
pub fn expire(edit state: State, positions: [Position], now: Moment) -> Progress {
  claim only_expires(old state, state, positions, now)
    and promises.erases_by_the_rules(old state, state, now)
  claim if result is :finished {
    every at in positions { not state.log.is_past_limit(at, now) }
  }

  var batch = Batch()
  for done, position in positions {
    invariant only_expires(old state, state, positions, now)
    invariant promises.erases_by_the_rules(old state, state, now)
    invariant every at in positions[..done] { not state.log.is_past_limit(at, now) }

    if not state.log.is_overdue(position, now) { continue }
    if batch.is_full() { return :unfinished }
    spec earlier = state
    progress = expire_event(edit state, position, edit batch, now)
    proof promises.add_up(old state, earlier, state, now)
    if progress is :unfinished { return :unfinished }
  }

  :finished
}

// The event stays overdue until its last traveler is erased, so a crash or a hold can come between
// any two batches. Putting a traveler off takes little, so a held event needs only one.
fn expire_event(edit state: State, position: Position, edit batch: Batch, now: Moment) -> Progress {
  proved require state.log.is_past_limit(position, now)

  claim only_expires(old state, state, [position], now)
    and promises.erases_by_the_rules(old state, state, now)
  claim (result is :finished) == (state.log.expiries.row(position) is none)

  is_held = state.holds.held.has(position)
  if is_held { state.log.clear_expiry(position) }
  travelers = state.log.personal_at(position).keys()
  for done, traveler in travelers {
    invariant every key: Key {
      is_done = key.0 == position and travelers[..done].has(key.1)
      has_erased_if(is_done, old state, state, key)
    }

    invariant promises.erases_by_the_rules(old state, state, now)

    if batch.is_full() and not is_held { return :unfinished }
    spec earlier = state
    id = state.requests.open_for(traveler, now)
    proof promises.add_up(old state, earlier, state, now)
    spec opened = state
    erase_unless_held(edit state, id, traveler, [position], edit batch, now)
    proof promises.add_up(old state, opened, state, now)
  }

  spec emptied = state
  state.log.clear_expiry(position)
  proof promises.add_up(old state, emptied, state, now)
  :finished
}

pub fn hold(edit state: State, dispute: Dispute, positions: [Position]) {
  claim state.holds.differs_only_in((old state).holds, dispute)
  claim if succeeds {
    every at: Position {
      state.holds.has(dispute, at) == ((old state).holds.has(dispute, at) or positions.has(at))
    }
  }

  for position in positions {
    if position >= state.log.next { fail Rejection.missing }
    state.holds.place(dispute, position)
  }
}

// Ends a batch of a dispute's holds, unless the last batch still has fields to erase, and erases
// some of those. Returns how many it ended. After `Holds.begin_release`, call it until
// `Holds.is_releasing` is false.
pub fn release(edit state: State, dispute: Dispute, now: Moment) -> Int {
  claim promises.erases_by_the_rules(old state, state, now)
    and only_erases_due(old state, state, now)
  claim state.holds.differs_only_in((old state).holds, dispute)

  released = if state.holds.freed.is_empty() { end_holds(edit state, dispute) } else { 0 }
  _ = erase_freed(edit state, now)
  state.holds.settle_release(dispute)
  released
}

// Ends holds until a batch of erasures is due, and returns how many.
fn end_holds(edit state: State, dispute: Dispute) -> Int {
  claim state.holds.differs_only_in((old state).holds, dispute)
  claim if promises.limits_all_fields(old state) { promises.limits_all_fields(state) }

  var released = 0, erasure_count = 0
  for position in state.holds.to_release(dispute, holds_per_batch) {
    if erasure_count >= erasures_per_batch { break }
    released += 1
    if state.holds.lift(dispute, position) {
      erasure_count += state.requests.count_put_off_at(position)
    }
  }

  released
}

// Erases a batch of what's waiting in the freed events.
pub fn erase_freed(edit state: State, now: Moment) -> Progress {
  claim promises.erases_by_the_rules(old state, state, now)
    and only_erases_due(old state, state, now)
  claim if result is :finished { state.holds.freed.is_empty() }

  freed = copy state.holds.freed
  if erase_put_off(edit state, put_off_in(state, freed), now) is :unfinished { return :unfinished }

  // The background work may not have seen that their time is up.
  spec earlier = state
  progress = expire(edit state, freed, now)
  proof promises.add_up(old state, earlier, state, now)
  if progress is :unfinished { return :unfinished }

  for done, position in freed {
    invariant every key: Key {
      if freed[..done].has(key.0) and is_stored(state, key) {
        state.log.expiries.row(key.0) is not none
      }
    }

    if has_expired_fields(state, position) { panic("the index finds all that was put off") }
  }

  state.holds.clear_freed()
  :finished
}

// The events in which holds have put off each request.
type PutOffByRequest = Map<(RequestId, Traveler), List<Position>>

fn put_off_in(state: State, positions: [Position]) -> PutOffByRequest {
  claim is_put_off(state, result)

  var put_off: PutOffByRequest = Map()
  for position in positions {
    for waiting in state.requests.put_off_at(position) {
      invariant is_put_off(state, put_off)

      put_off.get_or_insert(waiting, []).push(position)
    }
  }

  put_off
}

fn erase_put_off(edit state: State, put_off: PutOffByRequest, now: Moment) -> Progress {
  proved require is_put_off(state, put_off)

  claim promises.erases_by_the_rules(old state, state, now)
    and only_erases_due(old state, state, now)

  var batch = Batch()
  for (id, traveler), positions in put_off {
    invariant promises.erases_by_the_rules(old state, state, now)
      and only_erases_due(old state, state, now)

    if batch.is_full() { return :unfinished }
    count = count_for_notice(state, traveler, positions)
    prove if promises.is_valid(old state) {
      every at in positions { promises.may_put_off(state, id, (at, traveler)) }
    }

    spec earlier = state
    erase_unless_held(edit state, id, traveler, positions[..count], edit batch, now)
    proof promises.add_up(old state, earlier, state, now)
    if count < positions.size { return :unfinished }
  }

  :finished
}

// Whether the event has personal fields, though its time limit is gone.
fn has_expired_fields(state: State, position: Position) -> Bool {
  claim every traveler: Traveler {
    result
      or state.log.expiries.row(position) is not none
      or not is_stored(state, (position, traveler))
  }

  not state.log.expiries.has(position) and state.log.personal.count_under(position) > 0
}

// How many of these events to erase together, under one notice. Consumers see where a notice ends,
// so this mustn't go by the sizes of values, or by who else was sent them.
fn count_for_notice(state: State, traveler: Traveler, positions: [Position]) -> Size {
  claim min(1, positions.size) <= result <= min(positions.size, notices.max_positions)

  most = min(positions.size, notices.max_positions)
  var field_count = 0
  for count in 1..most {
    field_count += state.log.personal.read((positions[count - 1], traveler), it => it.size) else 0
    if field_count >= notices.max_fields { return count }
  }

  most
}

// Removes the traveler's fields from these events, or for a held one, puts that off. Each consumer
// that was sent any of the removed fields gets one notice, which lists just those events.
fn erase_unless_held(
  edit state: State,
  id: RequestId,
  traveler: Traveler,
  positions: [Position],
  edit batch: Batch,
  now: Moment,
) {
  // It removes exactly this traveler's fields in those of the events that aren't held.
  claim every key: Key {
    has_erased_if(key.1 == traveler and positions.has(key.0), old state, state, key)
  }

  // A consumer is asked to forget exactly the removed fields that it was sent.
  claim every duty: Duty {
    is_new = duty.request == id
      and is_erased(old state, state, (duty.position, duty.traveler))
      and promises.was_sent(old state, duty.consumer, (duty.position, duty.traveler))
    state.requests.notices.asks(duty) == ((old state).requests.notices.asks(duty) or is_new)
  }

  // The held ones are put off, and the freed ones no longer are.
  claim every entry: (RequestId, Position) {
    is_named = entry.0 == id and positions.has(entry.1)
    has_put_off_if(is_named, old state, state, entry, traveler)
  }

  claim every key: Key {
    if is_erased(old state, state, key) and promises.may_erase(old state, id, key, now) {
      promises.chases(old state, state, id, key, now)
    }
  }

  claim state.requests.only_waits_longer((old state).requests)
  claim state.requests.keeps_notices((old state).requests)
  claim if every at in positions { may_act(old state, id, (at, traveler), now) } {
    promises.are_kept(old state, state, now)
  }

  var erased = Map<Position, Fields>()
  for done, position in positions {
    invariant every at: Position {
      was = (old state).log.personal.row((at, traveler))
      identical(erased.get(at), if is_stored(state, (at, traveler)) { none } else { was })
    }

    invariant every key: Key {
      has_erased_if(key.1 == traveler and positions[..done].has(key.0), old state, state, key)
    }

    invariant every entry: (RequestId, Position) {
      is_named = entry.0 == id and positions[..done].has(entry.1)
      has_put_off_if(is_named, old state, state, entry, traveler)
    }

    invariant identical(state.requests.notices, (old state).requests.notices)
    invariant identical(state.requests.open, (old state).requests.open)
    invariant state.requests.erasure_count == (old state).requests.erasure_count

    fields = state.log.personal.get((position, traveler)) else continue
    if state.holds.held.has(position) {
      state.requests.await_release(id, position, traveler)
    } else {
      state.log.erase(position, traveler)
      erased[position] = fields
      if state.holds.freed.has(position) { state.requests.stop_waiting(id, position) }
    }
  }

  if not erased.is_empty() { state.requests.await_rewrite(id) }
  prove state.requests.only_waits_longer((old state).requests)
  prove every key: Key {
    if is_erased(old state, state, key) { erased.has(key.0) and not erased.is_empty() }
  }

  copies = state.sent.copies_of(erased)
  state.requests.notify_all(id, traveler, copies.positions, now)
  prove state.requests.only_waits_longer((old state).requests)

  // Consumers that were notified earlier count too, since they're in the request's row.
  notified = state.requests.open.read(id, request => request.notified.size) else 0
  batch.add_rows(positions.size + notified)
  batch.add_fields(erased.map((_, fields) => fields.size).sum())
  batch.add_bytes(copies.bytes_read)
}

spec fn may_act(state: State, id: RequestId, key: Key, now: Moment) -> Bool {
  if state.holds.held.row(key.0) is none {
    promises.may_erase(state, id, key, now)
  } else {
    promises.may_put_off(state, id, key)
  }
}

// These fields are gone if they were due and their event isn't held, and otherwise as they were.
spec fn has_erased_if(is_due: Bool, before: State, after: State, key: Key) -> Bool {
  if is_due and after.holds.held.row(key.0) is none {
    after.log.personal.row(key) is none
  } else {
    identical(after.log.personal.row(key), before.log.personal.row(key))
  }
}

// No event has lost anything but these, and only if they were overdue. A held one keeps its
// personal fields, and any other keeps its time limit until it has none left.
pub spec fn only_expires(before: State, after: State, positions: [Position], now: Moment) -> Bool {
  every at: Position {
    is_due = positions.has(at) and before.log.is_past_limit(at, now)
    is_done = after.log.expiries.row(at) != before.log.expiries.row(at)
    (not is_done or (is_due and after.log.expiries.row(at) is none)) and every traveler: Traveler {
      has_erased_if(is_due, before, after, (at, traveler))
        or has_erased_if(is_done, before, after, (at, traveler))
    }
  }
}

spec fn has_put_off_if(
  is_due: Bool,
  before: State,
  after: State,
  entry: (RequestId, Position),
  traveler: Traveler,
) -> Bool {
  has_fields = is_due and is_stored(before, (entry.1, traveler))
  after.requests.put_off.row(entry)
    == if has_fields and after.holds.held.row(entry.1) is not none {
      some(traveler)
    } else if has_fields and after.holds.freed.has(entry.1) {
      none
    } else {
      before.requests.put_off.row(entry)
    }
}

spec fn is_put_off(state: State, put_off: PutOffByRequest) -> Bool {
  every waiting: (RequestId, Traveler) {
    every at: Position {
      if put_off.get(waiting) is some(positions) and positions.has(at) {
        state.requests.put_off.row((waiting.0, at)) == waiting.1
      }
    }
  }
}

// Only fields that were overdue or put off are gone, and none from a held event. Only a time limit
// that was up is gone, and no fields are left without theirs.
pub spec fn only_erases_due(before: State, after: State, now: Moment) -> Bool {
  only_due_fields_go = every key: Key {
    is_due = before.log.is_past_limit(key.0, now) or before.requests.has_put_off(key)
    has_erased_if(false, before, after, key) or has_erased_if(is_due, before, after, key)
  }

  only_passed_limits_go = every at: Position {
    after.log.expiries.row(at) == before.log.expiries.row(at)
      or (after.log.expiries.row(at) is none and before.log.is_past_limit(at, now))
  }

  only_due_fields_go
    and only_passed_limits_go
    and (promises.limits_all_fields(after) or not promises.limits_all_fields(before))
}
