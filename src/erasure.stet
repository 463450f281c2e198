// Erases a traveler's fields. Each function here is one change to the store, or part of one.
import ./names { Consumer, Dispute, Position, RequestId, Traveler }
import ./notices { Notice }
import ./rejection { Rejection }
import ./requests { Sweep }
import ./state { State }

// Other writers wait for a change, so long work is cut into batches of about this many erasures.
pub const batch_size = 100

const resume_after = 5s

// Begins to erase a traveler from every event so far. Call `sweep` until `is_sweeping` is false.
pub fn ask(edit state: State, traveler: Traveler, now: Moment) -> RequestId {
  id = state.requests.open_for(traveler, now)
  state.requests.begin_sweep(id, state.log.next, now)
  sweep(edit state, id, now)
  id
}

pub fn is_sweeping(state: State, id: RequestId) -> Bool {
  state.requests.open.get(id)?.sweep is not none
}

// Erases the next batch of a request's events, if it has any left.
pub fn sweep(edit state: State, id: RequestId, now: Moment) {
  request = state.requests.open.get(id) else return
  range = request.sweep else return
  found = state.log.positions_of(request.traveler, range.from, range.before, batch_size + 1)
  erase_unless_held(edit state, id, request.traveler, found.first_items(batch_size), now)

  rest = found.get(batch_size).map(from => Sweep { ..range, from, resume_at: now + resume_after })
  state.requests.set_sweep(id, rest)
  state.requests.settle(id, now)
}

// Erases every traveler from an event whose time is up, and returns how many it had.
pub fn expire(edit state: State, position: Position, now: Moment) -> Size {
  state.log.clear_expiry(position)
  travelers = state.log.personal_at(position).keys()
  for traveler in travelers {
    id = state.requests.open_for(traveler, now)
    erase_unless_held(edit state, id, traveler, [position], now)
  }

  travelers.size
}

pub fn hold(edit state: State, dispute: Dispute, positions: [Position]) {
  for position in positions {
    if position >= state.log.next { fail Rejection.missing }
    state.holds.place(dispute, position)
  }
}

// Ends a batch of a dispute's holds, and carries out the erasures that were waiting for them.
// Returns how many it ended, so call it until that's 0.
pub fn release(edit state: State, dispute: Dispute, now: Moment) -> Int {
  var released = 0, erasure_count = 0, due = Map<(RequestId, Traveler), List<Position>>()
  for position in state.holds.positions_of(dispute, batch_size) {
    if erasure_count >= batch_size { break }
    released += 1
    if not state.holds.lift(dispute, position) { continue }
    for waiting in state.requests.take_put_off(position) {
      due.get_or_insert(waiting, []).push(position)
      erasure_count += 1
    }
  }

  for (id, traveler), positions in due {
    erase_unless_held(edit state, id, traveler, positions, now)
    state.requests.settle(id, now)
  }

  released
}

// Removes the traveler's fields from these events, or for a held one, puts that off. Each consumer
// that was sent any of the removed fields gets one notice, which lists just those events.
fn erase_unless_held(
  edit state: State,
  id: RequestId,
  traveler: Traveler,
  positions: [Position],
  now: Moment,
) {
  var erased = List<Position>()
  for position in positions {
    if state.holds.held.has(position) {
      state.requests.await_release(id, position, traveler)
    } else {
      state.log.erase(position, traveler)
      erased.push(position)
    }
  }

  if erased.is_empty() { return }
  state.requests.await_rewrite(id)
  for consumer, sent in state.sent.by_recipient(erased) {
    state.requests.notify(id, consumer, Notice { traveler, positions: sent, since: now })
  }
}
