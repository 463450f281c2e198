// Erases the personal fields of events whose time is up.
import ./batches { Batch, Progress }
import ./erasure
import ./names { Position, Traveler }
import ./promises { Key }
import ./state { State }

// The most events that a batch of the background work expires.
const events_per_batch = 100

pub fn expire_oldest(edit state: State, now: Moment) {
  _ = expire(edit state, state.log.longest_overdue(now, events_per_batch), now)
}

// Erases a batch of travelers from those of these events whose time is up, in order.
pub fn expire(edit state: State, positions: [Position], now: Moment) -> Progress {
  claim only_expires(old state, state, positions, now)
    and promises.erases_by_the_rules(old state, state, now)
  claim if result is :finished {
    every at in positions { not state.log.is_past_limit(at, now) }
  }

  var batch = Batch()
  for done, position in positions {
    invariant only_expires(old state, state, positions, now)
    invariant promises.erases_by_the_rules(old state, state, now)
    invariant every at in positions[..done] { not state.log.is_past_limit(at, now) }

    if not state.log.is_overdue(position, now) { continue }
    if batch.is_full() { return :unfinished }
    spec earlier = state
    progress = expire_event(edit state, position, edit batch, now)
    proof promises.add_up(old state, earlier, state, now)
    if progress is :unfinished { return :unfinished }
  }

  :finished
}

// The event stays overdue until its last traveler is erased, so a crash or a hold can come between
// any two batches. Putting a traveler off takes little, so a held event needs only one.
fn expire_event(edit state: State, position: Position, edit batch: Batch, now: Moment) -> Progress {
  proved require state.log.is_past_limit(position, now)

  claim only_expires(old state, state, [position], now)
    and promises.erases_by_the_rules(old state, state, now)
  claim (result is :finished) == (state.log.expiries.row(position) is none)

  is_held = state.holds.held.has(position)
  if is_held { state.log.clear_expiry(position) }
  travelers = state.log.personal_at(position).keys()
  for done, traveler in travelers {
    invariant every key: Key {
      is_done = key.0 == position and travelers[..done].has(key.1)
      erasure.has_erased_if(is_done, old state, state, key)
    }

    invariant promises.erases_by_the_rules(old state, state, now)

    if batch.is_full() and not is_held { return :unfinished }
    spec earlier = state
    id = state.requests.open_for(traveler, now)
    proof promises.add_up(old state, earlier, state, now)
    spec opened = state
    erasure.erase_unless_held(edit state, id, traveler, [position], edit batch, now)
    proof promises.add_up(old state, opened, state, now)
  }

  spec emptied = state
  state.log.clear_expiry(position)
  proof promises.add_up(old state, emptied, state, now)
  :finished
}

// No event has lost anything but these, and only if they were overdue. A held one keeps its
// personal fields, and any other keeps its time limit until it has none left.
pub spec fn only_expires(before: State, after: State, positions: [Position], now: Moment) -> Bool {
  every at: Position {
    is_due = positions.has(at) and before.log.is_past_limit(at, now)
    is_done = after.log.expiries.row(at) != before.log.expiries.row(at)
    (not is_done or (is_due and after.log.expiries.row(at) is none)) and every traveler: Traveler {
      erasure.has_erased_if(is_due, before, after, (at, traveler))
        or erasure.has_erased_if(is_done, before, after, (at, traveler))
    }
  }
}
