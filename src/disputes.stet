// Carries out HOLD and RELEASE, and erases what the ended holds had put off.
import ./batches { Batch, Progress }
import ./erasure
import ./expiry
import ./names { Dispute, Position, RequestId, Traveler }
import ./promises { Key, is_stored }
import ./rejection { Rejection }
import ./state { State }

// A RELEASE ends this many holds at a time, or fewer once they've freed this many erasures. A
// notice only lists events that were freed together, so consumers can see both numbers.
const holds_per_batch = 100
const erasures_per_batch = 100

pub fn hold(edit state: State, dispute: Dispute, positions: [Position]) {
  claim state.holds.differs_only_in((old state).holds, dispute)
  claim if succeeds {
    every at: Position {
      state.holds.has(dispute, at) == ((old state).holds.has(dispute, at) or positions.has(at))
    }
  }

  for position in positions {
    if position >= state.log.next { fail Rejection.missing }
    state.holds.place(dispute, position)
  }
}

// Ends a batch of a dispute's holds, unless the last batch still has fields to erase, and erases
// some of those. Returns how many it ended. After `Holds.begin_release`, call it until
// `Holds.is_releasing` is false.
pub fn release(edit state: State, dispute: Dispute, now: Moment) -> Int {
  claim promises.erases_by_the_rules(old state, state, now)
    and erasure.only_erases_due(old state, state, now)
  claim state.holds.differs_only_in((old state).holds, dispute)

  released = if state.holds.freed.is_empty() { end_holds(edit state, dispute) } else { 0 }
  _ = erase_freed(edit state, now)
  state.holds.settle_release(dispute)
  released
}

// Ends holds until a batch of erasures is due, and returns how many.
fn end_holds(edit state: State, dispute: Dispute) -> Int {
  claim state.holds.differs_only_in((old state).holds, dispute)
  claim if promises.limits_all_fields(old state) { promises.limits_all_fields(state) }

  var released = 0, erasure_count = 0
  for position in state.holds.to_release(dispute, holds_per_batch) {
    if erasure_count >= erasures_per_batch { break }
    released += 1
    if state.holds.lift(dispute, position) {
      erasure_count += state.requests.count_put_off_at(position)
    }
  }

  released
}

// Erases a batch of what's waiting in the freed events.
pub fn erase_freed(edit state: State, now: Moment) -> Progress {
  claim promises.erases_by_the_rules(old state, state, now)
    and erasure.only_erases_due(old state, state, now)
  claim if result is :finished { state.holds.freed.is_empty() }

  freed = copy state.holds.freed
  if erase_put_off(edit state, put_off_in(state, freed), now) is :unfinished { return :unfinished }

  // The background work may not have seen that their time is up.
  spec earlier = state
  progress = expiry.expire(edit state, freed, now)
  proof promises.add_up(old state, earlier, state, now)
  if progress is :unfinished { return :unfinished }

  for done, position in freed {
    invariant every key: Key {
      if freed[..done].has(key.0) and is_stored(state, key) {
        state.log.expiries.row(key.0) is not none
      }
    }

    if has_expired_fields(state, position) { panic("the index finds all that was put off") }
  }

  state.holds.clear_freed()
  :finished
}

// The events in which holds have put off each request.
type PutOffByRequest = Map<(RequestId, Traveler), List<Position>>

fn put_off_in(state: State, positions: [Position]) -> PutOffByRequest {
  claim is_put_off(state, result)

  var put_off: PutOffByRequest = Map()
  for position in positions {
    for waiting in state.requests.put_off_at(position) {
      put_off.get_or_insert(waiting, []).push(position)
    }
  }

  put_off
}

fn erase_put_off(edit state: State, put_off: PutOffByRequest, now: Moment) -> Progress {
  proved require is_put_off(state, put_off)

  claim promises.erases_by_the_rules(old state, state, now)
    and erasure.only_erases_due(old state, state, now)

  var batch = Batch()
  for (id, traveler), positions in put_off {
    invariant promises.erases_by_the_rules(old state, state, now)
      and erasure.only_erases_due(old state, state, now)

    if batch.is_full() { return :unfinished }
    count = erasure.count_for_notice(state, traveler, positions)
    prove if promises.is_valid(old state) {
      every at in positions { promises.may_put_off(state, id, (at, traveler)) }
    }

    spec earlier = state
    erasure.erase_unless_held(edit state, id, traveler, positions[..count], edit batch, now)
    proof promises.add_up(old state, earlier, state, now)
    if count < positions.size { return :unfinished }
  }

  :finished
}

// Whether the event has personal fields, though its time limit is gone.
fn has_expired_fields(state: State, position: Position) -> Bool {
  claim every traveler: Traveler {
    result
      or state.log.expiries.row(position) is not none
      or not is_stored(state, (position, traveler))
  }

  not state.log.expiries.has(position) and state.log.personal.count_under(position) > 0
}

spec fn is_put_off(state: State, put_off: PutOffByRequest) -> Bool {
  every waiting: (RequestId, Traveler) {
    every at: Position {
      if put_off.get(waiting) is some(positions) and positions.has(at) {
        state.requests.put_off.row((waiting.0, at)) == waiting.1
      }
    }
  }
}
