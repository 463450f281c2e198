// What travelers and consumers are promised of every change. `State.rules` has each of these
// proved, and none of them runs.
import ./names { Consumer, Position, RequestId, Traveler }
import ./notices { Duty }
import ./requests { Request }
import ./state { State }

// One traveler's fields in one event.
pub type Key = (Position, Traveler)

pub spec fn is_stored(state: State, key: Key) -> Bool { state.log.personal.row(key) is not none }

pub spec fn is_erased(before: State, after: State, key: Key) -> Bool {
  is_stored(before, key) and not is_stored(after, key)
}

// Whether the consumer was ever sent at least one of these stored fields.
pub spec fn was_sent(state: State, consumer: Consumer, key: Key) -> Bool {
  state.log.personal.row(key) is some(fields) and state.sent.was_sent_any(consumer, key.0, fields)
}

// ## What's true between changes

pub spec fn is_valid(state: State) -> Bool {
  has_no_stray_fields(state) and has_grounds_to_sweep(state) and has_grounds_to_put_off(state)
}

pub proof fn new_state_is_valid() {
  claim is_valid(State {}) and limits_all_fields(State {}) and leaves_nothing_behind(State {})
}

spec fn has_no_stray_fields(state: State) -> Bool {
  every key: Key {
    if is_stored(state, key) { key.0 < state.log.next }
  }
}

// Only an operator's request has a sweep, and none goes past the end of the log.
spec fn has_grounds_to_sweep(state: State) -> Bool {
  every id: RequestId {
    if state.requests.open.row(id) is some(request) {
      request.swept_before() <= state.log.next
        and if request.sweep is some(sweep) {
          request.asked is not none and request.asked_before <= sweep.before <= state.log.next
        }
    }
  }
}

spec fn has_grounds_to_put_off(state: State) -> Bool {
  every id: RequestId {
    every at: Position {
      if state.requests.put_off.row((id, at)) is some(traveler) {
        may_put_off(state, id, (at, traveler))
      }
    }
  }
}

// The request is open and is this traveler's, and an operator has asked or the event's time is up.
pub spec fn may_erase(state: State, id: RequestId, key: Key, now: Moment) -> Bool {
  has_grounds(state, id, key, is_time_up: (state.log.expiries.row(key.0) else now) <= now)
}

// An expiry is only put off once the time limit is gone, so this stays true whatever the clock
// does.
pub spec fn may_put_off(state: State, id: RequestId, key: Key) -> Bool {
  has_grounds(state, id, key, is_time_up: state.log.expiries.row(key.0) is none)
}

spec fn has_grounds(state: State, id: RequestId, key: Key, is_time_up: Bool) -> Bool {
  state.requests.open.row(id) is some(request)
    and request.traveler == key.1
    and key.0 < state.log.next
    and (request.asked is not none or is_time_up)
}

// ## What's true of each change

// Fields are only erased for a request that may erase them. It then waits for the files to be
// rewritten, and for each consumer that was sent them.
pub spec fn chases_every_copy(before: State, after: State, now: Moment) -> Bool {
  every key: Key {
    if is_erased(before, after, key) {
      any id: RequestId { chases(before, after, id, key, now) }
    }
  }
}

pub spec fn chases(before: State, after: State, id: RequestId, key: Key, now: Moment) -> Bool {
  may_erase(after, id, key, now)
    and after.requests.open.row(id)?.unrewritten is some(erasure)
    and erasure > before.requests.erasure_count
    and every consumer: Consumer {
      if was_sent(before, consumer, key) {
        after.requests.notices.asks(Duty {
          request: id,
          consumer,
          traveler: key.1,
          position: key.0,
        })
      }
    }
}

// A consumer is only told to forget fields that it was sent, and that this change erased.
pub spec fn tells_no_one_else(before: State, after: State) -> Bool {
  every duty: Duty {
    if after.requests.notices.asks(duty) and not before.requests.notices.asks(duty) {
      is_erased(before, after, (duty.position, duty.traveler))
        and was_sent(before, duty.consumer, (duty.position, duty.traveler))
    }
  }
}

pub spec fn are_kept(before: State, after: State, now: Moment) -> Bool {
  if is_valid(before) {
    is_valid(after)
      and after.requests.erasure_count >= before.requests.erasure_count
      and chases_every_copy(before, after, now)
      and tells_no_one_else(before, after)
  }
}

// A request is never dropped, given to another traveler or cut back to fewer events.
pub spec fn keeps_every_request(before: State, after: State) -> Bool {
  every id: RequestId {
    if before.requests.open.row(id) is some(request) {
      after.requests.covers(id, request.traveler, request.asked_before)
    }
  }
}

// What was put off stays with its request until it's erased. So by `is_valid`, that stays open.
pub spec fn keeps_what_is_put_off(before: State, after: State) -> Bool {
  every entry: (RequestId, Position) {
    if before.requests.put_off.row(entry) is some(traveler)
        and is_stored(after, (entry.1, traveler)) {
      after.requests.put_off.row(entry) == traveler
    }
  }
}

// ## Fields don't outlast their time

// Stored fields have a time limit, unless it ran out while their event was held. It then still is,
// or has just been freed.
pub spec fn limits_all_fields(state: State) -> Bool {
  every key: Key { not overstays(state, key) }
}

pub spec fn overstays(state: State, key: Key) -> Bool {
  is_stored(state, key)
    and state.log.expiries.row(key.0) is none
    and state.holds.held.row(key.0) is none
    and not state.holds.freed.has(key.0)
}

// ## A complete request leaves nothing behind

// A complete request's traveler has no fields in the events from before it was asked for. An open
// request has put off any that are left in the part that it has swept.
pub spec fn leaves_nothing_behind(state: State) -> Bool {
  every id: RequestId {
    has_put_off_the_rest(state, id) and has_left_nothing(state, id)
  }
}

spec fn has_left_nothing(state: State, id: RequestId) -> Bool {
  request = state.requests.completed.row(id)?.request else return true
  request.asked_before <= state.log.next and every at: Position {
    if at < request.asked_before { not is_stored(state, (at, request.traveler)) }
  }
}

spec fn has_put_off_the_rest(state: State, id: RequestId) -> Bool {
  request = state.requests.open.row(id) else return true
  every at: Position {
    if at < request.swept_before() and is_stored(state, (at, request.traveler)) {
      state.requests.put_off.row((id, at)) is not none
    }
  }
}

pub spec fn passes_nothing_over(before: State, after: State) -> Bool {
  if is_valid(before) and leaves_nothing_behind(before) { leaves_nothing_behind(after) }
}

// No request is further through the log than it was.
pub spec fn sweeps_no_further(before: State, after: State) -> Bool {
  every id: RequestId {
    was = before.requests.open.row(id)
    is_no_further(was, after.requests.open.row(id))
      and (before.requests.completed.row(id) is not none
        or is_no_further(was, after.requests.completed.row(id)?.request))
  }
}

spec fn is_no_further(was: Request?, request: Request?) -> Bool {
  (request?.swept_before() else 1) <= (was?.swept_before() else 1)
}

// ## For the proofs of changes that erase in a loop

// Nothing is appended, confirmed or completed.
pub spec fn only_erases(before: State, after: State) -> Bool {
  after.log.next == before.log.next
    and (every key: Key { is_stored(before, key) or not is_stored(after, key) })
    and (every at: Position {
      after.log.expiries.row(at) == before.log.expiries.row(at)
        or after.log.expiries.row(at) is none
    })
    and (every duty: Duty {
      after.requests.notices.asks(duty) or not before.requests.notices.asks(duty)
    })
    and after.requests.only_waits_longer(before.requests)
}

// Such a step follows all of the store's rules about erasing.
pub spec fn erases_by_the_rules(before: State, after: State, now: Moment) -> Bool {
  only_erases(before, after)
    and are_kept(before, after, now)
    and after.requests.keeps_notices(before.requests)
    and (keeps_what_is_put_off(before, after) or not is_valid(before))
}

// Two such steps that each follow them also do so as one change.
pub proof fn add_up(first: State, middle: State, last: State, now: Moment) {
  require erases_by_the_rules(first, middle, now)
  require only_erases(middle, last), last.requests.keeps_notices(middle.requests)
  require if is_valid(first) { erases_by_the_rules(middle, last, now) }
  require every key: Key {
    every consumer: Consumer {
      if is_erased(middle, last, key) {
        was_sent(middle, consumer, key) == was_sent(first, consumer, key)
      }
    }
  }

  claim erases_by_the_rules(first, last, now)
}
