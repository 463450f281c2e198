// Makes the pages of events that consumers are sent.
import json { Json }
import ./erasure
import ./events { EventLog, Fields }
import ./names { Consumer, Position, Traveler }
import ./promises
import ./rejection { Rejection }
import ./state { State }

// A page ends with the event that takes it past about this many bytes.
const max_page_bytes = 128 << 10

pub type PageSize = Int where 1 <= it <= 1_000

// `erased` is the number of travelers whose fields have been removed.
pub data Delivery is Json {
  position: Position,
  at: Moment,
  fields: Fields,
  personal: Map<Traveler, Fields>,
  erased: Int,
}

pub data Page is Json { events: List<Delivery>, next: Position }

// Reads events and records them as sent. Both happen in one change, which is saved before the page
// goes out, so neither an erasure nor a crash can miss a consumer.
pub fn deliver(
  edit state: State,
  consumer: Consumer,
  from: Position,
  count: PageSize,
  now: Moment,
) -> Page {
  claim fails == (from > state.log.next)

  // It skips no position, and it's only empty at the end of the log.
  claim if succeeds {
    result.next == from + result.events.size
      and result.next <= min(from + count, state.log.next)
      and result.events.is_empty() == (from == state.log.next)
      and every i, event in result.events { event.position == from + i }
  }

  // Each event has exactly the fields that are left once the overdue ones are erased.
  claim if succeeds {
    erasure.has_expired(old state, state, from, result.next, now)
      and every event in result.events { is_as_stored(event, state.log) }
  }

  // Nobody's fields are sent after their time is up, unless a dispute holds them.
  claim if succeeds and promises.limits_all_fields(old state) {
    every event in result.events { is_in_time(event, old state, now) }
  }

  // Exactly the page is recorded as sent, and only to this consumer.
  claim if succeeds { has_recorded(old state, state, consumer, from, result.next) }

  claim promises.are_kept(old state, state) and promises.only_erases(old state, state)
  claim state.requests.still_waits((old state).requests)

  if from > state.log.next { fail Rejection.missing }

  var page = Page { events: [], next: from }, bytes = 0, expired = 0
  while page.next < state.log.next and page.events.size < count {
    invariant page.next == from + page.events.size
    invariant if page.events.is_empty() { bytes == 0 and expired == 0 }
    invariant every i, event in page.events { event.position == from + i }
    invariant every event in page.events { is_as_stored(event, state.log) }
    invariant erasure.has_expired(old state, state, from, page.next, now)
    invariant has_recorded(old state, state, consumer, from, page.next)
    invariant promises.are_kept(old state, state) and promises.only_erases(old state, state)
    invariant state.requests.still_waits((old state).requests)

    if bytes >= max_page_bytes or expired >= erasure.batch_size { break }

    // The background work can be behind, as it is after a restart.
    spec earlier = state
    expired += erasure.expire(edit state, page.next, now)
    proof promises.add_up(old state, earlier, state)

    delivery = deliver_event(edit state, consumer, page.next)
    bytes += json.encode(delivery).size
    page.events.push(delivery)
    page.next += 1
  }

  page
}

spec fn is_as_stored(event: Delivery, log: EventLog) -> Bool {
  log.events.row(event.position) is some(stored)
    and event.at == stored.at
    and identical(event.fields, stored.fields)
    and event.erased == stored.traveler_count - event.personal.size
    and every traveler: Traveler {
      identical(event.personal.get(traveler), log.personal.row((event.position, traveler)))
    }
}

spec fn is_in_time(event: Delivery, state: State, now: Moment) -> Bool {
  every traveler: Traveler {
    if event.personal.has(traveler) and state.holds.held.row(event.position) is none {
      state.log.expiries.row(event.position) is some(expires) and now < expires
    }
  }
}

spec fn has_recorded(before: State, after: State, consumer: Consumer, from: Int, end: Int) -> Bool {
  every who: Consumer {
    every at: Position {
      after.sent.was_sent(who, at)
        == (before.sent.was_sent(who, at) or (who == consumer and from <= at < end))
    }
  }
}

fn deliver_event(edit state: State, consumer: Consumer, position: Position) -> Delivery {
  event = state.log.events.get(position) else panic("the log has no gaps")
  personal = state.log.personal_at(position)
  state.sent.record(consumer, position)
  Delivery {
    position,
    at: event.at,
    erased: event.traveler_count - personal.size,
    fields: event.fields,
    personal,
  }
}
