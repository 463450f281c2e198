// Makes the pages of events that consumers are sent.
import json { Json }
import ./erasure
import ./events { Fields }
import ./names { Consumer, Position, Traveler }
import ./rejection { Rejection }
import ./state { State }

// A page ends with the event that takes it past about this many bytes.
const max_page_bytes = 128 << 10

pub type PageSize = Int where 1 <= it <= 1_000

// `erased` is the number of travelers whose fields have been removed.
pub data Delivery {
  position: Position,
  at: Moment,
  fields: Fields,
  personal: Map<Traveler, Fields>,
  erased: Int,
}

pub data Page is Json { events: List<Delivery>, next: Position }

// Reads events and records them as sent. Both happen in one change, which is saved before the page
// goes out, so neither an erasure nor a crash can miss a consumer.
pub fn deliver(
  edit state: State,
  consumer: Consumer,
  from: Position,
  count: PageSize,
  now: Moment,
) -> Page {
  // Every event in the page is recorded as sent.
  claim if succeeds {
    every event in result.events { state.sent.was_sent(consumer, event.position) }
  }

  // The page has no personal fields that had been erased.
  claim if succeeds {
    every event in result.events { has_only_stored(event, old state) }
  }

  claim erasure.only_erases_unheld(old state, state)

  if from > state.log.next { fail Rejection.missing }

  var page = Page { events: [], next: from }, bytes = 0, expired = 0
  while page.next < state.log.next and page.events.size < count {
    invariant erasure.only_erases_unheld(old state, state)
    invariant every at: Position {
      limit = (old state).log.expiries.row(at)
      has_passed = from <= at < page.next and limit is some(expires) and expires <= now
      state.log.expiries.row(at) == if has_passed { none } else { limit }
    }

    if bytes >= max_page_bytes or expired >= erasure.batch_size { break }

    // The background work can be behind, as it is after a restart.
    expired += erasure.expire(edit state, page.next, now)
    delivery = deliver_event(edit state, consumer, page.next)
    bytes += delivery.rough_size()
    page.events.push(delivery)
    page.next += 1
  }

  page
}

spec fn has_only_stored(event: Delivery, state: State) -> Bool {
  every traveler: Traveler {
    if event.personal.has(traveler) {
      state.log.personal.row((event.position, traveler)) is not none
    }
  }
}

fn deliver_event(edit state: State, consumer: Consumer, position: Position) -> Delivery {
  event = state.log.events.get(position) else panic("the log has no gaps")
  personal = state.log.personal_at(position)
  state.sent.record(consumer, position)
  Delivery {
    position,
    at: event.at,
    erased: event.traveler_count - personal.size,
    fields: event.fields,
    personal,
  }
}

fn Delivery.rough_size(self) -> Int {
  var size = size_as_json(@fields)
  for traveler, fields in @personal { size += traveler.size + `"":{},`.size + size_as_json(fields) }
  size
}

fn size_as_json(fields: Fields) -> Int {
  var size = 0
  for name, value in fields { size += name.size + value.size + `"":"",`.size }
  size
}
