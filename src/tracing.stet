// Tells an operator which consumers were sent which of a traveler's fields.
import json { Json }
import ./events { Fields }
import ./names { Consumer, FieldName, Position, Traveler }
import ./pages
import ./state { State }

pub data Recipient { consumer: Consumer, fields: List<FieldName> }

pub data TracedEvent is Json {
  position: Position,
  fields: List<FieldName>,
  held: Bool,
  sent: List<Recipient>,
}

pub data Trace is Json { events: List<TracedEvent> }

// A page of the events that still have this traveler.
pub fn list(state: State, traveler: Traveler, after: Position?) -> Trace {
  claim every event in result.events {
    event.position > (after else 0) and is_exact(event, state, traveler)
  }

  last = after else 0
  var page = Trace { events: [] }, bytes = 0
  if last >= state.log.next { return page }

  for position in state.log.positions_of(traveler, last + 1, state.log.next, pages.max_items) {
    if bytes >= pages.max_bytes { break }
    event = describe(state, traveler, position)
    bytes += json.encode(event).size
    page.events.push(event)
  }

  page
}

fn describe(state: State, traveler: Traveler, position: Position) -> TracedEvent {
  claim result.position == position and is_exact(result, state, traveler)

  stored =
    state.log.personal.get((position, traveler)) else panic("the index only finds stored rows")
  fields = stored.keys().sorted()
  prove every name: FieldName { fields.has(name) == stored.has(name) }

  spec traced = stored
  copies = state.sent.copies_of(Map.of_pairs([(position, stored)]), on_read: _ => {})
  consumers = copies.consumers()
  var sent = List<Recipient>()
  for done, consumer in consumers {
    invariant every who: Consumer {
      sent.any(each => each.consumer == who) == consumers[..done].has(who)
    }

    invariant every each in sent { was_sent_exactly(each, state, position, traced) }

    sent.push(Recipient { consumer, fields: state.sent.fields_sent(consumer, position, fields) })
  }

  TracedEvent { position, fields, held: state.holds.held.has(position), sent }
}

// It names exactly the traveler's stored fields, and exactly who was sent which of them.
spec fn is_exact(event: TracedEvent, state: State, traveler: Traveler) -> Bool {
  at = event.position
  stored = state.log.personal.row((at, traveler)) else return false
  event.held == (state.holds.held.row(at) is not none)
    and (every name: FieldName { event.fields.has(name) == stored.has(name) })
    and (every who: Consumer {
      event.sent.any(sent => sent.consumer == who) == state.sent.was_sent_any(who, at, stored)
    })
    and every sent in event.sent { was_sent_exactly(sent, state, at, stored) }
}

spec fn was_sent_exactly(sent: Recipient, state: State, at: Position, stored: Fields) -> Bool {
  every name: FieldName {
    sent.fields.has(name)
      == (stored.has(name) and state.sent.was_sent_field(sent.consumer, at, name))
  }
}
