// Makes the pages of events that consumers are sent.
import json { Json }
import ./disputes
import ./erasure
import ./events { EventLog, Fields }
import ./expiry
import ./grants { Grant }
import ./names { Consumer, FieldName, Position, Traveler }
import ./pages
import ./promises
import ./rejection { Rejection }
import ./state { State }

// A page ends early with the event that brings it to this many travelers whose time is up.
const max_overdue_travelers = 100

pub type PageSize = Int where 1 <= it <= 1_000

// `erased` is the number of travelers whose fields have been removed.
pub data Delivery is Json {
  position: Position,
  at: Moment,
  fields: Fields,
  personal: Map<Traveler, Fields>,
  erased: Int,
}

// `next` is the first position that wasn't looked at.
pub data Page is Json { events: List<Delivery>, next: Position }

// It has at most `count` events, and has looked at no more than that.
pub spec fn Page.is_within(self, from: Position, count: Int) -> Bool {
  @events.size <= count and @next <= from + count
}

// What a FIND looks for, among an event's shared fields and its travelers'.
pub data Search is Json { field: FieldName, value: Text }

// If there's more to erase first, try again with this count.
pub type Attempt = page(Page) | erasing(count: PageSize)

// Erases the fields that are due in up to `count` events, and makes their page once that's done.
// The background work can be behind, as it is after a restart.
pub fn attempt(
  edit state: State,
  consumer: Consumer,
  from: Position,
  count: PageSize,
  now: Moment,
  search: Search? = none,
) -> Attempt {
  claim fails == (from > state.log.next)

  // A page is just as `deliver` made it for these arguments. With none, nothing counts as sent.
  claim before deliver(_, who, start, limit, at, wanted) {
    who == consumer and start == from and limit <= count and at == now and wanted == search
  }

  claim if succeeds and result is :page(page) {
    deliver.calls.size == 1
      and any deliver(_, _, _, _, _, _) returned made { identical(made, page) }
  } else {
    identical(state.sent, (old state).sent)
  }

  // A page stays within `count` events, and so does a retry.
  claim if succeeds {
    match result {
      :page(page) => page.is_within(from, count)
      :erasing(limit) => limit <= count
    }
  }

  claim erasure.only_erases_due(old state, state, now)
  claim promises.erases_by_the_rules(old state, state, now)
    and state.sent.remembers((old state).sent)

  if from > state.log.next { fail Rejection.missing }

  var overdue = state.log.overdue_in(from, from + count, now)
  limit = count_for_page(state.log, overdue, from, count)
  overdue.retain(position => position < from + limit)
  has_freed = state.holds.freed.any(position => from <= position < from + limit)
  if has_freed and disputes.erase_freed(edit state, now) is :unfinished { return :erasing(limit) }

  spec earlier = state
  progress = expiry.expire(edit state, overdue, now)
  proof promises.add_up(old state, earlier, state, now)
  if progress is :unfinished { return :erasing(limit) }

  :page(deliver(edit state, consumer, from, limit, now, search))
}

// How many events a page may look at, given those that are overdue. This doesn't go by a batch's
// weight, which would tell a consumer about the others' notices.
fn count_for_page(log: EventLog, overdue: [Position], from: Position, count: PageSize) -> PageSize {
  proved require every at in overdue { from <= at < from + count }

  claim result <= count

  var travelers = 0
  for position in overdue {
    travelers += log.personal.count_under(position)
    if travelers >= max_overdue_travelers { return position + 1 - from }
  }

  count
}

// Reads events and records them as sent. Both happen in one change, which is saved before the page
// goes out, so neither an erasure nor a crash can miss a consumer. With a `search`, it passes over
// the events that don't match, though they still count toward `count`.
fn deliver(
  edit state: State,
  consumer: Consumer,
  from: Position,
  count: PageSize,
  now: Moment,
  search: Search?,
) -> Page {
  proved require from <= state.log.next
  proved require every at: Position {
    if from <= at < from + count {
      not state.log.is_past_limit(at, now) and not state.holds.freed.has(at)
    }
  }

  // It looks at up to `count` events, and at one at least unless it's at the end of the log.
  claim from <= result.next <= min(from + count, state.log.next)
    and (result.next == from) == (from == state.log.next)
    and result.events.size <= count

  // Of those, it has each one that matches, once and in order, and no other.
  claim is_in_order(result, from)
    and has_each_match(result, from, search, state.log, state.grants.get(consumer))

  // A match never tells the consumer of a value that it isn't being sent.
  claim if search is some(wanted) {
    every event in result.events { shows_value(event, wanted) }
  }

  // Without a search it skips no position, and it's only empty at the end of the log.
  claim if search is none {
    result.next == from + result.events.size
      and result.events.is_empty() == (from == state.log.next)
      and every i, event in result.events { event.position == from + i }
  }

  // Each event has exactly the granted fields that are left.
  claim every event in result.events { is_as_granted(event, state.log, state.grants.get(consumer)) }

  // Nobody's fields are sent after their time is up, unless a dispute holds them.
  claim if promises.limits_all_fields(state) {
    every event in result.events { is_in_time(event, state, now) }
  }

  // Exactly the page is recorded as sent, and only to this consumer.
  claim has_recorded(old state, state, consumer, state.grants.get(consumer), result.events)

  // Whatever the grant, no traveler goes out unless erasing them would give this consumer a notice.
  claim every event in result.events { would_be_chased(event, state, consumer) }

  grant = state.grants.get(consumer)
  var page = Page { events: [], next: from }, bytes = 0
  while page.next < state.log.next and page.next - from < count {
    invariant if page.next == from { bytes == 0 }
    invariant page.events.size <= page.next - from
    invariant if search is none {
      page.next == from + page.events.size
        and every i, event in page.events { event.position == from + i }
    }

    invariant is_in_order(page, from) and has_each_match(page, from, search, state.log, grant)
    invariant every event in page.events { is_as_granted(event, state.log, grant) }
    invariant has_recorded(old state, state, consumer, grant, page.events)

    if bytes >= pages.max_bytes { break }

    // A search only sees what would be sent, or a match would confirm a guess at a hidden value.
    delivery = as_granted(state.log, grant, page.next)
    page.next += 1
    if search is some(wanted) and not wanted.matches(delivery) { continue }

    record(edit state, consumer, grant, delivery)

    // Only what's sent is measured, or a page's end would give away the size of a hidden value.
    bytes += json.encode(delivery).size
    page.events.push(delivery)
  }

  prove every event in page.events { would_be_chased(event, state, consumer) } by {
    sent_travelers_are_on_record(old state, state, consumer, grant, page.events, event)
  }

  page
}

spec fn has_position(page: [Delivery], at: Position) -> Bool {
  page.any(event => event.position == at)
}

spec fn is_in_order(page: Page, from: Position) -> Bool {
  every i, event in page.events {
    from <= event.position < page.next and (i == 0 or page.events[i - 1].position < event.position)
  }
}

spec fn has_each_match(
  page: Page,
  from: Position,
  search: Search?,
  log: EventLog,
  grant: Grant,
) -> Bool {
  every at: Position {
    has_position(page.events, at) == (from <= at < page.next and is_match(search, log, grant, at))
  }
}

// The stored event has the value in a shared field, or in a traveler's that's granted.
spec fn is_match(search: Search?, log: EventLog, grant: Grant, at: Position) -> Bool {
  wanted = search else return true
  (log.events.row(at) is some(event) and event.fields.get(wanted.field) == wanted.value)
    or (grant.allows(wanted.field) and any traveler: Traveler {
      log.personal.row((at, traveler))?.get(wanted.field) == wanted.value
    })
}

spec fn shows_value(event: Delivery, search: Search) -> Bool {
  event.fields.get(search.field) == search.value or any traveler: Traveler {
    event.personal.get(traveler)?.get(search.field) == search.value
  }
}

spec fn is_as_granted(event: Delivery, log: EventLog, grant: Grant) -> Bool {
  log.events.row(event.position) is some(stored)
    and event.at == stored.at
    and identical(event.fields, stored.fields)
    and log.has_travelers(event.position, stored.traveler_count - event.erased)
    and every traveler: Traveler {
      grant.shows(log.personal.row((event.position, traveler)), event.personal.get(traveler))
    }
}

spec fn is_in_time(event: Delivery, state: State, now: Moment) -> Bool {
  every traveler: Traveler {
    if event.personal.has(traveler) and state.holds.held.row(event.position) is none {
      state.log.expiries.row(event.position) is some(expires) and now < expires
    }
  }
}

spec fn has_recorded(
  before: State,
  after: State,
  consumer: Consumer,
  grant: Grant,
  page: [Delivery],
) -> Bool {
  every who: Consumer {
    every at: Position {
      is_sent = who == consumer and has_position(page, at)
      after.sent.was_sent(who, at) == (before.sent.was_sent(who, at) or is_sent)
        and every name: FieldName {
          is_granted = is_sent and grant.allows(name)
          has_recorded_if(is_granted, before, after, who, at, name)
        }
    }
  }
}

// A granted field is recorded if any traveler there has it. No other is, and none is forgotten.
spec fn has_recorded_if(
  is_granted: Bool,
  before: State,
  after: State,
  who: Consumer,
  at: Position,
  name: FieldName,
) -> Bool {
  was_recorded = before.sent.was_sent_field(who, at, name)
  if after.sent.was_sent_field(who, at, name) { return was_recorded or is_granted }
  not was_recorded and every traveler: Traveler {
    not (is_granted and after.log.personal.row((at, traveler)) is some(fields) and fields.has(name))
  }
}

spec fn would_be_chased(event: Delivery, state: State, consumer: Consumer) -> Bool {
  every traveler: Traveler {
    if event.personal.has(traveler) {
      promises.was_sent(state, consumer, (event.position, traveler))
    }
  }
}

proof fn sent_travelers_are_on_record(
  before: State,
  after: State,
  consumer: Consumer,
  grant: Grant,
  page: [Delivery],
  event: Delivery,
) {
  require has_recorded(before, after, consumer, grant, page)
  require page.has(event), is_as_granted(event, after.log, grant)

  claim would_be_chased(event, after, consumer)

  // A traveler who's shown has a first field, which is stored, granted and so recorded.
  prove every traveler: Traveler {
    if event.personal.get(traveler) is some(shown) {
      not shown.is_empty()
        and shown.has(shown.key_at(0))
        and grant.allows(shown.key_at(0))
        and after.log.personal.row((event.position, traveler)) is some(stored)
        and stored.has(shown.key_at(0))
        and after.sent.was_sent_field(consumer, event.position, shown.key_at(0))
    }
  }
}

fn as_granted(log: EventLog, grant: Grant, position: Position) -> Delivery {
  claim result.position == position and is_as_granted(result, log, grant)

  event = log.events.get(position) else panic("the log has no gaps")
  stored = log.personal_at(position)
  erased = event.traveler_count - stored.size
  Delivery { position, at: event.at, erased, fields: event.fields, personal: grant.filter(stored) }
}

fn Search.matches(self, event: Delivery) -> Bool {
  claim result == shows_value(event, self)

  event.fields.get(@field) == @value
    or event.personal.any((_, fields) => fields.get(@field) == @value)
}

fn record(edit state: State, consumer: Consumer, grant: Grant, event: Delivery) {
  claim if is_as_granted(event, state.log, grant) {
    has_recorded(old state, state, consumer, grant, [event])
  }

  match grant {
    :all => state.sent.record(consumer, event.position)
    :only(_) => state.sent.record(consumer, event.position, only: names_in(event.personal))
  }
}

fn names_in(personal: Map<Traveler, Fields>) -> Set<FieldName> {
  claim every name: FieldName {
    result.has(name) == any _, fields in personal { fields.has(name) }
  }

  var found = Set<FieldName>()
  for _, fields in personal { found.extend(fields.keys()) }
  found
}
