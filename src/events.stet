// The log. Each traveler's personal fields are a row apart from their event, so that they can be
// removed without touching the event or anyone else's row.
import json { Json }
import server/store
import ./names { Name, Position, Traveler }
import ./rejection { Rejection }

pub const max_travelers = 500

pub type Fields = Map<Text, Text>

// An event as its producer sends it.
pub data NewEvent is Json { fields: Fields = Map(), personal: Map<Traveler, Fields> = Map() }
  where personal.size <= max_travelers

// The part of an event that's kept for good. `traveler_count` includes those who've been erased.
pub data Event { at: Moment, fields: Fields, traveler_count: Size }

pub data PersonalIndexes { traveler: store.Index<Traveler> }

pub PersonalIndexes is store.Indexes<(Position, Traveler), Fields> {
  fn add_keys(edit self, key: (Position, Traveler), _fields: Fields) { @traveler.add(key.1) }
}

pub type PersonalTable = store.Table<(Position, Traveler), Fields, store.OnDisk, PersonalIndexes>

pub data ExpiryIndexes { due: store.Index<Moment> }

pub ExpiryIndexes is store.Indexes<Position, Moment> {
  fn add_keys(edit self, _position: Position, expires: Moment) { @due.add(expires) }
}

// When the time is up for each event's personal fields. The row goes once they have all been
// erased or put off.
pub type Expiries = store.Table<Position, Moment, store.OnDisk, ExpiryIndexes>

pub type EventLog {
  pub readonly next: Position = 1,
  pub readonly events: store.Table<Position, Event, store.OnDisk> = store.Table(),
  pub readonly personal: PersonalTable = store.Table(),
  pub readonly expiries: Expiries = store.Table(),
  positions_by_key: store.Table<(Text, Name), Position, store.OnDisk> = store.Table(),
}

pub EventLog is store.Tables

pub fn empty() -> EventLog { EventLog {} }

// Adds an event, unless this producer has used the key before. A retry then gets the first try's
// position and stores nothing, so it can't bring back fields that were erased in between.
pub fn EventLog.append(
  edit self,
  producer: Str,
  key: Name,
  event: NewEvent,
  now: Moment,
  keep: Duration,
) -> Position {
  // It only adds personal fields, and only to the new event.
  claim every other: (Position, Traveler) {
    identical(@personal.row(other), (old @personal).row(other))
      or (other.0 == old @next and event.personal.has(other.1) and @personal.row(other) is not none)
  }

  // A new key is never refused. Its event is stored as it was sent, with its time limit.
  claim if (old @positions_by_key).row((producer, key)) is none {
    succeeds and result == old @next and @next == result + 1 and @stores(result, event, now, keep)
  } else {
    identical(self, old self)
  }

  if @positions_by_key.get((producer, key)) is some(earlier) {
    if not @could_be(earlier, event) { fail Rejection.conflict }
    return earlier
  }

  position = @next
  @next += 1
  @positions_by_key.insert((producer, key), position)
  @events.insert(position, Event {
    at: now,
    fields: event.fields,
    traveler_count: event.personal.size,
  })

  for traveler, fields in event.personal { @personal.insert((position, traveler), fields) }
  if not event.personal.is_empty() { @expiries.insert(position, now + keep) }
  position
}

spec fn EventLog.stores(self, at: Position, event: NewEvent, now: Moment, keep: Duration) -> Bool {
  @events.row(at) is some(stored)
    and stored.at == now
    and identical(stored.fields, event.fields)
    and stored.traveler_count == event.personal.size
    and every traveler, fields in event.personal {
      identical(@personal.row((at, traveler)), some(fields)) and @expiries.row(at) == now + keep
    }
}

// Whether `event` agrees with all that's left of the one at this position.
fn EventLog.could_be(self, position: Position, event: NewEvent) -> Bool {
  stored = @events.get(position) else panic("a key's event is never removed")
  stored.fields == event.fields
    and stored.traveler_count == event.personal.size
    and @personal_at(position).all((traveler, fields) => event.personal.get(traveler) == fields)
}

// Whether there's an event at each position in `from..before`.
pub fn EventLog.has_all(self, from: Position, before: Position) -> Bool {
  claim result == every position in from..before { @events.row(position) is not none }

  for position in from..before {
    if not @events.has(position) { return false }
  }

  true
}

// The personal fields of an event that haven't been erased.
pub fn EventLog.personal_at(self, position: Position) -> Map<Traveler, Fields> {
  claim @has_personal(position, result)

  rows = @personal.all().under(position).to_list()
  prove every row in rows { identical(@personal.row((position, row.0.1)), some(row.1)) }
  prove every traveler: Traveler {
    if @personal.row((position, traveler)) is not none {
      rows.map(row => row.0).has((position, traveler))
    }
  }

  Map.of(rows, row => (row.0.1, row.1))
}

spec fn EventLog.has_personal(self, position: Position, personal: Map<Traveler, Fields>) -> Bool {
  every traveler: Traveler {
    identical(personal.get(traveler), @personal.row((position, traveler)))
  }
}

// Whether the event has exactly this many travelers left.
pub spec fn EventLog.has_travelers(self, position: Position, count: Int) -> Bool {
  any left: Map<Traveler, Fields> { @has_personal(position, left) and left.size == count }
}

// The first `limit` positions in `from..before` that still have fields of this traveler.
pub fn EventLog.positions_of(
  self,
  traveler: Traveler,
  from: Position,
  before: Position,
  limit: Int,
) -> List<Position> {
  claim result.size <= max(limit, 0)
  claim every position in result { from <= position < before }
  claim result.is_sorted()

  rows = @personal.all_with_key(it => it.traveler, traveler).from(from).before(before)
  positions = rows.limit(limit).keys().map(key => key.0)
  if not positions.all(at => from <= at < before) { panic("a walk stays in its range") }
  if not positions.is_sorted() { panic("a walk goes in order") }
  positions
}

// Each call of `positions_of` so far found its positions in order, and missed none. A proof doesn't
// know what an index on disk holds, so the claims that depend on that have this as a condition.
pub spec fn index_has_missed_nothing() -> Bool {
  every EventLog.positions_of(log, traveler, from, before, limit) returned found {
    log.has_no_others(traveler, from, before, limit, found)
  }
}

// A full list is only complete as far as its last position.
spec fn EventLog.has_no_others(
  self,
  traveler: Traveler,
  from: Position,
  before: Position,
  limit: Int,
  found: [Position],
) -> Bool {
  end = if found.size < limit { before } else { found.last() else from }
  every at: Position {
    if from <= at < end and @personal.row((at, traveler)) is not none { found.has(at) }
  }
}

pub fn EventLog.erase(edit self, position: Position, traveler: Traveler) {
  @personal.remove((position, traveler))
}

pub spec fn EventLog.is_past_limit(self, position: Position, now: Moment) -> Bool {
  @expiries.row(position) is some(limit) and limit <= now
}

pub fn EventLog.is_overdue(self, position: Position, now: Moment) -> Bool {
  claim result == @is_past_limit(position, now)

  @expiries.get(position) is some(expires) and expires <= now
}

// The overdue positions in `from..before`, in order.
pub fn EventLog.overdue_in(self, from: Position, before: Position, now: Moment) -> List<Position> {
  claim every at: Position {
    result.has(at) == (from <= at < before and @is_past_limit(at, now))
  }

  rows = @expiries.all().from(from).before(before).to_list()
  prove every row in rows { from <= row.0 < before and @expiries.row(row.0) == row.1 }
  prove every at: Position {
    if from <= at < before and @expiries.row(at) is not none { rows.map(row => row.0).has(at) }
  }

  rows.filter(row => row.1 <= now).map(row => row.0)
}

pub fn EventLog.longest_overdue(self, now: Moment, limit: Int) -> List<Position> {
  @expiries.all_by(it => it.due).through(now).limit(limit).keys()
}

pub fn EventLog.next_expiry(self) -> Moment? {
  @expiries.all_by(it => it.due).limit(1).values().first()
}

pub fn EventLog.clear_expiry(edit self, position: Position) { @expiries.remove(position) }
