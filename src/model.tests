// A plain version of the rules in NOTES.md, which calls none of the server's code. state.tests
// compares the two.

pub type Person = ann | bo
pub type Reader = billing | crm
pub type Case = fare | fraud
pub type Field = card | mail | seat

// One person's fields in one event, and all that has happened to them.
pub data Detail {
  person: Person,
  values: Map<Field, Text>,
  sent: Set<(Reader, Field)> = Set(),
  is_asked: Bool = false,  // An ERASE has begun, so they may go once they aren't held.
  is_due: Bool = false,    // That has ended or their time is up, so they have to.
  is_erased: Bool = false,
  is_in_files: Bool = true,
  known_to: Set<Reader> = Set(),  // those who were sent any, and haven't confirmed its erasure
}

pub data Booking {
  position: Int,
  at: Moment,
  expires: Moment,
  train: Text,
  details: List<Detail>,
  holds: Set<Case> = Set(),
  sent_to: Set<Reader> = Set(),
}

// Returns the details that the reader is sent, each with just the values that it may see.
pub fn Booking.deliver(edit self, reader: Reader, granted: [Field]) -> List<Detail> {
  @sent_to.add(reader)
  var shown = List<Detail>()
  for edit detail in @details {
    values = detail.values.filter((field, _) => granted.has(field))
    if detail.is_erased or values.is_empty() { continue }
    detail.known_to.add(reader)
    for field, _ in values { detail.sent.add((reader, field)) }
    shown.push(Detail { person: detail.person, values })
  }

  shown
}

// Whether a reader with this grant finds the booking by this field.
pub fn Booking.has_field(self, name: Str, value: Str, granted: [Field]) -> Bool {
  if name == "train" { return @train == value }
  field = Field.from_name(name) else return false
  granted.has(field)
    and @details.any(detail => not detail.is_erased and detail.values.get(field) == value)
}

pub fn Booking.expire(edit self, now: Moment) {
  is_up = @expires <= now
  @make_due(_ => is_up)
}

pub fn Booking.release(edit self, case: Case, now: Moment) {
  @holds.swap_remove(case)
  if @holds.is_empty() { @expire(now) }
}

fn Booking.make_due(edit self, is_due: fn(Detail) -> Bool) {
  for edit detail in @details {
    if is_due(detail) { detail.is_due = true }
    if detail.is_due and @holds.is_empty() { detail.is_erased = true }
  }
}

pub data Model {
  bookings: List<Booking> = [],
  asked_since_rewrite: Set<Person> = Set(),
  grants: Map<Reader, List<Field>> = Map.of(Reader.all, reader => (reader, copy Field.all[..])),
}

pub fn Model.begin_erasing(edit self, person: Person) {
  @asked_since_rewrite.add(person)
  for edit booking in @bookings {
    for edit detail in booking.details {
      if detail.person == person { detail.is_asked = true }
    }
  }
}

// The rules don't say how much each batch of an ERASE does, so the model is told.
pub fn Model.follow_erasing(edit self, is_gone: fn(Int, Person) -> Bool) {
  for edit booking in @bookings {
    for edit detail in booking.details {
      if detail.is_asked and booking.holds.is_empty() and is_gone(booking.position, detail.person) {
        detail.is_erased = true
      }
    }
  }
}

pub fn Model.end_erasing(edit self, person: Person) {
  for edit booking in @bookings {
    booking.make_due(detail => detail.person == person and detail.is_asked)
  }
}

pub fn Model.confirm(edit self, reader: Reader, traveler: Str, position: Int) {
  for edit detail in @bookings[position - 1].details {
    if detail.person.name == traveler { detail.known_to.swap_remove(reader) }
  }
}

pub fn Model.rewrite(edit self) {
  @asked_since_rewrite = Set()
  for edit booking in @bookings {
    for edit detail in booking.details { detail.is_in_files = not detail.is_erased }
  }
}

pub fn Model.positions_where(self, person: Person, matches: fn(Detail) -> Bool) -> List<Int> {
  var positions = List<Int>()
  for booking in @bookings {
    if booking.details.any(detail => detail.person == person and matches(detail)) {
      positions.push(booking.position)
    }
  }

  positions
}

// Where the reader has to be told to forget this person.
pub fn Model.to_forget(self, reader: Reader, person: Person) -> List<Int> {
  @positions_where(person, detail => detail.is_erased and detail.known_to.has(reader))
}

pub fn Detail.is_outstanding(self) -> Bool {
  (@is_asked or @is_due) and (@is_in_files or not @known_to.is_empty())
}
