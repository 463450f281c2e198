// A plain version of the rules in NOTES.md, which calls none of the server's code. state.tests
// compares the two.

pub type Person = ann | bo
pub type Reader = billing | crm
pub type Case = fare | fraud

// One person's fields in one event, and all that has happened to them.
pub data Detail {
  position: Int,
  person: Person,
  expires: Moment,
  is_due: Bool = false,
  is_erased: Bool = false,
  is_in_files: Bool = true,
  known_to: Set<Reader> = Set(),  // those who were sent it, and haven't confirmed its erasure
}

pub data Model { size: Int = 0, details: List<Detail> = [], holds: Set<(Case, Int)> = Set() }

pub fn Model.append(edit self, people: [Person], expires: Moment) {
  @size += 1
  for person in people { @details.push(Detail { position: @size, person, expires }) }
}

// Returns whose fields the reader is sent.
pub fn Model.deliver(edit self, reader: Reader, position: Int) -> List<Person> {
  var people = List<Person>()
  for edit detail in @details {
    if detail.position == position and not detail.is_erased {
      detail.known_to.add(reader)
      people.push(detail.person)
    }
  }

  people
}

pub fn Model.erase_where(edit self, is_due: fn(Detail) -> Bool) {
  for edit detail in @details {
    if is_due(detail) { detail.is_due = true }
    position = detail.position
    if detail.is_due and not @holds.any(hold => hold.1 == position) { detail.is_erased = true }
  }
}

pub fn Model.release(edit self, case: Case) {
  @holds.retain(hold => hold.0 != case)
  @erase_where(_ => false)
}

pub fn Model.confirm(edit self, reader: Reader, traveler: Str, position: Int) {
  for edit detail in @details {
    if detail.person.name == traveler and detail.position == position {
      detail.known_to.swap_remove(reader)
    }
  }
}

pub fn Model.rewrite(edit self) {
  for edit detail in @details { detail.is_in_files = not detail.is_erased }
}

// What the reader has to be told to forget, in order, each as in "ann@1".
pub fn Model.to_forget(self, reader: Reader) -> List<Text> {
  owed = @details.filter(detail => detail.is_erased and detail.known_to.has(reader))
  owed.map(detail => "{detail.person.name}@{detail.position}").sorted()
}

pub fn Model.is_outstanding(self, person: Person) -> Bool {
  @details.any(detail => {
    detail.person == person
      and detail.is_due
      and (detail.is_in_files or not detail.known_to.is_empty())
  })
}
