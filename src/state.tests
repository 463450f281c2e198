// Takes random steps on a State and on the plain model, and compares them after each. A step is one
// change, so it does just one batch of an ERASE or a RELEASE, and any other may come before the
// next.
import sim
import ./bookings { broken_rule, keep, name }
import ./disputes
import ./events { Fields, NewEvent }
import ./expiry
import ./model { Booking, Case, Detail, Field, Model, Person, Reader }
import ./names { NoticeId, Position, RequestId, Traveler }
import ./notices { ListedNotice }
import ./reading
import ./sweeping
import ./tracing

type Step =
  | append
  | deliver
  | find
  | ask
  | sweep
  | confirm
  | hold
  | release
  | rewrite
  | pass_time
  | expire
  | grant

type Pair {
  state: State = State {},
  plain: Model = Model {},
  now: Moment = bookings.now,
  erasing: Map<Person, RequestId> = Map(),  // the ERASEs that are between batches
}

// `span` is the most events that a read, a search or a hold may name.
fn Pair.take_step(edit self, step: Step, span: Int) {
  before = copy @state
  position: Position = 1 + Sim.below(@plain.bookings.size)
  match step {
    :append => @append(Person.all.filter(_ => Sim.below(3) > 0))
    :deliver => @deliver(sim.one_of(Reader.all), position, 1 + Sim.below(span))
    :find => @find(sim.one_of(Reader.all), position, 1 + Sim.below(span))
    :ask => @ask(sim.one_of(Person.all))
    :sweep => @sweep(sim.one_of(Person.all))
    :confirm => @confirm(sim.one_of(Reader.all))
    :hold => @hold(sim.one_of(Case.all), position, 1 + Sim.below(span))
    :release => @release(sim.one_of(Case.all))
    :rewrite => @rewrite()
    :grant => @grant(sim.one_of(Reader.all))
    :pass_time => @now += keep / 4
    :expire => {
      expect expiry.expire(edit @state, [position], @now) is :finished
      @plain.bookings[position - 1].expire(@now)
    }
  }

  expect broken_rule(before, @state, @now) is none
  @compare()
}

fn one_field(field: Str, value: Str) -> Fields { Map<Text, Text>.of_pairs([(field, value)]) }

fn personal_fields(details: [Detail]) -> Map<Traveler, Fields> {
  Map.of(details, detail => {
    fields: Fields = Map.of_pairs(detail.values.map((field, value) => ("{field.name}", value)))
    (name(detail.person.name), fields)
  })
}

// Any of the fields, or none, and not in the order of their names.
fn some_fields() -> List<Field> { Field.all.filter(_ => Sim.below(2) == 0).reversed() }

fn Pair.grant(edit self, reader: Reader) {
  if Sim.below(4) == 0 {
    @state.grants.set(reader.name, :all)
    @plain.grants[reader] = Field.all[..]
  } else {
    fields = some_fields()
    @state.grants.set(reader.name, :only(Set.of(fields.map(field => "{field.name}"))))
    @plain.grants[reader] = fields
  }
}

// Most values are unique, but a search needs some that several events and fields have.
const common_value = "the usual"

fn or_common(value: Str) -> Text {
  if Sim.below(3) == 0 { common_value } else { value }
}

fn Pair.append(edit self, people: [Person]) {
  position = @plain.bookings.size + 1
  details = people.map(person => {
    values = Map.of(some_fields(), field => {
      (field, or_common("{person.name}'s {field.name} in {position}"))
    })

    Detail { person, values }
  })

  train = or_common("IC {position}")
  booking = Booking { position, at: @now, expires: @now + keep, train, details }
  event = NewEvent { fields: one_field("train", booking.train), personal: personal_fields(details) }
  expect @state.log.append("shop", name("k{position}"), event, @now, keep) == position
  @plain.bookings.push(booking)
}

fn Pair.find(edit self, reader: Reader, from: Position, count: reading.PageSize) {
  field = sim.one_of(field_names(_ => true) + ["train"])
  at = from + Sim.below(count)
  rare = if field == "train" { "IC {at}" } else { "ann's {field} in {at}" }
  value = if Sim.below(3) == 0 { rare } else { common_value }
  @deliver(reader, from, count, reading.Search { field, value })
}

fn Pair.deliver(
  edit self,
  reader: Reader,
  from: Position,
  count: reading.PageSize,
  search: reading.Search? = none,
) {
  page = bookings.read_page(edit @state, reader.name, from, count, @now, search)
  granted = @plain.grants[reader]
  var overdue = 0, expected = List<reading.Delivery>()
  for position in from..page.next {
    edit booking = @plain.bookings[position - 1]
    if booking.expires <= @now {
      overdue += booking.details.count(detail => not detail.is_erased)
    }

    booking.expire(@now)
    if search is some(wanted) and not booking.has_field(wanted.field, wanted.value, granted) {
      continue
    }

    sent = booking.deliver(reader, granted)
    expected.push(reading.Delivery {
      position: booking.position,
      at: booking.at,
      fields: one_field("train", booking.train),
      personal: personal_fields(sent),
      erased: booking.details.count(detail => detail.is_erased),
    })
  }

  end = min(from + count, @plain.bookings.size + 1)
  expect page.events == expected
  expect page.next == end or (page.next < end and overdue >= 100)
}

fn Pair.ask(edit self, person: Person) {
  @erasing[person] = sweeping.ask(edit @state, name(person.name), @now)
  @plain.begin_erasing(person)
  @follow_batch()
}

fn Pair.sweep(edit self, person: Person) {
  id = @erasing.get(person) else return
  sweeping.sweep(edit @state, id, @now)
  @follow_batch()
}

fn Pair.follow_batch(edit self) {
  @plain.follow_erasing((at, person) => not @state.log.personal.has((at, name(person.name))))
  for person, id in copy @erasing {
    if sweeping.is_sweeping(@state, id) { continue }
    @erasing.swap_remove(person)
    @plain.end_erasing(person)
  }
}

fn Pair.hold(edit self, case: Case, from: Position, count: Int) {
  positions = List<Position>.filled_by(min(count, @plain.bookings.size + 1 - from), i => from + i)
  disputes.hold(edit @state, name(case.name), positions)
  for position in positions { @plain.bookings[position - 1].holds.add(case) }
}

fn Pair.release(edit self, case: Case) {
  dispute = name(case.name)
  @state.holds.begin_release(dispute)
  released = disputes.release(edit @state, dispute, @now)
  var ended = 0
  for edit booking in @plain.bookings {
    is_held = @state.holds.held.get(booking.position) is some(hold) and hold.disputes.has(dispute)
    if booking.holds.has(case) and not is_held {
      booking.release(case, @now)
      ended += 1
    }
  }

  expect released == ended and (released > 0 or not @holds_any(case))
  @follow_batch()
}

fn Pair.holds_any(self, case: Case) -> Bool {
  @plain.bookings.any(booking => booking.holds.has(case))
}

fn Pair.rewrite(edit self) {
  _ = @state.requests.mark_rewritten(@state.requests.erasure_count, @now)
  @plain.rewrite()
}

fn Pair.notices(self, reader: Reader) -> List<ListedNotice> {
  var listed = List<ListedNotice>()
  loop {
    page = @state.requests.notices.list(reader.name, listed.last()?.notice else NoticeId(0))
    if page.notices.is_empty() { return listed }
    listed.append(page.notices)
  }
}

fn Pair.confirm(edit self, reader: Reader) {
  waiting = @notices(reader)
  if not waiting.is_empty() { @confirm_notice(reader, sim.one_of(waiting)) }
}

fn Pair.confirm_notice(edit self, reader: Reader, notice: ListedNotice) {
  @state.requests.confirm(reader.name, notice.notice, @now)
  for position in notice.positions { @plain.confirm(reader, notice.traveler, position) }
}

fn Pair.compare(self) {
  for booking in @plain.bookings {
    at: Position = booking.position
    for detail in booking.details {
      expect @state.log.personal.has((at, name(detail.person.name))) == not detail.is_erased
    }

    recipients = @state.sent.recipients(at)
    expect Reader.all.all(reader => recipients.has(reader.name) == booking.sent_to.has(reader))
    disputes = @state.holds.held.get(at)?.disputes else []
    expect Case.all.all(case => disputes.has(name(case.name)) == booking.holds.has(case))
  }

  for person in Person.all {
    @compare_request(person)
    @compare_trace(person)
  }
}

fn Pair.compare_trace(self, person: Person) {
  var expected = List<tracing.TracedEvent>()
  for booking in @plain.bookings {
    detail = booking.details.first_where(each => each.person == person) else continue
    if not detail.is_erased { expected.push(traced(booking, detail)) }
  }

  var after: Position? = none
  for page in expected.chunks(100) {
    expect tracing.list(@state, name(person.name), after).events == page
    after = page.last()?.position
  }

  expect tracing.list(@state, name(person.name), after).events.is_empty()
}

fn traced(booking: Booking, detail: Detail) -> tracing.TracedEvent {
  sent = Reader.all.map(reader => tracing.Recipient {
    consumer: reader.name,
    fields: field_names(field => detail.sent.has((reader, field))),
  })

  tracing.TracedEvent {
    position: booking.position,
    fields: field_names(field => detail.values.has(field)),
    held: not booking.holds.is_empty(),
    sent: sent.filter(recipient => not recipient.fields.is_empty()),
  }
}

fn field_names(matches: fn(Field) -> Bool) -> List<Text> {
  Field.all.filter(field => matches(field)).map(field => "{field.name}")
}

fn Pair.compare_request(self, person: Person) {
  var unconfirmed = List<Text>()
  for reader in Reader.all {
    told = @notices(reader).filter(notice => notice.traveler == person.name)
    expect told.flat_map(notice => notice.positions).sorted() == @plain.to_forget(reader, person)
    if not told.is_empty() { unconfirmed.push(reader.name) }
  }

  open = bookings.read_report(@state, RequestId(0)).requests
    .filter(status => status.traveler == person.name)
  is_newly_asked = @plain.asked_since_rewrite.has(person)
  outstanding = @plain.positions_where(person, detail => detail.is_outstanding())
  expect open.size == if is_newly_asked or not outstanding.is_empty() { 1 } else { 0 }
  status = open.first() else return
  held = @plain.positions_where(person, detail => detail.is_due and not detail.is_erased)
  in_files = @plain.positions_where(person, detail => detail.is_erased and detail.is_in_files)
  expect not status.complete and status.erasing == @erasing.has(person)
  expect status.rewriting == (is_newly_asked or not in_files.is_empty())
  expect status.unconfirmed.map(waiting => waiting.consumer) == unconfirmed
  expect status.erasing or (status.held_count == held.size and status.held == held.first_items(100))
}

// Lets all the work end, after which no request may be left open.
fn Pair.finish(edit self) {
  for _ in 0..10 {
    for person in Person.all { @sweep(person) }
    for case in Case.all.filter(case => @holds_any(case)) { @release(case) }
  }

  @compare()
  for reader in Reader.all {
    for notice in @notices(reader) { @confirm_notice(reader, notice) }
  }

  @rewrite()
  expect bookings.read_report(@state, RequestId(0)).open == 0
}

test "a short, busy history agrees with the model, and no step breaks a rule" (_seed: u64) {
  var pair = Pair {}
  pair.append(Person.all.filter(_ => Sim.below(3) > 0))
  for _ in 0..100 { pair.take_step(sim.one_of(Step.all), span: 3) }
  pair.finish()
}

test "a long history agrees with the model, whatever comes between the batches" (_seed: u64) {
  set_time_limit(120s)
  var pair = Pair {}
  for i in 0..260 + Sim.below(70) {
    pair.append(Person.all.filter(_ => i % 5 > 0 or Sim.below(2) == 0))
  }

  for reader in Reader.all { pair.deliver(reader, 1 + Sim.below(70), 130) }
  pair.grant(:crm)
  pair.deliver(:crm, 100 + Sim.below(70), 130)
  pair.hold(:fare, 1 + Sim.below(140), 110 + Sim.below(110))
  pair.now += keep / 4 * Sim.below(4)

  // The random steps begin partway through both an ERASE and a RELEASE.
  pair.ask(:ann)
  pair.release(:fare)
  expect pair.erasing.has(:ann) and pair.holds_any(:fare)
  for _ in 0..33 { pair.take_step(sim.one_of(Step.all), span: 220) }
  pair.finish()
}
