// What's still outstanding, as operators and consumers are told it.
import json { Json }
import ./names { Consumer, Position, RequestId, Traveler }
import ./pages
import ./rejection { Rejection }
import ./requests { Request }
import ./state { State }

const requests_per_walk = 5
const part_size = 64 << 10

pub data Unconfirmed { consumer: Consumer, since: Moment }

pub data Status is Json {
  request: RequestId,
  traveler: Traveler,
  complete: Bool,
  opened: Moment,
  asked: Moment?,
  completed: Moment?,
  erasing: Bool,
  rewriting: Bool,
  held_count: Int,
  held: List<Position>,  // the first page of them
  unconfirmed: List<Unconfirmed>,
  confirmed: List<Consumer>,
}

pub fn status(state: State, id: RequestId) -> Status {
  claim fails == (state.requests.completed.row(id) is none and state.requests.open.row(id) is none)
  claim if succeeds {
    result.request == id and result.complete == (state.requests.completed.row(id) is not none)
  }

  if state.requests.completed.get(id) is some(done) {
    return describe(state, id, done.request, done.at)
  }

  describe(state, id, state.requests.open.get(id) else fail Rejection.missing, none)
}

// Each request may list every consumer, which is megabytes of JSON. So a report has each name once,
// and is written out in parts.
pub type Report {
  pub readonly open: Int,
  numbers: Map<Consumer, Size> = Map(),
  requests: List<Packed> = [],
}

// A status whose lists have been taken out, and refer to the report's consumers by number.
data Packed { status: Status, unconfirmed: List<(Size, Moment)>, confirmed: List<Size> }

// The requests that aren't complete, oldest first.
pub fn outstanding(state: State, after: RequestId) -> Report {
  var report = Report { open: state.requests.open.size() }

  // A walk of the whole page would hold too many large rows at once.
  for _ in 0..pages.max_items / requests_per_walk {
    last = report.requests.last()?.status.request else after
    rows = state.requests.open.all().after(last).limit(requests_per_walk).to_list()
    for (id, request) in rows { report.add(describe(state, id, request, none)) }
    if rows.size < requests_per_walk { break }
  }

  report
}

fn Report.add(edit self, whole: Status) {
  unconfirmed = whole.unconfirmed.map(each => (@number_of(each.consumer), each.since))
  confirmed = whole.confirmed.map(consumer => @number_of(consumer))
  @requests.push(Packed {
    status: Status { ..whole, unconfirmed: [], confirmed: [] },
    unconfirmed,
    confirmed,
  })
}

fn Report.number_of(edit self, consumer: Consumer) -> Size {
  @numbers.get_or_insert(consumer, @numbers.size)
}

fn Report.unpack(self, packed: Packed) -> Status {
  Status {
    ..packed.status,
    unconfirmed: packed.unconfirmed.map(((number, since)) => {
      Unconfirmed { consumer: @numbers.key_at(number), since }
    }),
    confirmed: packed.confirmed.map(number => @numbers.key_at(number)),
  }
}

// Adds its JSON to `text`. Whenever that gets long, it's passed to `send` and emptied.
pub fn Report.write<E>(self, edit text: Text, send: fn(Str) fails E) {
  text.add("\{\"open\":{@open},\"requests\":[")
  for i, packed in @requests {
    if i > 0 { text.add(",") }
    text.add(json.encode(@unpack(packed)))
    if text.size >= part_size {
      send(text)
      text.clear()
    }
  }

  text.add("]}")
}

fn describe(state: State, id: RequestId, request: Request, completed: Moment?) -> Status {
  all = state.requests
  var unconfirmed = List<Unconfirmed>(), confirmed = List<Consumer>()
  for consumer in request.notified.sorted() {
    match all.notices.waiting_since(id, consumer) {
      some(since) => unconfirmed.push(Unconfirmed { consumer, since })
      none => confirmed.push(consumer)
    }
  }

  // What was put off in a freed event no longer waits for a hold.
  freed = state.holds.freed.filter(position => all.put_off.has((id, position)))
  put_off = all.put_off.all().under(id).limit(pages.max_items + freed.size).keys().map(key => key.1)
  Status {
    request: id,
    traveler: request.traveler,
    complete: completed is not none,
    opened: request.opened,
    asked: request.asked,
    completed,
    erasing: request.sweep is not none or not freed.is_empty(),
    rewriting: request.unrewritten is not none,
    held_count: all.put_off.count_under(id) - freed.size,
    held: put_off.filter(position => not freed.has(position)).first_items(pages.max_items),
    unconfirmed,
    confirmed,
  }
}
