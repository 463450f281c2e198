// What a request is still waiting for, as STATUS and REPORT give it.
import json { Json }
import ./names { Consumer, Position, RequestId, Traveler }
import ./pages
import ./rejection { Rejection }
import ./requests { Request }
import ./state { State }

pub data Unconfirmed<Name> { consumer: Name, since: Moment }

// `Name` is how it holds a consumer's name, since a report's statuses share theirs.
pub data Status<Name> {
  request: RequestId,
  traveler: Traveler,
  complete: Bool,
  opened: Moment,
  asked: Moment?,
  completed: Moment?,
  erasing: Bool,
  rewriting: Bool,
  held_count: Int,
  held: List<Position>,  // the first page of them
  unconfirmed: List<Unconfirmed<Name>>,
  confirmed: List<Name>,
}

pub Status<Name: Json> is Json

pub fn of(state: State, id: RequestId) -> Status<Consumer> {
  claim fails == (state.requests.completed.row(id) is none and state.requests.open.row(id) is none)
  claim if succeeds {
    result.request == id and result.complete == (state.requests.completed.row(id) is not none)
  }

  if state.requests.completed.get(id) is some(done) {
    return describe(state, id, done.request, done.at, name => name)
  }

  request = state.requests.open.get(id) else fail Rejection.missing
  describe(state, id, request, none, name => name)
}

pub fn describe<Name: Owned>(
  state: State,
  id: RequestId,
  request: Request,
  completed: Moment?,
  name_of: fn(take Consumer) -> Name,
) -> Status<Name> {
  all = state.requests
  var unconfirmed = List<Unconfirmed<Name>>(), confirmed = List<Name>()
  for consumer in take request.notified.sorted() {
    match all.notices.waiting_since(id, consumer) {
      some(since) => unconfirmed.push(Unconfirmed { consumer: name_of(consumer), since })
      none => confirmed.push(name_of(consumer))
    }
  }

  // What was put off in a freed event no longer waits for a hold.
  freed = state.holds.freed.filter(position => all.put_off.has((id, position)))
  put_off = all.put_off.all().under(id).limit(pages.max_items + freed.size).keys().map(key => key.1)
  Status {
    request: id,
    traveler: request.traveler,
    complete: completed is not none,
    opened: request.opened,
    asked: request.asked,
    completed,
    erasing: request.sweep is not none or not freed.is_empty(),
    rewriting: request.unrewritten is not none,
    held_count: all.put_off.count_under(id) - freed.size,
    held: put_off.filter(position => not freed.has(position)).first_items(pages.max_items),
    unconfirmed,
    confirmed,
  }
}
