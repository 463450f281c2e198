// Erases a traveler's fields. Each function here is one change to the store, or part of one.
import ./names { Consumer, Position, RequestId, Traveler }
import ./notices { Notice }
import ./requests { Sweep }
import ./state { State }

// Other writers wait for a change, so one erases a traveler from this many events at most.
const batch_size = 100

const resume_after = 5s

// Begins to erase a traveler from every event so far. Call `sweep` until `is_sweeping` is false.
pub fn ask(edit state: State, traveler: Traveler, now: Moment) -> RequestId {
  id = state.requests.open_for(traveler, now)
  from = state.requests.open.get(id)?.sweep?.from else 1
  state.requests.set_sweep(id, Sweep { from, before: state.log.next, resume_at: now })
  sweep(edit state, id, now)
  id
}

pub fn is_sweeping(state: State, id: RequestId) -> Bool {
  state.requests.open.get(id)?.sweep is not none
}

// Erases the next batch of a request's events, if it has any left.
pub fn sweep(edit state: State, id: RequestId, now: Moment) {
  request = state.requests.open.get(id) else return
  range = request.sweep else return
  found = state.log.positions_of(request.traveler, range.from, range.before, batch_size + 1)
  erase(edit state, id, request.traveler, found.first_items(batch_size), now)

  rest = found.get(batch_size).map(from => Sweep { ..range, from, resume_at: now + resume_after })
  state.requests.set_sweep(id, rest)
  state.requests.settle(id, now)
}

// Removes the traveler's fields from these events, and gives each consumer that was sent any of
// them one notice, which lists just those.
fn erase(edit state: State, id: RequestId, traveler: Traveler, positions: [Position], now: Moment) {
  var sent_to = Map<Consumer, List<Position>>()
  for position in positions {
    state.log.erase(position, traveler)
    for consumer in state.sent.recipients(position) {
      sent_to.get_or_insert(consumer, []).push(position)
    }
  }

  if not positions.is_empty() { state.requests.await_rewrite(id) }
  for consumer, sent in sent_to {
    state.requests.notify(id, consumer, Notice { traveler, positions: sent, since: now })
  }
}
