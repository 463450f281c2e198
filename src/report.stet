// REPORT's answer, which lists the requests that aren't complete.
//
// Each request may list every consumer, which is megabytes of JSON. So a report's statuses share
// one copy of each name, and it's written out in parts.
import json
import ./names { Consumer, RequestId }
import ./pages
import ./state { State }
import ./statuses { Status }

const requests_per_walk = 5
const part_size = 64 << 10

type SharedName = Frozen<Consumer>

pub type Report { open: Int, requests: List<Status<SharedName>> }

// A page of the open requests, oldest first.
pub fn outstanding(state: State, after: RequestId) -> Report {
  var requests = List<Status<SharedName>>(), consumers = Map<Consumer, SharedName>()

  // A walk of the whole page would hold too many large rows at once.
  for _ in 0..pages.max_items / requests_per_walk {
    last = requests.last()?.request else after
    rows = state.requests.open.all().after(last).limit(requests_per_walk).to_list()
    for (id, request) in rows {
      requests.push(statuses.describe(state, id, request, none, name => {
        consumers.get_or_insert_by(name, () => Frozen.of(name))
      }))
    }

    if rows.size < requests_per_walk { break }
  }

  Report { open: state.requests.open.size(), requests }
}

// Adds its JSON to `text`. Whenever that gets long, it's passed to `send` and emptied.
pub fn Report.write<E>(self, edit text: Text, send: fn(Str) fails E) {
  text.add("\{\"open\":{@open},\"requests\":[")
  for i, status in @requests {
    if i > 0 { text.add(",") }
    text.add(json.encode(status))
    if text.size >= part_size {
      send(text)
      text.clear()
    }
  }

  text.add("]}")
}
