// Carries out an ERASE, by sweeping through a traveler's events a batch at a time.
import ./batches { Batch }
import ./erasure
import ./events
import ./names { RequestId, Traveler }
import ./notices
import ./promises { Key, is_erased }
import ./requests { Sweep }
import ./state { State }

// Begins to erase a traveler from every event so far. Call `sweep` until `is_sweeping` is false.
pub fn ask(edit state: State, traveler: Traveler, now: Moment) -> RequestId {
  claim promises.are_kept(old state, state, now)

  // It leaves other travelers alone.
  claim every key: Key {
    if is_erased(old state, state, key) { key.1 == traveler }
  }

  // The request is this traveler's, and covers every event so far.
  claim state.requests.covers(result, traveler, state.log.next)

  // No earlier rewrite will do for it, even if it finds no rows. The files may also hold what was
  // written of an APPEND that failed.
  claim state.requests.open.row(result)?.unrewritten is some(last)
    and last > (old state).requests.erasure_count

  claim if events.index_has_missed_nothing() { promises.passes_nothing_over(old state, state) }

  id = state.requests.open_for(traveler, now)
  state.requests.await_rewrite(id)
  state.requests.begin_sweep(id, state.log.next, now)
  sweep(edit state, id, now)
  id
}

pub fn is_sweeping(state: State, id: RequestId) -> Bool {
  state.requests.open.get(id)?.sweep is not none
}

// Erases the next batch of a request's events, if it has any left. Unless it's called again within
// `resume_after`, the background work goes on with them. The default is long enough to leave them
// to the connection that asked.
pub fn sweep(edit state: State, id: RequestId, now: Moment, resume_after: Duration = 5s) {
  claim promises.are_kept(old state, state, now)

  // It leaves other travelers alone, and what this one has booked since the request.
  claim every key: Key {
    if is_erased(old state, state, key) { (old state).requests.will_sweep(id, key) }
  }

  // Nor does it give a later batch any more to erase.
  claim every other: RequestId {
    every key: Key {
      if state.requests.will_sweep(other, key) { (old state).requests.will_sweep(other, key) }
    }
  }

  claim if events.index_has_missed_nothing() { promises.passes_nothing_over(old state, state) }

  claim if (old state).requests.open.row(id) is some(was) {
    state.requests.covers(id, was.traveler, was.asked_before)
  }

  // A request that's waiting for a rewrite goes on waiting.
  claim if (old state).requests.open.row(id)?.unrewritten is some(was) {
    state.requests.open.row(id)?.unrewritten is some(last)
      and (last == was or last > (old state).requests.erasure_count)
  }

  request = state.requests.open.get(id) else return
  range = request.sweep else return
  found =
    state.log.positions_of(request.traveler, range.from, range.before, notices.max_positions + 1)
  count = erasure.count_for_notice(state, request.traveler, found)

  // The batch is one notice's events, whatever they weigh.
  var batch = Batch()
  erasure.erase_unless_held(edit state, id, request.traveler, found[..count], edit batch, now)
  prove if promises.is_valid(old state) {
    every at in found { promises.may_put_off(old state, id, (at, request.traveler)) }
  }

  prove promises.are_kept(old state, state, now)

  prove if found.get(count) is some(next) {
    next <= found[found.size - 1] and every at in found { at >= next or found[..count].has(at) }
  }

  rest = found.get(count).map(from => Sweep { ..range, from, resume_at: now + resume_after })
  state.requests.set_sweep(id, rest)
  prove promises.are_kept(old state, state, now)
  state.requests.settle(id, now)
}
