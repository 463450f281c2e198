// The rules that every change to the State has to follow. `State.rules` applies them all.
import server/saved_state { Tx }
import ./names { Position }
import ./promises
import ./state { State }

// ## Proved
// A `proved require` here is proved where each change is made, and never runs. It only gets that
// far through functions that have one of their own, so each of these and `State.rules` has to keep
// one. `skips_proof` lets off the tests that break a rule on purpose.

// The store refuses a change for which the rule is false, and `stet prove` fails unless there's no
// such change.
fn prove_rule(edit tx: Tx, name: Literal, is_true: Bool) {
  is_kept = tx.keeps_rule(name, is_true)
  proved require is_kept
}

pub fn prove_of_log(before: State, after: State, edit tx: Tx) {
  events_are_fixed = after.log.events.all_old_rows(before.log.events, _ => false)
    and after.log.next >= before.log.next
  prove_rule(edit tx, "an event is never changed, moved or removed", events_are_fixed)

  has_no_gap = after.log.has_all(before.log.next, after.log.next)
    and after.log.events.all_changes(
      before.log.events,
      (position, _, _) => before.log.next <= position < after.log.next,
    )
  prove_rule(edit tx, "no position is skipped", has_no_gap)

  never_rewritten = after.log.personal.all_changes(
    before.log.personal,
    (key, _, fields) => fields is none or key.0 >= before.log.next,
  )
  prove_rule(
    edit tx,
    "an old event's personal fields are never changed or put back",
    never_rewritten,
  )

  holds_respected = after.log.personal.all_changes(
    before.log.personal,
    (key, _, fields) => fields is not none or not after.holds.held.has(key.0),
  )
  prove_rule(edit tx, "nothing is erased from a held event", holds_respected)

  now = tx.now
  limits_are_fixed = after.log.expiries.all_changes(
    before.log.expiries,
    (position, old_limit, limit) => match old_limit {
      some(expires) => limit is none and expires <= now
      none => position >= before.log.next
    },
  )
  prove_rule(edit tx, "an event's time limit stays as it is until it's up", limits_are_fixed)

  if not tx.skips_proof {
    proved require if promises.limits_all_fields(before) { promises.limits_all_fields(after) }
  }
}

// The check only looks at the rows that changed, so the proof has its own wording.
pub fn prove_of_deliveries(before: State, after: State, edit tx: Tx) {
  tx.guard_rule("a record of what was sent is never lost", after.sent.has_all_of(before.sent))
  proved require tx.skips_proof or after.sent.remembers(before.sent)
}

pub fn prove_of_requests(before: State, after: State, edit tx: Tx) {
  records_are_fixed = after.requests.completed.all_old_rows(before.requests.completed, _ => false)
  prove_rule(edit tx, "a completed request is never changed or removed", records_are_fixed)

  all_confirmed = after.requests.completed.all_changes(
    before.requests.completed,
    (id, _, _) => after.requests.notices.waiting.count_under(id) == 0,
  )
  prove_rule(edit tx, "a request isn't completed while it has an unconfirmed notice", all_confirmed)

  notices_are_awaited = after.requests.notices.waiting.all_changes(
    before.requests.notices.waiting,
    (key, _, notice) => notice is none or after.requests.open.has(key.0),
  )
  prove_rule(edit tx, "a new notice belongs to an open request", notices_are_awaited)

  only_confirmed_go = after.requests.notices.waiting.all_changes(
    before.requests.notices.waiting,
    (key, old_notice, _) => old_notice is none
      or after.requests.notices.confirmed.has((key.1, key.2)),
  )
  prove_rule(edit tx, "a notice stays as it is until its consumer confirms it", only_confirmed_go)

  if not tx.skips_proof {
    proved require if promises.is_valid(before) {
      promises.keeps_every_request(before, after) and promises.keeps_what_is_put_off(before, after)
    }

    // `sweeping.ask` and `sweeping.sweep` do go further, and have their own claims.
    proved require if promises.sweeps_no_further(before, after) {
      promises.passes_nothing_over(before, after)
    }
  }
}

// ## Only checked as the server runs
// These go by indexes on disk, and a proof doesn't know what those hold.

pub fn check_completed(before: State, after: State, edit tx: Tx) {
  none_are_left = after.requests.completed.all_new_values(
    before.requests.completed,
    done => (done.request.traveler, done.request.asked_before),
    ((traveler, end)) => after.log.positions_of(traveler, 1, end, 1).is_empty(),
  )
  tx.guard_rule(
    "a request isn't completed while its events have the traveler's fields",
    none_are_left,
  )
}

pub fn check_freed(before: State, after: State, edit tx: Tx) {
  none_are_stranded = before.holds.freed.all(position => not is_stranded(after, position))
    and after.holds.held.all_changes(
      before.holds.held,
      (position, _, _) => not is_stranded(after, position),
    )
  tx.guard_rule("an event stays held or freed while an erasure waits for it", none_are_stranded)
}

// An erasure waits for this event, though it isn't held and the server isn't about to erase it.
fn is_stranded(state: State, position: Position) -> Bool {
  not state.holds.held.has(position)
    and not state.holds.freed.has(position)
    and state.requests.count_put_off_at(position) > 0
}
