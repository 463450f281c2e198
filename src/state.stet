// All that's saved, and the rules that every change to it has to follow.
import server/rules
import server/saved_state
import server/store
import ./deliveries { Deliveries }
import ./events { EventLog }
import ./grants { Grants }
import ./holds { Holds }
import ./names { Position }
import ./promises
import ./requests { Requests }

pub data State {
  log: EventLog = events.empty(),
  sent: Deliveries = deliveries.empty(),
  holds: Holds = holds.empty(),
  requests: Requests = requests.empty(),
  grants: Grants = grants.empty(),
}

pub State is store.Tables

pub const database = saved_state.Database<State>.new()

// Makes a change that's refused while the disk is nearly full or memory is short. APPEND, READ and
// FIND use this, since they add data without end, and would use up the room that's kept for
// erasing.
pub fn change<T: Copy + Owned, E: Copy + Owned>(step: saved_state.Edit<State, T, E>) -> T {
  database.change(rules.no_caller(), step)
}

// Makes a change that may use that room. Erasing, confirming, holding and granting can't wait until
// someone has made more.
pub fn change_even_if_full<T: Copy + Owned, E: Copy + Owned>(
  step: saved_state.Edit<State, T, E>,
) -> T {
  change((state, tx) => {
    tx.allow_when_full()
    step(edit state, edit tx)
  })
}

// Nothing waits for this event, unless it's held or the server is about to erase that.
fn State.accounts_for_put_off(self, position: Position) -> Bool {
  @holds.held.has(position)
    or @holds.freed.has(position)
    or @requests.count_put_off_at(position) == 0
}

pub State is saved_state.Stored {
  // This runs after every change, and nothing is saved if a rule is broken.
  fn rules(before: State, after: State, edit tx: saved_state.Tx) {
    events_are_fixed = after.log.events.all_old_rows(before.log.events, _ => false)
      and after.log.next >= before.log.next
    kept_events_are_fixed =
      tx.keeps_rule("an event is never changed, moved or removed", events_are_fixed)
    proved require kept_events_are_fixed

    has_no_gap = after.log.has_all(before.log.next, after.log.next)
      and after.log.events.all_changes(
        before.log.events,
        (position, _, _) => before.log.next <= position < after.log.next,
      )
    kept_has_no_gap = tx.keeps_rule("no position is skipped", has_no_gap)
    proved require kept_has_no_gap

    never_rewritten = after.log.personal.all_changes(
      before.log.personal,
      (key, _, fields) => fields is none or key.0 >= before.log.next,
    )
    kept_never_rewritten =
      tx.keeps_rule("an old event's personal fields are never changed or put back", never_rewritten)
    proved require kept_never_rewritten

    holds_respected = after.log.personal.all_changes(
      before.log.personal,
      (key, _, fields) => fields is not none or not after.holds.held.has(key.0),
    )
    kept_holds_respected = tx.keeps_rule("nothing is erased from a held event", holds_respected)
    proved require kept_holds_respected

    now = tx.now
    limits_are_fixed = after.log.expiries.all_changes(
      before.log.expiries,
      (position, old_limit, limit) => match old_limit {
        some(expires) => limit is none and expires <= now
        none => position >= before.log.next
      },
    )
    kept_limits_are_fixed =
      tx.keeps_rule("an event's time limit stays as it is until it's up", limits_are_fixed)
    proved require kept_limits_are_fixed

    tx.guard_rule("a record of what was sent is never lost", after.sent.has_all_of(before.sent))
    proved require tx.skips_proof or after.sent.remembers(before.sent)

    records_are_fixed = after.requests.completed.all_old_rows(before.requests.completed, _ => false)
    kept_records_are_fixed =
      tx.keeps_rule("a completed request is never changed or removed", records_are_fixed)
    proved require kept_records_are_fixed

    all_confirmed = after.requests.completed.all_changes(
      before.requests.completed,
      (id, _, _) => after.requests.notices.waiting.count_under(id) == 0,
    )
    kept_all_confirmed =
      tx.keeps_rule("a request isn't completed while it has an unconfirmed notice", all_confirmed)
    proved require kept_all_confirmed

    notices_are_awaited = after.requests.notices.waiting.all_changes(
      before.requests.notices.waiting,
      (key, _, notice) => notice is none or after.requests.open.has(key.0),
    )
    kept_notices_are_awaited =
      tx.keeps_rule("a new notice belongs to an open request", notices_are_awaited)
    proved require kept_notices_are_awaited

    only_confirmed_go = after.requests.notices.waiting.all_changes(
      before.requests.notices.waiting,
      (key, old_notice, _) => old_notice is none
        or after.requests.notices.confirmed.has((key.1, key.2)),
    )
    kept_only_confirmed_go =
      tx.keeps_rule("a notice stays as it is until its consumer confirms it", only_confirmed_go)
    proved require kept_only_confirmed_go

    none_are_left = after.requests.completed.all_new_values(
      before.requests.completed,
      done => (done.request.traveler, done.request.asked_before),
      ((traveler, end)) => after.log.positions_of(traveler, 1, end, 1).is_empty(),
    )
    tx.guard_rule(
      "a request isn't completed while its events have the traveler's fields",
      none_are_left,
    )

    none_still_wait = before.holds.freed.all(position => after.accounts_for_put_off(position))
      and after.holds.held.all_changes(
        before.holds.held,
        (position, _, _) => after.accounts_for_put_off(position),
      )
    tx.guard_rule("what was put off is erased when its last hold ends", none_still_wait)

    if not tx.skips_proof {
      proved require if promises.limits_all_fields(before) { promises.limits_all_fields(after) }

      proved require promises.are_kept(before, after, now)
      proved require if promises.is_valid(before) {
        promises.keeps_every_request(before, after)
          and promises.keeps_what_is_put_off(before, after)
      }

      // `sweeping.ask` and `sweeping.sweep` do go further, and have their own claims.
      proved require if promises.sweeps_no_further(before, after) {
        promises.passes_nothing_over(before, after)
      }
    }
  }
}
