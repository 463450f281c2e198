// All that's saved, and the rules that every change to it has to follow.
import server/saved_state
import server/store
import ./deliveries { Deliveries }
import ./events { EventLog }
import ./holds { Holds }
import ./requests { Requests }

pub data State {
  log: EventLog = events.empty(),
  sent: Deliveries = deliveries.empty(),
  holds: Holds = holds.empty(),
  requests: Requests = requests.empty(),
}

pub State is store.Tables

pub const database = saved_state.Database<State>.new()

pub State is saved_state.Stored {
  // This runs after every change, and nothing is saved if a rule is broken.
  fn rules(before: State, after: State, edit tx: saved_state.Tx) {
    events_are_fixed = after.log.events.all_old_rows(before.log.events, _ => false)
      and after.log.next >= before.log.next
    tx.guard_rule("an event is never changed, moved or removed", events_are_fixed)

    never_rewritten = after.log.personal.all_changes(
      before.log.personal,
      (key, _, fields) => fields is none or key.0 >= before.log.next,
    )
    tx.guard_rule("an old event's personal fields are never changed or put back", never_rewritten)

    holds_respected = after.log.personal.all_changes(
      before.log.personal,
      (key, _, fields) => fields is not none or not after.holds.held.has(key.0),
    )
    tx.guard_rule("nothing is erased from a held event", holds_respected)

    all_confirmed = after.requests.completed.all_changes(
      before.requests.completed,
      (id, _, _) => after.requests.notices.waiting.count_under(id) == 0,
    )
    tx.guard_rule("a request isn't completed while it has an unconfirmed notice", all_confirmed)
  }
}
