// All that's saved, and the ways to change it.
import server/rules
import server/saved_state
import server/store
import ./change_rules
import ./deliveries { Deliveries }
import ./events { EventLog }
import ./grants { Grants }
import ./holds { Holds }
import ./promises
import ./requests { Requests }

pub data State {
  log: EventLog = events.empty(),
  sent: Deliveries = deliveries.empty(),
  holds: Holds = holds.empty(),
  requests: Requests = requests.empty(),
  grants: Grants = grants.empty(),
}

pub State is store.Tables

pub const database = saved_state.Database<State>.new()

// Makes a change that's refused while the disk is nearly full or memory is short. APPEND, READ and
// FIND use this, since they add data without end, and would use up the room that's kept for
// erasing.
pub fn change<T: Copy + Owned, E: Copy + Owned>(step: saved_state.Edit<State, T, E>) -> T {
  database.change(rules.no_caller(), step)
}

// Makes a change that may use that room. Erasing, confirming, holding and granting can't wait until
// someone has made more.
pub fn change_even_if_full<T: Copy + Owned, E: Copy + Owned>(
  step: saved_state.Edit<State, T, E>,
) -> T {
  change((state, tx) => {
    tx.allow_when_full()
    step(edit state, edit tx)
  })
}

pub State is saved_state.Stored {
  // This runs after every change, and nothing is saved if a rule is broken.
  fn rules(before: State, after: State, edit tx: saved_state.Tx) {
    // These are proved of every change.
    change_rules.prove_of_log(before, after, edit tx)
    change_rules.prove_of_deliveries(before, after, edit tx)
    change_rules.prove_of_requests(before, after, edit tx)
    proved require tx.skips_proof or promises.are_kept(before, after, tx.now)

    // These are only checked.
    change_rules.check_completed(before, after, edit tx)
    change_rules.check_freed(before, after, edit tx)
  }
}
