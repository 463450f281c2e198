// The work that no client is waiting for.
import tasks
import server/jobs
import server/saved_state
import server/store
import ./disputes
import ./erasure
import ./expiry
import ./requests { Requests }
import ./state { change_even_if_full, database }
import ./sweeping

const check_clock_every = 1s
const min_pause = 2s
const pause_after_failure = 30s

// A rewrite copies the whole store, so the pause after one is this many times as long as it took.
const pause_ratio = 4

pub fn run() {
  _ = tasks.all(
    () => supervise(resume_sweeps),
    () => supervise(expire_events),
    () => supervise(erase_freed_events),
    () => supervise(keep_rewriting),
  )
}

// The store stops a task whose read of the disk fails. Outside `isolated`, that would end the
// server.
fn supervise(job: concurrent fn()) {
  loop {
    tasks.isolated(() => job()) catch stop {
      Log.line("restarting background work: {stop} ({stop.code else "no code"})")
    }

    if tasks.sleep(min_pause) is not :woke { return }
  }
}

fn resume_sweeps() {
  jobs.when_due(
    database,
    state => state.requests.open.times(it => it.sweeps),
    (state, tx, id) => sweeping.sweep(edit state, id, tx.now, resume_after: 1ms),
  )
}

// This finishes each event before the next, which `jobs.when_due` wouldn't. Otherwise the order of
// a consumer's notices would depend on how many of the others' had filled a batch.
fn expire_events() {
  while not tasks.is_canceled() {
    expire_or_wait() catch e {
      if not tasks.is_canceled() { Log.line("can't expire events yet: {e}") }
      _ = tasks.sleep(min_pause)
    }
  }
}

fn expire_or_wait() {
  (end, next) =
    store.read_state(database.state(), state => (state.log.next, state.log.next_expiry()))
  if time_until(next) > 0s {
    // A new event may expire sooner than those that were stored under a longer --keep.
    while tasks.sleep(min(time_until(next), check_clock_every)) is :woke {
      if time_until(next) <= 0s or database.state().log.next != end { break }
    }
  } else {
    change_even_if_full((state, tx) => expiry.expire_oldest(edit state, tx.now))
  }
}

fn time_until(moment: Moment?) -> Duration { (moment else return forever) - Clock.now() }

// A RELEASE that's cut off may have ended some holds, and not yet erased what waited for them.
fn erase_freed_events() {
  while tasks.sleep(min_pause) is :woke {
    while not database.state().holds.freed.is_empty() {
      change_even_if_full((state, tx) => { _ = disputes.erase_freed(edit state, tx.now) }) catch e {
        if not tasks.is_canceled() { Log.line("can't erase released events yet: {e}") }
        break
      }
    }
  }
}

fn keep_rewriting() {
  var pause = min_pause
  while tasks.sleep(pause) is :woke {
    pause = max(min_pause, rewrite_if_needed() * pause_ratio) catch e {
      if not tasks.is_canceled() { Log.line("can't rewrite the files yet: {e}") }
      pause_after_failure
    }
  }
}

// Gets erased values out of the store's files, and then lets their requests complete. Returns how
// long the files took.
fn rewrite_if_needed() -> Duration {
  claim before Requests.mark_rewritten(_, credited, _) {
    any rewrite_files() returned count { count == credited }
  }

  if not store.read_state(database.state(), state => state.requests.needs_rewrite()) { return 0s }

  began = Clock.monotonic()
  covered = rewrite_files()
  took = Clock.monotonic() - began
  loop {
    progress = change_even_if_full((state, tx) => state.requests.mark_rewritten(covered, tx.now))

    if progress is :finished { return took }
  }
}

// Returns the number of erasures that were saved before it began. Later ones need the next.
fn rewrite_files() -> Int {
  claim if succeeds {
    (any saved_erasure_count() returned count { count == result })
      and after saved_erasure_count() returned _ {
        saved_state.Database.erase_removed_data returned _
      }
  }

  covered = saved_erasure_count()
  database.erase_removed_data()
  covered
}

fn saved_erasure_count() -> Int { database.state().requests.erasure_count }
