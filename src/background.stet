// The work that no client is waiting for.
import error
import tasks
import server/jobs
import server/saved_state
import server/store
import ./disputes
import ./expiry
import ./requests { Requests }
import ./state { change_even_if_full, database }
import ./sweeping

const check_clock_every = 1s
const min_pause = 2s
const pause_after_failed_rewrite = 30s

// No connection is left to go on with a sweep that was cut off, so there's no reason to pause. But
// `jobs.when_due` only saves a step that gives its row another time, and this is the least that's
// sure to.
const pause_in_sweep = 1ms

// A rewrite copies the whole store, so the pause after one is this many times as long as it took.
const pause_ratio = 4

pub fn run() {
  _ = tasks.all(
    () => supervise(resume_sweeps),
    () => supervise(expire_events),
    () => supervise(erase_freed_events),
    () => supervise(keep_rewriting),
  )
}

// The store stops a task whose read of the disk fails. Outside `isolated`, that would end the
// server.
fn supervise(job: concurrent fn()) {
  loop {
    tasks.isolated(() => job()) catch stop {
      Log.line("restarting background work: {stop} ({stop.code else "no code"})")
    }

    if tasks.sleep(min_pause) is not :woke { return }
  }
}

// Takes a step after each pause, until the server stops. A step returns the next pause, and one
// that fails is logged and tried again.
fn repeat(
  work: LogLine,
  first_pause: Duration,
  retry_after: Duration,
  step: fn() -> Duration fails error.Error,
) {
  var pause = first_pause
  while tasks.sleep(pause) is :woke {
    pause = step() catch e {
      if not tasks.is_canceled() { Log.line("can't {work} yet: {e}") }
      retry_after
    }
  }
}

fn resume_sweeps() {
  jobs.when_due(
    database,
    state => state.requests.open.times(it => it.sweeps),
    (state, tx, id) => sweeping.sweep(edit state, id, tx.now, resume_after: pause_in_sweep),
  )
}

// This finishes each event before the next, which `jobs.when_due` wouldn't. Otherwise the order of
// a consumer's notices would depend on how many of the others' had filled a batch.
fn expire_events() {
  repeat("expire events", first_pause: 0s, retry_after: min_pause, () => {
    expire_or_wait()
    0s
  })
}

fn expire_or_wait() {
  (end, next) =
    store.read_state(database.state(), state => (state.log.next, state.log.next_expiry()))
  if time_until(next) > 0s {
    // A new event may expire sooner than those that were stored under a longer --keep.
    while tasks.sleep(min(time_until(next), check_clock_every)) is :woke {
      if time_until(next) <= 0s or database.state().log.next != end { break }
    }
  } else {
    change_even_if_full((state, tx) => expiry.expire_oldest(edit state, tx.now))
  }
}

fn time_until(moment: Moment?) -> Duration { (moment else return forever) - Clock.now() }

// A RELEASE that's cut off may have ended some holds, and not yet erased what waited for them.
fn erase_freed_events() {
  repeat("erase released events", first_pause: min_pause, retry_after: min_pause, () => {
    while not database.state().holds.freed.is_empty() {
      _ = change_even_if_full((state, tx) => disputes.erase_freed(edit state, tx.now))
    }

    min_pause
  })
}

fn keep_rewriting() {
  repeat(
    "rewrite the files",
    first_pause: min_pause,
    retry_after: pause_after_failed_rewrite,
    () => max(min_pause, rewrite_if_needed() * pause_ratio),
  )
}

// Gets erased values out of the store's files, and then lets their requests complete. Returns how
// long the files took.
fn rewrite_if_needed() -> Duration {
  claim before Requests.mark_rewritten(_, credited, _) {
    any rewrite_files() returned count { count == credited }
  }

  if not store.read_state(database.state(), state => state.requests.needs_rewrite()) { return 0s }

  began = Clock.monotonic()
  covered = rewrite_files()
  took = Clock.monotonic() - began
  loop {
    progress = change_even_if_full((state, tx) => state.requests.mark_rewritten(covered, tx.now))
    if progress is :finished { return took }
  }
}

// Returns the number of erasures that were saved before it began. Later ones need the next.
fn rewrite_files() -> Int {
  claim if succeeds {
    (any saved_erasure_count() returned count { count == result })
      and after saved_erasure_count() returned _ {
        saved_state.Database.erase_removed_data returned _
      }
  }

  covered = saved_erasure_count()
  database.erase_removed_data()
  covered
}

fn saved_erasure_count() -> Int { database.state().requests.erasure_count }
