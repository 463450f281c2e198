// The work that no client is waiting for.
import server/jobs
import ./erasure
import ./state { database }

pub fn run() { resume_sweeps() }

fn resume_sweeps() {
  jobs.when_due(
    database,
    state => state.requests.open.times(it => it.sweeps),
    (state, tx, id) => erasure.sweep(edit state, id, tx.now),
  )
}
