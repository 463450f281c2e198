// Chases a connected consumer for its confirmations, with REMIND lines between its replies.
import json
import tasks
import server/listener
import server/store
import ./names { Consumer, NoticeId }
import ./state { database }

const check_every = 1s
const repeat_every = 1m

data Reminded { newest: NoticeId, at: MonotonicTime }

pub type Chaser { consumer: Consumer, next_check: MonotonicTime, last: Reminded? = none }

pub fn Chaser.new(consumer: Consumer) -> Chaser {
  Chaser { consumer, next_check: Clock.monotonic() }
}

// Sends reminders as they fall due, until the consumer sends something. It may only be listening,
// so there's no idle timeout, and TCP keepalive drops a dead one.
pub fn Chaser.remind_until_input(edit self, edit connection: listener.Connection) {
  no_news = tasks.Notify.new()
  loop {
    if Clock.monotonic() >= @next_check { @remind_if_due(edit connection) }
    connection.mark_idle()
    time_left = max(@next_check - Clock.monotonic(), 1ms)
    if connection.wait_for_input_or(no_news, time_left, () => false) is :input { return }
  }
}

fn Chaser.remind_if_due(edit self, edit connection: listener.Connection) {
  consumer = @consumer
  found = store.read_state(
    database.state(),
    state => state.requests.notices.backlog_of(consumer),
  ) catch e {
    Log.line("can't look for notices: {e}")
    fail listener.EndReason.aborted
  }

  now = Clock.monotonic()
  @next_check = now + check_every
  backlog = found else return
  if @last is some(last) and backlog.newest <= last.newest and now < last.at + repeat_every {
    return
  }

  @last = Reminded { newest: backlog.newest, at: now }
  connection.send("REMIND {json.encode(backlog)}\n")
}
