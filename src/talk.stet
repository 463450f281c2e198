// Handles one connection: it reads each line, runs it, and sends the reply.
import error
import net
import server/listener
import server/saved_state
import ./access { Accounts, Caller }
import ./admission { Admission, Seat }
import ./commands
import ./names { Position }
import ./protocol
import ./rejection { Rejection }
import ./reminders { Chaser }
import ./state { database }

const max_sign_in_size = 1 << 10
const max_line_size = 64 << 10

const base_options: listener.Options = listener.Options {
  request_read_timeout: 30s,
  shutdown_timeout: 4s,
  files_per_connection: 0,
  memory_per_connection: 1 << 20,
}

// How many connections fit in the process's limits on memory and open files.
pub fn room() -> Size { base_options.effective_max_connections() }

// By default, a public address is refused once it has three quarters of the room. So consumers
// could shut out a producer that shares theirs.
pub fn options(connections: Size) -> listener.Options {
  listener.Options { ..base_options, max_connections: connections, max_per_address: connections }
}

pub fn handle_connection(edit connection: listener.Connection, accounts: Accounts, keep: Duration) {
  // A consumer is neither served nor waited for unless it has been given a seat.
  claim before respond(_, served, _, _, _) {
    served.role is not :consumer or Admission.admit(served.name) returned some(_)
  }

  claim before Chaser.remind_until_input(_, _) { Admission.admit returned some(_) }

  caller = sign_in(edit connection, accounts) else return connection.send("ERR denied\n")
  _seat: Seat? = if caller.role is :consumer {
    Admission.admit(caller.name) else fail listener.EndReason.full
  } else {
    none
  }

  connection.send("OK \{}\n")
  var chaser = Chaser(caller.name)
  loop {
    if caller.role is :consumer { chaser.remind_until_input(edit connection) }
    connection.mark_idle()
    line = connection.read_line(max_line_size)
    reply = respond(edit connection, caller, line, accounts, keep) catch e {
      match e {
        // The client may be speaking another protocol, so its later lines mustn't run as commands.
        Rejection(:unknown) => return connection.send("ERR unknown\n")
        Rejection(reason) => "ERR {reason.name}"
        listener.EndReason(reason) => fail reason
        error.Error(failure) => {
          Log.line("can't use the store: {failure}")
          "ERR down"
        }
      }
    }

    // A page that was held back behind pipelined commands could go out long after an erasure.
    connection.send("{reply}\n")
    connection.flush()
  }
}

// Returns the reply, or the end of one that it has begun to send.
fn respond(
  edit connection: listener.Connection,
  caller: Caller,
  line: [u8],
  accounts: Accounts,
  keep: Duration,
) -> Text {
  // The store is only reached through a command, which checks the role, or by a consumer's wait.
  claim never uses saved_state.Store except [commands.run, wait_for_event]
  claim before wait_for_event(_, _, _) { caller.role is :consumer }

  command = protocol.parse(line)
  if command is :read(from, _, wait) and wait > 0s and caller.may_run(command) {
    wait_for_event(edit connection, from, wait)
  }

  var reply = "OK "
  match commands.run(caller, command, accounts, keep) {
    :json(text) => reply.add(text)
    :report(report) => report.write(edit reply, part => connection.send(part))
  }

  reply
}

// If this position is the next to be written, waits until it is, or the client sends something.
fn wait_for_event(edit connection: listener.Connection, position: Position, timeout: Duration) {
  deadline = Clock.monotonic() + timeout

  // A watch is also due when some other counter in the State changes, as in an erasure.
  while database.state().log.next == position and Clock.monotonic() < deadline {
    news = database.watch(state => state.log.next != position)
    connection.mark_idle()
    time_left = max(deadline - Clock.monotonic(), 1ms)
    outcome = connection.wait_for_input_or(news.key, time_left, () => news.is_due()) catch :closed {
      return  // The client may only have closed its sending side, and still want its reply.
    }

    if outcome is not :condition_met { return }
  }
}

fn sign_in(edit connection: listener.Connection, accounts: Accounts) -> Caller? {
  connection.mark_idle()
  line = connection.read_line(max_sign_in_size)
  accounts.sign_in(connection.socket, try (try line.utf8()).strip_prefix("AUTH "))
}

pub fn send_goodbye(socket: net.Conn, reason: listener.EndReason) {
  match reason {
    :full => _ = Net.write(socket, "ERR down\n")
    :too_long => _ = Net.write(socket, "ERR long\n")
    :draining | :idle | :stopped(_) | :closed | :aborted => {}
  }
}
