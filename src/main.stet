// A log of booking events that can forget a traveler. README.md has the protocol.
import cli
import net
import system
import tasks
import server/listener
import server/saved_state
import server/saved_state_disk
import ./access { Accounts }
import ./admission { Admission, Seats }
import ./background
import ./commands
import ./deliveries { Deliveries }
import ./disputes
import ./grants { Grants }
import ./holds { Holds }
import ./notices { Notices }
import ./reading
import ./requests { Requests }
import ./state { database }
import ./sweeping
import ./talk

// The store's rules take each of these steps at its word. So it's only taken through a function
// whose claims say when it may be.
claim never uses Deliveries.record except [reading.deliver]
claim never uses Holds.lift except [disputes.release]
claim never uses Holds.clear_freed except [disputes.erase_freed]
claim never uses Notices.confirm except [Requests.confirm]
claim never uses Requests.confirm except [commands.run]
claim never uses Requests.begin_sweep except [sweeping.ask]
claim never uses Requests.set_sweep except [sweeping.sweep]
claim never uses Requests.mark_rewritten except [background.rewrite_if_needed]

// Nothing gets around the check of the caller's role.
claim never uses reading.attempt except [commands.run]
claim never uses sweeping.ask except [commands.run]
claim never uses disputes.release except [commands.run]
claim never uses Holds.place except [commands.run]
claim never uses Grants.set except [commands.run]

data Options is cli.Cli {
  listen: net.Address,  // where clients connect
  data: cli.File,       // the folder that holds the log
  keep: Duration,       // how long personal fields are kept, such as 90d
}

fn serve(address: net.Address, accounts: Accounts, keep: Duration, room: Size) {
  with Admission = Seats(room) {
    has_listened = listener.serve(
      address.host,
      address.port,
      talk.options(room),
      port => Console.line("listening on {address.line_with_port(port)}"),
      connection => talk.handle_connection(edit connection, accounts, keep),
      talk.send_goodbye,
      background: background.run,
    )
    if not has_listened { tasks.quit(1) }
  }
}

fn run(room: Size) {
  system.private_file_modes()  // so that this machine's other users can't read what it saves
  options = cli.read<Options>("booking-log")
  if options.keep <= 0s {
    fail cli.invalid("booking-log", "--keep must be more than 0s")
  }

  accounts = access.accounts_from_env()
  with saved_state.Store = saved_state_disk.open_in(database, options.data.path()) {
    database.upkeep().run(() => serve(options.listen, accounts, options.keep, room))
  }
}

fn main() { run(talk.room()) }
