// Has consumers take all the connections that they can. There's room for one in each 2 MB.
import net
import tasks
import ./harness { Client, Setup, call, check_equal, send, systems, with_server }

// Returns none if it's refused, in which case the connection has to close.
fn sign_in(port: net.Port, name: Str) -> Client? {
  var client = harness.connect(port)
  reply = harness.reply_to(edit client.connection, "AUTH {harness.token_of(name)}")
  if reply == `OK {}` { return client }

  check_equal(reply, "ERR down")
  _ = client.connection.read_line(100) catch e {
    if e is :closed { return none }
  }

  panic("a connection that was refused is still open")
}

// Signs each of them in, expecting just the first `admitted` to get in.
fn sign_in_all(port: net.Port, names: [Text], admitted: Int) -> List<Client> {
  var clients = List<Client>()
  for i, name in names {
    if take sign_in(port, name) is some(client) { clients.push(client) }
    check_equal("{clients.size} signed in", "{min(i + 1, admitted)} signed in")
  }

  clients
}

fn one_consumer_listens(port: net.Port) {
  var silent = sign_in_all(port, List.filled(40, "system-0"), admitted: 8)
  _ = send(port, "system-1", "NOTICES")
  _ = send(port, "shop", `APPEND k1 {}`)
  _ = send(port, "desk", "REPORT")

  _ = silent.pop()
  _ = tasks.sleep(1s)
  silent.append(sign_in_all(port, ["system-0", "system-0"], admitted: 1))
  for edit client in silent { _ = call(edit client.connection, "NOTICES") }
}

fn all_consumers_listen(port: net.Port) {
  var silent = sign_in_all(port, systems(60), admitted: 24)
  _ = send(port, "shop", `APPEND k2 {}`)
  _ = send(port, "desk", "ERASE t-ann")
  for edit client in silent { _ = call(edit client.connection, "NOTICES") }
}

fn four_consumers_take_turns(port: net.Port) {
  var silent = List<Client>()
  for i, name in systems(4) {
    silent.append(sign_in_all(port, List.filled(17, name), admitted: if i < 3 { 16 } else { 0 }))
  }

  _ = send(port, "shop", `APPEND k1 {}`)
  for edit client in silent { _ = call(edit client.connection, "NOTICES") }
}

fn main() {
  setup = Setup { consumers: systems(60), memory: "64M" }
  with_server(setup, port => one_consumer_listens(port))
  with_server(setup, port => all_consumers_listen(port))

  roomier = Setup { ..setup, folder: "roomier", memory: "128M" }
  with_server(roomier, port => four_consumers_take_turns(port))
}
