// What the scripts share: the built server, and clients that talk to it.
import exec
import json
import net
import settings
import tasks
import server/listener

pub data Setup {
  folder: Text = "data",
  keep: Duration = 24h * 90,
  consumers: List<Text> = ["crm"],
  memory: Text? = none,
  port_offset: u8 = 0,      // for servers that run side by side
  is_killed: Bool = false,  // whether it ends by a kill, and not a clean stop
}

pub fn systems(count: Size) -> List<Text> { List.filled_by(count, i => "system-{i}") }

// Runs `work` while the server is up.
pub fn with_server<E>(setup: Setup, work: fn(net.Port) fails E) {
  program = Env.get("PROGRAM") else panic("PROGRAM isn't set")
  first_port = settings.port("PORT") else panic("PORT isn't set")
  port = first_port + net.Port(setup.port_offset)
  command = exec.any_program(program, [
    "--listen",
    "127.0.0.1:{port}",
    "--data",
    setup.folder,
    "--keep",
    "{setup.keep.seconds()}s",
  ])
  consumers = setup.consumers.map(name => "{name}:{token_of(name)}").join(",")
  var variables: List<exec.EnvVar> = [
    exec.any_env("PRODUCERS", "shop:{token_of("shop")}"),
    exec.any_env("CONSUMERS", consumers),
    exec.any_env("OPERATORS", "desk:{token_of("desk")}"),
  ]
  if setup.memory is some(limit) { variables.push(exec.any_env("STET_MEMORY", limit)) }
  :started(server) = exec.start(command, exec.Start {
    output: :pipe,
    error: :inherit,
    settings: variables,
  }) else panic("the server didn't start")

  if Exec.stream(server, :output)?.next() is none { panic("the server didn't start") }

  work(port)
  if setup.is_killed {
    _ = exec.stop(server, :kill, 10s)
  } else if exec.stop(server, :term, 10s) is not :exited(0) {
    panic("the server didn't stop cleanly")
  }
}

pub fn token_of(name: Str) -> Text { "the-test-token-of-{name}" }

// Dropping it closes the connection.
pub data Client { socket: net.Conn, connection: listener.Connection }

pub fn connect(port: net.Port) -> Client {
  socket = net.connect("127.0.0.1", port) catch e { panic("can't connect: {e}") }
  Client { connection: listener.wrap_outgoing(socket.id(), 1m), socket }
}

// Signs in, and runs `work` on the connection.
pub fn as_client<E>(port: net.Port, name: Str, work: fn(edit listener.Connection) fails E) {
  var client = connect(port)
  _ = call(edit client.connection, "AUTH {token_of(name)}")
  work(edit client.connection)
}

// Like `call`, on a new connection.
pub fn send(port: net.Port, name: Str, command: Str) -> Text {
  var reply = ""
  as_client(port, name, connection => { reply = call(edit connection, command) })
  reply
}

pub fn reply_to(edit connection: listener.Connection, command: Str) -> Text {
  connection.send("{command}\n") catch e { panic("can't send: {e}") }
  loop {
    line = connection.read_line(32 << 20).utf8_lossy() catch e {
      panic("{command.first_bytes(40)} got no reply: {e}")
    }

    if not line.starts_with("REMIND") { return line }
  }
}

// Returns the JSON of the reply, which has to be OK.
pub fn call(edit connection: listener.Connection, command: Str) -> Text {
  reply = reply_to(edit connection, command)
  reply.strip_prefix("OK ") else panic("{command.first_bytes(40)} got {reply}")
}

// Reads from the start of the log through position `last`, and returns all the pages' text.
pub fn read_log(edit consumer: listener.Connection, last: Int) -> Text {
  var next = 1, pages = ""
  while next <= last {
    page = call(edit consumer, "READ {next} 1000")
    next = json.parse(page).at("next").int()
    pages.add(page)
  }

  pages
}

pub fn check_equal(found: Str, expected: Str) {
  if found != expected {
    panic("expected {expected.first_bytes(200)}, but got {found.first_bytes(200)}")
  }
}

pub fn wait_until<E>(timeout: Duration, is_done: fn() -> Bool fails E) {
  deadline = Clock.monotonic() + timeout
  while not is_done() {
    if Clock.monotonic() > deadline { panic("it took over {timeout}") }
    _ = tasks.sleep(100ms)
  }
}

// The positions that a consumer is told to forget for each traveler. Its notices have to be
// numbered from 1.
pub fn to_forget(port: net.Port, name: Str) -> Map<Text, List<Int>> {
  var found = Map<Text, List<Int>>(), count = 0
  loop {
    listing = json.parse(send(port, name, "NOTICES {count}"))
    before = count
    for notice in listing.at("notices").items() {
      count += 1
      check_equal(notice.at("notice").json(), "{count}")
      edit positions = found.get_or_insert(notice.at("traveler").text(), [])
      for position in notice.at("positions").items() { positions.push(position.int()) }
      positions.sort()
    }

    if count == before { return found }
  }
}
