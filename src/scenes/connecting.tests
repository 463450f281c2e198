// Scenes about connections, sign-in and roles.
import fake_net
import server/scenarios { start, write_bytes }
import ./clients { exchange, send, sign_in_line, token_of, with_server }

with scenarios

test "a line that isn't a command, or is too long, closes the connection" {
  with_server(() => {
    reply = write_bytes("first", "{sign_in_line("shop")}HELLO\nAPPEND k1 \{}\n", 5s)
    expect reply.bytes() == "OK \{}\nERR unknown\n" and reply.is_closed()

    long = write_bytes("second", "{sign_in_line("shop")}APPEND k1 {" ".repeat(65_536)}\{}\n", 5s)
    expect long.bytes() == "OK \{}\nERR long\n" and long.is_closed()
  })
}

test "a READ that would wait is answered if its client has closed its sending side" {
  with_server(() => {
    expect clients.pipe("{sign_in_line("crm")}READ 1 9 30\n")
      == [`OK {}`, `OK {"events":[],"next":1}`]
  })
}

test "nothing runs without a valid token" {
  with_server(() => {
    for first_line in ["AUTH {token_of("nobody")}", "AUTH ", "AUTH", `APPEND k1 {}`] {
      reply = write_bytes(first_line, "{first_line}\nAPPEND k2 \{}\n", 5s)
      expect reply.bytes() == "ERR denied\n" and reply.is_closed()
    }

    expect send("shop", `APPEND k3 {}`) == `OK {"position":1}`
  })
}

// Each is paired with a client that may send it.
const every_command: List<(Text, Text)> = [
  ("shop", `APPEND k1 {}`),
  ("billing", "READ 1 1"),
  ("billing", "READ 2 1 1"),
  ("billing", `FIND 1 1 {"field":"train","value":"IC 5"}`),
  ("billing", "NOTICES"),
  ("billing", "CONFIRM 1"),
  ("desk", "SENT 1"),
  ("desk", "ERASE t-ann"),
  ("desk", "STATUS 1"),
  ("desk", "REPORT"),
  ("desk", "HOLD case-1 1"),
  ("desk", "HOLDS"),
  ("desk", "RELEASE case-1"),
  ("desk", `GRANT {"consumer":"crm","fields":[]}`),
  ("desk", "GRANTS"),
  ("desk", "TRACE t-ann"),
]

test "each command gets its one reply, even if the client has closed its sending side" {
  with_server(() => {
    for (client, command) in every_command {
      expect clients.pipe("{sign_in_line(client)}{command}\n") is [`OK {}`, reply]
        and reply.starts_with(if command == "CONFIRM 1" { "ERR missing" } else { "OK" })
    }
  })
}

test "each command is for one role" {
  with_server(() => {
    for (allowed, command) in every_command {
      for client in ["shop", "billing", "desk"] {
        expect (send(client, command) == "ERR denied") == (client != allowed)
      }
    }
  })
}

test "a READ that isn't allowed is refused without waiting for an event" {
  with_server(() => {
    expect exchange("tail", "{sign_in_line(each("shop", "desk"))}READ 1 9 30\n")
      == "OK \{}\nERR denied\n"
  })
}

// Wrong tries are only limited for short tokens, and from a public address.
fn with_short_tokens(scene: fn()) {
  with_server(() => {
    start([
      "PRODUCERS=shop:shop-1",
      "CONSUMERS=crm:crm-1",
      "OPERATORS=desk:desk-1,legal:{token_of("legal")}",
    ])
    fake_net.at("1.2.3.4")
    scene()
  })
}

test "an operator who keeps signing in isn't locked out" {
  with_short_tokens(() => {
    for _ in 0..20 { expect clients.pipe("AUTH desk-1\n") == [`OK {}`] }
  })
}

test "an address has 30 wrong tries, and no role's right token uses one up" {
  with_short_tokens(() => {
    right = "AUTH {each("shop", "crm", "desk")}-1\n"
    for guess in 0..30 {
      expect clients.pipe(right) == [`OK {}`]
      expect clients.pipe("AUTH guess-{guess}\n") == ["ERR denied"]
    }

    expect clients.pipe(right) == ["ERR denied"]
    expect clients.pipe(sign_in_line("legal")) == [`OK {}`]
  })
}
