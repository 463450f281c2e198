// Scenes about what main sets up. The others are in scenes/.
import fake_net
import tasks
import server/scenarios { checkpoint, kill, start }
import ./scenes/clients { sign_in_line, token_of, with_server }

with scenarios

fn main_with_room_for_32() -> u8 {
  run(room: 32) catch _ { return 1 }
  0
}

test "consumers that sign in at once leave room for the others, even at one public address" {
  scenarios.run(main_with_room_for_32, autostart: false, () => {
    start(clients.flags() + clients.accounts(List.filled_by(4, i => "system-{i}")))
    fake_net.at("1.2.3.4")
    sockets = List.filled_by(24, _ => clients.connect())
    replies = tasks.map_index(24, i => {
      expect Net.write(sockets[i], sign_in_line("system-{i % 3}")) is :sent
      var received = List<u8>()
      expect Net.read(sockets[i], edit received, 100) is :ok(_)
      received
    })

    expect replies.all(reply => reply == "OK \{}\n")
    expect clients.pipe(sign_in_line("system-3")) == ["ERR down"]
    expect clients.pipe("{sign_in_line("shop")}APPEND k1 \{}\n") == [`OK {}`, `OK {"position":1}`]
    expect clients.pipe("{sign_in_line("desk")}ERASE t-ann\n") == [`OK {}`, `OK {"request":1}`]
  })
}

test "the server doesn't start if a token has two roles" {
  with_server(() => {
    kill()
    since = checkpoint()
    start([each("CONSUMERS=a:{token_of("shop")}", "OPERATORS=a:{token_of("crm")}")])
    expect since.exit_codes() == [2]
  })
}
