// Each consumer's notices are numbered by themselves, whatever the others were sent.
import server/scenarios { start, wait }
import ./clients { exchange, find_command, send, sign_in_line, with_server }
import ./samples { notices_reply }

with scenarios

fn run_all(steps: [(Str, Str)]) {
  for (client, command) in steps { expect send(client, command).starts_with("OK") }
}

const grant_names = `GRANT {"consumer":"billing","fields":["name"]}`

test "a notice's number doesn't show whether another consumer's FIND matched" {
  mail: Str = each("a@x", "b@x")
  with_server(() => {
    event = `{"personal":{"t-1":{"mail":"<mail>"},"t-2":{"name":"Bo"}}}`.replace("<mail>", mail)
    run_all([
      ("desk", grant_names),
      ("shop", "APPEND k1 {event}"),
      ("help", find_command("1 10", "mail", "a@x")),
      ("billing", "READ 1 10"),
      ("desk", "ERASE t-1"),
      ("desk", "ERASE t-2"),
    ])

    expect send("billing", "NOTICES") == notices_reply([(1, "t-2", [1])])
    expect exchange("waiting", sign_in_line("billing")).lines()
      == [`OK {}`, `REMIND {"oldest":1,"newest":1}`]
    expect send("billing", "CONFIRM 2") == "ERR missing"
    expect send("billing", "CONFIRM 1") == `OK {}`
    expect send("help", "NOTICES")
      == if mail == "a@x" {
        notices_reply([(1, "t-1", [1]), (2, "t-2", [1])])
      } else {
        notices_reply([])
      }
  })
}

test "a RELEASE's numbers don't show whether another consumer kept an earlier request open" {
  mail: Str = each("a@x", "b@x")
  with_server(() => {
    run_all([
      ("desk", grant_names),
      ("shop", `APPEND k1 {"personal":{"t-1":{"mail":"<mail>"}}}`.replace("<mail>", mail)),
      ("help", find_command("1 10", "mail", "a@x")),
      ("desk", "ERASE t-1"),
    ])

    wait(5s)
    run_all([
      ("shop", `APPEND k2 {"personal":{"t-1":{"name":"Ann"},"t-2":{"name":"Bo"}}}`),
      ("billing", "READ 1 10"),
      ("desk", "HOLD case-1 2"),
      ("desk", "ERASE t-2"),
      ("desk", "ERASE t-1"),
      ("desk", "RELEASE case-1"),
    ])

    expect send("billing", "NOTICES") == notices_reply([(1, "t-2", [2]), (2, "t-1", [2])])
  })
}

// The journal of the first test's steps with a@x, from when all consumers shared one sequence.
const old_journal = embed "../../test/shared-numbers/"

test "saved notices keep their numbers, and new ones are higher than any that their consumer had" {
  with_server(saved: old_journal, () => {
    expect send("billing", "NOTICES") == notices_reply([(2, "t-2", [1])])
    run_all([
      ("billing", "CONFIRM 2"),
      ("help", "CONFIRM 1"),
      ("shop", `APPEND k2 {"personal":{"t-3":{"name":"Cy"}}}`),
      ("billing", "READ 2 1"),
      ("help", "READ 2 1"),
      ("desk", "ERASE t-3"),
      ("billing", "CONFIRM 2"),
    ])

    expect send("billing", "CONFIRM 1") == "ERR missing"
    expect send("billing", "NOTICES 2") == notices_reply([(3, "t-3", [2])])
    expect send("help", "NOTICES") == notices_reply([(3, "t-2", [1]), (4, "t-3", [2])])
  })
}
