// Carries out a command. A write returns only once it's on disk.
import json { Json }
import server/rules
import ./access { Caller }
import ./names { Position }
import ./protocol { Command }
import ./rejection { Rejection }
import ./state { database }

data Appended is Json { position: Position }

// Returns the JSON of the reply.
pub fn run(caller: Caller, command: Command) -> Text {
  if not caller.may_run(command) { fail Rejection.denied }

  match command {
    :append(key, event) => {
      position = database.change(
        rules.no_caller(),
        (state, tx) => state.log.append(caller.name, key, event, tx.now),
      )
      json.encode(Appended { position })
    }
  }
}
