// Carries out a command. A write returns only once it's on disk.
import json { Json }
import server/rules
import ./names { Position }
import ./protocol { Command }
import ./state { database }

data Appended is Json { position: Position }

// Returns the JSON of the reply.
pub fn run(caller: Str, command: Command) -> Text {
  match command {
    :append(key, event) => {
      position = database.change(
        rules.no_caller(),
        (state, tx) => state.log.append(caller, key, event, tx.now),
      )
      json.encode(Appended { position })
    }
  }
}
