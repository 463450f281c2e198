// Parses a line into a command. README.md lists them.
import json
import ./events { NewEvent }
import ./names { Name }
import ./rejection { Rejection }

pub type Command = | append(key: Name, event: NewEvent)

pub fn parse(line: [u8]) -> Command {
  (verb, rest) = line.cut(' ')
  arguments = rest else []
  match verb.utf8() else fail Rejection.unknown {
    "APPEND" => {
      (key, body) = arguments.cut(' ')
      :append(parse_name(key), parse_event(body else fail Rejection.bad))
    }
    else => fail Rejection.unknown
  }
}

fn parse_name(word: [u8]) -> Name {
  Name.of(word.utf8() else fail Rejection.bad) else fail Rejection.bad
}

// It's strict, so that a misspelled "personal" is refused and not dropped.
fn parse_event(body: [u8]) -> NewEvent {
  json.decode_strict<NewEvent>(body) catch _ { fail Rejection.bad }
}
