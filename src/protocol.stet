// Parses a line into a command. README.md lists them.
import json
import ./events { NewEvent }
import ./grants { Grant }
import ./names { Consumer, Dispute, Name, NoticeId, Position, RequestId, Traveler }
import ./reading { PageSize, Search }
import ./rejection { Rejection }

const max_positions_per_hold = 1_000
const max_wait_seconds = 30

pub type Command =
  | append(key: Name, event: NewEvent)
  | read(from: Position, count: PageSize, wait: Duration)
  | find(from: Position, count: PageSize, search: Search)
  | notices(after: NoticeId)
  | confirm(NoticeId)
  | sent(Position)
  | erase(Traveler)
  | status(RequestId)
  | report(after: RequestId)
  | hold(Dispute, List<Position>)
  | release(Dispute)
  | holds(after: Position?)
  | grant(Consumer, Grant)
  | grants
  | trace(traveler: Traveler, after: Position?)

pub fn parse(line: [u8]) -> Command {
  if line.strip_prefix("APPEND ") is some(arguments) {
    (key, body) = arguments.cut(' ')
    return :append(parse_name(key), parse_event(body else fail Rejection.bad))
  }

  if line.strip_prefix("FIND ") is some(arguments) { return parse_find(arguments) }
  if line.strip_prefix("GRANT ") is some(body) { return parse_grant(body) }

  text = line.utf8() else fail Rejection.unknown
  words = text.words().list()
  match words[..] {
    ["READ", from, count] => :read(parse_position(from), parse_page_size(count), 0s)
    ["READ", from, count, seconds] =>
      :read(parse_position(from), parse_page_size(count), parse_wait(seconds))
    ["NOTICES"] => :notices(NoticeId(0))
    ["NOTICES", after] => :notices(NoticeId(parse_number(after)))
    ["CONFIRM", id] => :confirm(NoticeId(parse_number(id)))
    ["SENT", position] => :sent(parse_position(position))
    ["ERASE", traveler] => :erase(parse_name(traveler))
    ["STATUS", id] => :status(RequestId(parse_number(id)))
    ["REPORT"] => :report(RequestId(0))
    ["REPORT", after] => :report(RequestId(parse_number(after)))
    ["HOLD", dispute, _, ..] => :hold(parse_name(dispute), parse_positions(words[2..]))
    ["RELEASE", dispute] => :release(parse_name(dispute))
    ["HOLDS"] => :holds(none)
    ["HOLDS", after] => :holds(Position.of(parse_number(after)))
    ["GRANTS"] => :grants
    ["TRACE", traveler] => :trace(parse_name(traveler), none)
    ["TRACE", traveler, after] => :trace(parse_name(traveler), Position.of(parse_number(after)))
    [verb, ..] if is_verb(verb) => fail Rejection.bad
    else => fail Rejection.unknown
  }
}

fn is_verb(word: Str) -> Bool {
  word is "APPEND" | "READ" | "NOTICES" | "CONFIRM" | "SENT" | "ERASE" | "STATUS" | "REPORT"
    | "HOLD" | "RELEASE" | "HOLDS" | "GRANT" | "GRANTS" | "TRACE" | "FIND"
}

fn parse_number(word: Str) -> Int { word.parse_digits(10) else fail Rejection.bad }
fn parse_position(word: Str) -> Position { Position.of(parse_number(word)) else fail Rejection.bad }

fn parse_page_size(word: Str) -> PageSize {
  PageSize.of(parse_number(word)) else fail Rejection.bad
}

fn parse_positions(words: [Str]) -> List<Position> {
  if words.size > max_positions_per_hold { fail Rejection.bad }
  words.map(word => parse_position(word))
}

fn parse_wait(word: Str) -> Duration {
  seconds = parse_number(word)
  if seconds > max_wait_seconds { fail Rejection.bad }
  Duration.from_seconds(seconds)
}

fn parse_name(word: [u8]) -> Name {
  Name.of(word.utf8() else fail Rejection.bad) else fail Rejection.bad
}

// It's strict, so that a misspelled "personal" is refused and not dropped.
fn parse_event(body: [u8]) -> NewEvent {
  json.decode_strict<NewEvent>(body) catch _ { fail Rejection.bad }
}

fn parse_find(arguments: [u8]) -> Command {
  text = arguments.utf8() else fail Rejection.bad
  (from, some(rest)) = text.cut(' ') else fail Rejection.bad
  (count, some(body)) = rest.cut(' ') else fail Rejection.bad
  search = json.decode_strict<Search>(body) catch _ { fail Rejection.bad }
  :find(parse_position(from), parse_page_size(count), search)
}

fn parse_grant(body: [u8]) -> Command {
  entry = json.decode_strict<grants.Entry>(body) catch _ { fail Rejection.bad }
  if entry.consumer.is_empty() { fail Rejection.bad }
  match entry.fields {
    :all(_) => :grant(entry.consumer, :all)
    :only(listed) => {
      fields = Set.of(listed)
      if fields.size > grants.max_fields { fail Rejection.bad }
      :grant(entry.consumer, :only(fields))
    }
  }
}
