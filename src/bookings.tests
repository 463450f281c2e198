// Helpers for the tests that work on a State directly, with no server.
import json { Json }
import server/saved_state
import ./disputes
import ./events { Fields, NewEvent }
import ./names { Consumer, Dispute, Name, Position, RequestId, Traveler }
import ./reading { Page, PageSize, Search }
import ./report
import ./state { State }
import ./statuses { Status }

pub const now = Moment.epoch()
pub const keep = 1h

pub fn name(text: Str) -> Name { Name.of(text) else panic("it's a name") }

pub fn book(edit state: State, travelers: [Traveler], seat: Str = "4", at: Moment = now) {
  book_with(edit state, travelers, Map<Text, Text>.of_pairs([("seat", seat)]), at)
}

pub fn book_wide(edit state: State, travelers: [Traveler], field_count: Size) {
  fields = List<(Text, Text)>.filled_by(field_count, i => ("f{i}", "x"))
  book_with(edit state, travelers, Map.of_pairs(fields))
}

pub fn book_with(edit state: State, travelers: [Traveler], fields: Fields, at: Moment = now) {
  personal = Map.of(travelers, traveler => (traveler, fields))
  _ = state.log.append("shop", name("k{state.log.next}"), NewEvent { personal }, at, keep)
}

pub fn group(size: Size) -> List<Traveler> { List.filled_by(size, i => name("g-{i}")) }

// With 200 consumers, a batch only has room for five travelers.
pub fn send_to_crowd(edit state: State, position: Position, size: Int = 200) {
  for i in 0..size { state.sent.record("system-{i}", position) }
}

// Takes as many changes as the page needs.
pub fn read_page(
  edit state: State,
  consumer: Consumer,
  from: Position,
  count: PageSize,
  at: Moment,
  search: Search? = none,
) -> Page {
  match take reading.attempt(edit state, consumer, from, count, at, search) {
    :page(page) => page
    :erasing(limit) => read_page(edit state, consumer, from, limit, at, search)
  }
}

pub fn finish_release(edit state: State, dispute: Dispute, at: Moment) {
  while state.holds.is_releasing(dispute) { _ = disputes.release(edit state, dispute, at) }
}

pub fn release_all(edit state: State, dispute: Dispute, at: Moment) {
  state.holds.begin_release(dispute)
  finish_release(edit state, dispute, at)
}

pub data Listing is Json { open: Int, requests: List<Status<Consumer>> }

// REPORT's answer, as a client reads it.
pub fn read_report(state: State, after: RequestId) -> Listing {
  var sent = "", rest = ""
  report.outstanding(state, after).write(edit rest, part => sent.add(part))
  json.decode_strict<Listing>(sent + rest) catch e { panic("it isn't a report: {e}") }
}

pub fn travelers_at(state: State, position: Position) -> Text {
  state.log.personal_at(position).map((traveler, _) => "{traveler}").join(" ")
}

// The name of the rule that would refuse this change.
pub fn broken_rule(before: State, after: State, at: Moment = now) -> Text? {
  var tx = saved_state.fake_tx("", at)
  saved_state.run_rules(before, after, edit tx)
  tx.broken_rule.map(rule => "{rule.text()}")
}
