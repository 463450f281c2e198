import ./events { NewEvent }

const now = Moment.epoch()

fn book(edit state: State, travelers: [Traveler]) {
  personal = Map.of(travelers, traveler => (traveler, Map<Text, Text>.of_pairs([("seat", "4")])))
  key = names.Name.of("k{state.log.next}") else panic("it's a name")
  _ = state.log.append("shop", key, NewEvent { personal }, now)
}

fn travelers_at(state: State, position: Position) -> Text {
  state.log.personal_at(position).map((traveler, _) => "{traveler}").join(" ")
}

test "a long history is erased in batches, and what's booked meanwhile is left alone" {
  count = each(99, 100, 101, 201)
  var state = State {}
  for _ in 0..count { book(edit state, ["t-ann", "t-ann2"]) }

  id = ask(edit state, "t-ann", now)
  expect is_sweeping(state, id) == (count > 100)
  book(edit state, ["t-ann"])
  while is_sweeping(state, id) { sweep(edit state, id, now) }

  for position in 1..=count { expect travelers_at(state, position) == "t-ann2" }
  expect travelers_at(state, count + 1) == "t-ann"
}

test "asking again during a sweep extends it to the new events" {
  var state = State {}
  for _ in 0..250 { book(edit state, ["t-ann"]) }

  id = ask(edit state, "t-ann", now)
  book(edit state, ["t-ann"])
  expect ask(edit state, "t-ann", now) == id
  while is_sweeping(state, id) { sweep(edit state, id, now) }
  expect state.log.personal.size() == 0
}
