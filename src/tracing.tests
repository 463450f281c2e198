import ./bookings { book, keep, name, now }
import ./events { Fields, NewEvent }

test "events come 100 at a time, and a page goes on from the last one" {
  var state = State {}
  for _ in 0..101 {
    book(edit state, ["t-ann2"])
    book(edit state, ["t-ann", "t-bo"])
  }

  for (after, first, count) in [(0, 2, 100), (3, 4, 100), (4, 6, 99), (200, 202, 1)] {
    expect list(state, "t-ann", Position.of(after)).events.map(event => event.position)
      == List.filled_by(count, i => first + 2 * i)
  }

  for after in [202, 203, Int.max_value()] {
    expect list(state, "t-ann", Position.of(after)).events.is_empty()
  }
}

test "a page ends with the event that takes its JSON past 128 KiB, even if that's the first" {
  var state = State {}
  fields: Fields = Map<Text, Text>.of_pairs([(`"`.repeat(15_000), "4")])
  for _ in 0..9 { bookings.book_with(edit state, ["t-ann"], fields) }

  for i, expected in [5, 4, 3, 2, 1, 1] {
    expect list(state, "t-ann", none).events.size == expected
    _ = bookings.read_page(edit state, "consumer-{i}", 1, 1, now)
  }
}
