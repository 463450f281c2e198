import ./bookings { broken_rule }
import ./state { State }

test "a position isn't confused with its neighbors, or with its place in another block" {
  sent: Position = each(1, 63, 64, 65, 127, 128)
  var deliveries = empty()
  deliveries.record("crm", sent)
  deliveries.record("billing", sent)
  deliveries.record("crm", sent)
  for position in 1..200 {
    expect deliveries.recipients(position).join(" ")
      == if position == sent { "billing crm" } else { "" }
  }
}

test "the store refuses to forget a delivery" {
  rule = "a record of what was sent is never lost"
  var before = State {}
  for position in 1..=2 { before.sent.record("crm", position) }

  var after = copy before
  after.sent.record("crm", 3)
  expect broken_rule(before, after) is none
  after.sent.blocks.put((0, "crm"), bit(2) | bit(3))
  expect broken_rule(before, after) == rule
  after.sent.blocks.remove((0, "crm"))
  expect broken_rule(before, after) == rule
}
