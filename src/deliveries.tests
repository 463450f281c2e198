import ./bookings { broken_rule }
import ./state { State }

test "a position isn't confused with its neighbors, or with its place in another block" {
  sent: Position = each(1, 63, 64, 65, 127, 128)
  var deliveries = empty()
  deliveries.record("crm", sent)
  deliveries.record("billing", sent)
  deliveries.record("crm", sent)
  for position in 1..200 {
    expect deliveries.recipients(position).join(" ")
      == if position == sent { "billing crm" } else { "" }
  }
}

test "the store refuses to forget a delivery" {
  rule = "a record of what was sent is never lost"
  var before = State {}
  for position in 1..=2 { before.sent.record("crm", position) }

  var after = copy before
  after.sent.record("crm", 3)
  expect broken_rule(before, after) is none
  after.sent.blocks.put((0, "crm"), bit(2) | bit(3))
  expect broken_rule(before, after) == rule
  after.sent.blocks.remove((0, "crm"))
  expect broken_rule(before, after) == rule
}

fn Deliveries.recipients_of(self, position: Position, listed: [FieldName]) -> List<Consumer> {
  fields: Fields = Map.of(listed, name => (name, name))
  @copies_of(Map.of_pairs([(position, fields)]), on_read: _ => {}).consumers()
}

test "a field isn't confused with another, or with the same one at another position" {
  sent: Position = each(1, 63, 64, 65, 127, 128)
  var deliveries = empty()
  deliveries.record("crm", sent, Set<FieldName>.of(["mail"]))
  deliveries.record("crm", sent + 1, Set<FieldName>.of(["name"]))
  for position in 1..200 {
    expect deliveries.recipients(position).is_empty() == not (sent <= position <= sent + 1)
    expect deliveries.recipients_of(position, ["card", "mail", "Name"]).join(" ")
      == if position == sent { "crm" } else { "" }
  }
}

test "sending a position again adds to its fields, and lists its consumer once" {
  var deliveries = empty()
  for consumer in ["seats", "crm", "billing"] { deliveries.record(consumer, 1, Set()) }
  deliveries.record("billing", 1, Set<FieldName>.of(["card"]))
  deliveries.record("billing", 1, Set<FieldName>.of(["name"]))
  deliveries.record("crm", 1)
  deliveries.record("crm", 1, Set<FieldName>.of(["name"]))

  expect deliveries.recipients(1) == ["billing", "crm", "seats"]
  expect deliveries.recipients_of(1, [each("card", "name")]) == ["billing", "crm"]
  expect deliveries.recipients_of(1, ["mail"]) == ["crm"]
  expect deliveries.recipients_of(1, []).is_empty()
}

test "the store refuses to forget a limited delivery, or any of its fields" {
  var before = State {}
  for position in 1..=2 {
    before.sent.record("crm", position, Set<FieldName>.of(["mail"]))
  }

  var after = copy before
  after.sent.record("crm", 1, Set<FieldName>.of(["name"]))
  expect broken_rule(before, after) is none

  lost: Str = each("position", "bit", "field", "row")
  expect after.sent.limited.update((0, "crm"), sent => {
    if lost == "position" { sent.positions = bit(2) }
    if lost == "bit" { sent.fields["mail"] = bit(2) }
    if lost == "field" { sent.fields.swap_remove("mail") }
  })

  if lost == "row" { after.sent.limited.remove((0, "crm")) }
  expect broken_rule(before, after) == "a record of what was sent is never lost"
}
