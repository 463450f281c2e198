test "a position isn't confused with its neighbors, or with its place in another block" {
  sent: Position = each(1, 63, 64, 65, 127, 128)
  var deliveries = empty()
  deliveries.record("crm", sent)
  deliveries.record("billing", sent)
  deliveries.record("crm", sent)
  for position in 1..200 {
    expect deliveries.recipients(position).join(" ")
      == if position == sent { "billing crm" } else { "" }
  }
}
