import ./bookings { now }

test "a consumer's queue has only its own notices, even if its name begins another's" {
  var all = empty()
  for consumer in ["crm", "crm2", "cr", "crm"] {
    all.add(RequestId(1), consumer, Notice { traveler: "t-ann", positions: [1], since: now })
  }

  expect all.queue_of("crm", NoticeId(0), 9).map(row => Int(row.0.2)) == [1, 4]
  expect all.backlog_of("crm") == Backlog { oldest: NoticeId(1), newest: NoticeId(4) }
  expect all.confirm("crm", NoticeId(2), now) fails :missing
}
