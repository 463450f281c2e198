import ./bookings { book, broken_rule, name, now }
import ./state { State }

test "the store refuses to complete a request that has an unconfirmed notice" {
  var before = State {}
  id = before.requests.open_for("t-ann", now)
  before.requests.notices.add(id, "crm", Notice { traveler: "t-ann", positions: [1], since: now })

  var after = copy before
  after.requests.completed.insert(id, Completed {
    request: Request { traveler: "t-ann", opened: now },
    at: now,
  })

  expect broken_rule(before, after)
    == "a request isn't completed while it has an unconfirmed notice"
}

test "the store refuses to complete a request whose sweep has missed an event" {
  var before = State {}
  book(edit before, ["t-bo"])
  book(edit before, ["t-ann"])
  id = before.requests.open_for("t-ann", now)
  asked_before: Position = each(2, 3)
  before.requests.begin_sweep(id, asked_before, now)

  var after = copy before
  after.requests.set_sweep(id, none)
  after.requests.settle(id, now)
  rule: Text = "a request isn't completed while its events have the traveler's fields"
  expect broken_rule(before, after) == if asked_before == 3 { some(rule) } else { none }
}

test "the store refuses to remove a completed request" {
  var before = State {}
  id = before.requests.open_for("t-ann", now)
  before.requests.settle(id, now)

  var after = copy before
  after.requests.completed.remove(id)
  expect broken_rule(before, after) == "a completed request is never changed or removed"
}

test "the store refuses a notice for a request that isn't open" {
  before = State {}
  var after = copy before
  after.requests.notices.add(RequestId(1), "crm", Notice {
    traveler: "t-ann",
    positions: [1],
    since: now,
  })

  expect broken_rule(before, after) == "a new notice belongs to an open request"
}

test "a rewrite completes the requests that it covered, a batch at a time" {
  var all = empty()
  for i in 0..502 { all.await_rewrite(all.open_for(name("t-{i}"), now)) }
  expect all.mark_rewritten(501, now) is :unfinished
  expect all.mark_rewritten(501, now) is :finished
  expect all.open.all().keys() == [RequestId(502)] and all.needs_rewrite()
}
