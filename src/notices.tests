import sim
import ./bookings { book, keep, now }
import ./disputes
import ./expiry
import ./state { State }
import ./sweeping

test "a consumer's queue has only its own notices, even if its name begins another's" {
  var all = empty()
  for consumer in ["crm", "crm2", "cr", "crm"] {
    all.add(RequestId(1), consumer, Notice { traveler: "t-ann", positions: [1], since: now })
  }

  expect all.queue_of("crm", NoticeId(0), 9).map(row => Int(row.0.2)) == [1, 2]
  expect all.backlog_of("crm") == Backlog { oldest: NoticeId(1), newest: NoticeId(2) }
  expect all.confirm(each("cr", "crm2"), NoticeId(2), now) fails :missing
}

type Step = append | read | erase | hold | release | expire | confirm | rewrite

data Choice { step: Step, travelers: List<Traveler>, position: Position }

fn take_step(edit state: State, consumer: Consumer, choice: Choice) {
  match choice.step {
    :append => book(edit state, choice.travelers)
    :read => _ = bookings.read_page(edit state, consumer, choice.position, 3, now)
    :erase => _ = sweeping.ask(edit state, choice.travelers[0], now)
    :hold => disputes.hold(edit state, "case-1", [choice.position])
    :release => bookings.release_all(edit state, "case-1", now)
    :expire => while expiry.expire(edit state, [choice.position], now + keep) is :unfinished {}
    :confirm => {
      for (key, _) in state.requests.notices.queue_of(consumer, NoticeId(0), 9) {
        state.requests.confirm(consumer, key.2, now)
      }
    }
    :rewrite => _ = state.requests.mark_rewritten(state.requests.erasure_count, now)
  }
}

test "a consumer's notices are the same, whatever others read and confirm" (_seed: u64) {
  travelers: List<Traveler> = ["t-ann", "t-bo", "t-cy", "t-di"]
  var alone = State {}
  book(edit alone, travelers)
  var with_help = copy alone
  for _ in 0..150 {
    choice = Choice {
      step: sim.one_of(Step.all),
      travelers: List.filled_by(3, _ => sim.one_of(travelers)),
      position: max(1, alone.log.next - 1 - Sim.below(2)),
    }

    if choice.step is :read | :confirm and Sim.below(2) == 0 {
      take_step(edit with_help, "help", choice)

      // Their notices fill a batch after one traveler.
      if Sim.below(30) == 0 {
        bookings.send_to_crowd(edit with_help, choice.position, size: 1_000)
      }
    } else {
      take_step(edit alone, "billing", choice)
      take_step(edit with_help, "billing", choice)
    }

    expect with_help.requests.notices.list("billing", NoticeId(0))
      == alone.requests.notices.list("billing", NoticeId(0))
  }
}
