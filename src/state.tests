// Takes random steps on a State and on the plain model, and compares them after each.
import sim
import ./bookings { book, broken_rule, keep, name }
import ./erasure
import ./model { Case, Model, Person, Reader }
import ./names { NoticeId, Position, RequestId }
import ./reading
import ./report

type Step = append | deliver | ask | confirm | hold | release | rewrite | pass_time | expire

type Pair { state: State = State {}, plain: Model = Model {}, now: Moment = bookings.now }

fn Pair.take_step(edit self, step: Step) {
  now = @now
  position: Position = 1 + Sim.below(@plain.size)
  match step {
    :append => @append()
    :deliver => @deliver(sim.one_of(Reader.all), position, 1 + Sim.below(3))
    :confirm => @confirm(sim.one_of(Reader.all))
    :ask => {
      person = sim.one_of(Person.all)
      _ = erasure.ask(edit @state, name(person.name), now)
      @plain.erase_where(detail => detail.person == person)
    }
    :hold => {
      case = sim.one_of(Case.all)
      erasure.hold(edit @state, name(case.name), [position])
      @plain.holds.add((case, position))
    }
    :release => {
      case = sim.one_of(Case.all)
      _ = erasure.release(edit @state, name(case.name), now)
      @plain.release(case)
    }
    :rewrite => {
      _ = @state.requests.mark_rewritten(@state.requests.erasure_count, now)
      @plain.rewrite()
    }
    :pass_time => @now += keep / 4
    :expire => {
      _ = erasure.expire(edit @state, position, now)
      @plain.erase_where(detail => detail.position == position and detail.expires <= now)
    }
  }
}

fn Pair.append(edit self) {
  people = Person.all.filter(_ => Sim.below(3) > 0)
  book(edit @state, people.map(person => name(person.name)), at: @now)
  @plain.append(people, @now + keep)
}

fn Pair.deliver(edit self, reader: Reader, from: Position, count: reading.PageSize) {
  now = @now
  page = reading.deliver(edit @state, reader.name, from, count, now)
  expect page.next == min(from + count, @plain.size + 1) and page.events.size == page.next - from
  for i, event in page.events {
    expect event.position == from + i
    @plain.erase_where(detail => detail.position == from + i and detail.expires <= now)
    expect event.personal.keys()
      == @plain.deliver(reader, from + i).map(person => name(person.name))
  }
}

fn Pair.notices(self, reader: Reader) -> List<report.ListedNotice> {
  report.notices_for(@state.requests, reader.name, NoticeId(0)).notices
}

fn Pair.confirm(edit self, reader: Reader) {
  waiting = @notices(reader)
  if waiting.is_empty() { return }
  notice = sim.one_of(waiting)
  @state.requests.confirm(reader.name, notice.notice, @now)
  for position in notice.positions { @plain.confirm(reader, notice.traveler, position) }
}

fn Pair.compare(self) {
  for reader in Reader.all {
    told = @notices(reader).flat_map(notice => notice.positions.map(at => "{notice.traveler}@{at}"))
    expect told.sorted() == @plain.to_forget(reader)
  }

  open = report.outstanding(@state.requests, RequestId(0)).requests
  for person in Person.all {
    expect open.any(status => status.traveler == person.name) == @plain.is_outstanding(person)
  }
}

test "deliveries, notices and the report agree with the model, and no step breaks a rule" (
  _seed: u64,
) {
  var pair = Pair {}
  pair.append()
  for _ in 0..80 {
    before = copy pair.state
    pair.take_step(sim.one_of(Step.all))
    expect broken_rule(before, pair.state, pair.now) is none
    pair.compare()
  }
}
