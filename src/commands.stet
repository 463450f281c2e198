// Carries out a command. A write returns only once it's on disk.
import json { Json }
import server/store
import ./access { Accounts, Caller }
import ./disputes
import ./events { NewEvent }
import ./grants { Grant, Grants }
import ./holds { Holds }
import ./names { Consumer, Dispute, Name, NoticeId, Position, RequestId, Traveler }
import ./notices { NoticeList }
import ./protocol { Command }
import ./reading { Page, PageSize, Search }
import ./rejection { Rejection }
import ./report
import ./requests { Requests }
import ./state { change, change_even_if_full, database }
import ./statuses { Status }
import ./sweeping
import ./tracing

data Appended is Json { position: Position }
data Recipients is Json { consumers: List<Consumer> }
data Done is Json {}
data Asked is Json { request: RequestId }
data Released is Json { released: Int }

pub type Reply = json(Text) | report(report.Report)

fn encoded<T: Json>(value: T) -> Reply { :json(json.encode(value)) }

// `keep` is how long a new event's personal fields are kept.
pub fn run(caller: Caller, command: Command, accounts: Accounts, keep: Duration) -> Reply {
  // A page is only made for a consumer, and is recorded under its own name. So is a confirmation.
  claim before reading.attempt(_, name, _, _, _, _) {
    caller.role is :consumer and name == caller.name
  }

  claim before Requests.confirm(_, name, notice, _) {
    caller.role is :consumer
      and name == caller.name
      and command is :confirm(named)
      and notice == named
  }

  // A FIND searches for what it was asked to, and a READ passes over nothing.
  claim before reading.attempt(_, _, _, _, _, used) {
    if command is :find(_, _, given) { used == given } else { used is none }
  }

  claim before sweeping.ask(_, traveler, _) {
    caller.role is :operator and command is :erase(named) and traveler == named
  }

  claim before Holds.place(_, dispute, _) {
    caller.role is :operator and command is :hold(named, _) and dispute == named
  }

  claim before disputes.release(_, dispute, _) {
    caller.role is :operator and command is :release(named) and dispute == named
  }

  claim before Grants.set(_, consumer, granted) {
    caller.role is :operator
      and command is :grant(named, given)
      and consumer == named
      and identical(granted, given)
  }

  if not caller.may_run(command) { fail Rejection.denied }

  match command {
    :append(key, event) => encoded(append(caller.name, key, event, keep))
    :read(from, count, _) => encoded(make_page(caller.name, from, count))
    :find(from, count, search) => encoded(make_page(caller.name, from, count, search))
    :notices(after) => encoded(list_notices(caller.name, after))
    :confirm(notice) => encoded(confirm(caller.name, notice))
    :sent(position) => encoded(recipients(position))
    :erase(traveler) => encoded(erase(traveler))
    :status(id) => encoded(status(id))
    :report(after) => :report(outstanding(after))
    :hold(dispute, positions) => encoded(hold(dispute, positions))
    :release(dispute) => encoded(release(dispute))
    :holds(after) => encoded(database.state().holds.list(after))
    :grant(consumer, grant) => encoded(set_grant(consumer, grant))
    :grants => encoded(database.state().grants.list(accounts.consumer_names()))
    :trace(traveler, after) => encoded(trace_traveler(traveler, after))
  }
}

fn append(producer: Str, key: Name, event: NewEvent, keep: Duration) -> Appended {
  change((state, tx) => {
    Appended { position: state.log.append(producer, key, event, tx.now, keep) }
  })
}

// Serves a READ, or with a `search`, a FIND.
fn make_page(consumer: Consumer, from: Position, count: PageSize, search: Search? = none) -> Page {
  claim if succeeds { result.is_within(from, count) }

  var limit = count
  loop {
    invariant limit <= count

    attempt = change((state, tx) => {
      reading.attempt(edit state, consumer, from, limit, tx.now, search)
    })

    match take attempt {
      :page(page) => return page
      :erasing(covered) => limit = covered
    }
  }
}

fn list_notices(consumer: Consumer, after: NoticeId) -> NoticeList {
  store.read_state(database.state(), state => state.requests.notices.list(consumer, after))
}

fn confirm(consumer: Consumer, notice: NoticeId) -> Done {
  change_even_if_full((state, tx) => state.requests.confirm(consumer, notice, tx.now))
  Done {}
}

fn recipients(position: Position) -> Recipients {
  store.read_state(database.state(), state => {
    if position >= state.log.next { fail Rejection.missing }
    Recipients { consumers: state.sent.recipients(position) }
  })
}

// Returns once every batch is erased, so that no READ after the reply finds the traveler's fields.
fn erase(traveler: Traveler) -> Asked {
  id = change_even_if_full((state, tx) => sweeping.ask(edit state, traveler, tx.now))
  while store.read_state(database.state(), state => sweeping.is_sweeping(state, id)) {
    change_even_if_full((state, tx) => sweeping.sweep(edit state, id, tx.now))
  }

  Asked { request: id }
}

fn status(id: RequestId) -> Status<Consumer> {
  store.read_state(database.state(), state => statuses.of(state, id))
}

fn outstanding(after: RequestId) -> report.Report {
  store.read_state(database.state(), state => report.outstanding(state, after))
}

fn hold(dispute: Dispute, positions: [Position]) -> Done {
  change_even_if_full((state, _) => disputes.hold(edit state, dispute, positions))
  Done {}
}

fn release(dispute: Dispute) -> Released {
  var released = change_even_if_full((state, tx) => {
    state.holds.begin_release(dispute)
    disputes.release(edit state, dispute, tx.now)
  })

  while database.state().holds.is_releasing(dispute) {
    released += change_even_if_full((state, tx) => disputes.release(edit state, dispute, tx.now))
  }

  Released { released }
}

fn set_grant(consumer: Consumer, grant: Grant) -> Done {
  change_even_if_full((state, _) => state.grants.set(consumer, grant))
  Done {}
}

fn trace_traveler(traveler: Traveler, after: Position?) -> tracing.Trace {
  store.read_state(database.state(), state => tracing.list(state, traveler, after))
}
