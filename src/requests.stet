// Erasure requests, and what each is still waiting for.
//
// A traveler has one open request at most, and any further erasure joins it. Otherwise a second
// request would find nothing left to erase, and be complete while consumers still had the values.
import server/store
import ./names { Consumer, NoticeId, Position, RequestId, Traveler }
import ./notices { Notice, Notices }

// The part of the log, `from..before`, that has yet to be searched for the traveler. If nothing has
// gone on with it by `resume_at`, as after a crash, the server does.
pub data Sweep { from: Position, before: Position, resume_at: Moment }

pub data Request {
  traveler: Traveler,
  opened: Moment,
  sweep: Sweep? = none,
  notified: List<Consumer> = [],  // whether or not they've confirmed
}

pub data Completed { request: Request, at: Moment }

pub data OpenIndexes { traveler: store.Index<Traveler>, sweeps: store.Due }

pub OpenIndexes is store.Indexes<RequestId, Request> {
  fn add_keys(edit self, _id: RequestId, request: Request) {
    @traveler.add_unique(request.traveler)
    @sweeps.add(request.sweep?.resume_at)
  }
}

pub type Requests {
  request_count: Int = 0,
  pub readonly open: store.Table<RequestId, Request, store.OnDisk, OpenIndexes> = store.Table(),
  pub readonly completed: store.Table<RequestId, Completed, store.OnDisk> = store.Table(),
  pub readonly notices: Notices = notices.empty(),
}

pub Requests is store.Tables

pub fn empty() -> Requests { Requests {} }

// Returns the traveler's open request, which is a new one if they had none.
pub fn Requests.open_for(edit self, traveler: Traveler, now: Moment) -> RequestId {
  if @open.find(it => it.traveler, traveler) is some((existing, _)) { return existing }

  @request_count += 1
  id = RequestId(@request_count)
  @open.insert(id, Request { traveler, opened: now })
  id
}

fn Requests.update(edit self, id: RequestId, make_edit: fn(edit Request)) {
  if not @open.update(id, request => make_edit(edit request)) {
    panic("a request stays open while it has work left")
  }
}

pub fn Requests.set_sweep(edit self, id: RequestId, sweep: Sweep?) {
  @update(id, request => { request.sweep = sweep })
}

pub fn Requests.notify(edit self, id: RequestId, consumer: Consumer, notice: Notice) {
  @update(id, request => { request.notified.push_unique(consumer) })
  @notices.add(id, consumer, notice)
}

pub fn Requests.confirm(edit self, consumer: Consumer, notice: NoticeId, now: Moment) {
  if @notices.confirm(consumer, notice, now) is some(id) { @settle(id, now) }
}

// Completes the request, unless it's still waiting for something.
pub fn Requests.settle(edit self, id: RequestId, now: Moment) {
  request = @open.get(id) else panic("only an open request is settled")
  if request.sweep is not none or @notices.has_any_for(id) { return }

  @open.remove(id)
  @completed.insert(id, Completed { request, at: now })
}
