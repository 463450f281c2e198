// Erasure requests, and what each is still waiting for.
//
// A traveler has one open request at most, and any further erasure joins it. Otherwise a second
// request would find nothing left to erase, and be complete while consumers still had the values.
import server/store
import ./batches { Progress }
import ./names { Consumer, NoticeId, Position, RequestId, Traveler }
import ./notices { Duty, Notice, NoticeKey, Notices }

const settled_per_batch = 500

// A change keeps the requests that it edits in memory, with their lists of consumers.
const consumers_per_batch = 10_000

// The part of the log, `from..before`, that has yet to be searched for the traveler. If nothing has
// gone on with it by `resume_at`, as after a crash, the server does.
pub data Sweep { from: Position, before: Position, resume_at: Moment }

pub data Request {
  traveler: Traveler,
  opened: Moment,
  asked: Moment? = none,  // when an operator first asked, unless only the time limit did
  sweep: Sweep? = none,
  unrewritten: Int? = none,       // the number of its last erasure, until the files are rewritten
  notified: List<Consumer> = [],  // whether or not they've confirmed
  asked_before: Position = 1,     // where the log ended when an operator last asked
}

// The events before this position have been searched for the traveler.
pub spec fn Request.swept_before(self) -> Position { @sweep?.from else @asked_before }

pub data Completed { request: Request, at: Moment }

pub data OpenIndexes {
  traveler: store.Index<Traveler>,
  sweeps: store.Due,
  unrewritten: store.Index<Int>,
}

pub OpenIndexes is store.Indexes<RequestId, Request> {
  fn add_keys(edit self, _id: RequestId, request: Request) {
    @traveler.add_unique(request.traveler)
    @sweeps.add(request.sweep?.resume_at)
    if request.unrewritten is some(erasure) { @unrewritten.add(erasure) }
  }
}

pub data PutOffIndexes { position: store.Index<Position> }

pub PutOffIndexes is store.Indexes<(RequestId, Position), Traveler> {
  fn add_keys(edit self, key: (RequestId, Position), _traveler: Traveler) { @position.add(key.1) }
}

// The erasures that are waiting for a hold to end.
pub type PutOff = store.Table<(RequestId, Position), Traveler, store.OnDisk, PutOffIndexes>

pub type Requests {
  request_count: Int = 0,
  pub readonly erasure_count: Int = 0,
  pub readonly open: store.Table<RequestId, Request, store.OnDisk, OpenIndexes> = store.Table(),
  pub readonly completed: store.Table<RequestId, Completed, store.OnDisk> = store.Table(),
  pub readonly put_off: PutOff = store.Table(),
  turn_count: Int = 0,
  turns: store.Table<RequestId, Int, store.OnDisk> = store.Table(),  // see `await_release`
  pub readonly notices: Notices = notices.empty(),
}

pub Requests is store.Tables

pub fn empty() -> Requests { Requests {} }

// Whether this request, open or complete, was asked for the traveler's events before `end`.
pub spec fn Requests.covers(self, id: RequestId, traveler: Traveler, end: Position) -> Bool {
  found = @open.row(id) else @completed.row(id)?.request
  found is some(request) and request.traveler == traveler and request.asked_before >= end
}

pub spec fn Requests.will_sweep(self, id: RequestId, key: (Position, Traveler)) -> Bool {
  @open.row(id) is some(request)
    and request.traveler == key.1
    and request.sweep is some(sweep)
    and sweep.from <= key.0 < sweep.before
}

pub spec fn Requests.has_put_off(self, key: (Position, Traveler)) -> Bool {
  any id: RequestId { @put_off.row((id, key.0)) == key.1 }
}

// No request has been closed and no sweep has changed, though some may wait for a later rewrite.
pub spec fn Requests.only_waits_longer(self, earlier: Requests) -> Bool {
  @erasure_count >= earlier.erasure_count and every id: RequestId { @goes_on(earlier, id) }
}

spec fn Requests.goes_on(self, earlier: Requests, id: RequestId) -> Bool {
  was = earlier.open.row(id)
    else return @open.row(id)?.sweep is none and (@open.row(id)?.asked_before else 1) == 1
  @open.row(id) is some(request)
    and request.traveler == was.traveler
    and identical(request.asked, was.asked)
    and request.asked_before == was.asked_before
    and identical(request.sweep, was.sweep)
    and (identical(request.unrewritten, was.unrewritten)
      or (request.unrewritten is some(erasure) and erasure > earlier.erasure_count))
}

// Every notice is still there, and a new notice's request is open.
pub spec fn Requests.keeps_notices(self, earlier: Requests) -> Bool {
  every key: NoticeKey {
    identical(@notices.waiting.row(key), earlier.notices.waiting.row(key))
      or (earlier.notices.waiting.row(key) is none and @open.row(key.0) is not none)
  }
}

// Returns the traveler's open request, which is a new one if they had none.
pub fn Requests.open_for(edit self, traveler: Traveler, now: Moment) -> RequestId {
  claim @open.row(result) is some(found) and found.traveler == traveler
  claim @only_waits_longer(old self)

  if @open.find(it => it.traveler, traveler) is some((existing, request)) {
    if request.traveler != traveler { panic("the index only finds this traveler's request") }
    return existing
  }

  @request_count += 1
  id = RequestId(@request_count)
  @open.insert(id, Request { traveler, opened: now })
  id
}

fn Requests.update(edit self, id: RequestId, make_edit: fn(edit Request)) {
  if not @open.update(id, request => make_edit(edit request)) {
    panic("a request stays open while it has work left")
  }
}

// Starts a sweep of the log up to `before`, or extends the one that's under way.
pub fn Requests.begin_sweep(edit self, id: RequestId, before: Position, now: Moment) {
  @update(id, request => {
    request.asked = request.asked else now
    request.asked_before = before
    request.sweep = Sweep { from: request.sweep?.from else 1, before, resume_at: now }
  })
}

pub fn Requests.set_sweep(edit self, id: RequestId, sweep: Sweep?) {
  @update(id, request => { request.sweep = sweep })
}

// An event's requests take their turns in the order that they began to wait for holds. Their ids
// won't do, since a traveler keeps an old one for as long as any consumer hasn't confirmed.
pub fn Requests.await_release(edit self, id: RequestId, position: Position, traveler: Traveler) {
  if @put_off.count_under(id) == 0 {
    @turn_count += 1
    @turns.put(id, @turn_count)
  }

  @put_off.put((id, position), traveler)
}

pub fn Requests.stop_waiting(edit self, id: RequestId, position: Position) {
  @put_off.remove((id, position))
}

// The erasures that are waiting for this event, in their turns.
pub fn Requests.put_off_at(self, position: Position) -> List<(RequestId, Traveler)> {
  claim every (id, traveler) in result { @put_off.row((id, position)) == traveler }

  rows = @put_off.all_with_key(it => it.position, position).to_list()
  if rows.any(row => row.0.1 != position) { panic("the index only finds this event's rows") }
  turns = Map.of(rows, ((key, _)) => (key, @turns.get(key.0) else 0))  // An old build gave none.
  rows.sorted_by(row => turns[row.0]).map(((key, traveler)) => (key.0, traveler))
}

pub fn Requests.count_put_off_at(self, position: Position) -> Int {
  @put_off.count_by(it => it.position, position)
}

// Gives each consumer a notice for the positions that it was sent.
pub fn Requests.notify_all(
  edit self,
  id: RequestId,
  traveler: Traveler,
  sent: Map<Consumer, List<Position>>,
  now: Moment,
) {
  claim every duty: Duty {
    @notices.asks(duty) == ((old @notices).asks(duty) or is_among(duty, id, traveler, sent))
  }

  claim @only_waits_longer(old self) and @keeps_notices(old self)

  if sent.is_empty() { return }
  @update(id, request => {
    request.notified = Set.of(request.notified + sent.keys()).keys()
  })

  for consumer, positions in sent {
    invariant @open.row(id) is not none
    invariant @only_waits_longer(old self) and @keeps_notices(old self)
    invariant every duty: Duty {
      is_added = is_among(duty, id, traveler, sent) and not _rest.has(duty.consumer)
      @notices.asks(duty) == ((old @notices).asks(duty) or is_added)
    }

    @notices.add(id, consumer, Notice { traveler, positions: positions.sorted(), since: now })
  }
}

spec fn is_among(
  duty: Duty,
  id: RequestId,
  traveler: Traveler,
  sent: Map<Consumer, List<Position>>,
) -> Bool {
  duty.request == id
    and duty.traveler == traveler
    and sent.get(duty.consumer) is some(positions)
    and positions.has(duty.position)
}

pub fn Requests.confirm(edit self, consumer: Consumer, notice: NoticeId, now: Moment) {
  if @notices.confirm(consumer, notice, now) is some(id) { @settle(id, now) }
}

// Counts an erasure for this request. The values may stay in the store's files until those are
// rewritten.
pub fn Requests.await_rewrite(edit self, id: RequestId) {
  claim @only_waits_longer(old self)
  claim @open.row(id) is some(request)
    and request.unrewritten is some(last)
    and last > old @erasure_count

  @erasure_count += 1
  erasure = @erasure_count
  @update(id, request => { request.unrewritten = erasure })
}

pub fn Requests.needs_rewrite(self) -> Bool {
  not @open.all_by(it => it.unrewritten).limit(1).keys().is_empty()
}

// Records, for a batch of requests, that the files no longer hold what the first `erasure_count`
// erasures removed.
pub fn Requests.mark_rewritten(edit self, erasure_count: Int, now: Moment) -> Progress {
  claim every id: RequestId { @is_same_or_settled(old self, id, erasure_count) }

  ids = @open.all_by(it => it.unrewritten).through(erasure_count).limit(settled_per_batch).keys()
  var consumer_count = 0
  for id in ids {
    invariant every other: RequestId { @is_same_or_settled(old self, other, erasure_count) }

    if consumer_count >= consumers_per_batch { return :unfinished }
    @update(id, request => {
      consumer_count += request.notified.size
      is_covered = request.unrewritten is some(erasure) and erasure <= erasure_count
      if not is_covered {
        panic("a rewrite only counts for a request whose last erasure it covered")
      }

      request.unrewritten = none
    })

    @settle(id, now)
  }

  if ids.size < settled_per_batch { :finished } else { :unfinished }
}

// A request only stops waiting for a rewrite if its last erasure is among the first `covered`.
spec fn Requests.is_same_or_settled(self, earlier: Requests, id: RequestId, covered: Int) -> Bool {
  was = earlier.open.row(id)
    else return @open.row(id) is none and identical(@completed.row(id), earlier.completed.row(id))
  rewritten = Request { ..was, unrewritten: none }
  is_covered = was.unrewritten is some(erasure) and erasure <= covered
  if @open.row(id) is some(request) {
    (identical(request, was) or (is_covered and identical(request, rewritten)))
      and identical(@completed.row(id), earlier.completed.row(id))
  } else {
    is_covered
      and identical(@completed.row(id)?.request, some(rewritten))
      and was.sweep is none
      and every at: Position { @put_off.row((id, at)) is none }
  }
}

// Completes the request, unless it's still waiting for something.
pub fn Requests.settle(edit self, id: RequestId, now: Moment) {
  claim (@open.row(id) is none)
    == ((old @open).row(id) is some(was)
      and was.sweep is none
      and was.unrewritten is none
      and @put_off.count_in(:under(id)) == 0
      and @notices.waiting.count_in(:under(id)) == 0)

  // It may move this request from `open` to `completed`, and changes no other.
  claim if @open.row(id) is none { identical(@completed.row(id)?.request, (old @open).row(id)) }
  claim every other: RequestId {
    if other == id and @open.row(id) is none {
      (old @completed).row(id) is none
    } else {
      identical(@open.row(other), (old @open).row(other))
        and identical(@completed.row(other), (old @completed).row(other))
    }
  }

  // Nothing is left waiting for a hold to end.
  claim if @open.row(id) is none {
    every at: Position { @put_off.row((id, at)) is none }
  }

  // No consumer is left with something to forget for a request that's been closed.
  claim if @open.row(id) is none {
    every duty: Duty { duty.request != id or not @notices.asks(duty) }
  }

  request = @open.get(id) else panic("only an open request is settled")
  is_waiting = request.sweep is not none
    or request.unrewritten is not none
    or @put_off.count_under(id) > 0
    or @notices.has_any_for(id)
  if is_waiting { return }

  @open.remove(id)
  @turns.remove(id)
  @completed.insert(id, Completed { request, at: now })
}
