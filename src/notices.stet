// The erasure notices that consumers have yet to confirm, and a record of those that they have.
import json { Json }
import server/store
import ./names { Consumer, NoticeId, Position, RequestId, Traveler }
import ./pages
import ./rejection { Rejection }

// A notice ends with the event that brings it to this many positions, or to this many of the
// traveler's fields.
pub const max_positions = 100
pub const max_fields = 20_000

// Tells a consumer to forget this traveler's fields from these events, which it was sent.
pub data Notice { traveler: Traveler, positions: List<Position>, since: Moment }

pub type NoticeKey = (RequestId, Consumer, NoticeId)

pub data NoticeIndexes { queue: store.Index<(Consumer, NoticeId)> }

pub NoticeIndexes is store.Indexes<NoticeKey, Notice> {
  fn add_keys(edit self, key: NoticeKey, _notice: Notice) { @queue.add_unique((key.1, key.2)) }
}

pub data Confirmation { request: RequestId, at: Moment }

// Each consumer's notices are numbered by themselves, or a gap would tell it about the others'.
pub type Notices {
  last_ids: store.Table<Consumer, NoticeId> = store.Table(),
  pub readonly waiting: store.Table<NoticeKey, Notice, store.OnDisk, NoticeIndexes> = store.Table(),
  pub readonly confirmed: store.Table<(Consumer, NoticeId), Confirmation, store.OnDisk> =
    store.Table(),
}

pub Notices is store.Tables { removed = ["last_id"] }

pub fn empty() -> Notices { Notices {} }

// One thing that a consumer has to forget for a request.
pub data Duty { request: RequestId, consumer: Consumer, traveler: Traveler, position: Position }

// Whether some unconfirmed notice asks for this.
pub spec fn Notices.asks(self, duty: Duty) -> Bool {
  any id: NoticeId { @asks_in(id, duty) }
}

spec fn Notices.asks_in(self, id: NoticeId, duty: Duty) -> Bool {
  @waiting.row((duty.request, duty.consumer, id)) is some(notice)
    and notice.traveler == duty.traveler
    and notice.positions.has(duty.position)
}

pub fn Notices.add(edit self, request: RequestId, consumer: Consumer, notice: Notice) {
  claim every duty: Duty {
    is_new = duty.request == request
      and duty.consumer == consumer
      and duty.traveler == notice.traveler
      and notice.positions.has(duty.position)
    @asks(duty) == ((old self).asks(duty) or is_new)
  }

  id = NoticeId(Int(@last_id_of(consumer)) + 1)
  @last_ids.put(consumer, id)
  @waiting.insert((request, consumer, id), notice)
}

fn Notices.last_id_of(self, consumer: Consumer) -> NoticeId {
  if @last_ids.get(consumer) is some(id) { return id }

  // It may have notices from a build that didn't keep `last_ids`.
  confirmed = @confirmed.all().under(consumer).reversed().limit(1).keys().map(key => key.1)
  max(confirmed.first() else NoticeId(0), @backlog_of(consumer)?.newest else NoticeId(0))
}

// Returns the notice's request, or none if the consumer had confirmed it already.
pub fn Notices.confirm(edit self, consumer: Consumer, id: NoticeId, now: Moment) -> RequestId? {
  claim every other: (Consumer, NoticeId) {
    other == (consumer, id) or identical(@confirmed.row(other), (old @confirmed).row(other))
  }

  if @confirmed.has((consumer, id)) { return none }
  ((request, _, _), _) = @waiting.find(it => it.queue, (consumer, id)) else fail Rejection.missing
  @waiting.remove((request, consumer, id))
  @confirmed.insert((consumer, id), Confirmation { request, at: now })
  request
}

pub fn Notices.has_any_for(self, request: RequestId) -> Bool { @waiting.count_under(request) > 0 }

// A consumer's unconfirmed notices, oldest first.
pub fn Notices.queue_of(
  self,
  consumer: Consumer,
  after: NoticeId,
  limit: Int,
) -> List<(NoticeKey, Notice)> {
  @waiting.all_by(it => it.queue).under(consumer).after((consumer, after)).limit(limit).to_list()
}

pub data ListedNotice {
  notice: NoticeId,
  traveler: Traveler,
  positions: List<Position>,
  since: Moment,
}

pub data NoticeList is Json { notices: List<ListedNotice> }

pub fn Notices.list(self, consumer: Consumer, after: NoticeId) -> NoticeList {
  notices = @queue_of(consumer, after, pages.max_items).map(((key, notice)) => {
    ListedNotice {
      notice: key.2,
      traveler: notice.traveler,
      positions: notice.positions,
      since: notice.since,
    }
  })

  NoticeList { notices }
}

pub data Backlog is Json { oldest: NoticeId, newest: NoticeId }

// The ends of a consumer's queue, unless it's empty.
pub fn Notices.backlog_of(self, consumer: Consumer) -> Backlog? {
  oldest = try @waiting.all_by(it => it.queue).under(consumer).limit(1).keys().first()
  newest = try @waiting.all_by(it => it.queue).under(consumer).reversed().limit(1).keys().first()
  Backlog { oldest: oldest.2, newest: newest.2 }
}

// When the consumer's oldest unconfirmed notice for this request was queued.
pub fn Notices.waiting_since(self, request: RequestId, consumer: Consumer) -> Moment? {
  @waiting.all().under((request, consumer)).limit(1).values().first()?.since
}
