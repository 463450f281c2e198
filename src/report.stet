// What's still outstanding, as operators and consumers are told it.
import json { Json }
import ./holds { Holds }
import ./names { Consumer, Dispute, NoticeId, Position, RequestId, Traveler }
import ./rejection { Rejection }
import ./requests { Request, Requests }

pub const page_size = 100

pub data Unconfirmed { consumer: Consumer, since: Moment }

pub data Status is Json {
  request: RequestId,
  traveler: Traveler,
  complete: Bool,
  opened: Moment,
  asked: Moment?,
  completed: Moment?,
  erasing: Bool,
  rewriting: Bool,
  held_count: Int,
  held: List<Position>,  // the first page of them
  unconfirmed: List<Unconfirmed>,
  confirmed: List<Consumer>,
}

pub fn status(all: Requests, id: RequestId) -> Status {
  claim fails == (all.completed.row(id) is none and all.open.row(id) is none)
  claim if succeeds {
    result.request == id and result.complete == (all.completed.row(id) is not none)
  }

  if all.completed.get(id) is some(done) { return describe(all, id, done.request, done.at) }
  describe(all, id, all.open.get(id) else fail Rejection.missing, none)
}

pub data Report is Json { open: Int, requests: List<Status> }

// The requests that aren't complete, oldest first.
pub fn outstanding(all: Requests, after: RequestId) -> Report {
  rows = all.open.all().after(after).limit(page_size).to_list()
  Report {
    open: all.open.size(),
    requests: rows.map(((id, request)) => describe(all, id, request, none)),
  }
}

fn describe(all: Requests, id: RequestId, request: Request, completed: Moment?) -> Status {
  var unconfirmed = List<Unconfirmed>(), confirmed = List<Consumer>()
  for consumer in request.notified.sorted() {
    match all.notices.waiting_since(id, consumer) {
      some(since) => unconfirmed.push(Unconfirmed { consumer, since })
      none => confirmed.push(consumer)
    }
  }

  Status {
    request: id,
    traveler: request.traveler,
    complete: completed is not none,
    opened: request.opened,
    asked: request.asked,
    completed,
    erasing: request.sweep is not none,
    rewriting: request.unrewritten is not none,
    held_count: all.put_off.count_under(id),
    held: all.put_off.all().under(id).limit(page_size).keys().map(key => key.1),
    unconfirmed,
    confirmed,
  }
}

pub data ListedNotice {
  notice: NoticeId,
  traveler: Traveler,
  positions: List<Position>,
  since: Moment,
}

pub data NoticeList is Json { notices: List<ListedNotice> }

pub fn notices_for(all: Requests, consumer: Consumer, after: NoticeId) -> NoticeList {
  notices = all.notices.queue_of(consumer, after, page_size).map(((key, notice)) => {
    ListedNotice {
      notice: key.2,
      traveler: notice.traveler,
      positions: notice.positions,
      since: notice.since,
    }
  })

  NoticeList { notices }
}

pub data ListedHold { position: Position, disputes: List<Dispute> }
pub data HoldList is Json { holds: List<ListedHold> }

pub fn holds_after(all: Holds, after: Position?) -> HoldList {
  rows = all.held.all().after(after).limit(page_size).to_list()
  HoldList {
    holds: rows.map(((position, hold)) => ListedHold { position, disputes: hold.disputes }),
  }
}
