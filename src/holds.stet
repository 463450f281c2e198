// Which events are held, and by which disputes.
import json { Json }
import server/store
import ./names { Dispute, Position }
import ./pages
import ./rejection { Rejection }

const max_disputes_per_event = 100

pub data Hold { disputes: List<Dispute> }
pub data HoldIndexes { dispute: store.Index<Dispute> }

pub HoldIndexes is store.Indexes<Position, Hold> {
  fn add_keys(edit self, _position: Position, hold: Hold) {
    for dispute in hold.disputes { @dispute.add(dispute) }
  }
}

// An event is in `held` only while some dispute holds it. After that it's in `freed`, until all
// that waited for it has been erased. Only one batch of events is freed at a time.
pub type Holds {
  pub readonly held: store.Table<Position, Hold, store.InMemory, HoldIndexes> = store.Table(),
  pub readonly freed: List<Position> = [],

  // The disputes whose RELEASE is under way, and the events that each has held again since it
  // began.
  releasing: store.Table<Dispute, Set<Position>> = store.Table(),
}

pub Holds is store.Tables

pub fn empty() -> Holds { Holds {} }

pub spec fn Holds.has(self, dispute: Dispute, position: Position) -> Bool {
  @held.row(position) is some(hold) and hold.disputes.has(dispute)
}

// The other disputes hold just what they did.
pub spec fn Holds.differs_only_in(self, earlier: Holds, dispute: Dispute) -> Bool {
  every other: Dispute {
    every at: Position {
      other == dispute or @has(other, at) == earlier.has(other, at)
    }
  }
}

pub fn Holds.place(edit self, dispute: Dispute, position: Position) {
  var hold = @held.get(position) else Hold { disputes: [] }
  hold.disputes.push_unique(dispute)
  if hold.disputes.size > max_disputes_per_event { fail Rejection.many }
  @held.put(position, hold)
  @freed.retain(other => other != position)
  _ = @releasing.update(dispute, kept => { kept.add(position) })
}

// Returns whether the event is now free.
pub fn Holds.lift(edit self, dispute: Dispute, position: Position) -> Bool {
  claim @differs_only_in(old self, dispute) and not @has(dispute, position)

  var hold = @held.get(position) else return true
  hold.disputes.retain(other => other != dispute)
  is_free = hold.disputes.is_empty()
  if is_free {
    @held.remove(position)
    @freed.push(position)
  } else {
    @held.put(position, hold)
  }

  is_free
}

pub fn Holds.clear_freed(edit self) { @freed.clear() }

pub fn Holds.begin_release(edit self, dispute: Dispute) { @releasing.put(dispute, Set()) }
pub fn Holds.is_releasing(self, dispute: Dispute) -> Bool { @releasing.has(dispute) }

// The first `limit` events that a dispute's RELEASE has yet to get to.
pub fn Holds.to_release(self, dispute: Dispute, limit: Size) -> List<Position> {
  kept = @releasing.get(dispute) else return []
  positions = @held.all_with_key(it => it.dispute, dispute).limit(limit + kept.size).keys()
  positions.filter(position => not kept.has(position)).first_items(limit)
}

// Ends the RELEASE, unless it has more holds to end or fields to erase.
pub fn Holds.settle_release(edit self, dispute: Dispute) {
  if @freed.is_empty() and @to_release(dispute, 1).is_empty() { @releasing.remove(dispute) }
}

pub data ListedHold { position: Position, disputes: List<Dispute> }
pub data HoldList is Json { holds: List<ListedHold> }

pub fn Holds.list(self, after: Position?) -> HoldList {
  rows = @held.all().after(after).limit(pages.max_items).to_list()
  HoldList {
    holds: rows.map(((position, hold)) => ListedHold { position, disputes: hold.disputes }),
  }
}
