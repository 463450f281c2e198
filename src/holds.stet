// Which events are held, and by which disputes.
import server/store
import ./names { Dispute, Position }
import ./rejection { Rejection }

const max_disputes_per_event = 100

pub data Hold { disputes: List<Dispute> }
pub data HoldIndexes { dispute: store.Index<Dispute> }

pub HoldIndexes is store.Indexes<Position, Hold> {
  fn add_keys(edit self, _position: Position, hold: Hold) {
    for dispute in hold.disputes { @dispute.add(dispute) }
  }
}

// An event is in `held` only while some dispute holds it. After that it's in `freed`, until all
// that waited for it has been erased. Only one batch of events is freed at a time.
pub type Holds {
  pub readonly held: store.Table<Position, Hold, store.InMemory, HoldIndexes> = store.Table(),
  pub readonly freed: List<Position> = [],
}

pub Holds is store.Tables

pub fn empty() -> Holds { Holds {} }

pub spec fn Holds.has(self, dispute: Dispute, position: Position) -> Bool {
  @held.row(position) is some(hold) and hold.disputes.has(dispute)
}

// The other disputes hold just what they did.
pub spec fn Holds.differs_only_in(self, earlier: Holds, dispute: Dispute) -> Bool {
  every other: Dispute {
    every at: Position {
      other == dispute or @has(other, at) == earlier.has(other, at)
    }
  }
}

pub fn Holds.place(edit self, dispute: Dispute, position: Position) {
  var hold = @held.get(position) else Hold { disputes: [] }
  hold.disputes.push_unique(dispute)
  if hold.disputes.size > max_disputes_per_event { fail Rejection.many }
  @held.put(position, hold)
  @freed.retain(other => other != position)
}

// Returns whether the event is now free.
pub fn Holds.lift(edit self, dispute: Dispute, position: Position) -> Bool {
  claim @differs_only_in(old self, dispute) and not @has(dispute, position)

  var hold = @held.get(position) else return true
  hold.disputes.retain(other => other != dispute)
  is_free = hold.disputes.is_empty()
  if is_free {
    @held.remove(position)
    @freed.push(position)
  } else {
    @held.put(position, hold)
  }

  is_free
}

pub fn Holds.clear_freed(edit self) { @freed.clear() }

pub fn Holds.is_releasing(self, dispute: Dispute) -> Bool {
  not @freed.is_empty() or not @positions_of(dispute, 1).is_empty()
}

// The first `limit` events that a dispute holds.
pub fn Holds.positions_of(self, dispute: Dispute, limit: Int) -> List<Position> {
  @held.all_with_key(it => it.dispute, dispute).limit(limit).keys()
}
