// Who has copies of some fields that are being erased.
import ./names { Consumer, Position }

// Each consumer's positions are listed once, in no particular order.
pub type Copies {
  pub readonly positions: Map<Consumer, List<Position>> = Map(),
  pub bytes_read: Int = 0,  // the size of the field names that were looked through to find them
}
  // So no notice is empty.
  claim every _, listed in @positions { not listed.is_empty() }

pub fn Copies.new() -> Copies { Copies {} }

pub spec fn Copies.has(self, who: Consumer, at: Position) -> Bool {
  @positions.get(who) is some(listed) and listed.has(at)
}

pub fn Copies.add(edit self, consumers: [Consumer], positions: [Position]) {
  claim every who: Consumer {
    every at: Position {
      @has(who, at) == ((old self).has(who, at) or (consumers.has(who) and positions.has(at)))
    }
  }

  if positions.is_empty() { return }
  for done, consumer in consumers {
    invariant every who: Consumer {
      every at: Position {
        @has(who, at)
          == ((old self).has(who, at) or (consumers[..done].has(who) and positions.has(at)))
      }
    }

    add_each(edit @positions.get_or_insert(consumer, []), positions)
  }
}

fn add_each(edit listed: List<Position>, positions: [Position]) {
  claim every at: Position {
    listed.has(at) == ((old listed).has(at) or positions.has(at))
  }

  claim positions.is_empty() or not listed.is_empty()

  for position in positions { listed.push_unique(position) }
}
