// Who has copies of a traveler's fields, and from which positions.
import ./names { Consumer, Position }

// Each consumer's positions are listed once, in no particular order.
pub type Copies { pub readonly positions: Map<Consumer, List<Position>> = Map() }
  // So no notice is empty.
  claim every _, listed in @positions { not listed.is_empty() }

pub fn Copies.new() -> Copies { Copies {} }

pub spec fn Copies.has(self, who: Consumer, at: Position) -> Bool {
  @positions.get(who) is some(listed) and listed.has(at)
}

// In the order of their names.
pub fn Copies.consumers(self) -> List<Consumer> {
  claim every who: Consumer {
    result.has(who) == any at: Position { @has(who, at) }
  }

  prove every who, listed in @positions { @has(who, listed[0]) }

  var found = @positions.keys()
  found.sort()
  found
}

pub fn Copies.add(edit self, take consumer: Consumer, take positions: List<Position>) {
  claim every who: Consumer {
    every at: Position {
      is_new = who == old consumer and (old positions).has(at)
      @has(who, at) == ((old self).has(who, at) or is_new)
    }
  }

  if positions.is_empty() { return }
  if edit @positions.get(consumer) is some(listed) {
    add_each(edit listed, positions)
  } else {
    @positions.put(consumer, positions)
  }
}

fn add_each(edit listed: List<Position>, positions: [Position]) {
  claim every at: Position {
    listed.has(at) == ((old listed).has(at) or positions.has(at))
  }

  claim positions.is_empty() or not listed.is_empty()

  for position in positions { listed.push_unique(position) }
}
