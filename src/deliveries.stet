// Which positions each consumer was sent, and with which personal fields. A row has a bit for each
// position in a block of 64, and is keyed by the block first, since an erasure asks who was sent
// one position.
//
// Travelers needn't be recorded. A grant treats all of an event's travelers alike, and any that's
// still stored was there each time that the event was sent.
import server/store
import ./copies { Copies }
import ./events { Fields }
import ./names { Consumer, FieldName, Position }

const block_size = 64

// The positions that were sent under a list of fields, and those at which each field was sent.
data Limited { positions: u64 = 0, fields: Map<FieldName, u64> = Map() }

// `blocks` has the positions that were sent with all their fields. A position can be in both.
pub type Deliveries {
  blocks: store.Table<(Int, Consumer), u64, store.OnDisk> = store.Table(),
  limited: store.Table<(Int, Consumer), Limited, store.OnDisk> = store.Table(),
}

pub Deliveries is store.Tables

pub fn empty() -> Deliveries { Deliveries {} }

pub spec fn Deliveries.was_sent(self, consumer: Consumer, position: Position) -> Bool {
  @was_sent_whole(consumer, position)
    or (@limited.row((position / block_size, consumer)) is some(sent)
      and has_bit(sent.positions, position))
}

spec fn Deliveries.was_sent_whole(self, consumer: Consumer, position: Position) -> Bool {
  @blocks.row((position / block_size, consumer)) is some(bits) and has_bit(bits, position)
}

// Whether the consumer was sent this field of each traveler who has it at this position.
pub spec fn Deliveries.was_sent_field(self, who: Consumer, at: Position, name: FieldName) -> Bool {
  @was_sent_whole(who, at)
    or (@limited.row((at / block_size, who)) is some(sent) and sent.has_field(at, name))
}

pub spec fn Deliveries.was_sent_any(self, who: Consumer, at: Position, fields: Fields) -> Bool {
  any name: FieldName { fields.has(name) and @was_sent_field(who, at, name) }
}

pub spec fn Deliveries.remembers(self, earlier: Deliveries) -> Bool {
  every who: Consumer {
    every at: Position {
      (@was_sent(who, at) or not earlier.was_sent(who, at)) and every name: FieldName {
        @was_sent_field(who, at, name) or not earlier.was_sent_field(who, at, name)
      }
    }
  }
}

// Records that a position was sent with all its fields, or else with `only` these.
pub fn Deliveries.record(
  edit self,
  consumer: Consumer,
  position: Position,
  only: Set<FieldName>? = none,
) {
  // It records this delivery and no other, and forgets none.
  claim every who: Consumer {
    every at: Position {
      @was_sent(who, at) == ((old self).was_sent(who, at) or (who == consumer and at == position))
    }
  }

  claim every who: Consumer {
    every at: Position {
      every name: FieldName {
        is_new = who == consumer and at == position and (only?.has(name) else true)
        @was_sent_field(who, at, name) == ((old self).was_sent_field(who, at, name) or is_new)
      }
    }
  }

  key = (position / block_size, consumer)
  if only is some(fields) {
    var sent = @limited.get(key) else Limited {}
    if has_bit(sent.positions, position) and fields.all(name => sent.has_field(position, name)) {
      return
    }

    sent.add(position, fields)
    @limited.put(key, sent)
  } else {
    bits = @blocks.get(key) else 0
    if not has_bit(bits, position) { @blocks.put(key, bits | bit(position)) }
  }
}

// Whether every delivery that was on record earlier in this change still is.
pub fn Deliveries.has_all_of(self, earlier: Deliveries) -> Bool {
  @blocks.all_changes(earlier.blocks, (_, old_bits, bits) => has_bits(bits, old_bits))
    and @limited.all_changes(earlier.limited, (_, old_row, row) => {
      was = old_row else return true
      row is some(sent)
        and has_bits(sent.positions, was.positions)
        and was.fields.all((name, bits) => has_bits(sent.fields.get(name), bits))
    })
}

// The consumers that were sent this position, in the order of their names.
pub fn Deliveries.recipients(self, position: Position) -> List<Consumer> {
  claim every who: Consumer { result.has(who) == @was_sent(who, position) }

  @recipients_where(position, sent => has_bit(sent.positions, position))
}

// Those of them that were sent any of these fields.
pub fn Deliveries.recipients_of(self, position: Position, fields: Fields) -> List<Consumer> {
  claim every who: Consumer { result.has(who) == @was_sent_any(who, position, fields) }

  if fields.is_empty() { return [] }
  @recipients_where(position, sent => sent.has_any(position, fields))
}

// Like `recipients_of` for each of these positions, but it only reads each limited row once.
pub fn Deliveries.copies_of(self, stored: Map<Position, Fields>) -> Copies {
  claim every who: Consumer {
    every at: Position {
      result.has(who, at) == (stored.get(at) is some(fields) and @was_sent_any(who, at, fields))
    }
  }

  var found = @whole_copies(stored)
  blocks = Set.of(stored.keys().map(position => position / block_size))
  for block in blocks {
    invariant every who: Consumer {
      every at: Position {
        is_done = blocks.has(at / block_size) and not _rest.has(at / block_size)
        found.has(who, at)
          == (@has_whole_copy(stored, who, at) or (is_done and @has_limited_copy(stored, who, at)))
      }
    }

    @add_limited_copies(edit found, block, stored)
  }

  prove every at: Position {
    if stored.has(at) { blocks.has(at / block_size) }
  }

  prove every at: Position {
    if stored.get(at) is some(fields) and not fields.is_empty() { fields.has(fields.key_at(0)) }
  }

  found
}

spec fn Deliveries.has_whole_copy(
  self,
  stored: Map<Position, Fields>,
  who: Consumer,
  at: Position,
) -> Bool {
  stored.get(at) is some(fields) and not fields.is_empty() and @was_sent_whole(who, at)
}

spec fn Deliveries.has_limited_copy(
  self,
  stored: Map<Position, Fields>,
  who: Consumer,
  at: Position,
) -> Bool {
  stored.get(at) is some(fields)
    and @limited.row((at / block_size, who)) is some(sent)
    and sent.has_any(at, fields)
}

fn Deliveries.whole_copies(self, stored: Map<Position, Fields>) -> Copies {
  claim every who: Consumer {
    every at: Position { result.has(who, at) == @has_whole_copy(stored, who, at) }
  }

  var found = Copies()
  for position, fields in stored {
    invariant every who: Consumer {
      every at: Position {
        found.has(who, at) == (@has_whole_copy(stored, who, at) and not _rest.has(at))
      }
    }

    if not fields.is_empty() { found.add(@whole_recipients(position), [position]) }
  }

  found
}

fn Deliveries.add_limited_copies(
  self,
  edit found: Copies,
  block: Int,
  stored: Map<Position, Fields>,
) {
  claim every who: Consumer {
    every at: Position {
      is_new = at / block_size == block and @has_limited_copy(stored, who, at)
      found.has(who, at) == ((old found).has(who, at) or is_new)
    }
  }

  consumers = @limited_consumers(block)
  for done, consumer in consumers {
    invariant every who: Consumer {
      every at: Position {
        is_new = at / block_size == block and @has_limited_copy(stored, who, at)
        found.has(who, at) == ((old found).has(who, at) or (is_new and consumers[..done].has(who)))
      }
    }

    sent = @limited_row(block, consumer)
    for name, _ in sent.fields { found.bytes_read += name.size }
    found.add([consumer], sent.positions_among(block, stored))
  }
}

// Those of these fields that the consumer was sent at this position.
pub fn Deliveries.fields_sent(
  self,
  who: Consumer,
  at: Position,
  fields: [FieldName],
) -> List<FieldName> {
  claim every name: FieldName {
    result.has(name) == (fields.has(name) and @was_sent_field(who, at, name))
  }

  key = (at / block_size, who)
  is_whole = @blocks.get(key) is some(bits) and has_bit(bits, at)
  sent = @limited.get(key) else Limited {}
  fields.filter(name => is_whole or sent.has_field(at, name))
}

// The consumers that were sent this position whole, or whose limited deliveries match.
fn Deliveries.recipients_where(
  self,
  position: Position,
  matches: pure fn(Limited) -> Bool,
) -> List<Consumer> {
  claim every who: Consumer {
    is_match = @limited.row((position / block_size, who)) is some(sent) and matches(sent)
    result.has(who) == (@was_sent_whole(who, position) or is_match)
  }

  block = position / block_size
  var found = @whole_recipients(position)
  consumers = @limited_consumers(block)
  for done, consumer in consumers {
    invariant every who: Consumer {
      is_match = @limited.row((block, who)) is some(sent) and matches(sent)
      found.has(who)
        == (@was_sent_whole(who, position) or (consumers[..done].has(who) and is_match))
    }

    if matches(@limited_row(block, consumer)) { found.push(consumer) }
  }

  found.sort()
  found.dedup()
  found
}

fn Deliveries.whole_recipients(self, position: Position) -> List<Consumer> {
  claim every who: Consumer { result.has(who) == @was_sent_whole(who, position) }

  rows = @blocks.all().under(position / block_size).to_list()
  prove every row in rows {
    row.0.0 == position / block_size and @blocks.row(row.0) == row.1
  }

  prove every row in rows {
    has_bit(row.1, position) == @was_sent_whole(row.0.1, position)
  }

  prove every who: Consumer {
    if @was_sent_whole(who, position) { rows.map(row => row.0).has((position / block_size, who)) }
  }

  rows.filter(row => has_bit(row.1, position)).map(row => row.0.1)
}

// The consumers that have a limited row in this block. Read those rows one at a time, since all of
// their field names may not fit in memory.
fn Deliveries.limited_consumers(self, block: Int) -> List<Consumer> {
  claim every who: Consumer { result.has(who) == (@limited.row((block, who)) is not none) }

  keys = @limited.all().under(block).keys()
  prove every who: Consumer {
    keys.has((block, who)) == (@limited.row((block, who)) is not none)
  }

  keys.map(key => key.1)
}

fn Deliveries.limited_row(self, block: Int, consumer: Consumer) -> Limited {
  @limited.get((block, consumer)) else panic("a walk only finds stored rows")
}

fn Limited.has_field(self, position: Position, name: FieldName) -> Bool {
  @fields.get(name) is some(bits) and has_bit(bits, position)
}

fn Limited.has_any(self, position: Position, fields: Fields) -> Bool {
  claim result == any name: FieldName { fields.has(name) and @has_field(position, name) }

  @fields.any((name, bits) => has_bit(bits, position) and fields.has(name))
}

fn Limited.positions_among(self, block: Int, stored: Map<Position, Fields>) -> List<Position> {
  claim every at: Position {
    result.has(at)
      == (at / block_size == block and stored.get(at) is some(fields) and @has_any(at, fields))
  }

  var found = List<Position>()
  for position, fields in stored {
    if position / block_size == block and @has_any(position, fields) { found.push(position) }
  }

  found
}

fn Limited.add(edit self, position: Position, fields: Set<FieldName>) {
  claim @positions == (old @positions | bit(position))
  claim every at: Position {
    every name: FieldName {
      @has_field(at, name)
        == ((old self).has_field(at, name)
          or (at % block_size == position % block_size and fields.has(name)))
    }
  }

  @positions |= bit(position)
  for name in fields {
    invariant every other: FieldName {
      was = (old @fields).get(other)
      is_done = fields.has(other) and not _rest.has(other)
      @fields.get(other) == if is_done { some((was else 0) | bit(position)) } else { was }
    }

    @fields.get_or_insert(name, 0) |= bit(position)
  }
}

fn bit(position: Position) -> u64 { u64(1) << (position % block_size) }
fn has_bit(bits: u64, position: Position) -> Bool { (bits & bit(position)) != 0 }
fn has_bits(bits: u64?, wanted: u64?) -> Bool { ((wanted else 0) & ~(bits else 0)) == 0 }
