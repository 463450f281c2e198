// Which positions each consumer was sent, and with which personal fields. A row has a bit for each
// position in a block of 64, and is keyed by the block first, since an erasure asks who was sent
// one position.
//
// Travelers needn't be recorded. A grant treats all of an event's travelers alike, and any that's
// still stored was there each time that the event was sent.
import server/store
import ./copies { Copies }
import ./events { Fields }
import ./names { Consumer, FieldName, Position }

const block_size = 64

// The positions that were sent under a list of fields, and those at which each field was sent.
data Limited { positions: u64 = 0, fields: Map<FieldName, u64> = Map() }

// `blocks` has the positions that were sent with all their fields. A position can be in both.
pub type Deliveries {
  blocks: store.Table<(Int, Consumer), u64, store.OnDisk> = store.Table(),
  limited: store.Table<(Int, Consumer), Limited, store.OnDisk> = store.Table(),
}

pub Deliveries is store.Tables

pub fn empty() -> Deliveries { Deliveries {} }

pub spec fn Deliveries.was_sent(self, consumer: Consumer, position: Position) -> Bool {
  @was_sent_whole(consumer, position)
    or (@limited.row((position / block_size, consumer)) is some(sent)
      and has_bit(sent.positions, position))
}

spec fn Deliveries.was_sent_whole(self, consumer: Consumer, position: Position) -> Bool {
  @blocks.row((position / block_size, consumer)) is some(bits) and has_bit(bits, position)
}

// Whether the consumer was sent this field of each traveler who has it at this position.
pub spec fn Deliveries.was_sent_field(self, who: Consumer, at: Position, name: FieldName) -> Bool {
  @was_sent_whole(who, at)
    or (@limited.row((at / block_size, who)) is some(sent) and sent.has_field(at, name))
}

pub spec fn Deliveries.was_sent_any(self, who: Consumer, at: Position, fields: Fields) -> Bool {
  any name: FieldName { fields.has(name) and @was_sent_field(who, at, name) }
}

pub spec fn Deliveries.remembers(self, earlier: Deliveries) -> Bool {
  every who: Consumer {
    every at: Position {
      (@was_sent(who, at) or not earlier.was_sent(who, at)) and every name: FieldName {
        @was_sent_field(who, at, name) or not earlier.was_sent_field(who, at, name)
      }
    }
  }
}

// Records that a position was sent with all its fields, or else with `only` these.
pub fn Deliveries.record(
  edit self,
  consumer: Consumer,
  position: Position,
  only: Set<FieldName>? = none,
) {
  // It records this delivery and no other, and forgets none.
  claim every who: Consumer {
    every at: Position {
      @was_sent(who, at) == ((old self).was_sent(who, at) or (who == consumer and at == position))
    }
  }

  claim every who: Consumer {
    every at: Position {
      every name: FieldName {
        is_new = who == consumer and at == position and (only?.has(name) else true)
        @was_sent_field(who, at, name) == ((old self).was_sent_field(who, at, name) or is_new)
      }
    }
  }

  key = (position / block_size, consumer)
  if only is some(fields) {
    var sent = @limited.get(key) else Limited {}
    if has_bit(sent.positions, position) and fields.all(name => sent.has_field(position, name)) {
      return
    }

    sent.add(position, fields)
    @limited.put(key, sent)
  } else {
    bits = @blocks.get(key) else 0
    if not has_bit(bits, position) { @blocks.put(key, bits | bit(position)) }
  }
}

// Whether every delivery that was on record earlier in this change still is.
pub fn Deliveries.has_all_of(self, earlier: Deliveries) -> Bool {
  @blocks.all_changes(earlier.blocks, (_, old_bits, bits) => has_bits(bits, old_bits))
    and @limited.all_changes(earlier.limited, (_, old_row, row) => {
      was = old_row else return true
      row is some(sent)
        and has_bits(sent.positions, was.positions)
        and was.fields.all((name, bits) => has_bits(sent.fields.get(name), bits))
    })
}

// The consumers that were sent this position, in the order of their names.
pub fn Deliveries.recipients(self, position: Position) -> List<Consumer> {
  claim every who: Consumer { result.has(who) == @was_sent(who, position) }

  var rows = @rows_in(position / block_size, sent => sent.positions, on_read: _ => {})
  rows.retain(row => has_bit(row.positions, position))
  var found = List<Consumer>()
  for row in take rows { found.push(row.consumer) }
  found.sort()
  found.dedup()
  found
}

// Who was sent any of these fields, and at which of their positions. `on_read` is told the size of
// the field names that are looked through to find that out.
pub fn Deliveries.copies_of(self, stored: Map<Position, Fields>, on_read: fn(Int)) -> Copies {
  claim every who: Consumer {
    every at: Position {
      result.has(who, at) == (stored.get(at) is some(fields) and @was_sent_any(who, at, fields))
    }
  }

  prove every at: Position {
    if stored.get(at) is some(fields) and not fields.is_empty() { fields.has(fields.key_at(0)) }
  }

  positions = stored.keys().filter(at => not stored[at].is_empty())
  blocks = Set.of(positions.map(at => at / block_size))
  prove every at in positions { blocks.has(at / block_size) }

  var found = Copies()
  for block in blocks {
    invariant every who: Consumer {
      every at: Position {
        is_done = positions.has(at) and not _rest.has(at / block_size)
        found.has(who, at)
          == (is_done and stored.get(at) is some(fields) and @was_sent_any(who, at, fields))
      }
    }

    in_block = positions.filter(at => at / block_size == block)
    rows = @rows_in(
      block,
      sent => sent.positions_with_any(stored, in_block),
      on_read: sent => on_read(sent.size_of_names()),
    )
    add_rows(edit found, rows, in_block)
  }

  found
}

fn add_rows(edit found: Copies, take rows: List<Row>, positions: [Position]) {
  claim every who: Consumer {
    every at: Position {
      is_new = positions.has(at) and has_row(old rows, who, at)
      found.has(who, at) == ((old found).has(who, at) or is_new)
    }
  }

  for done, row in take rows {
    invariant every who: Consumer {
      every at: Position {
        is_new = positions.has(at) and has_row((old rows)[..done], who, at)
        found.has(who, at) == ((old found).has(who, at) or is_new)
      }
    }

    sent = positions.filter(at => has_bit(row.positions, at))
    found.add(row.consumer, sent)
  }
}

// Those of these fields that the consumer was sent at this position.
pub fn Deliveries.fields_sent(
  self,
  who: Consumer,
  at: Position,
  fields: [FieldName],
) -> List<FieldName> {
  claim every name: FieldName {
    result.has(name) == (fields.has(name) and @was_sent_field(who, at, name))
  }

  key = (at / block_size, who)
  if @blocks.get(key) is some(bits) and has_bit(bits, at) { return fields }
  @limited.read(key, sent => fields.filter(name => sent.has_field(at, name))) else []
}

// Some of the positions in a block that a consumer was sent.
data Row { consumer: Consumer, positions: u64 }

spec fn has_row(rows: [Row], who: Consumer, at: Position) -> Bool {
  rows.any(row => row.consumer == who and has_bit(row.positions, at))
}

// Walks a block in both tables, so a consumer may come twice. `choose` says which of the positions
// that were sent under a list count.
fn Deliveries.rows_in(
  self,
  block: Int,
  choose: pure fn(Limited) -> u64,
  on_read: fn(Limited),
) -> List<Row> {
  claim every who: Consumer {
    every at: Position {
      is_whole = @blocks.row((block, who)) is some(bits) and has_bit(bits, at)
      is_chosen = @limited.row((block, who)) is some(sent) and has_bit(choose(sent), at)
      has_row(result, who, at) == (is_whole or is_chosen)
    }
  }

  var rows = @whole_rows(block)
  spec whole = rows

  // These are read one at a time, since all of their field names may not fit in memory.
  keys = @limited.all().under(block).keys()
  prove every key: (Int, Consumer) {
    keys.has(key) == (key.0 == block and @limited.row(key) is not none)
  }

  for done, key in keys {
    invariant every who: Consumer {
      every at: Position {
        is_chosen = @limited.row((block, who)) is some(sent) and has_bit(choose(sent), at)
        has_row(rows, who, at)
          == (has_row(whole, who, at) or (keys[..done].has((block, who)) and is_chosen))
      }
    }

    sent = @limited.get(key) else panic("a walk only finds stored rows")
    on_read(sent)
    rows.push(Row { consumer: key.1, positions: choose(sent) })
  }

  rows
}

fn Deliveries.whole_rows(self, block: Int) -> List<Row> {
  claim every who: Consumer {
    every at: Position {
      has_row(result, who, at) == (@blocks.row((block, who)) is some(bits) and has_bit(bits, at))
    }
  }

  entries = @blocks.all().under(block).to_list()
  prove every entry in entries { entry.0.0 == block and @blocks.row(entry.0) == entry.1 }
  prove every who: Consumer {
    if @blocks.row((block, who)) is not none { entries.map(entry => entry.0).has((block, who)) }
  }

  entries.map(((key, positions)) => Row { consumer: key.1, positions })
}

fn Limited.size_of_names(self) -> Int {
  var size = 0
  for name, _ in @fields { size += name.size }
  size
}

fn Limited.has_field(self, position: Position, name: FieldName) -> Bool {
  @fields.get(name) is some(bits) and has_bit(bits, position)
}

fn Limited.has_any_stored(self, position: Position, stored: Map<Position, Fields>) -> Bool {
  claim result == any name: FieldName {
    stored.get(position) is some(fields) and fields.has(name) and @has_field(position, name)
  }

  fields = stored.get(position) else return false
  @fields.any((name, bits) => has_bit(bits, position) and fields.has(name))
}

// The bits of those of these positions at which any of their stored fields was sent.
fn Limited.positions_with_any(self, stored: Map<Position, Fields>, positions: [Position]) -> u64 {
  claim every at: Position {
    has_bit(result, at) == any other in positions {
      other % block_size == at % block_size and @has_any_stored(other, stored)
    }
  }

  var bits: u64 = 0
  for done, position in positions {
    invariant every at: Position {
      has_bit(bits, at) == any other in positions[..done] {
        other % block_size == at % block_size and @has_any_stored(other, stored)
      }
    }

    if @has_any_stored(position, stored) { bits |= bit(position) }
  }

  bits
}

fn Limited.add(edit self, position: Position, fields: Set<FieldName>) {
  claim @positions == (old @positions | bit(position))
  claim every at: Position {
    every name: FieldName {
      @has_field(at, name)
        == ((old self).has_field(at, name)
          or (at % block_size == position % block_size and fields.has(name)))
    }
  }

  @positions |= bit(position)
  for name in fields {
    invariant every other: FieldName {
      was = (old @fields).get(other)
      is_done = fields.has(other) and not _rest.has(other)
      @fields.get(other) == if is_done { some((was else 0) | bit(position)) } else { was }
    }

    @fields.get_or_insert(name, 0) |= bit(position)
  }
}

fn bit(position: Position) -> u64 { u64(1) << (position % block_size) }
fn has_bit(bits: u64, position: Position) -> Bool { (bits & bit(position)) != 0 }
fn has_bits(bits: u64?, wanted: u64?) -> Bool { ((wanted else 0) & ~(bits else 0)) == 0 }
