// Which positions each consumer was sent. A row has a bit for each position in a block of 64, and
// is keyed by the block first, since an erasure asks who was sent one position.
import server/store
import ./names { Consumer, Position }

const block_size = 64

pub type Deliveries { blocks: store.Table<(Int, Consumer), u64, store.OnDisk> = store.Table() }

pub Deliveries is store.Tables

pub fn empty() -> Deliveries { Deliveries {} }

pub spec fn Deliveries.was_sent(self, consumer: Consumer, position: Position) -> Bool {
  @blocks.row((position / block_size, consumer)) is some(bits) and has_bit(bits, position)
}

pub spec fn Deliveries.remembers(self, earlier: Deliveries) -> Bool {
  every who: Consumer {
    every at: Position { @was_sent(who, at) or not earlier.was_sent(who, at) }
  }
}

pub fn Deliveries.record(edit self, consumer: Consumer, position: Position) {
  // It records this delivery and no other, and forgets none.
  claim every who: Consumer {
    every at: Position {
      @was_sent(who, at) == ((old self).was_sent(who, at) or (who == consumer and at == position))
    }
  }

  key = (position / block_size, consumer)
  bits = @blocks.get(key) else 0
  if not has_bit(bits, position) { @blocks.put(key, bits | bit(position)) }
}

// Whether every delivery that was on record earlier in this change still is.
pub fn Deliveries.has_all_of(self, earlier: Deliveries) -> Bool {
  @blocks.all_changes(
    earlier.blocks,
    (_, old_bits, bits) => ((old_bits else 0) & ~(bits else 0)) == 0,
  )
}

// The consumers that were sent this position, in the order of their names.
pub fn Deliveries.recipients(self, position: Position) -> List<Consumer> {
  claim every who: Consumer { result.has(who) == @was_sent(who, position) }

  rows = @blocks.all().under(position / block_size).to_list()
  prove every row in rows {
    row.0.0 == position / block_size and @blocks.row(row.0) == row.1
  }

  prove every row in rows { has_bit(row.1, position) == @was_sent(row.0.1, position) }
  prove every who: Consumer {
    if @was_sent(who, position) { rows.map(row => row.0).has((position / block_size, who)) }
  }

  rows.filter(row => has_bit(row.1, position)).map(row => row.0.1)
}

// For each consumer that was sent any of these positions, those that it was sent.
pub fn Deliveries.by_recipient(self, positions: [Position]) -> Map<Consumer, List<Position>> {
  claim every who: Consumer {
    every at: Position {
      lists(result, who, at) == (positions.has(at) and @was_sent(who, at))
    }
  }

  claim every _, sent in result { not sent.is_empty() }

  var found = Map<Consumer, List<Position>>()
  for done, position in positions {
    invariant every who: Consumer {
      every at: Position {
        lists(found, who, at) == (positions[..done].has(at) and @was_sent(who, at))
      }
    }

    spec earlier = found
    consumers = @recipients(position)
    for added, consumer in consumers {
      invariant every who: Consumer {
        every at: Position {
          lists(found, who, at)
            == (lists(earlier, who, at) or (at == position and consumers[..added].has(who)))
        }
      }

      found.get_or_insert(consumer, []).push(position)
    }
  }

  found
}

spec fn lists(sent: Map<Consumer, List<Position>>, who: Consumer, at: Position) -> Bool {
  sent.get(who) is some(positions) and positions.has(at)
}

fn bit(position: Position) -> u64 { u64(1) << (position % block_size) }
fn has_bit(bits: u64, position: Position) -> Bool { (bits & bit(position)) != 0 }
