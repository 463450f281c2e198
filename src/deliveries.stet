// Which positions each consumer was sent. A row has a bit for each position in a block of 64, and
// is keyed by the block first, since an erasure asks who was sent one position.
import server/store
import ./names { Consumer, Position }

const block_size = 64

pub type Deliveries { blocks: store.Table<(Int, Consumer), u64, store.OnDisk> = store.Table() }

pub Deliveries is store.Tables

pub fn empty() -> Deliveries { Deliveries {} }

pub fn Deliveries.record(edit self, consumer: Consumer, position: Position) {
  key = (position / block_size, consumer)
  bits = @blocks.get(key) else 0
  if not has_bit(bits, position) { @blocks.put(key, bits | bit(position)) }
}

// The consumers that were sent this position, in the order of their names.
pub fn Deliveries.recipients(self, position: Position) -> List<Consumer> {
  var found = List<Consumer>()
  for ((_, consumer), bits) in @blocks.all().under(position / block_size).to_list() {
    if has_bit(bits, position) { found.push(consumer) }
  }

  found
}

// For each consumer that was sent any of these positions, those that it was sent.
pub fn Deliveries.by_recipient(self, positions: [Position]) -> Map<Consumer, List<Position>> {
  var found = Map<Consumer, List<Position>>()
  for position in positions {
    for consumer in @recipients(position) { found.get_or_insert(consumer, []).push(position) }
  }

  found
}

fn bit(position: Position) -> u64 { u64(1) << (position % block_size) }
fn has_bit(bits: u64, position: Position) -> Bool { (bits & bit(position)) != 0 }
