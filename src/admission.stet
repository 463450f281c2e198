// Limits the consumers' connections. They're never dropped for silence, so they could otherwise
// take all that there's room for.
must only panic explicitly

import ./names { Consumer }

pub shared port Admission = Seats { admit, leave }

// A consumer's connection holds one until it ends, however that happens.
pub unique type Seat { id: Int } cleanup Admission.leave(id)

// `room` is how many connections the listener takes, of all roles.
pub type Seats { room: Size, last_id: Int = 0, taken: Map<Int, Consumer> = Map() }
  claim 4 * @taken.size <= 3 * @room
  claim every consumer: Consumer { 4 * @taken.values().count(it => it == consumer) <= @room }

pub fn Seats.new(room: Size) -> Seats { Seats { room } }

pub fn Seats.admit(edit self, consumer: Consumer) -> Seat? {
  own = @taken.count((_, holder) => holder == consumer)
  if own >= @room / 4 or @taken.size >= @room * 3 / 4 { return none }

  @last_id += 1
  @taken[@last_id] = consumer
  Seat { id: @last_id }
}

pub fn Seats.leave(edit self, id: Int) { @taken.swap_remove(id) }
