import sim

test "a consumer is refused just when it, or all of them, would have over their share" (room: u8)
    with Admission = Seats(room) {
  var open = List<(Text, Seat)>()
  for _ in 0..400 {
    if Sim.below(4) == 0 and not open.is_empty() { _ = open.remove(Sim.below(open.size)) }

    consumer = "system-{Sim.below(1 + Sim.below(8))}"
    own = open.count(held => held.0 == consumer)
    fits = 4 * (own + 1) <= room and 4 * (open.size + 1) <= 3 * Int(room)
    seat = Admission.admit(consumer)
    expect (seat is not none) == fits
    if take seat is some(given) { open.push((consumer, given)) }
  }
}
