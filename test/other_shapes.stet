// Erases bookings with the most fields, with the longest names, and of a shape that's drawn at
// random.
import ./shapes { Shape }

fn main() {
  shapes.erase_each_way([
    Shape { events: 110, consumers: 2 },
    Shape { name_size: 640, has_lists: true },
    shapes.draw_shape(),
  ])
}
