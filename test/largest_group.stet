// Erases the largest group that a line has room for, which 1,000 consumers were sent.
import ./shapes { Shape }

fn main() {
  shapes.erase_each_way([Shape { travelers: 500, id_size: 115 }])
}
