// A list of dominoes, packed into a word each.
import ./domino { Domino }
import ./geometry { Point }

// A domino's position in the list.
pub type Id = u32

// Each coordinate has 26 bits, which is over three times the largest floor in both directions.
pub type Packed = Int
const coordinate_bits = 26
const heading_bits = 12

pub inline fn pack(piece: Domino) -> Packed {
  (x, y) = (Int(piece.center.x), Int(piece.center.y))
  limit = 1 << (coordinate_bits - 1)
  if not (-limit <= x < limit and -limit <= y < limit) { panic("a domino is near the floor") }
  (y << (coordinate_bits + heading_bits)) + ((x + limit) << heading_bits) + piece.heading
}

pub data Dominoes { packed: List<Packed> }

pub fn Dominoes.of(pieces: [Domino]) -> Dominoes {
  Dominoes { packed: pieces.map(piece => pack(piece)) }
}

pub fn Dominoes.count(self) -> Size { @packed.size }

pub inline fn Dominoes.at(self, id: Int) -> Domino {
  Domino { center: @center(id), heading: u16(@packed[id] & ((1 << heading_bits) - 1)) }
}

pub inline fn Dominoes.center(self, id: Int) -> Point {
  word = @packed[id]
  x = ((word >> heading_bits) & ((1 << coordinate_bits) - 1)) - (1 << (coordinate_bits - 1))
  Point(x, word >> (coordinate_bits + heading_bits))
}

// Returns the least and the greatest y among some dominoes.
pub inline fn Dominoes.vertical_extent(self, first: Int, last: Int) -> (Int, Int) {
  var least = Int.max_value(), greatest = Int.min_value()
  for word in @packed[first..last + 1] {
    (least, greatest) = (min(least, word), max(greatest, word))
  }

  (least >> (coordinate_bits + heading_bits), greatest >> (coordinate_bits + heading_bits))
}

test "a domino comes back as it went in" (x: i16, y: i16, heading: geometry.Heading) {
  piece = Domino { center: Point(1001 * Int(x), 1001 * Int(y)), heading }
  expect Dominoes.of([piece]).at(0) == piece
}
