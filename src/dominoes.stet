// A list of dominoes, packed into a word each.
import ./domino { Domino }
import ./geometry { Area, Point, coordinate_bits, full_turn }

// A domino's position in the list.
pub type Id = u32

// Returns 1 or -1, for the way from one domino to another.
pub inline fn step_toward(from: Id, to: Id) -> Int {
  if to < from { -1 } else { 1 }
}

// Lists the dominoes from one to another, which may be the lower.
pub fn ids_from(from: Id, to: Id) -> List<Id> {
  List.filled_by((Int(to) - from).abs() + 1, done => u32(from + done * step_toward(from, to)))
}

// Dominoes that follow one another on a branch.
pub data Run { branch: Int, first: Id, last: Id }

pub fn Run.count(self) -> Int { Int(@last) - @first + 1 }

pub fn Run.has(self, id: Id) -> Bool { @first <= id <= @last }

// From the top down, a word has y, x and the heading.
pub type Packed = Int
const heading_bits = 64 - 2 * coordinate_bits
const y_shift = 64 - coordinate_bits

pub inline fn pack(piece: Domino) -> Packed {
  x = Int(piece.center.x) & ((1 << coordinate_bits) - 1)
  (Int(piece.center.y) << y_shift) | (x << heading_bits) | piece.heading
}

pub inline fn unpack(word: Packed) -> Domino {
  Domino { center: center_of(word), heading: u16(word & ((1 << heading_bits) - 1)) }
}

pub inline fn center_of(word: Packed) -> Point {
  claim never panics

  Point { x: i32((word <<% coordinate_bits) >> y_shift), y: i32(word >> y_shift) }
}

pub data Dominoes { packed: List<Packed> }

pub fn Dominoes.of(pieces: [Domino]) -> Dominoes {
  Dominoes { packed: pieces.map(piece => pack(piece)) }
}

pub fn Dominoes.count(self) -> Size { @packed.size }

pub inline fn Dominoes.at(self, id: Int) -> Domino {
  claim result == @piece(id) and 0 <= id < @packed.size

  unpack(@packed[id])
}

pub inline fn Dominoes.center(self, id: Int) -> Point {
  claim result == @piece(id).center

  center_of(@packed[id])
}

// This is `at` for claims, which need a value for any number.
pub spec fn Dominoes.piece(self, id: Int) -> Domino {
  opaque

  word = @packed.get(id) else 0
  Domino { center: center_of(word), heading: u16((word & ((1 << heading_bits) - 1)) % full_turn) }
}

// Returns the least area that has the centers from one domino to another.
pub simd fn Dominoes.extent(self, from: Id, to: Id) -> Area {
  claim every id in min(from, to)..=max(from, to) {
    result.top <= @piece(id).center.y <= result.bottom
  }

  var area = Area.around(@center(from), 0)
  for word in @packed[min(from, to)..Int(max(from, to)) + 1] {
    area = area.with(Area.around(center_of(word), 0))
  }

  area
}

test "a domino comes back as it went in" (x: i16, y: i16, heading: geometry.Heading) {
  piece = Domino { center: Point(1001 * Int(x), 1001 * Int(y)), heading }
  expect Dominoes.of([piece]).at(0) == piece
}

expect ids_from(3, 5) == [3, 4, 5] and ids_from(2, 0) == [2, 1, 0] and ids_from(7, 7) == [7]
