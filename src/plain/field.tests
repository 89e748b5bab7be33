// All of a layout's dominoes, with an index for finding those near a point.
import ./domino { Domino }
import ./geometry { Point }

// A domino's position in its Field.
pub type Id = u32

// The floor is cut into squares of about 10 cm, which are hashed into slots.
const square_bits = 10
const end_of_chain: Id = u32.max_value()

// Each slot has the first of a chain of dominoes, which `next` links.
pub type Field { pub readonly dominoes: List<Domino>, slots: List<Id>, next: List<Id> }

pub fn Field.new(take dominoes: List<Domino>) -> Field {
  var slots = List.filled(1 << u32(dominoes.size).bit_width(), end_of_chain), next = List<Id>()
  for id, piece in dominoes {
    slot = slot_of(square_of(piece.center), slots.size)
    next.push(replace(edit slots[slot], u32(id)))
  }

  Field { dominoes, slots, next }
}

// Visits each domino whose center is less than `range` from the point, once.
pub inline fn Field.each_near<E>(self, point: Point, range: Int, visit: fn(Id) fails E) {
  (x, y) = (Int(point.x), Int(point.y))
  for row in ((y - range) >> square_bits)..=((y + range) >> square_bits) {
    for column in ((x - range) >> square_bits)..=((x + range) >> square_bits) {
      var id = @slots[slot_of((column, row), @slots.size)]
      while id != end_of_chain {
        center = @dominoes[id].center
        is_here = square_of(center) == (column, row)
        if is_here and center.squared_distance(point) < range * range { visit(id) }
        id = @next[id]
      }
    }
  }
}

fn square_of(point: Point) -> (Int, Int) {
  (Int(point.x) >> square_bits, Int(point.y) >> square_bits)
}

// Neighbors in a row get neighboring slots, so that a search reads few cache lines.
fn slot_of(square: (Int, Int), slot_count: Int) -> Int {
  (square.0 + square.1 * 0x9e37_79b1) & (slot_count - 1)
}
