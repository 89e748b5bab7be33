// What the cart is told to do.
import ./domino { Domino }
import ./dominoes { Id, step_toward }
import ./geometry { Point, full_turn, is_coordinate, mm }

pub data Itinerary {
  corners: List<Corner>,  // The first is the depot, and each comes after its previous one.
  trips: List<Trip>,
}

// The ways from the depot make a tree, since one trip's are much like the next one's. A way is
// named by its last corner.
pub data Corner { point: Point, previous: u32 }

// The cart is loaded at the depot, drives out, follows the orders, and drives home. The last
// trip may have no way home, and then the cart stays where its orders leave it.
pub data Trip { way_out: u32, orders: List<Order>, way_home: u32? }

pub type Order = drive(Point) | lay(Stretch)

// Dominoes to be laid from `first` to `last`, which may be the lower. For each, the cart drives
// straight to its stand on one side.
pub data Stretch { first: Id, last: Id, side: Side }

pub fn Stretch.count(self) -> Size { (Int(@last) - @first).abs() + 1 }

pub fn Stretch.step(self) -> Int { step_toward(@first, @last) }

pub spec fn Stretch.id_after(self, done: Int) -> Int {
  if @last < @first { @first - done } else { @first + done }
}

// Returns the first `count` of its dominoes.
pub spec fn Stretch.ids(self, count: Int) -> [Int] {
  claim result.size == max(count, 0)
  claim every id: Int {
    result.has(id)
      == if @last < @first { @first - count < id <= @first } else { @first <= id < @first + count }
  }

  decreases count

  if count <= 0 { [] } else { @ids(count - 1) + [@id_after(count - 1)] }
}

// Returns `count` of its dominoes, after the first `skipped`.
pub fn Stretch.part(self, skipped: Int, count: Int) -> Stretch {
  first = @first + skipped * @step()
  Stretch { first: u32(first), last: u32(first + (count - 1) * @step()), side: @side }
}

pub fn Itinerary.count(self) -> Int {
  claim result == @trips.sum(trip => lays_in(trip.orders))

  @trips.sum(trip => trip.count())
}

pub fn Trip.count(self) -> Int {
  claim result == lays_in(@orders)

  @orders.sum(order => if order is :lay(stretch) { Int(stretch.count()) } else { 0 })
}

pub spec fn lays_in(orders: [Order]) -> Int {
  claim result >= 0

  orders.sum(order => if order is :lay(stretch) { Int(stretch.count()) } else { 0 })
}

pub const boom_length = 90 * mm

pub type Side = left | right

// Returns the place from which a domino is laid.
pub inline fn stand_for(piece: Domino, side: Side) -> Point {
  claim result == stand_beside(piece, side)

  (dx, dy) = boom_offsets[piece.heading][Int(side)]
  Point(piece.center.x + dx, piece.center.y + dy)
}

// This is `stand_for` for claims, which need a value even where that would overflow.
pub spec fn stand_beside(piece: Domino, side: Side) -> Point {
  opaque

  claim (result.y - piece.center.y).abs() <= boom_length

  (dx, dy) = boom_offsets[piece.heading][Int(side)]
  (x, y) = (piece.center.x + dx, piece.center.y + dy)
  if is_coordinate(x) and is_coordinate(y) { Point { x: i32(x), y: i32(y) } } else { piece.center }
}

type Offset = i16 where -boom_length <= it <= boom_length

const boom_offsets: List<[(Offset, Offset); 2]> = List.filled_by(full_turn, heading => {
  (left, right) = (
    Point(0, 0).moved(u16(heading), 0, -boom_length),
    Point(0, 0).moved(u16(heading), 0, boom_length),
  )
  [(i16(left.x), i16(left.y)), (i16(right.x), i16(right.y))]
})
