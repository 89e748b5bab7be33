// A domino's shape, and what it touches when it stands or falls.
import ./geometry { Heading, Point, mm, opposite, quarter_turn, turn_between, turned }

pub const height = 48 * mm
pub const width = 24 * mm
pub const thickness = 8 * mm

// No part of a standing domino is this far from its center.
pub const radius = 13 * mm

// A domino can't strike one whose center is farther than this from its own.
pub const strike_range = 67 * mm

// The heading is the way that its front faces.
pub data Domino { center: Point, heading: Heading }

pub fn Domino.facing(self, heading: Heading) -> Domino { Domino { center: @center, heading } }

// Returns the corners, in order, of the floor that it covers from its back to `ahead` of its front.
pub fn Domino.outline(self, ahead: Int = 0) -> [Point; 4] {
  (back, front) = (-thickness / 2, thickness / 2 + ahead)
  [
    @center.moved(@heading, back, -width / 2),
    @center.moved(@heading, front, -width / 2),
    @center.moved(@heading, front, width / 2),
    @center.moved(@heading, back, width / 2),
  ]
}

// Returns how far its top has to travel to strike the other, or none if it would miss.
pub inline fn Domino.gap_to(self, other: Domino) -> Int? {
  claim never panics
  claim terminates
  claim if result is some(gap) { 0 <= gap < height }

  (near, far) = try @extent_in_lane(other)
  gap = max(near - thickness / 2, 0)
  if far > thickness / 2 and gap < height { gap } else { none }
}

pub fn Domino.overlaps(self, other: Domino) -> Bool {
  (near, far) = @extent_in_lane(other) else return false
  near < thickness / 2 and far > -thickness / 2
}

// A domino can only tip forward or backward, and goes whichever way is closer to the push.
pub inline fn Domino.falls_backward(self, push: Heading) -> Bool {
  turn_between(@heading, push).abs() > quarter_turn
}

pub inline fn Domino.fall_heading(self, push: Heading) -> Heading {
  if @falls_backward(push) { opposite(@heading) } else { @heading }
}

// A domino's lane is the strip of its own width that runs through it. Returns how far ahead of its
// center the other's part in that lane begins and ends.
inline fn Domino.extent_in_lane(self, other: Domino) -> (Int, Int)? {
  (ahead, aside) = @center.offset_of(other.center, @heading)
  turn = turn_between(@heading, other.heading)
  if -tabled_turn <= turn < tabled_turn and -tabled_aside <= aside < tabled_aside {
    (near, far) = extents[(turn + tabled_turn) * 2 * tabled_aside + aside + tabled_aside]
    return (ahead + near, ahead + far)
  }

  if aside.abs() > width / 2 + radius { return none }
  (near, far) = try extent_at(aside, turn)
  (ahead + near, ahead + far)
}

// The next domino of a run is nearly always this close to being in line.
const tabled_turn = 128
const tabled_aside = 32

const extents: List<(i8, i8)> = List.filled_by(4 * tabled_turn * tabled_aside, at => {
  (turn, aside) = (at / (2 * tabled_aside) - tabled_turn, at % (2 * tabled_aside) - tabled_aside)
  (near, far) = extent_at(aside, turn) else panic("its center is in the lane")
  (i8(near), i8(far))
})

// Returns the extent of a domino that's level with the lane's own, and turned from it.
fn extent_at(aside: Int, turn: Int) -> (Int, Int)? {
  corners = Domino { center: Point(0, aside), heading: turned(0, turn) }.outline()
  var near = Int.max_value(), far = Int.min_value()
  for i, corner in corners {
    (x, y) = (Int(corner.x), Int(corner.y))
    if y.abs() <= width / 2 { (near, far) = (min(near, x), max(far, x)) }

    next = corners[(i + 1) % 4]
    for edge in [-width / 2, width / 2] {
      if (y < edge) == (next.y < edge) { continue }
      crossing = x + (next.x - x) * (edge - y) / (next.y - y)
      (near, far) = (min(near, crossing), max(far, crossing))
    }
  }

  if near <= far { (near, far) } else { none }
}
