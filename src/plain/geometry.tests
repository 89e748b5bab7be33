// Points and headings on the floor. Lengths are in tenths of a millimeter. As on a screen, x runs
// to the right and y runs down, so headings turn clockwise.
import math { tau }

pub const mm = 10

pub data Point { x: i32, y: i32 }

pub fn Point.new(x: Int, y: Int) -> Point { Point { x: i32(x), y: i32(y) } }

// A point is shown as the artist writes it, in whole millimeters.
pub Point is Shown {
  fn text(self) -> Text { "{divide_rounding(@x, mm)},{divide_rounding(@y, mm)}" }
}

pub fn Point.squared_distance(self, other: Point) -> Int {
  (dx, dy) = (Int(other.x) - @x, Int(other.y) - @y)
  dx * dx + dy * dy
}

// Returns the point that's `ahead` along the heading, and `aside` to the right of it.
pub fn Point.moved(self, heading: Heading, ahead: Int, aside: Int = 0) -> Point {
  (cos, sin) = (Int(sines[turned(heading, quarter_turn)]), Int(sines[heading]))
  Point(
    @x + divide_rounding(ahead * cos - aside * sin, sine_scale),
    @y + divide_rounding(ahead * sin + aside * cos, sine_scale),
  )
}

pub fn Point.heading_to(self, other: Point) -> Heading {
  heading_of((F64(other.y) - F64(@y)).atan2(F64(other.x) - F64(@x)))
}

// A side of a kilometer keeps every coordinate well inside 32 bits.
pub const max_side = 1_000_000 * mm
pub type Side = Int where 1 <= it <= max_side

// The floor has a wall on each side, and 0,0 is its top left corner.
pub data Floor { width: Side, depth: Side }

pub fn Floor.has(self, point: Point, margin: Int) -> Bool {
  margin <= point.x <= @width - margin and margin <= point.y <= @depth - margin
}

// Headings are in tenths of a degree.
pub const full_turn = 3600
pub const half_turn = full_turn / 2
pub const quarter_turn = full_turn / 4
pub type Heading = u16 where it < full_turn

pub fn turned(heading: Heading, angle: Int) -> Heading {
  u16((Int(heading) + angle).floor_mod(full_turn))
}

// Returns the shortest turn from one heading to another, which is negative to the left.
pub fn turn_between(from: Heading, to: Heading) -> Int {
  (Int(to) - from + half_turn).floor_mod(full_turn) - half_turn
}

pub fn heading_of(radians: F64) -> Heading { turned(0, nearest(radians / tau * F64(full_turn))) }

pub fn nearest(number: F64) -> Int {
  number.round().to_int() else panic("lengths and angles on the floor are finite")
}

pub const sine_scale = 1 << 14

pub const sines: List<i16> = List.filled_by(full_turn, angle => {
  i16(nearest((F64(angle) * tau / F64(full_turn)).sin() * F64(sine_scale)))
})

pub fn divide_rounding(number: Int, divisor: Int) -> Int {
  require divisor > 0

  (number + divisor / 2).floor_div(divisor)
}
