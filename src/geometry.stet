// Points and headings on the floor. Lengths are in tenths of a millimeter. As on a screen, x runs
// to the right and y runs down, so headings turn clockwise.
import math { tau }

pub const mm = 10

// This is over three times the largest floor in both directions, and no product of two overflows.
pub const coordinate_bits = 26
const coordinate_limit = 1 << (coordinate_bits - 1)
pub type Coordinate = i32 where -coordinate_limit <= it < coordinate_limit

pub spec fn is_coordinate(number: Int) -> Bool { -coordinate_limit <= number < coordinate_limit }

pub data Point { x: Coordinate, y: Coordinate }

pub inline fn Point.new(x: Int, y: Int) -> Point { Point { x: i32(x), y: i32(y) } }

// A point is shown as the artist writes it, in whole millimeters.
pub Point is Shown {
  fn text(self) -> Text { "{divide_rounding(@x, mm)},{divide_rounding(@y, mm)}" }
}

pub fn Point.squared_distance(self, other: Point) -> Int {
  (dx, dy) = (Int(other.x) - @x, Int(other.y) - @y)
  dx * dx + dy * dy
}

// Says whether two points are less than `range` apart.
pub spec fn is_within(a: Point, b: Point, range: Int) -> Bool {
  opaque

  claim if result and range >= 0 { (a.x - b.x).abs() < range and (a.y - b.y).abs() < range }

  (b.x - a.x) * (b.x - a.x) + (b.y - a.y) * (b.y - a.y) < range * range
}

// Returns the point that's `ahead` along the heading, and `aside` to the right of it.
pub inline fn Point.moved(self, heading: Heading, ahead: Int, aside: Int = 0) -> Point {
  (cos, sin) = cos_and_sin(heading)
  Point(
    @x + divide_rounding(ahead * cos - aside * sin, sine_scale),
    @y + divide_rounding(ahead * sin + aside * cos, sine_scale),
  )
}

// Undoes `moved`: returns how far the other point is along the heading, and to the right of it.
pub inline fn Point.offset_of(self, other: Point, heading: Heading) -> (Int, Int) {
  (cos, sin) = cos_and_sin(heading)
  (dx, dy) = (Int(other.x) - @x, Int(other.y) - @y)
  (
    divide_rounding(dx * cos + dy * sin, sine_scale),
    divide_rounding(dy * cos - dx * sin, sine_scale),
  )
}

// This is rounded down. A float's square root is exact enough for any two points of the floor.
pub inline fn Point.distance_to(self, other: Point) -> Int {
  F64(@squared_distance(other)).sqrt().to_int_clamped(0, 1 << 33)
}

pub inline fn Point.heading_to(self, other: Point) -> Heading {
  (dx, dy) = (Int(other.x) - @x, Int(other.y) - @y)

  // The series is within 0.0002 of the angle from the nearer axis, so it rounds the same way unless
  // that's a close call.
  slope = F64(min(dx.abs(), dy.abs())) / F64(max(max(dx.abs(), dy.abs()), 1))
  (square, fourth) = (slope * slope, slope * slope * (slope * slope))
  low = 572.955288 - 190.886631 * square + fourth * (113.427836 - 75.60695 * square)
  high = 45.263571 - 18.967912 * square + 3.814919 * fourth
  angle = slope * (low + fourth * fourth * high)
  if is_close_call(angle) { return exact_heading(dx, dy) }

  from_axis = (angle + 0.5).to_int_clamped(0, quarter_turn / 2)
  from_level = if dy.abs() > dx.abs() { quarter_turn - from_axis } else { from_axis }
  from_right = if dx < 0 { half_turn - from_level } else { from_level }
  u16(if dy < 0 and from_right > 0 { full_turn - from_right } else { from_right })
}

fn exact_heading(dx: Int, dy: Int) -> Heading { heading_of(F64(dy).atan2(F64(dx))) }

// Says whether a small error could make a number round the other way.
pub inline fn is_close_call(number: F64) -> Bool {
  (number - number.round_half_even()).abs() > 0.499
}

// This is positive if the way from a through b to c turns right.
pub inline fn turn(a: Point, b: Point, c: Point) -> Int {
  (Int(b.x) - a.x) * (Int(c.y) - a.y) - (Int(b.y) - a.y) * (Int(c.x) - a.x)
}

// A side of a kilometer keeps every coordinate well inside 32 bits.
pub const max_side = 1_000_000 * mm
pub type WallLength = Int where 1 <= it <= max_side

// The floor has a wall on each side, and 0,0 is its top left corner.
pub data Floor { width: WallLength, depth: WallLength }

pub fn Floor.has(self, point: Point, margin: Int) -> Bool {
  margin <= point.x <= @width - margin and margin <= point.y <= @depth - margin
}

// A rectangle that's square to the walls, with its edges.
pub data Area { left: i32, top: i32, right: i32, bottom: i32 }

pub inline fn Area.around(middle: Point, reach: i32) -> Area {
  Area {
    left: middle.x - reach,
    top: middle.y - reach,
    right: middle.x + reach,
    bottom: middle.y + reach,
  }
}

pub inline fn Area.with(self, other: Area) -> Area {
  Area {
    left: min(@left, other.left),
    top: min(@top, other.top),
    right: max(@right, other.right),
    bottom: max(@bottom, other.bottom),
  }
}

pub inline fn Area.meets(self, other: Area) -> Bool {
  (@left <= other.right) & (other.left <= @right) & (@top <= other.bottom) & (other.top <= @bottom)
}

pub fn Area.is_on(self, floor: Floor, margin: Int) -> Bool {
  floor.has(Point(@left, @top), margin) and floor.has(Point(@right, @bottom), margin)
}

// Headings are in tenths of a degree.
pub const full_turn = 3600
pub const half_turn = full_turn / 2
pub const quarter_turn = full_turn / 4
pub type Heading = u16 where it < full_turn

pub fn turned(heading: Heading, angle: Int) -> Heading {
  u16((Int(heading) + angle).floor_mod(full_turn))
}

pub inline fn opposite(heading: Heading) -> Heading {
  if heading < half_turn { heading + half_turn } else { heading - half_turn }
}

// Returns the shortest turn from one heading to another, which is negative to the left.
pub fn turn_between(from: Heading, to: Heading) -> Int {
  claim -half_turn <= result < half_turn and turned(from, result) == to

  turn = Int(to) - from
  if turn >= half_turn {
    turn - full_turn
  } else if turn < -half_turn {
    turn + full_turn
  } else {
    turn
  }
}

pub inline fn heading_of(radians: F64) -> Heading {
  turned(0, nearest(radians / tau * F64(full_turn)))
}

pub inline fn Point.nearest_to(x: F64, y: F64) -> Point {
  Point { x: nearest_coordinate(x), y: nearest_coordinate(y) }
}

inline fn nearest_coordinate(number: F64) -> Coordinate {
  i32(
    number.round().to_int(-coordinate_limit, coordinate_limit - 1) else panic("it's near the floor")
  )
}

pub inline fn nearest(number: F64) -> Int {
  number.round().to_int() else panic("lengths and angles on the floor are finite")
}

pub const sine_scale = 1 << 14

pub const sines: List<i16> = List.filled_by(full_turn, angle => {
  i16(nearest((F64(angle) * tau / F64(full_turn)).sin() * F64(sine_scale)))
})

const directions: List<(i16, i16)> =
  List.filled_by(full_turn, angle => { (sines[(angle + quarter_turn) % full_turn], sines[angle]) })

inline fn cos_and_sin(heading: Heading) -> (Int, Int) {
  (cos, sin) = directions[heading]
  (cos, sin)
}

// Says whether two numbers are both below a range, or both above it.
pub inline fn is_beyond(a: Int, b: Int, low: Int, high: Int) -> Bool {
  (max(a, b) < low) | (min(a, b) > high)
}

pub inline fn divide_rounding(number: Int, divisor: Int) -> Int {
  require divisor > 0

  (number + divisor / 2).floor_div(divisor)
}

test "headings and distances are the exact ones" (x: i16, y: i16, far: u8) {
  for step in 0..200 {
    to = Point(Int(x) * far + step, Int(y) * far - 3 * step)
    expect Point(0, 0).heading_to(to) == exact_heading(to.x, to.y)
    expect Point(0, 0).distance_to(to) == Point(0, 0).squared_distance(to).isqrt()
  }
}

expect Point(100, 100).moved(0, 30, 5) == Point(130, 105)
expect Point(100, 100).moved(900, 30, 5) == Point(95, 130)
expect Point(0, 0).heading_to(Point(-7, -7)) == 2250
expect turn_between(100, 3500) == -200
expect "{Point(14, 15)}" == "1,2"
