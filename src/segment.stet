// A straight line between two points, in whole numbers. The inspection uses it in place of the
// planner's `Line`, whose floats are beyond the prover, so a slip in one isn't in the other too.
import ./geometry { Point }

// Says whether a point is some fraction of the way along a line, rounded down to a tenth of a mm.
pub spec fn is_on_line(point: Point, from: Point, to: Point) -> Bool {
  opaque

  any part: Int, whole: Int { is_part_way(point, from, to, part, whole) }
}

spec fn is_part_way(point: Point, from: Point, to: Point, part: Int, whole: Int) -> Bool {
  0 <= part <= whole
    and whole > 0
    and is_quotient(point.x - from.x, (to.x - from.x) * part, whole)
    and is_quotient(point.y - from.y, (to.y - from.y) * part, whole)
}

spec fn is_quotient(quotient: Int, number: Int, divisor: Int) -> Bool {
  quotient * divisor <= number < quotient * divisor + divisor
}

pub type Segment { pub readonly top: Point, pub readonly bottom: Point }
  claim @top.y <= @bottom.y

pub inline fn Segment.new(a: Point, b: Point) -> Segment {
  claim every point: Point {
    if is_on_line(point, a, b) { is_on_line(point, result.top, result.bottom) }
  } by {
    is_on_line_back(point, a, b)
  }

  claim result.top == a and result.bottom == b or result.top == b and result.bottom == a

  if a.y <= b.y { Segment { top: a, bottom: b } } else { Segment { top: b, bottom: a } }
}

// Returns where it comes down to a level, or its end if it doesn't.
pub inline fn Segment.x_at(self, y: Int) -> Int {
  claim result == @crossing(y)

  if y <= @top.y { return @top.x }
  if y > @bottom.y { return @bottom.x }
  @top.x + ((Int(@bottom.x) - @top.x) * (y - @top.y)).floor_div(Int(@bottom.y) - @top.y)
}

pub spec fn Segment.crossing(self, y: Int) -> Int {
  opaque

  if y <= @top.y { return @top.x }
  if y > @bottom.y { return @bottom.x }
  @top.x + ((@bottom.x - @top.x) * (y - @top.y)).floor_div(@bottom.y - @top.y)
}

pub proof fn is_between_ends(point: Point, from: Point, to: Point) {
  about is_on_line(point, from, to)
  claim if is_on_line(point, from, to) {
    min(from.x, to.x) <= point.x <= max(from.x, to.x)
      and min(from.y, to.y) <= point.y <= max(from.y, to.y)
  }
}

// Nothing rests on this. It shows that a rule about the points of a line leaves none of it out.
pub proof fn has_every_fraction(point: Point, from: Point, to: Point, part: u32, whole: u32) {
  require part <= whole, whole > 0
  require point.x == from.x + Int((to.x - from.x) * part).floor_div(whole)
  require point.y == from.y + Int((to.y - from.y) * part).floor_div(whole)
  claim is_on_line(point, from, to)

  prove is_part_way(point, from, to, part, whole)
}

pub proof fn is_on_line_back(point: Point, from: Point, to: Point) {
  claim if is_on_line(point, from, to) { is_on_line(point, to, from) }

  prove every part: Int, whole: Int {
    if is_part_way(point, from, to, part, whole) {
      is_part_way(point, to, from, whole - part, whole)
    }
  }
}

// Between two levels, a segment stays between the places where it comes down to them.
pub proof fn is_between_crossings(point: Point, line: Segment, above: Int, below: Int) {
  require is_on_line(point, line.top, line.bottom), above <= point.y < below

  spec enters = line.crossing(above)
  spec leaves = line.crossing(below)
  claim min(enters, leaves) <= point.x <= max(enters, leaves)

  (dx, dy) = (line.bottom.x - line.top.x, line.bottom.y - line.top.y)
  (across, down) = (point.x - line.top.x, point.y - line.top.y)
  prove every part: Int, whole: Int {
    if is_part_way(point, line.top, line.bottom, part, whole) {
      min(enters, leaves) <= point.x <= max(enters, leaves)
    }
  } by {
    if above > line.top.y {
      quotients_keep_order(dx, above - line.top.y, dy, enters - line.top.x, part, whole, across)
    }

    if below <= line.bottom.y {
      quotients_keep_order(dx, part, whole, across, below - line.top.y, dy, leaves - line.top.x)
    }
  }
}

// A greater fraction of a length, a2/b2, is no nearer to its start than a smaller one, a1/b1.
proof fn quotients_keep_order(length: Int, a1: Int, b1: Int, q1: Int, a2: Int, b2: Int, q2: Int) {
  require b1 > 0, b2 > 0, a1 * b2 <= a2 * b1
  require is_quotient(q1, length * a1, b1), is_quotient(q2, length * a2, b2)
  claim if length >= 0 { q1 <= q2 } else { q2 <= q1 }
}
