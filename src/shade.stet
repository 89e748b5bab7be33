// The part of the floor that a row of dominoes hides from a point. No straight line from the point
// to there is clear, and knowing that takes three multiplications and no look at the grid.
import bitset { BitSet }
import ./cells { clearance }
import ./dominoes { Id }
import ./field { Field }
import ./geometry { Point, mm, turn }

// Every point of the line from `left` to `right` is in a cell that the dominoes from `first` to
// `last` block. The shade is what lies past that line, as seen from `eye`.
pub type Shade { eye: Point, left: Point, right: Point, first: Id, last: Id }

// Each point of the line is within the clearance of a domino, with room for rounding.
const max_stray = 58 * mm
const max_step = 40 * mm
const max_dominoes_each_way = 100

expect max_stray.pow(2) + (max_step / 2).pow(2) < (clearance - mm).pow(2)

// Returns the shade of the standing domino that's nearest to `spot`, and of those in line with it.
pub fn Shade.find(field: Field, gone: BitSet, eye: Point, spot: Point) -> Shade? {
  standing = field.near(spot, clearance).filter(id => not gone.has(id))
  middle = try standing.min_by(id => field.dominoes.center(id).squared_distance(spot))
  (first, back) = end_of_line(field, gone, middle, step: -1)
  (last, front) = end_of_line(field, gone, middle, step: 1)
  (left, right) = if turn(eye, back, front) > 0 { (back, front) } else { (front, back) }
  if turn(eye, left, right) > 0 { Shade { eye, left, right, first, last } } else { none }
}

// Follows the line that a domino faces along, as far as the next ones keep close to it. Returns
// the last of them, and the point of the line that's level with it.
fn end_of_line(field: Field, gone: BitSet, from: Id, step: Int) -> (Id, Point) {
  start = field.dominoes.at(from)
  var id = Int(from), reached = 0
  for _ in 0..max_dominoes_each_way {
    if not 0 <= id + step < field.dominoes.count() or gone.has(id + step) { break }
    (along, aside) = start.center.offset_of(field.dominoes.center(id + step), start.heading)
    if aside.abs() > max_stray or not 0 < (along - reached) * step <= max_step { break }
    (id, reached) = (id + step, along)
  }

  (u32(id), start.center.moved(start.heading, reached))
}

pub inline fn Shade.has(self, point: Point) -> Bool {
  (turn(@eye, @left, point) >= 0)
    & (turn(@eye, @right, point) <= 0)
    & (turn(@left, @right, point) <= 0)
}

// Says whether the shade is lost when these dominoes are taken out.
pub fn Shade.needs_any_of(self, first: Id, last: Id) -> Bool { first <= @last and @first <= last }
