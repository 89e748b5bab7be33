import random
import ./cells { cell_of }
import ./geometry { Point, max_side, plain_point }
import ./plain/geometry as plain_geometry
import ./plain/grid as plain_grid
import ./plain/route as plain_route

fn Bitmap.is_clear(self, a: Point, b: Point) -> Bool {
  is_clear = @find_under(Line(a, b), cell_of(a.y), cell_of(b.y)) is none
  expect is_clear or not @is_blank_near(Cell.of(a), Cell.of(b))
  rows = (cell_of(min(a.y, b.y)), cell_of(max(a.y, b.y)))
  expect @is_blank_under(Segment(a, b), rows.0, rows.1) == is_clear
  is_clear
}

test "a line is clear just when it is in the plain grid" (seed: u64) {
  var rng = random.new(seed)
  var bits = Bitmap(Floor { width: 12_000, depth: 12_000 })
  var plain = plain_grid.Grid(plain_geometry.Floor { width: 12_000, depth: 12_000 })
  for _ in 0..rng.below(12) {
    center = Point(rng.below(12_000), rng.below(12_000))
    bits.stamp(Cell.of(center))
    plain.block(plain_point(center))
  }

  for _ in 0..100 {
    // On a coarse lattice, lines are often level, or pass through the very corners of cells.
    (unit, reach) = ([1, 50, 100][rng.below(3)], [400, 11_000][rng.below(2)])
    (x, y) = (500 + rng.below(11_001 - reach), 500 + rng.below(11_001 - reach))
    ends = List.filled_by(2, _ => {
      Point((x + rng.below(reach)).round_down(unit), (y + rng.below(reach)).round_down(unit))
    })

    expect bits.is_clear(ends[0], ends[1])
      == plain_route.is_clear(plain, plain_point(ends[0]), plain_point(ends[1]))
  }
}

test "floats give the exact cells, even on the largest floor" (seed: u64) {
  var rng = random.new(seed)
  top = Point(rng.below(max_side), rng.below(1000))
  for _ in 0..50 {
    // The line passes through a cell's corner, or as near to it as it can.
    (corner_x, row) =
      ((top.x / 2 + rng.below(max_side / 2)).round_down(100), 11 + rng.below(49_000))
    bottom = Point(2 * corner_x - top.x + rng.below(3) - 1, 200 * row - top.y + rng.below(3) - 1)
    if bottom.x < 0 { continue }
    (dx, dy) = (Int(bottom.x) - top.x, Int(bottom.y) - top.y)
    expect Line(bottom, top).column_at(F64(row))
      == cell_of(top.x + (dx * (100 * row - top.y)).floor_div(dy))
  }
}

test "a long line across empty districts is clear just when the planner finds it so" (seed: u64) {
  var rng = random.new(seed), bits = Bitmap(Floor { width: 400_000, depth: 400_000 })
  (a, b) =
    (Point(rng.below(400_000), rng.below(400_000)), Point(rng.below(400_000), rng.below(400_000)))
  expect bits.is_clear(a, b)

  // Each domino is near the line, and about half are in its way.
  for _ in 0..20 {
    (part, aside) = (rng.below(1001), rng.below(3001) - 1500)
    center = Point(a.x + Int(b.x - a.x) * part / 1000, a.y + Int(b.y - a.y) * part / 1000)
      .moved(a.heading_to(b), 0, aside)
    if not Floor { width: 400_000, depth: 400_000 }.has(center, margin: 0) { continue }
    var stamped = copy bits
    stamped.stamp(Cell.of(center))
    if stamped.is_clear(a, b) { bits = stamped } else { expect aside.abs() < 1000 }
  }
}
