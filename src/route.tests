import bitset { BitSet }
import random
import ./domino { Domino }
import ./dominoes { Dominoes }
import ./field { Field }
import ./geometry { Floor, plain_point }
import ./plain/geometry as plain_geometry
import ./plain/grid as plain_grid
import ./plain/route as plain

const side = 8000

fn grid_with(centers: [Point]) -> Grid {
  dominoes = Dominoes.of(centers.map(center => Domino { center, heading: 0 }))
  Grid(Floor { width: side, depth: side }, Frozen.of(Field(dominoes)), BitSet.new())
}

fn way_past_fence(length: Int, from: Point, to: Point) -> List<Point>? {
  var fence = grid_with(List.filled_by(length / 250, i => Point(4000, 250 * i)))
  var scout = Scout(from)
  scout.find(edit fence, to)
}

test "the cart goes around a run, but can't pass one that reaches both walls" {
  (from, to) = (Point(1000, 1000), Point(7000, 1000))
  expect way_past_fence(0, from, to) == [from, to]
  expect way_past_fence(5000, from, to) is some(way) and way.size <= 6 and way.any(p => p.y > 5380)
  expect way_past_fence(side, from, to) is none
}

// Floods the grid a cell at a time.
fn is_connected(edit open: Grid, from: Point, to: Point) -> Bool {
  var seen = Set<(Int, Int)>(), pending: List<(Int, Int)> = [(Int(from.x) / 100, Int(from.y) / 100)]
  while pending.pop() is some((x, y)) {
    if seen.has((x, y)) or not open.is_open(Point(100 * x, 100 * y)) { continue }
    seen.add((x, y))
    pending.extend([(x - 1, y), (x + 1, y), (x, y - 1), (x, y + 1)])
  }

  seen.has((Int(to.x) / 100, Int(to.y) / 100))
}

fn expect_open_line(edit open: Grid, from: Point, to: Point) {
  (dx, dy) = (Int(to.x) - from.x, Int(to.y) - from.y)
  for step in 0..=500 {
    expect open.is_open(
      Point(from.x + (dx * step).floor_div(500), from.y + (dy * step).floor_div(500))
    )
  }
}

test "a way is found just when there is one, and it stays on open cells" (seed: u64) {
  var rng = random.new(seed)
  var open = grid_with(List.filled_by(30, _ => Point(rng.below(side), rng.below(side))))
  ends =
    List.filled_by(60, _ => Point(rng.below(side), rng.below(side))).filter(p => open.is_open(p))
  from = ends.first() else return

  var scout = Scout(from)
  for to in ends.last_items(4) {
    found = scout.find(edit open, to)
    expect (found is not none) == is_connected(edit open, from, to)
    way = found else continue
    expect way.first() == from and way.last() == to
    for at in 1..way.size { expect_open_line(edit open, way[at - 1], way[at]) }
  }
}

test "the way is the one that the plain version finds, even after failed searches" (seed: u64) {
  var rng = random.new(seed)
  centers = List.filled_by(20 + rng.below(20), _ => Point(rng.below(side), rng.below(side)))
  var open = grid_with(centers)
  var model = plain_grid.Grid(plain_geometry.Floor { width: side, depth: side })
  for center in centers { model.block(plain_point(center)) }

  ends =
    List.filled_by(60, _ => Point(rng.below(side), rng.below(side))).filter(p => open.is_open(p))
  from = ends.first() else return
  var scout = Scout(from), plain_scout = plain.Scout(plain_point(from))
  for to in ends.last_items(6) {
    found = scout.find(edit open, to)
    expect found.map(way => way.map(corner => plain_point(corner)))
      == plain_scout.find(model, plain_point(to))
    if found is not none {
      scout.start_again(from)
      plain_scout = plain.Scout(plain_point(from))
    }
  }
}
