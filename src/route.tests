import random
import ./geometry { Floor }

const side = 8000

fn grid_with(centers: [Point]) -> Grid {
  var made = Grid(Floor { width: side, depth: side })
  for center in centers { made.block(center) }
  made
}

fn fence(length: Int) -> Grid {
  grid_with(List.filled_by(length / 250, i => Point(4000, 250 * i)))
}

test "the cart goes around a run, but can't pass one that reaches both walls" {
  (from, to) = (Point(1000, 1000), Point(7000, 1000))
  expect Scout(from).find(fence(0), to) == [from, to]
  expect Scout(from).find(fence(5000), to) is some(way)
    and way.size <= 6
    and way.any(p => p.y > 5380)
  expect Scout(from).find(fence(side), to) is none
}

// Floods the grid a cell at a time.
fn is_connected(open: Grid, from: Point, to: Point) -> Bool {
  var seen = Set<(Int, Int)>(), pending: List<(Int, Int)> = [(Int(from.x) / 100, Int(from.y) / 100)]
  while pending.pop() is some((x, y)) {
    if seen.has((x, y)) or not open.is_cell_open(x, y) { continue }
    seen.add((x, y))
    pending.extend([(x - 1, y), (x + 1, y), (x, y - 1), (x, y + 1)])
  }

  seen.has((Int(to.x) / 100, Int(to.y) / 100))
}

fn expect_open_line(open: Grid, from: Point, to: Point) {
  (dx, dy) = (Int(to.x) - from.x, Int(to.y) - from.y)
  for step in 0..=500 {
    expect open.is_open(
      Point(from.x + (dx * step).floor_div(500), from.y + (dy * step).floor_div(500))
    )
  }
}

test "a way is found just when there is one, and it stays on open cells" (seed: u64) {
  var rng = random.new(seed)
  open = grid_with(List.filled_by(30, _ => Point(rng.below(side), rng.below(side))))
  ends =
    List.filled_by(60, _ => Point(rng.below(side), rng.below(side))).filter(p => open.is_open(p))
  from = ends.first() else return

  var scout = Scout(from)
  for to in ends.last_items(4) {
    found = scout.find(open, to)
    expect (found is not none) == is_connected(open, from, to)
    way = found else continue
    expect way.first() == from and way.last() == to
    for at in 1..way.size { expect_open_line(open, way[at - 1], way[at]) }
  }
}
