import ./domino { Domino }
import ./dominoes { Dominoes }

type Coordinate = Int where 0 <= it <= 14_000

const floor = Floor { width: 14_050, depth: 8000 }

// Says whether any point of a cell is too close to a wall, or to any point of a domino's cell.
fn is_blocked_in_model(column: Int, row: Int, centers: [Point]) -> Bool {
  if column * 100 < 500 or (column + 1) * 100 > floor.width - 500 { return true }
  if row * 100 < 500 or (row + 1) * 100 > floor.depth - 500 { return true }
  centers.any(center => {
    dx = 100 * max((column - center.x / 100).abs() - 1, 0)
    dy = 100 * max((row - center.y / 100).abs() - 1, 0)
    dx * dx + dy * dy < 630 * 630
  })
}

fn grid_on(area: Floor, centers: [Point]) -> Grid {
  dominoes = Dominoes.of(centers.map(center => Domino { center, heading: 0 }))
  Grid(area, Frozen.of(Field(dominoes)), BitSet.new())
}

fn grid_with(centers: [Point]) -> Grid { grid_on(floor, centers) }

fn Grid.is_cell_open(edit self, column: Int, row: Int) -> Bool {
  @is_open(Point(100 * column, 100 * row))
}

test "cells and scans agree with a plain row of Bools" (spots: [(Coordinate, u8); 4], line: u8) {
  // The dominoes are near the edge between two tiles, and the far wall.
  centers = spots.map(((x, y)) => Point(x, 5400 + 10 * Int(y)))
  var grid = grid_with(centers)
  row = 50 + Int(line) % 28
  blocked = List.filled_by(145, column => is_blocked_in_model(column, row, centers))
  for column, is_blocked in blocked {
    expect grid.is_cell_open(column, row) == not is_blocked
    expect grid.first_open(row, column, column + 9)
      == blocked[column..].first_items(10).find(false).map(at => column + at)
    if is_blocked { continue }
    expect blocked[column..].find(true) == grid.open_until(row, column) + 1 - column
    expect blocked[..column].find_last_where(cell => cell) == grid.open_since(row, column) - 1
  }
}

test "taking a domino out leaves a distant one's cells blocked" (
  x: u8,
  y: u8,
  bearing: geometry.Heading,
) {
  kept = Point(6300 + Int(x), 4000 + Int(y))
  taken = kept.moved(bearing, 1800)
  var grid = grid_with([kept, taken])
  grid.unblock(1, 1)
  for row in 10..70 {
    for column in 35..95 {
      expect grid.is_cell_open(column, row) == not is_blocked_in_model(column, row, [kept])
    }
  }
}

test "taking a domino out of a crowd opens just its own cells" (spots: [(u8, u8); 4]) {
  centers = spots.map(((x, y)) => Point(5500 + 7 * Int(x), 7 * Int(y)))
  var grid = grid_with(centers)
  expect not grid.is_open(centers[0])
  grid.unblock(0, 0)
  for row in 0..27 {
    for column in 45..82 {
      expect grid.is_cell_open(column, row) == not is_blocked_in_model(column, row, centers[1..])
    }
  }
}

test "a run across a hectare takes under 200 KB" {
  centers = List.filled_by(1_000_000 / 380, at => Point(380 * at, 502_400))
  var grid = grid_on(Floor { width: 1_000_000, depth: 1_000_000 }, centers)
  for center in centers { expect not grid.is_open(center) }
  expect grid.centers.bytes() + grid.blocked.bytes() < 200_000
}

test "a cell with two centers stays blocked until both are out" {
  (first, second) = (Point(3005, 3050), Point(3090, 3050))
  var grid = grid_with([first, second])
  grid.unblock(0, 0)
  expect not grid.is_clear(Point(2000, 3000), Point(4000, 3000))
  grid.unblock(1, 1)
  expect grid.is_clear(Point(2000, 3000), Point(4000, 3000))
}

test "a floor that's narrower than the cart has no open cell" {
  var grid = grid_on(Floor { width: 900, depth: 10 }, [Point(450, 5)])
  expect not grid.is_open(Point(450, 5))
}
