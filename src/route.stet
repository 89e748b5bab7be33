// Finds ways for the cart through the grid's open cells.
import ./geometry { Point }
import ./grid { Grid, cell_of, cell_size }

// Says whether every cell under a straight line is open. The answer is the same in both directions.
pub fn is_clear(grid: Grid, a: Point, b: Point) -> Bool {
  (top, bottom) = if a.y <= b.y { (a, b) } else { (b, a) }
  (dx, dy) = (Int(bottom.x) - top.x, Int(bottom.y) - top.y)
  last_row = cell_of(bottom.y)
  var enters = cell_of(top.x)
  for row in cell_of(top.y)..=last_row {
    down = (row + 1) * cell_size - top.y
    leaves = cell_of(top.x + if row == last_row { dx } else { (dx * down).floor_div(dy) })
    (left, right) = (min(enters, leaves), max(enters, leaves))
    if not grid.is_cell_open(left, row) or grid.open_until(row, left, right) < right {
      return false
    }

    enters = leaves
  }

  true
}

// Returns the corners of a way between two open points, including both, or none if there's no way.
pub fn find(grid: Grid, from: Point, to: Point) -> List<Point>? {
  require grid.is_open(from), grid.is_open(to)

  if is_clear(grid, from, to) { return [from, to] }

  // Searching from both ends in turn gives up as soon as the smaller enclosure is exhausted.
  var outward = Search(grid, from, to), inward = Search(grid, to, from)
  loop {
    if try outward.step(grid) is :arrived(last) {
      return shorten(grid, outward.way_back(last)).reversed()
    }

    if try inward.step(grid) is :arrived(last) { return shorten(grid, inward.way_back(last)) }
  }
}

// Leaves out corners that the cart can cut. From each one that's kept, it tries the farthest first.
pub fn shorten(grid: Grid, way: [Point]) -> List<Point> {
  var kept: List<Point> = [way[0]], at = 0
  while at < way.size - 1 {
    var leap = way.size - 1 - at
    while leap > 1 and not is_clear(grid, way[at], way[at + leap]) { leap = leap * 2 / 3 }
    at += leap
    kept.push(way[at])
  }

  // Only some leaps were tried, so a shorter list may show more corners to cut.
  if kept.size < way.size { shorten(grid, kept) } else { kept }
}

// A best-first search whose nodes are whole strips of open cells, so that empty floor costs a step
// for each row, however wide it is.
type Search {
  start: Point,
  goal: Point,
  strips: List<Strip> = [],
  seen: Set<(Int, Int)> = Set(),     // each strip's row and last column
  queue: Heap<(Int, Int)> = Heap(),  // a priority, and a position in `strips`
}

// The search enters a strip at the column `entry`, from its parent, after `cost` cells.
data Strip { row: Int, first: Int, last: Int, entry: Int, cost: Int, parent: Int? }

type Progress = searching | arrived(Int)

fn Search.new(grid: Grid, start: Point, goal: Point) -> Search {
  var search = Search { start, goal }
  (entry, row) = (cell_of(start.x), cell_of(start.y))
  (first, last) = (grid.open_since(row, entry), grid.open_until(row, entry))
  search.add(Strip { row, first, last, entry, cost: 0, parent: none })
  search
}

fn Search.add(edit self, strip: Strip) {
  // Counting what's left double finds a good way much sooner than A* would find the best.
  left = (strip.entry - cell_of(@goal.x)).abs() + (strip.row - cell_of(@goal.y)).abs()
  @queue.push((strip.cost + 2 * left, @strips.size), (a, b) => a < b)
  @seen.add((strip.row, strip.last))
  @strips.push(strip)
}

// Looks at the most promising strip, or returns none if they've all been looked at.
fn Search.step(edit self, grid: Grid) -> Progress? {
  (_, at) = try @queue.pop((a, b) => a < b)
  strip = @strips[at]
  if strip.row == cell_of(@goal.y) and strip.first <= cell_of(@goal.x) <= strip.last {
    return :arrived(at)
  }

  for row in [strip.row - 1, strip.row + 1] {
    var from = strip.first
    while grid.first_open(row, from, strip.last) is some(column) {
      last = grid.open_until(row, column)
      from = last + 1
      if @seen.has((row, last)) { continue }

      entry = strip.entry.clamp(column, min(last, strip.last))
      cost = strip.cost + (entry - strip.entry).abs() + 1
      @add(Strip { row, first: grid.open_since(row, column), last, entry, cost, parent: at })
    }
  }

  :searching
}

// Returns the way from the goal, which is in the strip `last`, to the start.
fn Search.way_back(self, last: Int) -> List<Point> {
  var way: List<Point> = [@goal], column = cell_of(@goal.x), next: Int? = last
  while next is some(at) {
    strip = @strips[at]
    way.push(middle_of(column, strip.row))
    while column != strip.entry {
      column += (strip.entry - column).sign()
      way.push(middle_of(column, strip.row))
    }

    next = strip.parent
  }

  way.push(@start)
  way
}

fn middle_of(column: Int, row: Int) -> Point {
  Point(column * cell_size + cell_size / 2, row * cell_size + cell_size / 2)
}
