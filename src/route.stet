// Finds ways for the cart through the grid's open cells.
import ./cells { cell_of, cell_size }
import ./geometry { Point }
import ./grid { Grid }

// Looks for ways from one point. It keeps what it has explored from one goal to the next, so it's
// only good until the grid changes.
pub type Scout { from: Point, outward: Search? = none }

pub fn Scout.new(from: Point) -> Scout { Scout { from } }

// Returns the corners of a way to a point, including both ends, or none if there's no way.
pub fn Scout.find(edit self, edit grid: Grid, to: Point) -> List<Point>? {
  if grid.is_clear(@from, to) { return [@from, to] }
  if not grid.is_open(to) { return none }

  // Searching from both ends in turn gives up as soon as the smaller enclosure is exhausted.
  var outward = @outward.take() else Search(edit grid, @from), inward = Search(edit grid, to)
  (start, goal) = (strip_key(edit grid, @from), strip_key(edit grid, to))
  loop {
    if outward.seen.get(goal) is some(at) {
      return shorten(edit grid, outward.way_back(to, at)).reversed()
    }

    if inward.seen.get(start) is some(at) { return shorten(edit grid, inward.way_back(@from, at)) }
    if not outward.step(edit grid, to) or not inward.step(edit grid, @from) { break }
  }

  @outward = outward
  none
}

// Leaves out corners that the cart can cut. From each one that's kept, it tries the farthest first.
pub fn shorten(edit grid: Grid, way: [Point]) -> List<Point> {
  var kept: List<Point> = [way[0]], at = 0
  while at < way.size - 1 {
    var leap = way.size - 1 - at
    while leap > 1 and not grid.is_clear(way[at], way[at + leap]) { leap = shorter_leap(leap) }
    at += leap
    kept.push(way[at])
  }

  // Only some leaps were tried, so a shorter list may show more corners to cut.
  if kept.size < way.size { shorten(edit grid, kept) } else { kept }
}

pub inline fn shorter_leap(leap: Int) -> Int { leap * 2 / 3 }

// A best-first search whose nodes are whole strips of open cells, so that empty floor costs a step
// for each row, however wide it is.
type Search {
  start: Point,
  strips: List<Strip> = [],
  seen: Map<StripKey, Int> = Map(),  // positions in `strips`
  queue: Heap<(Int, Int)> = Heap(),  // a priority, and a position in `strips`
}

// The search enters a strip at the column `entry`, from its parent, after `cost` cells.
data Strip { row: Int, first: Int, last: Int, entry: Int, cost: Int, parent: Int? }

// A strip's row and last column.
type StripKey = (Int, Int)

fn strip_key(edit grid: Grid, point: Point) -> StripKey {
  (cell_of(point.y), grid.open_until(cell_of(point.y), cell_of(point.x)))
}

fn Search.new(edit grid: Grid, start: Point) -> Search {
  var search = Search { start }
  (entry, (row, last)) = (cell_of(start.x), strip_key(edit grid, start))
  search.add(
    Strip { row, first: grid.open_since(row, entry), last, entry, cost: 0, parent: none },
    0,
  )
  search
}

fn Search.add(edit self, strip: Strip, priority: Int) {
  @queue.push((priority, @strips.size), (a, b) => a < b)
  @seen[(strip.row, strip.last)] = @strips.size
  @strips.push(strip)
}

// Looks past the most promising strip, or returns false if there's none left.
fn Search.step(edit self, edit grid: Grid, goal: Point) -> Bool {
  (_, at) = @queue.pop((a, b) => a < b) else return false
  strip = @strips[at]
  for row in [strip.row - 1, strip.row + 1] {
    var from = strip.first
    while grid.first_open(row, from, strip.last) is some(column) {
      last = grid.open_until(row, column)
      from = last + 1
      if @seen.has((row, last)) { continue }

      entry = strip.entry.clamp(column, min(last, strip.last))
      cost = strip.cost + (entry - strip.entry).abs() + 1
      first = grid.open_since(row, column)

      // Counting what's left double finds a good way much sooner than A* would find the best.
      left = (entry - cell_of(goal.x)).abs() + (row - cell_of(goal.y)).abs()
      @add(Strip { row, first, last, entry, cost, parent: at }, cost + 2 * left)
    }
  }

  true
}

// Returns the way from the goal, which is in the strip `last`, to the start.
fn Search.way_back(self, goal: Point, last: Int) -> List<Point> {
  var way: List<Point> = [goal], column = cell_of(goal.x), next: Int? = last
  while next is some(at) {
    strip = @strips[at]
    way.push(middle_of(column, strip.row))
    while column != strip.entry {
      column += (strip.entry - column).sign()
      way.push(middle_of(column, strip.row))
    }

    next = strip.parent
  }

  way.push(@start)
  way
}

fn middle_of(column: Int, row: Int) -> Point {
  Point(column * cell_size + cell_size / 2, row * cell_size + cell_size / 2)
}
