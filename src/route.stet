// Finds ways for the cart through the grid's open cells.
import ./cells { cell_of, cell_size }
import ./geometry { Point }
import ./grid { Grid }

// Looks for ways from one point. It keeps what it has explored from one goal to the next, so it has
// to start again when the grid changes.
pub type Scout {
  from: Point,
  has_set_out: Bool = false,
  outward: Search = Search {},
  inward: Search = Search {},
}

pub fn Scout.new(from: Point) -> Scout { Scout { from } }

pub fn Scout.start_again(edit self, from: Point) { (@from, @has_set_out) = (from, false) }

// Returns the corners of a way to a point, including both ends, or none if there's no way.
pub fn Scout.find(edit self, edit grid: Grid, to: Point) -> List<Point>? {
  if not grid.is_open(to) { return none }
  if grid.is_clear(@from, to) { return [@from, to] }

  // Searching from both ends in turn gives up as soon as the smaller enclosure is exhausted.
  goal = if @has_set_out { @inward.first_strip_from(to) } else { none }
  if not replace(edit @has_set_out, true) { @outward.begin(strip_at(edit grid, @from)) }
  @inward.begin(goal else strip_at(edit grid, to))
  @outward.aim_at(to, @inward.strips[0])
  @inward.aim_at(@from, @outward.strips[0])
  loop {
    if @outward.found is some(at) {
      return shorten(edit grid, @outward.way_back(to, at, @from)).reversed()
    }

    if @inward.found is some(at) { return shorten(edit grid, @inward.way_back(@from, at, to)) }
    if not @outward.step(edit grid) or not @inward.step(edit grid) { return none }
  }
}

// Leaves out corners that the cart can cut. From each one that's kept, it tries the farthest first.
pub fn shorten(edit grid: Grid, way: [Point]) -> List<Point> {
  var kept: List<Point> = [way[0]], at = 0
  while at < way.size - 1 {
    var leap = way.size - 1 - at
    while leap > 1 and not grid.is_clear(way[at], way[at + leap]) { leap = shorter_leap(leap) }
    at += leap
    kept.push(way[at])
  }

  // Only some leaps were tried, so a shorter list may show more corners to cut.
  if kept.size < way.size { shorten(edit grid, kept) } else { kept }
}

pub inline fn shorter_leap(leap: Int) -> Int { leap * 2 / 3 }

// A best-first search whose nodes are whole strips of open cells, so that empty floor costs a step
// for each row, however wide it is.
type Search {
  strips: List<Strip> = [],
  slots: List<u32> = [],             // a hash table of the strips, chained by `next`
  queue: Heap<(Int, u32)> = Heap(),  // a priority, and a position in `strips`
  best: (Int, u32)? = none,          // It comes before all that's in the queue.
  goal_column: Int = 0,
  goal_row: Int = 0,
  goal_last: Int = 0,  // the last column of the goal's strip
  found: u32? = none,
}

// The search enters a strip at the column `entry`, from its parent, after `cost` cells. The first
// strip is its own parent.
data Strip {
  row: i32,
  first: i32,
  last: i32,
  entry: i32,
  cost: Int = 0,
  parent: u32 = 0,
  next: u32 = end_of_chain,
}

const end_of_chain = u32.max_value()
const first_slot_count = 64

fn strip_at(edit grid: Grid, point: Point) -> Strip {
  (entry, row) = (cell_of(point.x), cell_of(point.y))
  (first, last) = (grid.open_since(row, entry), grid.open_until(row, entry))
  Strip { row: i32(row), first: i32(first), last: i32(last), entry: i32(entry) }
}

// Goals that fail often come in a row, and this saves scanning that again.
fn Search.first_strip_from(self, point: Point) -> Strip? {
  (strip, column) = (@strips[0], i32(cell_of(point.x)))
  if cell_of(point.y) == strip.row and strip.first <= column <= strip.last {
    Strip { ..strip, entry: column }
  } else {
    none
  }
}

fn Search.begin(edit self, start: Strip) {
  @strips.clear()
  @queue.clear()
  @best = none
  @rehash(first_slot_count)
  @add(start, priority: 0)
}

fn Search.aim_at(edit self, goal: Point, strip: Strip) {
  (@goal_column, @goal_row, @goal_last) = (cell_of(goal.x), strip.row, strip.last)
  @found = @position_of(strip.row, strip.last)
}

// Strips that are one above another mostly get neighboring slots.
inline fn Search.slot_of(self, row: Int, last: Int) -> Int {
  (row +% (last >> 4) *% 0x9e37_79b1) & (@slots.size - 1)
}

inline fn Search.position_of(self, row: Int, last: Int) -> u32? {
  var at = @slots[@slot_of(row, last)]
  while at != end_of_chain {
    strip = @strips[at]
    if (strip.row == row) & (strip.last == last) { return at }
    at = strip.next
  }

  none
}

fn Search.rehash(edit self, slot_count: Int) {
  @slots.clear()
  @slots.grow_to(slot_count, end_of_chain)
  for at in 0..@strips.size {
    slot = @slot_of(@strips[at].row, @strips[at].last)
    @strips[at].next = replace(edit @slots[slot], u32(at))
  }
}

inline fn Search.add(edit self, strip: Strip, priority: Int) {
  if 2 * @strips.size >= @slots.size { @rehash(4 * @slots.size) }
  (at, slot) = (u32(@strips.size), @slot_of(strip.row, strip.last))
  @strips.push(Strip { ..strip, next: replace(edit @slots[slot], at) })
  if (strip.row == @goal_row) & (strip.last == @goal_last) { @found = at }

  // In a corridor, the strip that was added last is the next to be looked past.
  if priority < (@best?.0 else @queue.peek()?.0 else Int.max_value()) {
    if replace(edit @best, (priority, at)) is some(former) { @queue.push(former, (a, b) => a < b) }
  } else {
    @queue.push((priority, at), (a, b) => a < b)
  }
}

// Looks past the most promising strip, or returns false if there's none left.
simd fn Search.step(edit self, edit grid: Grid) -> Bool {
  (_, at) = @best.take() else @queue.pop((a, b) => a < b) else return false
  strip = @strips[at]
  parent = @strips[strip.parent]
  for row in [strip.row - 1, strip.row + 1] {
    // The parent has been seen, so the cells beside it aren't scanned.
    if row == parent.row {
      if strip.first < parent.first - 1 {
        @look_along(edit grid, at, row, strip.first, parent.first - 2)
      }

      if strip.last > parent.last + 1 {
        @look_along(edit grid, at, row, parent.last + 2, strip.last)
      }
    } else {
      @look_along(edit grid, at, row, strip.first, strip.last)
    }
  }

  true
}

// Adds the new strips that touch some columns of a row beside the parent.
inline fn Search.look_along(
  edit self,
  edit grid: Grid,
  parent: u32,
  row: Int,
  left: Int,
  right: Int,
) {
  strip = @strips[parent]
  var from = left
  while grid.first_open(row, from, right) is some(column) {
    last = grid.open_until(row, column)
    from = last + 2
    if @position_of(row, last) is not none { continue }

    entry = Int(strip.entry).clamp(column, min(last, right))
    cost = strip.cost + (entry - strip.entry).abs() + 1
    first = if column > left { column } else { grid.open_since(row, column) }

    // Counting what's left double finds a good way much sooner than A* would find the best.
    to_go = (entry - @goal_column).abs() + (row - @goal_row).abs()
    next = Strip {
      row: i32(row),
      first: i32(first),
      last: i32(last),
      entry: i32(entry),
      cost,
      parent,
    }

    @add(next, priority: cost + 2 * to_go)
  }
}

// Returns the way from the goal, which is in the strip `last`, to the start.
fn Search.way_back(self, goal: Point, last: u32, start: Point) -> List<Point> {
  var way: List<Point> = [goal], column = cell_of(goal.x), at = last
  way.reserve(@strips[last].cost + (column - @strips[last].entry).abs() + 2)
  loop {
    strip = @strips[at]
    way.push(middle_of(column, strip.row))
    while column != strip.entry {
      column += (strip.entry - column).sign()
      way.push(middle_of(column, strip.row))
    }

    if at == 0 { break }
    at = strip.parent
  }

  way.push(start)
  way
}

fn middle_of(column: Int, row: Int) -> Point {
  Point(column * cell_size + cell_size / 2, row * cell_size + cell_size / 2)
}
