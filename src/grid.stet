// The occupancy grid: one bit for each square centimeter of floor, which is set where the cart's
// center may not be. Each domino is widened by the cart's radius as it's entered, so that one bit
// answers for the cart's whole body, and one word for 64 cells of a row.
import ./domino
import ./geometry { Floor, Point, mm }

pub const cart_radius = 50 * mm

// With their centers this far apart, the cart can't be touching a domino.
pub const clearance = cart_radius + domino.radius

pub const cell_size = 10 * mm

// A domino blocks this many cells on each side of its own column, in its own row and in each row
// farther from it. They're all the cells with a point too close to some point of its own cell.
const half_widths = [7, 7, 7, 6, 6, 5, 4, 2]
const stamp_radius = 7

// Dominoes that are at least this far apart don't block any of the same cells.
pub const shared_range = 18 * cell_size

const wall_cells = cart_radius / cell_size

// A page is 64 by 64 cells, with a word for each row. Only pages near a domino are stored. In
// `pages`, all the others have the number 0, which is a page that stays blank.
const page_side = 64

pub type Grid {
  last_column: Int,
  last_row: Int,
  pages_across: Int,
  pages: List<u32>,
  words: List<u64>,
}

pub fn Grid.new(floor: Floor) -> Grid {
  (columns, rows) = (floor.width / cell_size, floor.depth / cell_size)
  pages_across = columns.ceil_div(page_side)
  Grid {
    last_column: columns - 1 - wall_cells,
    last_row: rows - 1 - wall_cells,
    pages_across,
    pages: List.filled(pages_across * rows.ceil_div(page_side), u32(0)),
    words: List.filled(page_side, u64(0)),
  }
}

pub fn cell_of(coordinate: Int) -> Int { coordinate.floor_div(cell_size) }

pub fn Grid.bytes_used(self) -> Int { 4 * @pages.size + 8 * @words.size }

pub fn Grid.is_open(self, point: Point) -> Bool {
  @is_cell_open(cell_of(point.x), cell_of(point.y))
}

// Enters a domino that stands at `center`.
pub fn Grid.block(edit self, center: Point) { @paint_stamp(center, true) }

// Opens every cell that a domino blocks. The caller has to enter its neighbors again.
pub fn Grid.unblock(edit self, center: Point) { @paint_stamp(center, false) }

// Returns the first open column from `from` to `to`, in a row.
pub fn Grid.first_open(self, row: Int, from: Int, to: Int) -> Int? {
  if not wall_cells <= row <= @last_row { return none }
  last = min(to, @last_column)
  var column = max(from, wall_cells)
  while column <= last {
    open = ~@word(column, row) >> (column % page_side)
    if open != 0 {
      column += open.trailing_zeros()
      break
    }

    column += page_side - column % page_side
  }

  if column <= last { column } else { none }
}

// Returns the last of the open columns that follow an open cell, looking no farther than `limit`.
pub fn Grid.open_until(self, row: Int, from: Int, limit: Int = Int.max_value()) -> Int {
  last = min(limit, @last_column)
  var column = from
  while column <= last {
    blocked = @word(column, row) >> (column % page_side)
    if blocked != 0 { return min(column + blocked.trailing_zeros() - 1, last) }
    column += page_side - column % page_side
  }

  last
}

// Returns the first of the open columns that lead up to an open cell.
pub fn Grid.open_since(self, row: Int, from: Int) -> Int {
  var column = from
  while column >= wall_cells {
    blocked = @word(column, row) <<% (page_side - 1 - column % page_side)
    if blocked != 0 { return column - blocked.leading_zeros() + 1 }
    column -= column % page_side + 1
  }

  wall_cells
}

pub fn Grid.is_cell_open(self, column: Int, row: Int) -> Bool {
  wall_cells <= column <= @last_column
    and wall_cells <= row <= @last_row
    and (@word(column, row) >> (column % page_side)) & 1 == 0
}

fn Grid.word(self, column: Int, row: Int) -> u64 {
  @words[Int(@pages[@page_at(column, row)]) * page_side + row % page_side]
}

fn Grid.page_at(self, column: Int, row: Int) -> Int {
  row / page_side * @pages_across + column / page_side
}

fn Grid.paint_stamp(edit self, center: Point, is_blocked: Bool) {
  (column, middle) = (cell_of(center.x), cell_of(center.y))
  for row in max(middle - stamp_radius, wall_cells)..min(middle + stamp_radius, @last_row) + 1 {
    half_width = half_widths[(row - middle).abs()]
    last = min(column + half_width, @last_column)
    var from = max(column - half_width, wall_cells)
    while from <= last {
      to = min(last, from - from % page_side + page_side - 1)
      @paint_word(row, from, to, is_blocked)
      from = to + 1
    }
  }
}

// The columns have to be in one page.
fn Grid.paint_word(edit self, row: Int, from: Int, to: Int, is_blocked: Bool) {
  page = @page_at(from, row)
  if @pages[page] == 0 {
    @pages[page] = u32(@words.size / page_side)
    @words.grow_by(page_side, 0)
  }

  mask = bits_between(from % page_side, to % page_side)
  edit word = @words[Int(@pages[page]) * page_side + row % page_side]
  word = if is_blocked { word | mask } else { word & ~mask }
}

fn bits_between(low: Int, high: Int) -> u64 {
  (u64.max_value() <<% low) & (u64.max_value() >> (63 - high))
}
