// The occupancy grid: one bit for each square centimeter of floor, which is set where the cart's
// center may not be. Each domino is widened by the cart's radius as it's entered, so that one bit
// answers for the cart's whole body, and one word for 64 cells of a row.
import ./domino
import ./geometry { Floor, Point, mm }

pub const cart_radius = 50 * mm

// With their centers this far apart, the cart can't be touching a domino.
pub const clearance = cart_radius + domino.radius

pub const cell_size = 10 * mm

// A domino blocks this many cells on each side of its own column, in its own row and in each row
// farther from it. They're all the cells with a point too close to some point of its own cell.
const half_widths = [7, 7, 7, 6, 6, 5, 4, 2]
const stamp_radius = 7
const stamp_side = 2 * stamp_radius + 1

// Those cells as a word for each row.
const stamp = stamp_rows()

// Dominoes that are at least this far apart don't block any of the same cells.
pub const shared_range = 18 * cell_size

const wall_cells = cart_radius / cell_size

// A page is 64 by 64 cells, with a word for each row. Only pages near a domino are stored. In
// `pages`, all the others have the number 0, which is a page that stays blank.
const page_side = 64

pub type Grid {
  last_column: Int,
  last_row: Int,
  pages_across: Int,
  pages: List<u32>,
  words: List<u64>,
}

pub fn Grid.new(floor: Floor) -> Grid {
  (columns, rows) = (floor.width / cell_size, floor.depth / cell_size)
  pages_across = columns.ceil_div(page_side)
  Grid {
    last_column: columns - 1 - wall_cells,
    last_row: rows - 1 - wall_cells,
    pages_across,
    pages: List.filled(pages_across * rows.ceil_div(page_side), u32(0)),
    words: List.filled(page_side, u64(0)),
  }
}

pub fn cell_of(coordinate: Int) -> Int { coordinate.floor_div(cell_size) }

pub fn Grid.is_open(self, point: Point) -> Bool {
  @is_cell_open(cell_of(point.x), cell_of(point.y))
}

// Enters a domino that stands at `center`.
pub fn Grid.block(edit self, center: Point) {
  (column, middle) = (cell_of(center.x), cell_of(center.y))
  for row in middle - stamp_radius..middle + stamp_radius + 1 {
    half_width = half_widths[(row - middle).abs()]
    @block_columns(row, column - half_width, column + half_width)
  }
}

// Takes a domino out, and opens the cells that none of its neighbors block. They have to include
// all that stand within `shared_range`.
pub fn Grid.unblock(edit self, center: Point, neighbors: [Point]) {
  (column, row) = (cell_of(center.x), cell_of(center.y))
  var freed = stamp
  for neighbor in neighbors {
    (right, down) = (cell_of(neighbor.x) - column, cell_of(neighbor.y) - row)
    if right.abs() >= stamp_side { continue }
    for at in max(down, 0)..min(down, 0) + stamp_side {
      freed[at] &= ~(stamp[at - down] << (stamp_side + right) >> stamp_side)
    }
  }

  for at, cells in freed {
    var left = cells
    while left != 0 {
      @open_cell(column - stamp_radius + left.trailing_zeros(), row - stamp_radius + at)
      left &= left - 1
    }
  }
}

// Returns the first open column from `from` to `to`, in a row.
pub fn Grid.first_open(self, row: Int, from: Int, to: Int) -> Int? {
  if not wall_cells <= row <= @last_row { return none }
  last = min(to, @last_column)
  var column = max(from, wall_cells)
  while column <= last {
    open = ~@word(column, row) >> (column % page_side)
    if open != 0 {
      column += open.trailing_zeros()
      break
    }

    column += page_side - column % page_side
  }

  if column <= last { column } else { none }
}

// Returns the last of the open columns that follow an open cell, looking no farther than `limit`.
pub fn Grid.open_until(self, row: Int, from: Int, limit: Int = Int.max_value()) -> Int {
  last = min(limit, @last_column)
  var column = from
  while column <= last {
    blocked = @word(column, row) >> (column % page_side)
    if blocked != 0 { return min(column + blocked.trailing_zeros() - 1, last) }
    column += page_side - column % page_side
  }

  last
}

// Returns the first of the open columns that lead up to an open cell.
pub fn Grid.open_since(self, row: Int, from: Int) -> Int {
  var column = from
  while column >= wall_cells {
    blocked = @word(column, row) <<% (page_side - 1 - column % page_side)
    if blocked != 0 { return column - blocked.leading_zeros() + 1 }
    column -= column % page_side + 1
  }

  wall_cells
}

pub fn Grid.is_cell_open(self, column: Int, row: Int) -> Bool {
  @is_inside(column, row) and not has_bit(@word(column, row), column % page_side)
}

// The cells along the walls are always blocked, whatever their bits say.
fn Grid.is_inside(self, column: Int, row: Int) -> Bool {
  wall_cells <= column <= @last_column and wall_cells <= row <= @last_row
}

fn Grid.word(self, column: Int, row: Int) -> u64 { @words[@word_at(column, row)] }

fn Grid.word_at(self, column: Int, row: Int) -> Int {
  Int(@pages[@page_at(column, row)]) * page_side + row % page_side
}

fn Grid.page_at(self, column: Int, row: Int) -> Int {
  row / page_side * @pages_across + column / page_side
}

fn Grid.open_cell(edit self, column: Int, row: Int) {
  if @is_inside(column, row) {
    @words[@word_at(column, row)] &= ~(u64(1) << (column % page_side))
  }
}

fn Grid.block_columns(edit self, row: Int, first: Int, last: Int) {
  var from = max(first, wall_cells)
  while from <= last and @is_inside(from, row) {
    to = min(last, from - from % page_side + page_side - 1)
    @block_in_word(row, from, to)
    from = to + 1
  }
}

fn Grid.block_in_word(edit self, row: Int, from: Int, to: Int) {
  require @is_inside(from, row), from <= to, from / page_side == to / page_side

  page = @page_at(from, row)
  if @pages[page] == 0 {
    @pages[page] = u32(@words.size / page_side)
    @words.grow_by(page_side, 0)
  }

  @words[@word_at(from, row)] |= bits_between(from % page_side, to % page_side)
}

fn stamp_rows() -> [u64; stamp_side] {
  var rows = [u64(0); stamp_side]
  for at in 0..stamp_side {
    half_width = half_widths[(at - stamp_radius).abs()]
    rows[at] = bits_between(stamp_radius - half_width, stamp_radius + half_width)
  }

  rows
}

fn bits_between(low: Int, high: Int) -> u64 {
  require 0 <= low <= high < 64

  (u64.max_value() <<% low) & (u64.max_value() >> (63 - high))
}

fn has_bit(word: u64, bit: Int) -> Bool { (word >> bit) & 1 == 1 }
