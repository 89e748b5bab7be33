// Stamps dominoes on a bitmap, and looks for them, with claims about what's set. The planner makes
// other changes to its bitmaps, and nothing is claimed of those.
part of bitmap

pub spec fn Bitmap.has(self, column: Int, row: Int) -> Bool {
  has_bit32(@word_at(column >> tile_bits, row), column & (tile_side - 1))
}

spec fn Bitmap.word_at(self, x: Int, row: Int) -> u32 {
  tile = @tiles.get(@number_at(x, row >> tile_bits)) else return 0
  tile[row & (tile_side - 1)]
}

spec fn Bitmap.number_at(self, x: Int, y: Int) -> u32 {
  district = (y >> district_bits) * @districts_across + (x >> district_bits)
  start = @districts.get(district) else return blank
  offset = (y & (district_side - 1)) * district_side + (x & (district_side - 1))
  @numbers.get(start + offset) else blank
}

// No tile has been shared or given back, and what empty places share is still blank.
pub spec fn Bitmap.has_only_stamps(self) -> Bool {
  @spare.is_empty()
    and @tiles.size > solid
    and (every row in 0..tile_side { @tiles[blank][row] == 0 })
    and @numbers.size >= district_side * district_side
    and (every at in 0..district_side * district_side { @numbers[at] == blank })
    and (every start in @districts { start == 0 or start >= district_side * district_side })
    and every number in @numbers { number != solid and number < @tiles.size }
}

pub spec fn Bitmap.has_all_of(self, earlier: Bitmap) -> Bool {
  every column: Int, row: Int {
    if earlier.has(column, row) { @has(column, row) }
  }
}

pub spec fn Bitmap.has_stamp(self, middle: Cell) -> Bool {
  every column: Int, row: Int {
    if column >= 0 and row >= 0 and is_in_stamp(middle, column, row) { @has(column, row) }
  }
}

// Sets the cells that a domino in this one blocks.
pub inline fn Bitmap.stamp(edit self, middle: Cell) {
  proved require @has_only_stamps()
  claim @has_only_stamps() and @has_all_of(old self) and @has_stamp(middle)

  first = place_of(max(middle.column - stamp_radius, 0), max(middle.row - stamp_radius, 0))
  last = place_of(middle.column + stamp_radius, middle.row + stamp_radius)
  for y in first.y..last.y + 1 {
    invariant every column: Int, row: Int {
      if column >= 0 and 0 <= row < y * tile_side and is_in_stamp(middle, column, row) {
        @has(column, row)
      }
    }

    spec before = self
    for x in first.x..last.x + 1 {
      invariant @has_only_stamps() and @has_all_of(before)
      invariant every column: Int, row: Int {
        if 0 <= column < x * tile_side
            and row >> tile_bits == y
            and is_in_stamp(middle, column, row) {
          @has(column, row)
        }
      }

      @stamp_tile(middle, Place { x, y })
    }
  }
}

inline fn Bitmap.stamp_tile(edit self, middle: Cell, place: Place) {
  proved require @has_only_stamps()
  claim @has_only_stamps() and @has_all_of(old self)
  claim every column: Int, row: Int {
    if column >> tile_bits == place.x
        and row >> tile_bits == place.y
        and is_in_stamp(middle, column, row) {
      @has(column, row)
    }
  }

  number = @own_number(place)
  spec owned = self
  add_stamp(
    edit @tiles[number],
    middle.column - place.x * tile_side,
    middle.row - place.y * tile_side,
  )
  prove every x: Int, y: Int { @number_at(x, y) == owned.number_at(x, y) }
}

// The column and the row are the domino's, counted from the tile's corner.
inline fn add_stamp(edit tile: Tile, column: Int, row: Int) {
  claim every k in 0..tile_side, bit in 0..tile_side {
    if has_bit32((old tile)[k], bit) or is_in_stamp(Cell { column, row }, bit, k) {
      has_bit32(tile[k], bit)
    }
  }

  rows = stamp_rows[stamp_middle - row..][..tile_side]
  shift = column - stamp_radius
  (left, right) = (max(shift, 0) & 31, max(-shift, 0) & 31)
  for k in 0..tile_side { tile[k] |= (rows[k] <<% left) >> right }

  prove every k in 0..tile_side, bit in 0..tile_side {
    if has_bit32((old tile)[k], bit) or is_in_stamp(Cell { column, row }, bit, k) {
      has_bit32(tile[k], bit)
    }
  } by {
    stamp_rows_are_whole(k - row, bit - column)
  }
}

// The stamp has blank rows above and below it, so that a tile's worth can be cut at any offset.
const stamp_middle = tile_side + stamp_radius

const stamp_rows: List<u32> = List.filled_by(2 * stamp_middle + 1, row => {
  half_width = half_widths.get((row - stamp_middle).abs()) else return 0
  u32(((1 << (2 * half_width + 1)) - 1) << (stamp_radius - half_width))
})

proof fn stamp_rows_are_whole(down: Int, across: Int) {
  claim if down.abs() <= stamp_radius and across.abs() <= half_widths[down.abs()] {
    has_bit32(stamp_rows[stamp_middle + down], stamp_radius + across)
  }
}

// Returns true if two cells are close together, and no cell of the box between them is set. That's
// a quick way to see that most short lines are clear.
pub inline fn Bitmap.is_blank_near(self, a: Cell, b: Cell) -> Bool {
  claim if result {
    @is_blank_box(
      min(a.column, b.column),
      min(a.row, b.row),
      max(a.column, b.column),
      max(a.row, b.row),
    )
  }

  (left, right) = (min(a.column, b.column), max(a.column, b.column))
  (top, bottom) = (min(a.row, b.row), max(a.row, b.row))
  if max(bottom - top, right - left) >= 8 { return false }

  columns = ((u64(2) << (right - left)) - 1) << (left & (tile_side - 1))
  (first, last) = (place_of(left, top), place_of(right, bottom))
  proof columns_are_whole(left & (tile_side - 1), right - left)
  if first == last { return @is_blank_in(first, top, bottom, u32.wrap(columns)) }
  for y in first.y..last.y + 1 {
    invariant @is_blank_box(left, top, right, min(bottom, y * tile_side - 1))

    (from, to) = (max(top, y * tile_side), min(bottom, y * tile_side + tile_side - 1))
    if not @is_blank_in(Place { x: first.x, y }, from, to, u32.wrap(columns)) { return false }
    if not @is_blank_in(Place { x: last.x, y }, from, to, u32(columns >> tile_side)) {
      return false
    }
  }

  true
}

pub spec fn Bitmap.is_blank_box(self, left: Int, top: Int, right: Int, bottom: Int) -> Bool {
  every column in left..=right, row in top..=bottom { not @has(column, row) }
}

proof fn columns_are_whole(first: Int, more: Int) {
  require 0 <= first < 32, 0 <= more < 8

  spec columns = ((u64(2) << more) - 1) << first
  claim every bit in 0..32 {
    has_bit32(u32.wrap(columns), bit) == (first <= bit <= first + more)
  }

  claim every bit in 0..32 {
    has_bit32(u32.wrap(columns >> 32), bit) == (bit + 32 <= first + more)
  }
}

// Looks at some columns in some rows of a tile.
inline fn Bitmap.is_blank_in(self, place: Place, top: Int, bottom: Int, columns: u32) -> Bool {
  proved require top >> tile_bits == place.y and bottom >> tile_bits == place.y and top <= bottom
  claim every column: Int, row: Int {
    if result
        and top <= row <= bottom
        and column >> tile_bits == place.x
        and has_bit32(columns, column & (tile_side - 1)) {
      not @has(column, row)
    }
  }

  (first, last) = (top & (tile_side - 1), bottom & (tile_side - 1))
  words = @tiles[@number(place)]

  // The last row stands in for any that a shorter box lacks, which saves a branch for each.
  var hits = words[first] | words[min(first + 1, last)] | words[min(first + 2, last)] | words[last]
  for row in first + 3..last {
    invariant every k in first..=last {
      if k < row or k == last { words[k] & ~hits == 0 }
    }

    hits |= words[row]
  }

  prove every k in first..=last, bit in 0..32 {
    if hits & columns == 0 and has_bit32(columns, bit) { not has_bit32(words[k], bit) }
  }

  hits & columns == 0
}

pub spec fn Bitmap.has_point(self, point: Point) -> Bool {
  @has(cell_at(point).column, cell_at(point).row)
}

// Says whether no cell is set under the part of a line that's in some of its rows. It looks at the
// box around as many rows as it can at once, and at fewer while that has a set cell.
pub simd fn Bitmap.is_blank_under(self, line: Segment, first_row: Int, last_row: Int) -> Bool {
  proved require @has_only_stamps()
  claim every point: Point {
    if result
        and is_on_line(point, line.top, line.bottom)
        and first_row <= cell_at(point).row <= last_row {
      not @has_point(point)
    }
  }

  var top = first_row, enters = line.x_at(first_row * cell_size), rows = tile_side
  while top <= last_row {
    invariant rows >= 1 and enters == line.crossing(top * cell_size)

    if (top == first_row or top % district_span == 0) and last_row - top >= district_span {
      below = (top >> (tile_bits + district_bits)) * district_span + district_span
      beyond = line.x_at(below * cell_size)
      if @are_districts_empty(
        cell_of(min(enters, beyond)),
        top,
        cell_of(max(enters, beyond)),
        below - 1,
      ) {
        proof is_blank_between(self, line, top, below - 1)
        (top, enters) = (below, beyond)
        continue
      }
    }

    bottom = min(min(top + rows - 1, last_row), (top >> tile_bits) * tile_side + tile_side - 1)
    leaves = line.x_at((bottom + 1) * cell_size)
    if @is_blank_across(cell_of(min(enters, leaves)), top, cell_of(max(enters, leaves)), bottom) {
      proof is_blank_between(self, line, top, bottom)
      (top, enters, rows) = (bottom + 1, leaves, min(2 * rows, tile_side))
    } else if bottom > top {
      rows = (bottom - top + 1) / 2
    } else {
      return false
    }
  }

  true
}

proof fn is_blank_between(bits: Bitmap, line: Segment, top: Int, bottom: Int) {
  spec enters = line.crossing(top * cell_size).floor_div(cell_size)
  spec leaves = line.crossing((bottom + 1) * cell_size).floor_div(cell_size)

  require bits.is_blank_box(min(enters, leaves), top, max(enters, leaves), bottom)

  claim every point: Point {
    if is_on_line(point, line.top, line.bottom) and top <= cell_at(point).row <= bottom {
      not bits.has_point(point)
    }
  } by {
    segment.is_between_crossings(point, line, top * cell_size, (bottom + 1) * cell_size)
  }
}

const district_span = district_side * tile_side  // in cells

// Looks at a box that's within one row of districts. That's a quick way across empty floor.
inline fn Bitmap.are_districts_empty(self, left: Int, top: Int, right: Int, bottom: Int) -> Bool {
  proved require @has_only_stamps()
    and top.floor_div(district_span) == bottom.floor_div(district_span)
  claim if result { @is_blank_box(left, top, right, bottom) }

  (first, last) = (@district_of(place_of(left, top)), @district_of(place_of(right, top)))

  @districts[first..last + 1].all(start => start == 0)
}

// Looks at a box that's within one row of tiles.
inline fn Bitmap.is_blank_across(self, left: Int, top: Int, right: Int, bottom: Int) -> Bool {
  proved require @has_only_stamps() and top >> tile_bits == bottom >> tile_bits and top <= bottom
  proved require left <= right
  claim if result { @is_blank_box(left, top, right, bottom) }

  for x in left >> tile_bits..(right >> tile_bits) + 1 {
    place = Place { x, y: top >> tile_bits }
    if @number(place) == blank { continue }
    columns = bits_between(max(left - x * tile_side, 0), min(right - x * tile_side, tile_side - 1))
    if not @is_blank_in(place, top, bottom, columns) { return false }
  }

  true
}

inline fn bits_between(low: Int, high: Int) -> u32 {
  require 0 <= low <= high < 32
  claim every bit in 0..32 { has_bit32(result, bit) == (low <= bit <= high) }

  (u32.max_value() <<% low) & (u32.max_value() >> (31 - high))
}
