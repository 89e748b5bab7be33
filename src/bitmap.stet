// A bit for each cell of the floor, packed into square tiles. Only tiles with something in them are
// stored, and a line is tested against several rows of a tile at once.
part stamps

import ./cells { Cell, Line, cell_at, cell_of, cell_size, half_widths, is_in_stamp, stamp_radius }
import ./geometry { Floor, Point }
import ./segment { Segment, is_on_line }

pub const tile_bits = 5
pub const tile_side = 1 << tile_bits

// A word for each row, whose lowest bit is the leftmost cell.
pub type Tile = [u32; tile_side]

// A tile's column and row, among the tiles.
pub data Place { x: Int, y: Int }

// Any number of places can share these two tiles, which never change.
pub const blank: u32 = 0
pub const solid: u32 = 1

// Places are looked up by district, so that a large floor with little on it has a small index.
const district_bits = 4
const district_side = 1 << district_bits

pub type Bitmap {
  districts_across: Int,
  districts: List<u32>,  // where each one's numbers begin. The empty ones share the first.
  numbers: List<u32>,    // positions in `tiles`
  pub tiles: List<Tile>,
  spare: List<u32> = [],
  words_across: Int,
  in_use: List<u64>,  // a bit for each place that isn't blank
}

// There are two tiles to spare on the right and at the bottom.
pub fn Bitmap.new(floor: Floor) -> Bitmap {
  claim result.has_only_stamps()

  span = tile_side * cell_size
  (across, down) = (floor.width / span + 3, floor.depth / span + 3)
  (districts_across, words_across) = (across.ceil_div(district_side), across.ceil_div(64))
  Bitmap {
    districts_across,
    districts: List.filled(districts_across * down.ceil_div(district_side), u32(0)),
    numbers: List.filled(district_side * district_side, blank),
    tiles: [[0; tile_side], [u32.max_value(); tile_side]],
    words_across,
    in_use: List.filled(words_across * down, u64(0)),
  }
}

pub fn Bitmap.bytes(self) -> Int {
  4 * (@districts.size + @numbers.size + tile_side * @tiles.size) + 8 * @in_use.size
}

pub fn place_of(column: Int, row: Int) -> Place {
  Place { x: column >> tile_bits, y: row >> tile_bits }
}

pub inline fn Bitmap.number(self, place: Place) -> u32 {
  claim result == @number_at(place.x, place.y)

  @numbers[Int(@districts[@district_of(place)]) + offset_in_district(place)]
}

// Returns the number of a tile that's this place's alone, and so can be changed.
pub inline fn Bitmap.own_number(edit self, place: Place) -> u32 {
  claim if (old self).has_only_stamps() {
    @has_only_stamps()
      and @has_all_of(old self)
      and result > solid
      and result == @number_at(place.x, place.y)
  }

  number = @number(place)
  if number > solid { number } else { @add_tile(place) }
}

// Gives a place the blank or the solid tile.
pub fn Bitmap.share(edit self, place: Place, number: u32) {
  former = @set_number(place, number)
  if former > solid { @spare.push(former) }
}

fn Bitmap.add_tile(edit self, place: Place) -> u32 {
  claim if (old self).has_only_stamps() and (old self).number_at(place.x, place.y) == blank {
    @has_only_stamps()
      and @has_all_of(old self)
      and result > solid
      and result == @number_at(place.x, place.y)
  }

  number = @spare.pop() else u32(@tiles.size)
  if number == @tiles.size { @tiles.push([0; tile_side]) } else { @tiles[number] = [0; tile_side] }
  _ = @set_number(place, number)

  number
}

// Returns the number that the place had.
fn Bitmap.set_number(edit self, place: Place, number: u32) -> u32 {
  district = @district_of(place)
  if @districts[district] == 0 {
    @districts[district] = u32(@numbers.size)
    @numbers.grow_by(district_side * district_side, blank)
  }

  edit word = @in_use[place.y * @words_across + (place.x >> 6)]
  bit = u64(1) << (place.x & 63)
  word = if number == blank { word & ~bit } else { word | bit }
  replace(edit @numbers[Int(@districts[district]) + offset_in_district(place)], number)
}

fn Bitmap.district_of(self, place: Place) -> Int {
  (place.y >> district_bits) * @districts_across + (place.x >> district_bits)
}

fn offset_in_district(place: Place) -> Int {
  (place.y & (district_side - 1)) * district_side + (place.x & (district_side - 1))
}

// Returns the first column of places from `from` to `to` that isn't blank, or else one past those.
pub inline fn Bitmap.next_in_use(self, y: Int, from: Int, to: Int) -> Int {
  var x = from
  while x <= to {
    later = @in_use[y * @words_across + (x >> 6)] >> (x & 63)
    if later != 0 { return x + later.trailing_zeros() }
    x = (x | 63) + 1
  }

  x
}

// Returns the last column of places up to `from` that isn't blank, or else -1.
pub inline fn Bitmap.previous_in_use(self, y: Int, from: Int) -> Int {
  var x = from
  while x >= 0 {
    earlier = @in_use[y * @words_across + (x >> 6)] <<% (63 - (x & 63))
    if earlier != 0 { return x - earlier.leading_zeros() }
    x = (x & ~63) - 1
  }

  x
}

// Goes along a row of cells a tile at a time, to the first with a set cell, or else to the edge of
// the district or the column of places `stop`. Returns that column, and the row's word there.
pub inline fn Bitmap.first_word(self, row: Int, from: Int, step: Int, stop: Int) -> (Int, u32) {
  start = Place { x: from & ~(district_side - 1), y: row >> tile_bits }
  numbers =
    @numbers[Int(@districts[@district_of(start)]) + offset_in_district(start)..][..district_side]
  last = (stop - start.x).clamp(0, district_side - 1)
  var at = from - start.x
  loop {
    word = @tiles[numbers[at]][row & (tile_side - 1)]
    if word != 0 or at == last { return (start.x + at, word) }
    at += step
  }
}

// Returns the place of a set cell under the line. It looks from one of the line's rows to another,
// which may be above it, and the place is in the first row of tiles that has one.
pub simd fn Bitmap.find_under(self, line: Line, from_row: Int, to_row: Int) -> Place? {
  (top, bottom) = (min(from_row, to_row), max(from_row, to_row))
  (step, last_y) = (if from_row <= to_row { 1 } else { -1 }, to_row >> tile_bits)
  var y = from_row >> tile_bits
  var sweep = line.sweep_from(y * tile_side, tile_side)
  loop {
    (first_x, last_x) = (sweep.first() >> tile_bits, sweep.last() >> tile_bits)
    x = @next_in_use(y, first_x, last_x)
    if x <= last_x {
      (first, last) = (max(top, y * tile_side), min(bottom, y * tile_side + tile_side - 1))
      found = if last - first < 8 {
        @find_in_rows<8>(line, first, last, x, last_x)
      } else {
        @find_in_rows<tile_side>(line, first, last, x, last_x)
      }

      if found is not none { return found }
    }

    if y == last_y { return none }
    y += step
    sweep.advance(step)
  }
}

// Tests up to n rows of a row of tiles, side by side.
simd fn Bitmap.find_in_rows<n>(
  self,
  line: Line,
  first: Int,
  last: Int,
  first_x: Int,
  last_x: Int,
) -> Place? {
  y = first >> tile_bits
  offset = min(first & (tile_side - 1), tile_side - n)
  base = y * tile_side + offset
  (skipped, used) = (i32(first - base), i32(last - base))
  var lefts = [i32(0); n], rights = [i32(0); n]
  for k in 0..n {
    (enters, leaves) = (line.column_at(F64(base) + F64(k)), line.column_at(F64(base) + F64(k + 1)))
    lefts[k] = min(enters, leaves)
    rights[k] = if (skipped <= i32(k)) & (i32(k) <= used) { max(enters, leaves) } else { -1 }
  }

  var x = first_x
  while x <= last_x {
    words = @tiles[@number(Place { x, y })][offset..][..n]
    edge = i32(x * tile_side)
    var hits: u32 = 0
    for k in 0..n {
      hits |= words[k] & bits_from(lefts[k] -% edge) & ~bits_from(rights[k] -% edge +% 1)
    }

    if hits != 0 { return Place { x, y } }
    x = @next_in_use(y, x + 1, last_x)
  }

  none
}

inline fn bits_from(bit: i32) -> u32 {
  if bit >= 32 { 0 } else { u32.max_value() <<% Int(max(bit, 0) & 31) }
}
