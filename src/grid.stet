// The planner's occupancy grid: one bit for each square centimeter of floor, which is set where the
// cart's center may not be. Each domino is widened by the cart's radius, so that one bit answers
// for the cart's whole body.
//
// Taking a domino out only clears the bit of its center. A tile of blocked cells is worked out from
// those bits when a question depends on it. Until then it may have too many cells blocked, but
// never too few, so a cell that it calls open is open. The centers are themselves read from the
// field when they're first needed, so only the tiles that the cart is working in take memory.
import bitset { BitSet }
import ./bitmap { Bitmap, Place, Tile, blank, place_of, solid, tile_bits, tile_side }
import ./cells { Cell, Line, Room, cell_of, stamp_radius, wall_cells }
import ./dominoes { Id, Packed, center_of }
import ./field { Field, square_shift }
import ./geometry { Floor, Point }

// In both bitmaps, a solid tile is one that hasn't been worked out.
pub type Grid {
  pub readonly field: Frozen<Field>,
  pub readonly gone: BitSet,  // the dominoes that aren't in the grid
  room: Room,

  // These tiles are the field's squares. Since they're shifted, a tile of blocked cells depends on
  // four of them and not on nine.
  centers: Bitmap,
  doubles: Map<Cell, Int> = Map(),  // how many more centers a cell has than one

  blocked: Bitmap,
  changed: List<Place> = [],  // tiles of centers that `blocked` is behind
  last_obstacle_row: Int = 0,
}

// All of the field's dominoes have to be on the floor.
pub fn Grid.new(floor: Floor, take field: Frozen<Field>, take gone: BitSet) -> Grid {
  var centers = Bitmap(floor), blocked = Bitmap(floor)
  field.each_square(place => {
    if centers.number(place) == solid { return }
    centers.share(place, solid)
    each_dependent(place, dependent => {
      if blocked.number(dependent) == blank { blocked.share(dependent, solid) }
    })
  })

  Grid { field, gone, room: Room(floor), centers, blocked }
}

// Returns the number of a tile of centers.
inline fn Grid.centers_at(edit self, place: Place) -> u32 {
  number = @centers.number(place)
  if number == solid { @read_centers(place) } else { number }
}

simd fn Grid.read_centers(edit self, place: Place) -> u32 {
  var tile: Tile = [0; tile_side], doubles = List<Cell>()
  @field.each_range_in(place, (first, end) => {
    for at, piece in @field.dominoes.packed[first..end] {
      if @gone.has(first + at) { continue }
      cell = shifted_cell(piece)
      edit word = tile[cell.row & (tile_side - 1)]
      if word & bit_of(cell.column) != 0 { doubles.push(cell) }
      word |= bit_of(cell.column)
    }
  })

  for cell in doubles { @doubles.increment(cell) }
  number = @centers.own_number(place)
  @centers.tiles[number] = tile
  number
}

// Takes out the dominoes from one to another, either of which may be the lower.
pub simd fn Grid.unblock(edit self, from: Id, to: Id) {
  (first, end) = (Int(min(from, to)), Int(max(from, to)) + 1)
  var id = first
  while id < end {
    place = tile_of(shifted_cell(@field.dominoes.packed[id]))
    if @changed.last() != place { @changed.push(place) }
    number = @centers_at(place)
    edit tile = @centers.tiles[number]
    for piece in @field.dominoes.packed[id..end] {
      cell = shifted_cell(piece)
      if tile_of(cell) != place { break }
      if @doubles.is_empty() or not take_double(edit @doubles, cell) {
        tile[cell.row & (tile_side - 1)] &= ~bit_of(cell.column)
      }

      id += 1
    }
  }

  _ = @gone.add_range(first, end)
}

inline fn shifted_cell(piece: Packed) -> Cell {
  cell = Cell.of(center_of(piece))
  Cell { column: cell.column + square_shift, row: cell.row + square_shift }
}

inline fn tile_of(cell: Cell) -> Place { place_of(cell.column, cell.row) }

fn take_double(edit doubles: Map<Cell, Int>, cell: Cell) -> Bool {
  edit count = doubles.get(cell) else return false
  count -= 1
  if count == 0 { doubles.swap_remove(cell) }
  true
}

pub fn Grid.is_open(edit self, point: Point) -> Bool {
  if not @room.has(point) { return false }
  column = cell_of(point.x)
  @word(column >> tile_bits, cell_of(point.y)) & bit_of(column) == 0
}

// Says whether every cell under a straight line is open. The answer is the same in both directions.
pub inline fn Grid.is_clear(edit self, from: Point, to: Point) -> Bool {
  @room.has(from) and @room.has(to) and @obstacle_between(from, to) is none
}

// Returns true if the cells are close together, and all between them are known to be open. It's
// much quicker than `is_clear`, but false says nothing.
pub inline fn Grid.is_surely_open(self, from: Cell, to: Cell) -> Bool {
  @room.has_cell(to) and @blocked.is_blank_near(from, to)
}

// The same as `is_clear`, for a line that's most likely clear. It puts off catching up.
pub fn Grid.is_hop_clear(edit self, from: Point, to: Point) -> Bool {
  @room.has(from) and @room.has(to) and @scan(from, to) is none
}

// Returns a tile with a blocked cell under the line between two points, which are clear of the
// walls. Most of the lines that are asked about have one, so it tries the likely places first.
pub fn Grid.obstacle_between(edit self, from: Point, to: Point) -> Place? {
  if not @changed.is_empty() { @catch_up() }
  (dx, dy) = (Int(to.x) - from.x, Int(to.y) - from.y)
  for eighths in [4, 2, 6] {
    (column, row) =
      (cell_of(from.x + ((dx * eighths) >> 3)), cell_of(from.y + ((dy * eighths) >> 3)))
    number = @blocked.number(place_of(column, row))
    if number > solid and @blocked.tiles[number][row & (tile_side - 1)] & bit_of(column) != 0 {
      return place_of(column, row)
    }
  }

  @scan_from_last_obstacle(from, to)
}

simd fn Grid.scan_from_last_obstacle(edit self, from: Point, to: Point) -> Place? {
  line = Line(from, to)
  start = (@last_obstacle_row + if from.y < to.y { -tile_side } else { tile_side }).clamp(
    line.first_row, line.last_row,
  )
  found = @scan_rows(line, start, cell_of(to.y)) else @scan_rows(line, start, cell_of(from.y))
  if found is some(place) { @last_obstacle_row = place.y * tile_side + tile_side / 2 }
  found
}

simd fn Grid.scan(edit self, from: Point, to: Point) -> Place? {
  @scan_rows(Line(from, to), cell_of(from.y), cell_of(to.y))
}

inline fn Grid.scan_rows(edit self, line: Line, from_row: Int, to_row: Int) -> Place? {
  var row = from_row
  while @blocked.find_under(line, row, to_row) is some(place) {
    if @blocked.number(place) != solid {
      if @changed.is_empty() { return place }
      @catch_up()
    }

    if @blocked.number(place) == solid { _ = @work_out(place) }
    row = row.clamp(place.y * tile_side, place.y * tile_side + tile_side - 1)
  }

  none
}

// Returns the first open column from `from` to `to`, in a row.
pub inline fn Grid.first_open(edit self, row: Int, from: Int, to: Int) -> Int? {
  if not wall_cells <= row <= @room.last_row { return none }
  last = min(to, @room.last_column)
  var column = max(from, wall_cells)
  while column <= last {
    open = ~@word(column >> tile_bits, row) >> (column & (tile_side - 1))
    if open != 0 {
      column += open.trailing_zeros()
      break
    }

    column = (column | (tile_side - 1)) + 1
  }

  if column <= last { column } else { none }
}

// Returns the last of the open columns that follow an open cell.
pub inline fn Grid.open_until(edit self, row: Int, from: Int) -> Int {
  last_x = @room.last_column >> tile_bits
  var x = from >> tile_bits
  var blocked = @word(x, row) & (u32.max_value() <<% (from & (tile_side - 1)))
  while blocked == 0 {
    x = @blocked.next_in_use(row >> tile_bits, x + 1, last_x)
    if x > last_x { return @room.last_column }
    (x, blocked) = @blocked.first_word(row, x, step: 1, stop: last_x)
    if blocked != 0 { blocked = @word(x, row) }
  }

  min(x * tile_side + blocked.trailing_zeros() - 1, @room.last_column)
}

// Returns the first of the open columns that lead up to an open cell.
pub inline fn Grid.open_since(edit self, row: Int, from: Int) -> Int {
  var x = from >> tile_bits
  var blocked = @word(x, row) & (u32.max_value() >> (tile_side - 1 - (from & (tile_side - 1))))
  while blocked == 0 {
    x = @blocked.previous_in_use(row >> tile_bits, x - 1)
    if x < 0 { return wall_cells }
    (x, blocked) = @blocked.first_word(row, x, step: -1, stop: 0)
    if blocked != 0 { blocked = @word(x, row) }
  }

  max(x * tile_side + tile_side - blocked.leading_zeros(), wall_cells)
}

// Returns the blocked cells of a row, in one column of tiles.
inline fn Grid.word(edit self, x: Int, row: Int) -> u32 {
  if not @changed.is_empty() { @catch_up() }
  place = Place { x, y: row >> tile_bits }
  var number = @blocked.number(place)
  if number == solid { number = @work_out(place) }
  @blocked.tiles[number][row & (tile_side - 1)]
}

// Forgets the tiles of blocked cells that are out of date.
fn Grid.catch_up(edit self) {
  while @changed.pop() is some(place) {
    number = @centers.number(place)
    if number == blank { continue }
    if not is_blank(@centers.tiles[number]) {
      each_dependent(place, dependent => {
        if @blocked.number(dependent) != solid { @blocked.share(dependent, solid) }
      })

      continue
    }

    @centers.share(place, blank)
    each_dependent(place, dependent => {
      has_centers = sources_of(dependent).any(source => @centers.number(source) != blank)
      @blocked.share(dependent, if has_centers { solid } else { blank })
    })
  }
}

// Visits the tiles of blocked cells that a tile of centers has a part in.
inline fn each_dependent(place: Place, visit: fn(Place)) {
  for y in max(place.y - 1, 0)..=place.y {
    for x in max(place.x - 1, 0)..=place.x { visit(Place { x, y }) }
  }
}

// Returns the four tiles of centers that a tile of blocked cells depends on, in reading order.
inline fn sources_of(place: Place) -> [Place; 4] {
  (x, y) = (place.x, place.y)
  [place, Place { x: x + 1, y }, Place { x, y: y + 1 }, Place { x: x + 1, y: y + 1 }]
}

// Replaces a solid tile by the cells that are really blocked, and returns its number.
simd fn Grid.work_out(edit self, place: Place) -> u32 {
  sources = sources_of(place)
  (a, b) = (@centers_at(sources[0]), @centers_at(sources[1]))
  (c, d) = (@centers_at(sources[2]), @centers_at(sources[3]))
  var window = [u64(0); 2 * tile_side]
  join(@centers.tiles[a], @centers.tiles[b], edit window[..tile_side])
  join(@centers.tiles[c], @centers.tiles[d], edit window[tile_side..])

  // The stamp's half widths are 7 7 7 6 6 5 4 2, so the nearer rows are widened more times.
  var tile: Tile = [0; tile_side]
  for k in 0..tile_side {
    at = square_shift + k
    var wide = window[at] | rows_beside(window, at, 1) | rows_beside(window, at, 2)
    wide = widened(wide) | rows_beside(window, at, 3) | rows_beside(window, at, 4)
    wide = widened(wide) | rows_beside(window, at, 5)
    wide = widened(wide) | rows_beside(window, at, 6)
    wide = widened(widened(wide)) | rows_beside(window, at, stamp_radius)
    tile[k] = u32.wrap(widened(widened(wide)) >> square_shift)
  }

  if is_blank(tile) {
    @blocked.share(place, blank)
    return blank
  }

  number = @blocked.own_number(place)
  @blocked.tiles[number] = tile
  number
}

inline fn join(left: Tile, right: Tile, edit rows: [u64]) {
  require rows.size == tile_side

  for k in 0..tile_side { rows[k] = u64(left[k]) | (u64(right[k]) << tile_side) }
}

inline fn rows_beside(window: [u64; 2 * tile_side], at: Int, distance: Int) -> u64 {
  window[at - distance] | window[at + distance]
}

inline fn widened(cells: u64) -> u64 { cells | (cells <<% 1) | (cells >> 1) }

inline fn is_blank(tile: Tile) -> Bool {
  var all: u32 = 0
  for word in tile { all |= word }
  all == 0
}

fn bit_of(column: Int) -> u32 { u32(1) << (column & (tile_side - 1)) }
