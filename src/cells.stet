// The floor's square centimeters, and which of them a domino blocks or a straight line crosses.
import ./domino
import ./geometry { Coordinate, Floor, Point, mm }

pub const cell_size = 10 * mm
pub const cart_radius = 50 * mm

// With their centers this far apart, the cart can't be touching a domino.
pub const clearance = cart_radius + domino.radius

// That's 63 mm, which clears a domino's corner with more to spare than a point is rounded by.
claim clearance == 63 * mm

claim (domino.width / 2).power(2) + (domino.thickness / 2).power(2)
  < (clearance - cart_radius - 2).power(2)

// A domino blocks this many cells on each side of its own column, in its own row and in each row
// farther from it. They're all the cells with a point too close to some point of its own cell.
pub const half_widths = [7, 7, 7, 6, 6, 5, 4, 2]
pub const stamp_radius = 7

pub const wall_cells = cart_radius / cell_size

// Dividing a small number that isn't negative takes only a multiplication and a shift.
pub inline fn cell_of(coordinate: Int) -> Int {
  claim result == coordinate.floor_div(cell_size)

  Int(u32(coordinate + cells_of_bias * cell_size) / cell_size) - cells_of_bias
}

const cells_of_bias = 1 << 19

pub data Cell { column: Int, row: Int }

pub inline fn Cell.of(point: Point) -> Cell {
  claim result == cell_at(point)

  Cell { column: cell_of(point.x), row: cell_of(point.y) }
}

pub spec fn cell_at(point: Point) -> Cell {
  Cell { column: Int(point.x).floor_div(cell_size), row: Int(point.y).floor_div(cell_size) }
}

// The cells in which the cart's center is clear of the walls. The first is `wall_cells`, both ways.
pub data Room { last_column: Int, last_row: Int }

pub fn Room.new(floor: Floor) -> Room {
  Room {
    last_column: floor.width / cell_size - 1 - wall_cells,
    last_row: floor.depth / cell_size - 1 - wall_cells,
  }
}

pub inline fn Room.has(self, point: Point) -> Bool {
  (wall_cells * cell_size <= point.x < (@last_column + 1) * cell_size)
    and (wall_cells * cell_size <= point.y < (@last_row + 1) * cell_size)
}

pub inline fn Room.has_cell(self, cell: Cell) -> Bool {
  wall_cells <= cell.column <= @last_column and wall_cells <= cell.row <= @last_row
}

// The cells under a straight line, which are the same in both directions. In each row they run from
// the column at which it crosses that row's top edge to the one at which it crosses the next row's.
pub data Line {
  first_row: Int,
  last_row: Int,
  left: i32,
  right: i32,
  crossing: F64,  // the column, with its fraction, at the bottom of the first row
  slope: F64,     // columns for each row
}

// A crossing is a fraction whose denominator is at most 10^9. Half is added to its numerator, which
// keeps it farther from a whole number than the floats can be out by. So they give the exact cells.
pub inline fn Line.new(a: Point, b: Point) -> Line {
  (top, bottom) = if a.y <= b.y { (a, b) } else { (b, a) }
  (first_row, last_row) = (cell_of(top.y), cell_of(bottom.y))
  (left, right) = (i32(cell_of(min(a.x, b.x))), i32(cell_of(max(a.x, b.x))))
  if first_row == last_row {
    return Line { first_row, last_row, left, right, crossing: F64(right), slope: F64(right - left) }
  }

  (dx, dy) = (Int(bottom.x) - top.x, Int(bottom.y) - top.y)
  down = (first_row + 1) * cell_size - top.y
  scale = 1.0 / F64(dy * cell_size)
  crossing = (F64(top.x * dy + dx * down) + 0.5) * scale
  Line { first_row, last_row, left, right, crossing, slope: F64(dx * cell_size) * scale }
}

// Returns the column at the top edge of a row, or at the line's end if it stops short of that.
pub inline fn Line.column_at(self, row: F64) -> i32 {
  column = @crossing + @slope * (row - F64(@first_row + 1))
  min(max(i32(column.to_int_clamped(0, 1 << 20)), @left), @right)
}

// The columns that a line is within, in a band of rows, with up to one to spare on each side. The
// numbers have 20 bits after the point.
pub type Sweep { low: Int, high: Int, stride: Int, left: Int, right: Int }

const sweep_bits = 20

pub inline fn Line.sweep_from(self, first_row: Int, rows: Int) -> Sweep {
  scale = F64(1 << sweep_bits)
  enters = ((@crossing + @slope * F64(first_row - @first_row - 1)) * scale).to_int_clamped(
    -1 << 56,
    1 << 56,
  )
  stride = (@slope * F64(rows) * scale).to_int_clamped(-1 << 56, 1 << 56)
  Sweep {
    low: enters + min(stride, 0) - (1 << (sweep_bits - 4)),
    high: enters + max(stride, 0) + (1 << (sweep_bits - 4)),
    stride,
    left: @left,
    right: @right,
  }
}

pub inline fn Sweep.first(self) -> Int { max(@low >> sweep_bits, @left) }

pub inline fn Sweep.last(self) -> Int { min(@high >> sweep_bits, @right) }

// Moves on to the next band down, or up if the step is -1.
pub inline fn Sweep.advance(edit self, step: Int) {
  (@low, @high) = (@low + step * @stride, @high + step * @stride)
}

pub spec fn are_apart(cart: Point, center: Point) -> Bool {
  (dx, dy) = (Int(cart.x) - center.x, Int(cart.y) - center.y)
  dx * dx + dy * dy >= clearance * clearance
}

pub spec fn is_in_stamp(middle: Cell, column: Int, row: Int) -> Bool {
  down = (row - middle.row).abs()
  down <= stamp_radius and (column - middle.column).abs() <= half_widths[down]
}

pub proof fn stamp_is_wide_enough(cart: Point, center: Point) {
  claim are_apart(cart, center)
    or is_in_stamp(cell_at(center), cell_at(cart).column, cell_at(cart).row)

  cells_are_no_farther(cart.x, center.x)
  cells_are_no_farther(cart.y, center.y)
}

// Two coordinates are at least as far apart as the whole cells between them.
proof fn cells_are_no_farther(a: Coordinate, b: Coordinate) {
  claim every cells in 0..=stamp_radius {
    if (Int(a).floor_div(cell_size) - Int(b).floor_div(cell_size)).abs() > cells {
      (Int(a) - b) * (Int(a) - b) >= cells * cells * cell_size * cell_size
    }
  } by {
    squares_keep_order(cells * cell_size, Int(a) - b)
  }
}

proof fn squares_keep_order(small: Int, large: Int) {
  claim if 0 <= small <= large.abs() { small * small <= large * large }
}
