// Checks that the cart never touches a domino that it has laid. It goes through the itinerary with
// a grid of its own, and looks at every cell under every line that the cart rolls along.
part proofs/bands

import parallel
import ./bitmap { Bitmap }
import ./cells { Cell, are_apart, cell_at, cell_of, cell_size, stamp_radius }
import ./dominoes { Dominoes }
import ./geometry { Floor, Point, is_beyond }
import ./itinerary { Itinerary, Stretch, boom_length, stand_for }
import ./moves { Move, blocks, is_safe_at, laying, rolling, stand_of, visits }
import ./segment { Segment, is_on_line }
import ./steps { Step, spelled_out }

// The floor is cut into bands from side to side, which are checked apart.
const dominoes_per_band = 1 << 15

pub fn is_safe(floor: Floor, dominoes: Dominoes, plan: Itinerary) -> Bool {
  claim if result { moves.keep_clear(dominoes, moves.of_plan(dominoes, plan)) }

  is_safe_in_bands(floor, dominoes, plan, (dominoes.count() / dominoes_per_band).clamp(1, 16))
}

fn is_safe_in_bands(floor: Floor, dominoes: Dominoes, plan: Itinerary, count: Int) -> Bool {
  require count >= 1
  claim if result { moves.keep_clear(dominoes, moves.of_plan(dominoes, plan)) }

  listed = steps.list(dominoes, plan)
  extents = parallel.map(listed, step => extent_of(step, dominoes))
  work = Work { dominoes, steps: listed, extents }
  bands = cut_bands(floor, count)
  verdicts = parallel.map(bands, band => work.is_band_safe(floor, band))
  if verdicts.has(false) { return false }

  // Every point is in some band, and the steps stand in for the moves.
  proof moves.safe_at_each_point_is_enough(dominoes, moves.of_plan(dominoes, plan))
  true
}

// What every band needs to know.
type Work { dominoes: read Dominoes, steps: List<Step>, extents: List<Rows> }
  claim @extents.size == @steps.size
  claim every at, step in @steps {
    stays_in(@dominoes, steps.moves_of(@dominoes, step), @extents[at])
  }

// Rows of cells.
data Rows { first: Int, last: Int }

spec fn Rows.has(self, point: Point) -> Bool { @first <= cell_at(point).row <= @last }

// No point is this many rows from the top wall.
const far_row = 1 << 19

// The first band and the last go on past the walls.
fn cut_bands(floor: Floor, count: Int) -> List<Rows> {
  claim every point: Point {
    any band in result { band.has(point) }
  }

  depth = (cell_of(floor.depth) + 1).ceil_div(count)
  var bands = List<Rows>(), first = -far_row
  for number in 1..count {
    bands.push(Rows { first, last: number * depth - 1 })
    first = number * depth
  }

  bands.push(Rows { first, last: far_row })
  bands
}

// A domino's stands, and the cells that it blocks, are no farther than this from it.
const surroundings = max(boom_length, stamp_radius * cell_size) + cell_size

// Returns the rows that a step may roll in or block.
fn extent_of(step: Step, dominoes: Dominoes) -> Rows {
  claim stays_in(dominoes, steps.moves_of(dominoes, step), result)

  match step {
    :roll(from, to) => Rows { first: cell_of(min(from.y, to.y)), last: cell_of(max(from.y, to.y)) }
    :lay(stretch) => {
      area = dominoes.extent(stretch.first, stretch.last)
      rows = Rows {
        first: cell_of(area.top - surroundings),
        last: cell_of(area.bottom + surroundings),
      }

      proof stretch_stays_in(dominoes, stretch, stretch.count() - 1, area.top, area.bottom, rows)
      rows
    }
  }
}

fn Work.is_band_safe(self, floor: Floor, band: Rows) -> Bool {
  claim every point: Point {
    if result and band.has(point) { is_safe_at(@dominoes, spelled_out(@dominoes, @steps), point) }
  }

  var blocked = Bitmap(floor)
  spec var made: [Move] = []
  for at, extent in reverse @extents {
    // The moves so far were safe in this band, and the bitmap has all that they blocked there.
    invariant blocked.has_only_stamps() and is_checked(blocked, @dominoes, made, band)
    invariant made + spelled_out(@dominoes, @steps[..at]) == spelled_out(@dominoes, @steps)

    spec earlier = made
    spec latest = steps.moves_of(@dominoes, @steps[at])
    spec made = earlier + latest
    (first, last) = (max(extent.first, band.first), min(extent.last, band.last))
    if first > last {
      // A step that stays out of this band can neither visit nor block any of it.
      proof pass_over(blocked, @dominoes, earlier, latest, extent, band)
      continue
    }

    is_passed = match @steps[at] {
      :roll(from, to) => {
        proof rolling_everywhere(@dominoes, from, to)
        proof moves.join_everywhere(@dominoes, earlier, latest)
        is_clear(blocked, from, to, Rows { first, last })
      }
      :lay(stretch) => lay_in_band(edit blocked, @dominoes, stretch, band, proof_only(earlier))
    }

    if not is_passed { return false }
  }

  true
}

// Looks at the part of a line that's in some rows. The bitmap has no cells past the top or the
// left.
inline fn is_clear(blocked: Bitmap, from: Point, to: Point, rows: Rows) -> Bool {
  proved require blocked.has_only_stamps()
  claim every point: Point {
    if result and is_on_line(point, from, to) and rows.has(point) { not is_closed(blocked, point) }
  }

  min(min(from.x, from.y), min(to.x, to.y)) >= 0
    and blocked.is_blank_under(Segment(from, to), rows.first, rows.last)
}

// Returns false if the cart meets a domino on the way, or one lands on it.
simd fn lay_in_band(
  edit blocked: Bitmap,
  dominoes: Dominoes,
  stretch: Stretch,
  band: Rows,
  earlier: ProofOnly<List<Move>>,
) -> Bool {
  proved require blocked.has_only_stamps() and is_checked(blocked, dominoes, earlier, band)
  claim blocked.has_only_stamps()
  claim if result {
    is_checked(
      blocked,
      dominoes,
      earlier + moves.of_stretch(dominoes, stretch, stretch.count() - 1),
      band,
    )
  }

  (top, bottom) =
    (band.first * cell_size - surroundings, (band.last + 1) * cell_size + surroundings)
  (step, count) = (stretch.step(), stretch.count())
  var done = 0
  while done < count {
    var piece = dominoes.at(stretch.first + done * step)
    var from = stand_for(piece, stretch.side), from_cell = Cell.of(from)

    // The line to the next stand begins at this one. After the last, it has no length.
    while done < count {
      invariant 0 <= done <= count and blocked.has_only_stamps()
      invariant is_checked(blocked, dominoes, earlier + up_to(dominoes, stretch, done), band)
      invariant piece == dominoes.piece(stretch.id_after(min(done, count - 1)))
      invariant from == itinerary.stand_beside(piece, stretch.side) and from_cell == cell_at(from)

      done += 1
      next = dominoes.at(stretch.first + min(done, count - 1) * step)
      if is_beyond(piece.center.y, next.center.y, top, bottom) {
        proof pass_over_hop(blocked, dominoes, earlier, stretch, done - 1, band)
        break
      }

      spec unstamped = blocked
      blocked.stamp(Cell.of(piece.center))
      to = stand_for(next, stretch.side)
      to_cell = Cell.of(to)
      if not is_hop_clear(blocked, from, to, from_cell, to_cell) { return false }
      proof check_hop(unstamped, blocked, dominoes, earlier, stretch, done - 1, band)
      (piece, from, from_cell) = (next, to, to_cell)
    }

    while done + 1 < count {
      id = stretch.first + done * step
      if not is_beyond(dominoes.center(id).y, dominoes.center(id + step).y, top, bottom) { break }
      proof pass_over_hop(blocked, dominoes, earlier, stretch, done, band)
      done += 1
    }
  }

  proof end_stretch(blocked, dominoes, earlier, stretch, band)
  true
}

inline fn is_hop_clear(blocked: Bitmap, from: Point, to: Point, a: Cell, b: Cell) -> Bool {
  proved require blocked.has_only_stamps() and a == cell_at(from) and b == cell_at(to)
  claim every point: Point {
    if result and is_on_line(point, from, to) { not is_closed(blocked, point) }
  }

  min(min(a.column, b.column), min(a.row, b.row)) >= 0 and blocked.is_blank_near(a, b)
    or is_clear(blocked, from, to, Rows { first: min(a.row, b.row), last: max(a.row, b.row) })
}
