// Checks that the cart never touches a domino that it has laid. It goes through the itinerary with
// a grid of its own, and looks at every cell under every line that the cart rolls along.
import parallel
import ./bitmap { Bitmap }
import ./cells { Cell, cell_of, cell_size, stamp_radius }
import ./dominoes { Dominoes }
import ./geometry { Floor, Point, is_beyond }
import ./itinerary { Itinerary, Stretch, boom_length, stand_for }
import ./segment { Segment }
import ./steps { Step }

// The floor is cut into bands from side to side, which are checked apart.
const dominoes_per_band = 1 << 15

pub fn is_safe(floor: Floor, dominoes: Dominoes, plan: Itinerary) -> Bool {
  is_safe_in_bands(floor, dominoes, plan, (dominoes.count() / dominoes_per_band).clamp(1, 16))
}

fn is_safe_in_bands(floor: Floor, dominoes: Dominoes, plan: Itinerary, count: Int) -> Bool {
  listed = steps.list(dominoes, plan)
  extents = parallel.map(listed, step => extent_of(step, dominoes))
  depth = (cell_of(floor.depth) + 1).ceil_div(count)
  verdicts = parallel.filled_by(count, band => {
    is_band_safe(floor, dominoes, listed, extents, Rows {
      first: band * depth,
      last: band * depth + depth - 1,
    })
  })

  not verdicts.has(false)
}

// Rows of cells.
data Rows { first: Int, last: Int }

// A domino's stands, and the cells that it blocks, are no farther than this from it.
const surroundings = max(boom_length, stamp_radius * cell_size) + cell_size

// Returns the rows that a step may roll in or block.
fn extent_of(step: Step, dominoes: Dominoes) -> Rows {
  match step {
    :roll(from, to) => Rows { first: cell_of(min(from.y, to.y)), last: cell_of(max(from.y, to.y)) }
    :lay(stretch) => {
      area = dominoes.extent(stretch.first, stretch.last)
      Rows { first: cell_of(area.top - surroundings), last: cell_of(area.bottom + surroundings) }
    }
  }
}

fn is_band_safe(
  floor: Floor,
  dominoes: Dominoes,
  listed: [Step],
  extents: [Rows],
  band: Rows,
) -> Bool {
  var blocked = Bitmap(floor)
  for at, extent in reverse extents {
    (first, last) = (max(extent.first, band.first), min(extent.last, band.last))
    if first > last { continue }
    is_clear = match listed[at] {
      :roll(from, to) => blocked.is_blank_under(Segment(from, to), first, last)
      :lay(stretch) => lay_in_band(edit blocked, dominoes, stretch, band)
    }

    if not is_clear { return false }
  }

  true
}

// Returns false if the cart meets a domino on the way, or one lands on it.
simd fn lay_in_band(
  edit blocked: Bitmap,
  dominoes: Dominoes,
  stretch: Stretch,
  band: Rows,
) -> Bool {
  proved require blocked.has_only_stamps()
  claim blocked.has_only_stamps()

  (top, bottom) =
    (band.first * cell_size - surroundings, (band.last + 1) * cell_size + surroundings)
  (step, count) = (stretch.step(), stretch.count())
  var done = 0
  while done < count {
    var piece = dominoes.at(stretch.first + done * step)
    var from = stand_for(piece, stretch.side), from_cell = Cell.of(from)

    // The line to the next stand begins at this one. After the last, it has no length.
    while done < count {
      done += 1
      next = dominoes.at(stretch.first + min(done, count - 1) * step)
      if is_beyond(piece.center.y, next.center.y, top, bottom) { break }

      blocked.stamp(Cell.of(piece.center))
      to = stand_for(next, stretch.side)
      to_cell = Cell.of(to)
      if not blocked.is_blank_near(from_cell, to_cell)
          and not blocked.is_blank_under(
            Segment(from, to),
            min(from_cell.row, to_cell.row),
            max(from_cell.row, to_cell.row),
          ) {
        return false
      }

      (piece, from, from_cell) = (next, to, to_cell)
    }

    while done + 1 < count {
      id = stretch.first + done * step
      if not is_beyond(dominoes.center(id).y, dominoes.center(id + step).y, top, bottom) { break }
      done += 1
    }
  }

  true
}
