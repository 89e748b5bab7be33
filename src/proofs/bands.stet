// Shows that the inspection of a band covers each of its points.
part of inspection

spec fn is_closed(blocked: Bitmap, point: Point) -> Bool {
  point.x < 0 or point.y < 0 or blocked.has_point(point)
}

// In a band, the moves so far were safe, and the bitmap has all that they blocked.
spec fn is_checked(blocked: Bitmap, dominoes: Dominoes, made: [Move], band: Rows) -> Bool {
  every point: Point {
    if band.has(point) {
      is_safe_at(dominoes, made, point)
        and if blocks(dominoes, made, point) { is_closed(blocked, point) }
    }
  }
}

spec fn stays_in(dominoes: Dominoes, made: [Move], rows: Rows) -> Bool {
  every point: Point {
    rows.has(point) or not (visits(made, point) or blocks(dominoes, made, point))
  }
}

// Returns the laying of a stretch's first `done` dominoes, and the line to the next one's stand.
spec fn up_to(dominoes: Dominoes, stretch: Stretch, done: Int) -> [Move] {
  if done <= 0 { return [] }
  moves.of_stretch(dominoes, stretch, done - 1)
    + rolling(stand_after(dominoes, stretch, done - 1), stand_after(dominoes, stretch, done))
}

spec fn id_after(stretch: Stretch, done: Int) -> Int {
  stretch.id_after(min(done, stretch.count() - 1))
}

spec fn stand_after(dominoes: Dominoes, stretch: Stretch, done: Int) -> Point {
  stand_of(dominoes, id_after(stretch, done), stretch.side)
}

spec fn hop_after(dominoes: Dominoes, stretch: Stretch, done: Int) -> [Move] {
  from = stand_after(dominoes, stretch, done)
  laying(id_after(stretch, done), from) + rolling(from, stand_after(dominoes, stretch, done + 1))
}

proof fn one_more_hop(dominoes: Dominoes, earlier: [Move], stretch: Stretch, done: Int) {
  require 0 <= done < stretch.count()
  claim earlier + up_to(dominoes, stretch, done + 1)
    == (earlier + up_to(dominoes, stretch, done)) + hop_after(dominoes, stretch, done)
}

proof fn hop_at(dominoes: Dominoes, stretch: Stretch, done: Int, point: Point) {
  spec from = stand_after(dominoes, stretch, done)
  spec to = stand_after(dominoes, stretch, done + 1)
  spec hop = hop_after(dominoes, stretch, done)
  claim if visits(hop, point) { is_on_line(point, from, to) }
  claim if blocks(dominoes, hop, point) {
    not are_apart(point, dominoes.piece(id_after(stretch, done)).center)
  }

  claim is_safe_at(dominoes, hop, point) or (visits(hop, point) and blocks(dominoes, hop, point))

  moves.join_at(dominoes, laying(id_after(stretch, done), from), rolling(from, to), point)
  moves.laying_at(dominoes, id_after(stretch, done), from, point)
  moves.harmless_at(dominoes, hop, point)
}

proof fn check_hop(
  unstamped: Bitmap,
  blocked: Bitmap,
  dominoes: Dominoes,
  earlier: [Move],
  stretch: Stretch,
  done: Int,
  band: Rows,
) {
  spec made = earlier + up_to(dominoes, stretch, done)
  spec center = dominoes.piece(id_after(stretch, done)).center

  require 0 <= done < stretch.count(), is_checked(unstamped, dominoes, made, band)
  require blocked.has_all_of(unstamped), blocked.has_stamp(cell_at(center))
  require every point: Point {
    if is_on_line(
      point,
      stand_after(dominoes, stretch, done),
      stand_after(dominoes, stretch, done + 1),
    ) {
      not is_closed(blocked, point)
    }
  }

  claim is_checked(blocked, dominoes, earlier + up_to(dominoes, stretch, done + 1), band)

  one_more_hop(dominoes, earlier, stretch, done)
  hop = hop_after(dominoes, stretch, done)
  prove every point: Point {
    if band.has(point) {
      is_safe_at(dominoes, made + hop, point)
        and if blocks(dominoes, made + hop, point) { is_closed(blocked, point) }
    }
  } by {
    hop_at(dominoes, stretch, done, point)
    cells.stamp_is_wide_enough(point, center)
  }
}

proof fn pass_over_hop(
  blocked: Bitmap,
  dominoes: Dominoes,
  earlier: [Move],
  stretch: Stretch,
  done: Int,
  band: Rows,
) {
  spec made = earlier + up_to(dominoes, stretch, done)
  spec center = dominoes.piece(id_after(stretch, done)).center
  spec next = dominoes.piece(id_after(stretch, done + 1)).center

  require 0 <= done < stretch.count(), is_checked(blocked, dominoes, made, band)
  require max(center.y, next.y) < band.first * cell_size - surroundings
    or min(center.y, next.y) > (band.last + 1) * cell_size + surroundings

  claim is_checked(blocked, dominoes, earlier + up_to(dominoes, stretch, done + 1), band)

  one_more_hop(dominoes, earlier, stretch, done)
  hop = hop_after(dominoes, stretch, done)
  prove every point: Point {
    if band.has(point) {
      is_safe_at(dominoes, made + hop, point)
        and if blocks(dominoes, made + hop, point) { is_closed(blocked, point) }
    }
  } by {
    hop_at(dominoes, stretch, done, point)
    moves.join_at(dominoes, made, hop, point)
    cells.stamp_is_wide_enough(point, center)
  }
}

proof fn end_stretch(
  blocked: Bitmap,
  dominoes: Dominoes,
  earlier: [Move],
  stretch: Stretch,
  band: Rows,
) {
  spec whole = earlier + moves.of_stretch(dominoes, stretch, stretch.count() - 1)

  require is_checked(blocked, dominoes, earlier + up_to(dominoes, stretch, stretch.count()), band)

  claim is_checked(blocked, dominoes, whole, band)
}

proof fn pass_over(
  blocked: Bitmap,
  dominoes: Dominoes,
  earlier: [Move],
  made: [Move],
  extent: Rows,
  band: Rows,
) {
  require is_checked(blocked, dominoes, earlier, band), stays_in(dominoes, made, extent)
  require max(extent.first, band.first) > min(extent.last, band.last)
  claim is_checked(blocked, dominoes, earlier + made, band)
}

proof fn rolling_everywhere(dominoes: Dominoes, from: Point, to: Point) {
  claim every point: Point {
    visits(rolling(from, to), point) == is_on_line(point, from, to)
      and not blocks(dominoes, rolling(from, to), point)
      and is_safe_at(dominoes, rolling(from, to), point)
  }
}

proof fn stretch_stays_in(
  dominoes: Dominoes,
  stretch: Stretch,
  hops: Int,
  top: Int,
  bottom: Int,
  rows: Rows,
) {
  require 0 <= hops < stretch.count()
  require every id in min(stretch.first, stretch.last)..=max(stretch.first, stretch.last) {
    top <= dominoes.piece(id).center.y <= bottom
  }

  require rows.first * cell_size <= top - surroundings,
    bottom + surroundings < (rows.last + 1) * cell_size
  claim stays_in(dominoes, moves.of_stretch(dominoes, stretch, hops), rows)
  decreases hops

  (id, stand) = (id_after(stretch, hops), stand_after(dominoes, stretch, hops))
  prove every point: Point {
    rows.has(point)
      or not (visits(laying(id, stand), point) or blocks(dominoes, laying(id, stand), point))
  } by {
    moves.laying_at(dominoes, id, stand, point)
    cells.stamp_is_wide_enough(point, dominoes.piece(id).center)
  }

  if hops > 0 {
    (before, from) =
      (moves.of_stretch(dominoes, stretch, hops - 1), stand_after(dominoes, stretch, hops - 1))
    stretch_stays_in(dominoes, stretch, hops - 1, top, bottom, rows)
    rolling_everywhere(dominoes, from, stand)
    moves.join_everywhere(dominoes, before, rolling(from, stand))
    moves.join_everywhere(dominoes, before + rolling(from, stand), laying(id, stand))
  }
}
