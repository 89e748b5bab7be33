// Chooses the order of the work. It goes backward: it begins with every domino standing, and has
// the cart pick up whichever it can get to. Picking up only frees floor, so no choice can spoil a
// later one, and the way back to the depot is never cut off.
import ./cells { Cell, Room }
import ./domino { Domino }
import ./dominoes { Dominoes, Id, Run }
import ./drawing { mistake }
import ./field { Field }
import ./geometry { Floor, Point }
import ./grid { Grid }
import ./itinerary { Side, Stretch, stand_for }
import ./pending { Nearest, Pending }
import ./route { Scout }
import ./survey { Survey }

// To pick up a stretch, the cart goes by the corners to the stand of its first domino.
pub type Move = pick_up(corners: List<Point>, Stretch) | give_up(Run)

pub type Picker {
  grid: Grid,
  pending: Pending,  // what's still standing
  position: Point,
  scout: Scout,
  pub readonly is_stuck: Bool = false,  // It can't get to the end of any run.
}

pub fn Picker.new(floor: Floor, field: Frozen<Field>, walls: Survey, depot: Point) -> Picker {
  if not Room(floor).has(depot) { fail mistake("the depot is too close to a wall, or past it") }
  var grid = Grid(floor, field, survey.ids_in(walls.beyond))
  if not grid.is_open(depot) { fail mistake("the depot is too close to a path") }
  Picker {
    grid,
    pending: Pending(floor, field.dominoes, walls.within),
    position: depot,
    scout: Scout(depot),
  }
}

pub fn Picker.is_done(self) -> Bool { @pending.runs.is_empty() }

// Returns the next moves, until they have `count` dominoes or it's stuck or done.
pub fn Picker.go_on(edit self, dominoes: Dominoes, count: Int) -> List<Move> {
  var moves = List<Move>(), done = 0
  if replace(edit @is_stuck, false) {
    done += @break_in(dominoes, edit moves) else @give_up_shortest(dominoes, edit moves)
  }

  while done < count and not @is_done() {
    done += @gather_from_an_end(dominoes, edit moves) else {
      @is_stuck = true
      break
    }
  }

  moves
}

// Works along a run from the nearest end that the cart can get to.
fn Picker.gather_from_an_end(edit self, dominoes: Dominoes, edit moves: List<Move>) -> Int? {
  var nearest = Nearest(@position)
  while nearest.next(@pending) is some((at, id)) {
    if @gather(dominoes, at, id, edit moves) is some(count) { return count }
  }

  none
}

// Starts in the middle of a run, as it must when the run curls around both of its own ends.
fn Picker.break_in(edit self, dominoes: Dominoes, edit moves: List<Move>) -> Int? {
  for at, run in copy @pending.runs {
    for id in run.first + 1..run.last {
      if @gather(dominoes, at, id, edit moves) is some(count) { return count }
    }
  }

  none
}

// All that's left is in its own way, so no order lays all of it.
fn Picker.give_up_shortest(edit self, dominoes: Dominoes, edit moves: List<Move>) -> Int {
  shortest = @pending.runs.find_min_by(run => run.count()) else panic("something is still standing")
  run = @pending.swap_remove(dominoes, shortest)
  @grid.unblock(run.first, run.last)
  @scout.start_again(@position)
  moves.push(:give_up(run))
  run.count()
}

// Picks up as many in a row as it can from a pending run, and returns how many, unless that's none.
fn Picker.gather(edit self, dominoes: Dominoes, at: Int, from: Id, edit moves: List<Move>) -> Int? {
  run = @pending.runs[at]
  (step, end) = if from == run.last { (-1, run.first) } else { (1, run.last) }
  var next = Int(from)
  while run.first <= next <= run.last and @way_to(dominoes, u32(next)) is some((side, corners)) {
    stretch = walk_along(dominoes, Stretch { first: u32(next), last: end, side }, edit @grid)
    moves.push(:pick_up(corners, stretch))
    @position = stand_for(dominoes.at(stretch.last), side)
    @scout.start_again(@position)
    next = stretch.last + step
  }

  if next == from { return none }
  (low, high) = (min(from, u32(next - step)), max(from, u32(next - step)))
  @pending.swap_remove(dominoes, at)
  if run.first < low { @pending.push(dominoes, Run { ..run, last: low - 1 }) }
  if high < run.last { @pending.push(dominoes, Run { ..run, first: high + 1 }) }
  Int(high) - low + 1
}

// Returns the corners on the way to the nearer of a domino's stands, or else to the other.
fn Picker.way_to(edit self, dominoes: Dominoes, id: Id) -> (Side, List<Point>)? {
  piece = dominoes.at(id)
  sides = if nearer_side(piece, @position) is :left {
    [Side.left, :right]
  } else {
    [Side.right, :left]
  }

  for side in sides {
    way = @scout.find(edit @grid, stand_for(piece, side)) else continue
    return (side, way[1..way.size - 1].list())
  }

  none
}

inline fn nearer_side(piece: Domino, point: Point) -> Side {
  to_left = point.squared_distance(stand_for(piece, :left))
  if to_left <= point.squared_distance(stand_for(piece, :right)) { :left } else { :right }
}

// Takes out the first domino of a stretch, and then each next one for as long as `way_to` would go
// straight to its stand on the same side. Returns the part that it took.
simd fn walk_along(dominoes: Dominoes, whole: Stretch, edit grid: Grid) -> Stretch {
  (step, end) = (whole.step(), whole.last + whole.step())
  var position = stand_for(dominoes.at(whole.first), whole.side), cell = Cell.of(position)
  var next = whole.first + step, first_in_grid = Int(whole.first)
  while next != end {
    piece = dominoes.at(next)
    if nearer_side(piece, position) != whole.side { break }

    // The latest dominoes can stay in the grid until something seems to be in the way.
    stand = stand_for(piece, whole.side)
    next_cell = Cell.of(stand)
    if not grid.is_surely_open(cell, next_cell) {
      grid.unblock(u32(first_in_grid), u32(next - step))
      first_in_grid = next
      if not grid.is_hop_clear(position, stand) { break }
    }

    (position, cell, next) = (stand, next_cell, next + step)
  }

  if first_in_grid != next { grid.unblock(u32(first_in_grid), u32(next - step)) }
  Stretch { ..whole, last: u32(next - step) }
}
