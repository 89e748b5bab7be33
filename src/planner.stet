// Orders the branches, and plans the cart's trips. It works backward: it begins with every domino
// standing, and has the cart pick up whichever it can get to. Picking up only frees floor, so no
// choice can spoil a later one, and the way back to the depot is never cut off. Played in reverse,
// that's a way to lay them.
import bitset { BitSet }
import ./cells { Cell, Room }
import ./drawing { Capacity, mistake }
import ./domino { Domino }
import ./dominoes { Dominoes, Id, Run }
import ./field { Field }
import ./geometry { Floor, Point }
import ./grid { Grid }
import ./itinerary { Itinerary, Order, Side, Stretch, Trip, stand_for }
import ./layout { Layout }
import ./pending { Nearest, Pending }
import ./route { Scout }
import ./trail { Trail }

pub data Plan { itinerary: Itinerary, unreachable: List<Run> }

pub fn plan(arranged: Layout, floor: Floor, depot: Point, capacity: Capacity) -> Plan {
  room = Room(floor)
  if not room.has(depot) { fail mistake("the depot is too close to a wall, or past it") }

  // The walls rule out each domino that the cart couldn't lay even on an empty floor.
  dominoes = arranged.field.dominoes
  var standing = BitSet.new()
  for id in 0..dominoes.count() {
    if Side.all.any(side => room.has(stand_for(dominoes.at(id), side))) { standing.add(id) }
  }

  (pending, unreachable) = sort_out(arranged.runs, standing)
  var planner = Planner {
    pending: Pending(floor, dominoes, pending),
    unreachable,
    standing,
    field: arranged.field,
    capacity,
    grid: Grid(floor, dominoes, pending),
    trail: Trail(depot),
    scout: Scout(depot),
  }

  if not planner.grid.is_open(depot) { fail mistake("the depot is too close to a path") }

  while not planner.pending.runs.is_empty() {
    if not planner.gather_from_an_end() and not planner.break_in() { planner.give_up_shortest() }
  }

  if planner.carried > 0 { planner.end_trip() }
  planner.trips.reverse()
  planner.unreachable.sort_by(run => run.first)
  itinerary = Itinerary { corners: planner.trail.corners.take(), trips: take planner.trips }
  Plan { itinerary, unreachable: take planner.unreachable }
}

type Planner {
  field: read Field,
  capacity: Capacity,
  grid: Grid,
  pending: Pending,  // what's still standing
  standing: BitSet,
  trail: Trail,  // a clear way from the depot to the latest stand
  scout: Scout,
  carried: Int = 0,
  orders: List<Order> = [],  // the present trip, last order first
  way_home: u32 = 0,
  trips: List<Trip> = [],
  unreachable: List<Run> = [],
}

// Returns the parts of the runs that are standing, and the parts that aren't.
fn sort_out(runs: [Run], standing: BitSet) -> (List<Run>, List<Run>) {
  var within = List<Run>(), beyond = List<Run>()
  for run in runs {
    var first = run.first
    for id in run.first..=run.last {
      if id < run.last and standing.has(id + 1) == standing.has(id) { continue }

      edit kind = if standing.has(id) { within } else { beyond }
      kind.push(Run { branch: run.branch, first, last: id })
      first = id + 1
    }
  }

  (within, beyond)
}

// Works along a run from the nearest end that the cart can get to.
fn Planner.gather_from_an_end(edit self) -> Bool {
  var nearest = Nearest(@position())
  while nearest.next(@pending) is some((at, id)) {
    if @gather(at, id) { return true }
  }

  false
}

// Starts in the middle of a run, as it must when the run curls around both of its own ends.
fn Planner.break_in(edit self) -> Bool {
  for at, run in copy @pending.runs {
    for id in run.first + 1..run.last {
      if @gather(at, id) { return true }
    }
  }

  false
}

// All that's left is in its own way, so no order lays all of it.
fn Planner.give_up_shortest(edit self) {
  shortest = @pending.runs.find_min_by(run => run.count()) else panic("something is still standing")
  run = @pending.swap_remove(@field.dominoes, shortest)
  @grid.unblock(@field.dominoes, run.first, run.last)
  @note_gone(run.first, run.last)
  @unreachable.push(run)
}

// Picks up as many in a row as it can from a pending run, and returns false if that's none.
fn Planner.gather(edit self, at: Int, from: Id) -> Bool {
  run = @pending.runs[at]
  step = if from == run.last { -1 } else { 1 }
  var next = Int(from)
  while run.first <= next <= run.last {
    left = if step < 0 { next - run.first + 1 } else { run.last - next + 1 }
    count = @pick_up(u32(next), step, min(left, @capacity - @carried))
    if count == 0 { break }
    next += count * step
  }

  if next == from { return false }

  to = u32(next - step)
  @pending.swap_remove(@field.dominoes, at)
  if run.first < min(from, to) {
    @pending.push(@field.dominoes, Run { ..run, last: min(from, to) - 1 })
  }

  if max(from, to) < run.last {
    @pending.push(@field.dominoes, Run { ..run, first: max(from, to) + 1 })
  }

  true
}

// Finds a way to a domino, and picks up a stretch that begins there. Returns how many that was.
fn Planner.pick_up(edit self, id: Id, step: Int, at_most: Int) -> Int {
  (side, way) = @way_to(id) else return 0
  for corner in way[1..] { @trail.push(corner) }
  if @carried == 0 {
    @way_home = @trail.shorten(edit @grid, @field, @standing)
  } else {
    for corner in way[1..way.size - 1] { @orders.push(:drive(corner)) }
  }

  count = walk_along(@field.dominoes, id, step, at_most, side, edit @grid, edit @trail)
  last = u32(id + (count - 1) * step)
  @orders.push(:lay(Stretch { first: last, last: id, side }))
  @note_gone(min(id, last), max(id, last))
  @carried += count
  if @carried == @capacity { @end_trip() }
  count
}

// Takes out the domino that the cart is beside, and then each next one for as long as `way_to`
// would go straight to its stand on the same side. Returns how many it took.
simd fn walk_along(
  dominoes: Dominoes,
  first: Id,
  step: Int,
  at_most: Int,
  side: Side,
  edit grid: Grid,
  edit trail: Trail,
) -> Int {
  var position = trail.end(), cell = Cell.of(position), count = 1, taken_out = 0
  while count < at_most {
    piece = dominoes.at(first + count * step)
    if nearer_side(piece, position) != side { break }

    // The grid can do without the latest dominoes' being taken out until something's in the way.
    stand = stand_for(piece, side)
    next_cell = Cell.of(stand)
    if not grid.is_surely_open(cell, next_cell) {
      take_out(edit grid, dominoes, first + taken_out * step, first + (count - 1) * step)
      taken_out = count
      if not grid.is_hop_clear(position, stand) { return count }
    }

    trail.push(stand)
    (position, cell, count) = (stand, next_cell, count + 1)
  }

  take_out(edit grid, dominoes, first + taken_out * step, first + (count - 1) * step)
  count
}

fn take_out(edit grid: Grid, dominoes: Dominoes, from: Int, to: Int) {
  grid.unblock(dominoes, u32(min(from, to)), u32(max(from, to)))
}

// Returns a way to the nearer of a domino's stands, or else to the other.
fn Planner.way_to(edit self, id: Id) -> (Side, List<Point>)? {
  piece = @field.dominoes.at(id)
  sides = if nearer_side(piece, @position()) is :left {
    [Side.left, :right]
  } else {
    [Side.right, :left]
  }

  for side in sides {
    if @scout.find(edit @grid, stand_for(piece, side)) is some(way) { return (side, way) }
  }

  none
}

inline fn nearer_side(piece: Domino, point: Point) -> Side {
  to_left = point.squared_distance(stand_for(piece, :left))
  if to_left <= point.squared_distance(stand_for(piece, :right)) { :left } else { :right }
}

fn Planner.position(self) -> Point { @trail.end() }

fn Planner.end_trip(edit self) {
  way_out = @trail.shorten(edit @grid, @field, @standing)
  @trips.push(Trip { way_out, orders: @orders.reversed(), way_home: @way_home })
  @orders.clear()
  @carried = 0
}

// Follows the removal of some dominoes from the grid.
fn Planner.note_gone(edit self, first: Id, last: Id) {
  for id in first..=last { @standing.remove(id) }
  @trail.forget(@field.dominoes, first, last)
  @scout.start_again(@position())
}
