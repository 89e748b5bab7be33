// Orders the branches, and plans the cart's trips. It works backward: it begins with every domino
// standing, and has the cart pick up whichever it can get to. Picking up only frees floor, so no
// choice can spoil a later one, and the way back to the depot is never cut off. Played in reverse,
// that's a way to lay them.
import bitset { BitSet }
import ./cart { Order, Trip, stands_for }
import ./cells { Room }
import ./drawing { Capacity, mistake }
import ./dominoes { Id }
import ./field { Field }
import ./geometry { Floor, Point }
import ./grid { Grid }
import ./layout { Layout, Run }
import ./pending { Nearest, Pending }
import ./route { Scout }
import ./trail { Trail }

pub data Plan { trips: List<Trip>, unreachable: List<Run> }

pub fn plan(arranged: Layout, floor: Floor, depot: Point, capacity: Capacity) -> Plan {
  room = Room(floor)
  if not room.has(depot) { fail mistake("the depot is too close to a wall, or past it") }

  // The walls rule out each domino that the cart couldn't lay even on an empty floor.
  dominoes = arranged.field.dominoes
  var standing = BitSet.new()
  for id in 0..dominoes.count() {
    if stands_for(dominoes.at(id)).any(stand => room.has(stand)) { standing.add(id) }
  }

  (pending, unreachable) = sort_out(arranged.runs, standing)
  var planner = Planner {
    pending: Pending(floor, dominoes, pending),
    unreachable,
    standing,
    field: arranged.field,
    capacity,
    grid: Grid(floor, dominoes, standing),
    trail: Trail(depot),
    scout: Scout(depot),
  }

  if not planner.grid.is_open(depot) { fail mistake("the depot is too close to a path") }

  while not planner.pending.runs.is_empty() {
    if not planner.gather_from_an_end() and not planner.break_in() { planner.give_up_shortest() }
  }

  if planner.carried > 0 { planner.end_trip() }
  planner.trips.reverse()
  planner.unreachable.sort_by(run => run.first)
  Plan { trips: take planner.trips, unreachable: take planner.unreachable }
}

type Planner {
  field: read Field,
  capacity: Capacity,
  grid: Grid,
  pending: Pending,  // what's still standing
  standing: BitSet,
  trail: Trail,  // a clear way from the depot to the latest stand
  scout: Scout,
  carried: Int = 0,
  orders: List<Order> = [],  // the present trip, last order first
  trips: List<Trip> = [],
  unreachable: List<Run> = [],
}

// Returns the parts of the runs that are standing, and the parts that aren't.
fn sort_out(runs: [Run], standing: BitSet) -> (List<Run>, List<Run>) {
  var within = List<Run>(), beyond = List<Run>()
  for run in runs {
    var first = run.first
    for id in run.first..=run.last {
      if id < run.last and standing.has(id + 1) == standing.has(id) { continue }

      edit kind = if standing.has(id) { within } else { beyond }
      kind.push(Run { branch: run.branch, first, last: id })
      first = id + 1
    }
  }

  (within, beyond)
}

// Works along a run from the nearest end that the cart can get to.
fn Planner.gather_from_an_end(edit self) -> Bool {
  var nearest = Nearest(@position())
  while nearest.next(@pending) is some((at, id)) {
    if @gather(at, id) { return true }
  }

  false
}

// Starts in the middle of a run, as it must when the run curls around both of its own ends.
fn Planner.break_in(edit self) -> Bool {
  for at, run in copy @pending.runs {
    for id in run.first + 1..run.last {
      if @gather(at, id) { return true }
    }
  }

  false
}

// All that's left is in its own way, so no order lays all of it.
fn Planner.give_up_shortest(edit self) {
  shortest = @pending.runs.find_min_by(run => run.count()) else panic("something is still standing")
  run = @pending.swap_remove(@field.dominoes, shortest)
  for id in run.first..=run.last { @remove(id) }
  @unreachable.push(run)
}

// Picks up as many in a row as it can from a pending run, and returns false if that's none.
fn Planner.gather(edit self, at: Int, from: Id) -> Bool {
  run = @pending.runs[at]
  step = if from == run.last { -1 } else { 1 }
  var next = Int(from)
  while run.first <= next <= run.last and @pick_up(u32(next)) { next += step }
  if next == from { return false }

  to = u32(next - step)
  @pending.swap_remove(@field.dominoes, at)
  if run.first < min(from, to) {
    @pending.push(@field.dominoes, Run { ..run, last: min(from, to) - 1 })
  }

  if max(from, to) < run.last {
    @pending.push(@field.dominoes, Run { ..run, first: max(from, to) + 1 })
  }

  true
}

fn Planner.pick_up(edit self, id: Id) -> Bool {
  var way = @way_to(id) else return false
  for corner in way[1..] { @trail.push(corner) }
  if @carried == 0 {
    _ = @trail.shorten(edit @grid, @field, @standing)
    way = @trail.points
  }

  @follow(way)
  @orders.push(:lay(id))
  @remove(id)
  @carried += 1
  if @carried == @capacity { @end_trip() }
  true
}

// Returns a way to the nearer of a domino's stands, or else to the other.
fn Planner.way_to(edit self, id: Id) -> List<Point>? {
  var stands = stands_for(@field.dominoes.at(id))
  stands.sort_by(stand => @position().squared_distance(stand))
  for stand in stands {
    if @scout.find(edit @grid, stand) is some(way) { return way }
  }

  none
}

fn Planner.position(self) -> Point { @trail.end() }

// In reverse, the cart drives to each corner that it leaves here.
fn Planner.follow(edit self, way: [Point]) {
  for corner in way[..way.size - 1] { @orders.push(:drive(corner)) }
}

fn Planner.end_trip(edit self) {
  _ = @trail.shorten(edit @grid, @field, @standing)
  @follow(@trail.points.reversed())
  @trips.push(@orders.reversed())
  @orders.clear()
  @carried = 0
}

fn Planner.remove(edit self, id: Id) {
  @grid.unblock(@field.dominoes.center(id))
  @standing.remove(id)
  @trail.forget(id, id)
  @scout = Scout(@position())
}
