// Orders the branches, and plans the cart's trips. It works backward: it begins with every domino
// standing, and has the cart pick up whichever it can get to. Picking up only frees floor, so no
// choice can spoil a later one, and the way back to the depot is never cut off. Played in reverse,
// that's a way to lay them.
import ./cart { Order, Trip, stands_for }
import ./drawing { Capacity, Drawing, mistake }
import ./field { Field, Id }
import ./geometry { Point }
import ./grid { Grid }
import ./layout { Layout, Run }
import ./route { Scout }
import ./spirals { Spiral }

pub data Plan { trips: List<Trip>, unreachable: List<Run> }

pub fn plan(arranged: Layout, drawn: Drawing) -> Plan {
  (floor, depot, capacity) = (drawn.floor, drawn.depot, drawn.hopper)
  var planner = Planner {
    field: arranged.field,
    capacity,
    grid: Grid(floor),
    is_standing: List.filled(arranged.field.dominoes.size, false),
    trail: [depot],
    scout: Scout(depot),
  }

  if not planner.grid.is_open(depot) {
    fail mistake("the depot is too close to a wall, or past it")
  }

  planner.stand_up(arranged.runs)
  if not planner.grid.is_open(depot) { fail mistake("the depot is too close to a path") }
  if drawn.park is some(spot) {
    if not Grid(floor).is_open(spot) {
      fail mistake("the parking spot is too close to a wall, or past it")
    }

    if not planner.grid.is_open(spot) { fail mistake("the parking spot is too close to a path") }
  }

  ends = planner.pending.flat_map(run => [run.first, run.last])
  planner.spirals = spirals.find(drawn, arranged)
  planner.held = spirals.held_ends(planner.spirals, arranged, ends)
  planner.gather_all()
  for run in planner.runs_in_the_way() {
    planner.give_up(run)
    planner.gather_all()
  }

  if planner.carried > 0 { planner.end_trip() }
  planner.trips.reverse()
  planner.unreachable.sort_by(run => run.first)
  var trips = take planner.trips
  if drawn.park is some(spot) and spot != depot { park(edit trips, drawn, arranged.field, spot) }
  Plan { trips, unreachable: take planner.unreachable }
}

// After its last domino, or from the depot if it has none, the cart drives to the spot.
fn park(edit trips: List<Trip>, drawn: Drawing, field: Field, spot: Point) {
  var last = trips.pop() else []
  while last.last() is some(:drive(_)) { last.pop() }

  var grid = Grid(drawn.floor), position = drawn.depot
  for order in trips.join([]) + last {
    match order {
      :drive(to) => position = to
      :lay(id) => grid.block(field.dominoes[id].center)
    }
  }

  var scout = Scout(position)
  way = scout.find(grid, spot)
    else fail mistake("the cart can't get to the parking spot once the dominoes are laid")

  trips.push(last + way[1..].map(corner => Order.drive(corner)))
}

type Planner {
  field: read Field,
  capacity: Capacity,
  grid: Grid,
  is_standing: List<Bool>,
  pending: List<Run> = [],  // what's still standing
  spirals: List<Spiral> = [],
  held: Map<Id, Id> = Map(),  // ends that it passes over until another domino is gone
  trail: List<Point>,         // a clear way from the depot to the latest stand
  scout: Scout,
  carried: Int = 0,
  orders: List<Order> = [],  // the present trip, last order first
  trips: List<Trip> = [],
  unreachable: List<Run> = [],
  neighbors: List<Point> = [],  // scratch space
}

// Stands up each domino that the cart could lay on an empty floor. The walls rule out the others.
fn Planner.stand_up(edit self, runs: [Run]) {
  for id, piece in @field.dominoes {
    @is_standing[id] = stands_for(piece).any(stand => @grid.is_open(stand))
  }

  for run in runs {
    var first = run.first
    for id in run.first..=run.last {
      if @is_standing[id] { @grid.block(@field.dominoes[id].center) }
      if id < run.last and @is_standing[id + 1] == @is_standing[id] { continue }

      edit kind = if @is_standing[id] { @pending } else { @unreachable }
      kind.push(Run { branch: run.branch, first, last: id })
      first = id + 1
    }
  }
}

// Works along a run from the nearest end that the cart can get to.
fn Planner.gather_from_an_end(edit self) -> Bool {
  var ends = List<(Int, Int, Id)>()
  for at, run in @pending {
    for id in [run.first, run.last] {
      ends.push((@position().squared_distance(@field.dominoes[id].center), at, id))
    }
  }

  var nearest = Heap.of(ends, (a, b) => a < b)
  while nearest.pop((a, b) => a < b) is some((_, at, id)) {
    if not @is_held(id) and @gather(at, id) { return true }
  }

  false
}

fn Planner.is_held(self, id: Id) -> Bool { @held.get(id) is some(other) and @is_standing[other] }

// Picks up what it can of each spiral, from the outside in, though it can't begin at the end.
fn Planner.break_into_spirals(edit self) -> Bool {
  var left = @spirals.filter(spiral => spiral.last()?.last() is some(eye) and @is_standing[eye])
  var has_gathered = false
  while left.find_min_by(
    spiral => @position().squared_distance(@field.dominoes[spiral[0][0]].center)
  ) is some(nearest) {
    for coil in left.swap_remove(nearest) {
      for id in coil {
        if not @is_standing[id] { continue }
        at = @pending.find_where(run => run.first <= id <= run.last) else panic("it's standing")
        if @gather(at, id, onward: Int(coil[1]) - coil[0]) { has_gathered = true }
      }
    }
  }

  has_gathered
}

// Starts in the middle of a run, as it must when the run curls around both of its own ends.
fn Planner.break_in(edit self) -> Bool {
  for at, run in copy @pending {
    for id in run.first..=run.last {
      if (id == run.first or id == run.last) and not @is_held(id) { continue }
      if @gather(at, id) { return true }
    }
  }

  false
}

fn Planner.gather_all(edit self) {
  while @gather_from_an_end() or @break_into_spirals() or @break_in() {}
}

// No order lays all that's left. It leaves out the shortest run until the rest can be laid, and
// then spares each of those that it can, the last first.
fn Planner.runs_in_the_way(self) -> List<Run> {
  var trial = copy self, runs = List<Run>()
  while trial.pending.find_min_by(run => run.count()) is some(at) {
    shortest = copy trial.pending[at]
    runs.push(shortest)
    trial.give_up(shortest)
    trial.gather_all()
  }

  for spared in reverse 0..runs.size {
    trial = copy self
    for at, run in runs {
      if at != spared { trial.give_up(run) }
    }

    trial.gather_all()
    if trial.pending.is_empty() { runs.remove(spared) }
  }

  runs
}

fn Planner.give_up(edit self, run: Run) {
  at = @pending.find_where(other => other.first <= run.first and run.last <= other.last) else {
    panic("all of it is still standing")
  }

  whole = @pending.swap_remove(at)
  if whole.first < run.first { @pending.push(Run { ..whole, last: run.first - 1 }) }
  if run.last < whole.last { @pending.push(Run { ..whole, first: run.last + 1 }) }
  for id in run.first..=run.last { @remove(id) }
  @unreachable.push(run)
}

// Picks up as many in a row as it can from a pending run, and returns false if that's none.
fn Planner.gather(edit self, at: Int, from: Id, onward: Int? = none) -> Bool {
  run = @pending[at]
  step = onward else if from == run.last { -1 } else { 1 }
  var next = Int(from)
  while run.first <= next <= run.last and @pick_up(u32(next)) { next += step }
  if next == from { return false }

  to = u32(next - step)
  @pending.swap_remove(at)
  if run.first < min(from, to) { @pending.push(Run { ..run, last: min(from, to) - 1 }) }
  if max(from, to) < run.last { @pending.push(Run { ..run, first: max(from, to) + 1 }) }
  true
}

fn Planner.pick_up(edit self, id: Id) -> Bool {
  var way = @way_to(id) else return false
  @trail.extend(way[1..])
  if @carried == 0 {
    @trail = route.shorten(@grid, @trail)
    way = @trail
  }

  @follow(way)
  @orders.push(:lay(id))
  @remove(id)
  @carried += 1
  if @carried == @capacity { @end_trip() }
  true
}

// Returns a way to the nearer of a domino's stands, or else to the other.
fn Planner.way_to(edit self, id: Id) -> List<Point>? {
  var stands = stands_for(@field.dominoes[id])
  stands.sort_by(stand => @position().squared_distance(stand))
  for stand in stands {
    if @grid.is_open(stand) and @scout.find(@grid, stand) is some(way) { return way }
  }

  none
}

fn Planner.position(self) -> Point { @trail[@trail.size - 1] }

// In reverse, the cart drives to each corner that it leaves here.
fn Planner.follow(edit self, way: [Point]) {
  for corner in way[..way.size - 1] { @orders.push(:drive(corner)) }
}

fn Planner.end_trip(edit self) {
  @trail = route.shorten(@grid, @trail)
  @follow(@trail.reversed())
  @trips.push(@orders.reversed())
  @orders.clear()
  @carried = 0
}

fn Planner.remove(edit self, id: Id) {
  center = @field.dominoes[id].center
  @is_standing[id] = false
  @neighbors.clear()
  @field.each_near(center, grid.shared_range, other => {
    if @is_standing[other] { @neighbors.push(@field.dominoes[other].center) }
  })

  @grid.unblock(center, @neighbors)
  @scout = Scout(@position())
}
