// Plans the cart's trips. The picker chooses an order in which to pick the finished layout up, and
// this cuts that into hopperfuls, with a way from the depot for each. Played in reverse, that's a
// way to lay them. The planner has a grid of its own, since the picker may be far ahead.
import ./dominoes { Id, Run }
import ./drawing { Capacity, Drawing, mistake }
import ./field { Field }
import ./geometry { Floor, Point }
import ./grid { Grid }
import ./itinerary { Itinerary, Order, Stretch, Trip, stand_for }
import ./picker { Pick }
import ./route { Scout }
import ./survey { Survey }
import ./trail { Trail }

pub data Plan { itinerary: Itinerary, unreachable: List<Run> }

pub type Planner {
  floor: Floor,
  spot: Point?,  // where the cart parks, unless that's at the depot
  capacity: Capacity,
  grid: Grid,
  trail: Trail,  // a clear way from the depot to the latest stand
  carried: Int = 0,
  orders: List<Order> = [],  // the present trip, last order first
  way_home: u32 = 0,
  trips: List<Trip> = [],
  unreachable: List<Run>,
}

pub fn Planner.new(drawn: Drawing, field: Frozen<Field>, walls: Survey) -> Planner {
  Planner {
    floor: drawn.floor,
    spot: if drawn.park == drawn.depot { none } else { drawn.park },
    capacity: drawn.hopper,
    grid: Grid(drawn.floor, field, survey.ids_in(walls.beyond)),
    trail: Trail(drawn.depot),
    unreachable: walls.beyond,
  }
}

// Returns the plan, once it has followed every pick.
pub fn Planner.finish(take self) -> Plan {
  if @carried > 0 { @end_trip() }
  @trips.reverse()
  @unreachable.sort_by(run => run.first)
  if @spot is some(spot) { @park(spot) }
  itinerary = Itinerary { corners: @trail.corners.take(), trips: take @trips }
  Plan { itinerary, unreachable: take @unreachable }
}

// Has the last trip end with a drive to the spot, in place of its way home. All that's laid is
// standing by then, so that takes a new grid.
fn Planner.park(edit self, spot: Point) {
  if @trips.is_empty() { @trips.push(Trip { way_out: 0, orders: [], way_home: 0 }) }
  edit trip = @trips[@trips.size - 1]
  way_home = trip.way_home.take() else panic("every trip has had a way home")
  var grid = Grid(@floor, copy @grid.field, survey.ids_in(@unreachable))
  var scout = Scout(@trail.corners[way_home].point)
  way = scout.find(edit grid, spot)
    else fail mistake("the cart can't get to the parking spot once the dominoes are laid")

  for corner in way[1..] { trip.orders.push(:drive(corner)) }
}

pub fn Planner.follow(edit self, pick: Pick) {
  match pick {
    :give_up(run) => {
      @take_out(run.first, run.last)
      @unreachable.push(run)
    }
    :pick_up(corners, stretch) => {
      for corner in corners {
        @trail.push(corner)
        if @carried > 0 { @orders.push(:drive(corner)) }
      }

      var done = 0
      while done < stretch.count() {
        count = min(stretch.count() - done, @capacity - @carried)
        @pick_up(stretch.part(done, count))
        done += count
      }
    }
  }
}

// The stretch fits in the hopper.
fn Planner.pick_up(edit self, stretch: Stretch) {
  for done in 0..stretch.count() {
    @trail.push(
      stand_for(@grid.field.dominoes.at(stretch.first + done * stretch.step()), stretch.side)
    )
    if done == 0 and @carried == 0 { @way_home = @trail.shorten(edit @grid) }
  }

  @orders.push(:lay(Stretch { ..stretch, first: stretch.last, last: stretch.first }))
  @take_out(min(stretch.first, stretch.last), max(stretch.first, stretch.last))
  @carried += stretch.count()
  if @carried == @capacity { @end_trip() }
}

fn Planner.end_trip(edit self) {
  way_out = @trail.shorten(edit @grid)
  @trips.push(Trip { way_out, orders: @orders.reversed(), way_home: @way_home })
  @orders.clear()
  @carried = 0
}

fn Planner.take_out(edit self, first: Id, last: Id) {
  @grid.unblock(first, last)
  @trail.forget(@grid.field.dominoes, first, last)
}
