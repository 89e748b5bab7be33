// Plans the cart's trips. The picker chooses an order in which to pick the finished layout up, and
// this cuts that into hopperfuls, with a way from the depot for each. Played in reverse, that's a
// way to lay them. The two work side by side, each with its own grid.
import bitset { BitSet }
import parallel
import ./cells { Room, cart_radius, cell_size }
import ./dominoes { Dominoes, Id, Run }
import ./drawing { Capacity, mistake }
import ./field { Field }
import ./geometry { Floor, Point }
import ./grid { Grid }
import ./itinerary { Itinerary, Order, Side, Stretch, Trip, boom_length, stand_for }
import ./picker { Move, Picker }
import ./trail { Trail }

pub data Plan { itinerary: Itinerary, unreachable: List<Run> }

// The parts of the runs that the cart could lay on an empty floor. The walls rule out the others.
pub data Survey { within: List<Run> = [], beyond: List<Run> = [] }

pub fn Survey.new(floor: Floor, dominoes: Dominoes, runs: [Run]) -> Survey {
  room = Room(floor)
  var survey = Survey {}
  for run in runs {
    if dominoes.extent(run.first, run.last)
        .is_on(floor, margin: cart_radius + cell_size + boom_length) {
      survey.within.push(run)
      continue
    }

    var first = run.first, is_within = has_a_stand(room, dominoes, first)
    for id in run.first..=run.last {
      if id < run.last and has_a_stand(room, dominoes, id + 1) == is_within { continue }

      edit kind = if is_within { survey.within } else { survey.beyond }
      kind.push(Run { branch: run.branch, first, last: id })
      (first, is_within) = (id + 1, not is_within)
    }
  }

  survey
}

fn has_a_stand(room: Room, dominoes: Dominoes, id: Id) -> Bool {
  Side.all.any(side => room.has(stand_for(dominoes.at(id), side)))
}

pub fn ids_in(runs: [Run]) -> BitSet {
  var ids = BitSet.new()
  for run in runs { _ = ids.add_range(run.first, Int(run.last) + 1) }
  ids
}

// The picker hands over its moves in batches of at least this many dominoes.
const batch_size = 1 << 12

// The grid has the dominoes that are within reach.
pub fn plan(
  field: Field,
  survey: Survey,
  take grid: Grid,
  floor: Floor,
  depot: Point,
  capacity: Capacity,
) -> Plan {
  if not Room(floor).has(depot) { fail mistake("the depot is too close to a wall, or past it") }
  if not grid.is_open(depot) { fail mistake("the depot is too close to a path") }

  done = parallel.work_through(
    Agenda { picker: Picker(floor, field.dominoes, survey.within, grid, depot) },
    at_once: 2,
    next: (edit agenda) => agenda.next_job(),
    run: (take job) => match take job {
      :set_up => Job.follow(Planner(field.dominoes, survey, floor, depot, capacity), [])
      :pick(taken, _) => {
        var chooser = taken
        moves = chooser.go_on(field.dominoes, batch_size)
        Job.pick(chooser, moves)
      }
      :follow(taken, moves) => {
        var planner = taken
        for move in moves { planner.follow(field, move) }
        Job.follow(planner, [])
      }
    },
    finish: (edit agenda, take job) => agenda.finish(job),
  )

  var planner = take done.planner else panic("every job has finished")
  if planner.carried > 0 { planner.end_trip(field) }
  planner.trips.reverse()
  planner.unreachable.sort_by(run => run.first)
  itinerary = Itinerary { corners: planner.trail.corners.take(), trips: take planner.trips }
  Plan { itinerary, unreachable: take planner.unreachable }
}

// The picker and the planner are each here unless they're out on a job.
type Agenda {
  picker: Picker?,
  planner: Planner? = none,
  has_set_up: Bool = false,
  moves: List<Move> = [],
}

// A job comes back with what it took out, and with the moves that it has made.
type Job = set_up | pick(Picker, List<Move>) | follow(Planner, List<Move>)

fn Agenda.next_job(edit self) -> Job? {
  if @picker.take() is some(chooser) and not chooser.is_done() { return :pick(chooser, []) }
  if not replace(edit @has_set_up, true) { return :set_up }
  if @moves.is_empty() { return none }
  :follow(try @planner.take(), @moves.take())
}

fn Agenda.finish(edit self, take job: Job) {
  match take job {
    :set_up => {}
    :pick(chooser, moves) => {
      @picker = chooser
      @moves.append(moves)
    }
    :follow(planner, _) => @planner = planner
  }
}

type Planner {
  capacity: Capacity,
  grid: Grid,
  standing: BitSet,
  trail: Trail,  // a clear way from the depot to the latest stand
  carried: Int = 0,
  orders: List<Order> = [],  // the present trip, last order first
  way_home: u32 = 0,
  trips: List<Trip> = [],
  unreachable: List<Run>,
}

fn Planner.new(
  dominoes: Dominoes,
  survey: Survey,
  floor: Floor,
  depot: Point,
  capacity: Capacity,
) -> Planner {
  Planner {
    capacity,
    grid: Grid(floor, dominoes, survey.within),
    standing: ids_in(survey.within),
    trail: Trail(depot),
    unreachable: survey.beyond,
  }
}

fn Planner.follow(edit self, field: Field, move: Move) {
  match move {
    :give_up(run) => {
      @take_out(field, run.first, run.last)
      @unreachable.push(run)
    }
    :pick_up(corners, stretch) => {
      for corner in corners {
        @trail.push(corner)
        if @carried > 0 { @orders.push(:drive(corner)) }
      }

      var done = 0
      while done < stretch.count() {
        count = min(stretch.count() - done, @capacity - @carried)
        @pick_up(field, stretch.part(done, count))
        done += count
      }
    }
  }
}

// The stretch fits in the hopper.
fn Planner.pick_up(edit self, field: Field, stretch: Stretch) {
  for done in 0..stretch.count() {
    @trail.push(stand_for(field.dominoes.at(stretch.first + done * stretch.step()), stretch.side))
    if done == 0 and @carried == 0 { @way_home = @trail.shorten(edit @grid, field, @standing) }
  }

  @orders.push(:lay(Stretch { ..stretch, first: stretch.last, last: stretch.first }))
  @take_out(field, min(stretch.first, stretch.last), max(stretch.first, stretch.last))
  @carried += stretch.count()
  if @carried == @capacity { @end_trip(field) }
}

fn Planner.end_trip(edit self, field: Field) {
  way_out = @trail.shorten(edit @grid, field, @standing)
  @trips.push(Trip { way_out, orders: @orders.reversed(), way_home: @way_home })
  @orders.clear()
  @carried = 0
}

fn Planner.take_out(edit self, field: Field, first: Id, last: Id) {
  @grid.unblock(field.dominoes, first, last)
  for id in first..=last { @standing.remove(id) }
  @trail.forget(field.dominoes, first, last)
}
