// The simulated cart. It's round, turns on the spot, and sets dominoes down from a boom that swings
// to either side above their tops. It doesn't trust the plan: an order that would have it touch a
// wall or a domino is a panic.
import bitset { BitSet }
import parallel
import ./cells { Room }
import ./dominoes { Dominoes, Id }
import ./geometry { Floor, Heading, Point, mm, turn_between }
import ./inspection
import ./itinerary { Corner, Itinerary, Stretch, Trip, stand_for }

pub const ms_per_tick = 10
const roll_per_tick = 5 * mm
const turn_per_tick = 60
const ticks_to_feed = 20  // from the hopper to the end of the boom
const ticks_to_lower = 5
const ticks_to_load = 2

// What the cart did, in order.
pub type Logbook {
  pub readonly refills: List<Refill> = [],
  pub readonly laid: List<Laid> = [],
  pub readonly taken: Int = 0,  // from the supply
  pub readonly rolled: Int = 0,
  pub readonly clock: Int = 0,
}
  // Each domino that left the supply did so at a refill stop, and is on the floor.
  claim @taken == @refills.sum(refill => refill.count)
  claim @taken == count_of(@laid)

pub data Refill { tick: Int, count: Int, first: Id? }

// The tick and the heading are the cart's as it laid the stretch's first domino.
pub data Laid { stretch: Stretch, tick: Int, heading: Heading }

pub data Placement { center: Point, stand: Point, tick: Int }

pub fn Logbook.laid_count(self) -> Int {
  claim result == @taken

  @laid.sum(entry => Int(entry.stretch.count()))
}

spec fn count_of(laid: [Laid]) -> Int { laid.sum(entry => Int(entry.stretch.count())) }

// Returns the first `count` dominoes that were laid.
pub fn Logbook.laid_ids(self, count: Int) -> BitSet {
  var ids = BitSet.new(), left = count
  for laid in @laid {
    if left == 0 { break }
    (first, part) = (Int(laid.stretch.first), min(left, laid.stretch.count()))
    _ = if laid.stretch.step() > 0 {
      ids.add_range(first, first + part)
    } else {
      ids.add_range(first + 1 - part, first + 1)
    }

    left -= part
  }

  ids
}

pub fn run(floor: Floor, capacity: Int, dominoes: Dominoes, plan: Itinerary) -> Logbook {
  claim result.taken == plan.trips.sum(trip => trip.count())

  if plan.trips.any(trip => trip.count() > capacity) {
    panic("a trip needs more than the hopper holds")
  }

  yard = Yard {
    room: Room(floor),
    dominoes,
    corners: plan.corners,
    ways: measure_ways(Room(floor), plan.corners),
  }

  // All that one trip leaves for the next is the cart's heading, which its way home nearly always
  // settles. So they're driven side by side, and one that began the wrong way is driven again.
  guesses = parallel.filled_by(plan.trips.size, at => {
    heading = if at == 0 { 0 } else { yard.ways[plan.trips[at - 1].way_home].home.last_heading }
    yard.drive_trip(plan.trips[at], heading)
  })

  var book = Logbook {}, heading: Heading = 0
  for at, guess in guesses {
    driven = if guess.first_heading == heading {
      guess
    } else {
      yard.drive_trip(plan.trips[at], heading)
    }

    book.add(driven)
    heading = driven.cart.heading
  }

  if not inspection.is_safe(floor, dominoes, plan) { panic("the cart would hit a domino") }
  book
}

fn Logbook.add(edit self, trip: Driven) {
  claim @taken == old @taken + trip.loaded

  @refills.push(Refill {
    tick: @clock,
    count: trip.loaded,
    first: trip.laid.first()?.stretch.first,
  })

  for done, entry in trip.laid {
    invariant count_of(@laid) == @taken + count_of(trip.laid[..done])

    @laid.push(Laid { ..entry, tick: @clock + entry.tick })
  }

  @taken += trip.loaded
  @rolled += trip.cart.rolled
  @clock += trip.cart.clock
}

// Returns the laying of the domino that brought the number laid to `count`.
pub fn Logbook.placement(self, floor: Floor, dominoes: Dominoes, count: Int) -> Placement? {
  var left = count
  for laid in @laid {
    if left == 0 { break }
    if left <= laid.stretch.count() { return laid.replay(Room(floor), dominoes, left) }
    left -= laid.stretch.count()
  }

  none
}

fn Laid.replay(self, room: Room, dominoes: Dominoes, count: Int) -> Placement {
  part = @stretch.part(0, count)
  position = stand_for(dominoes.at(@stretch.first), @stretch.side)
  var cart = Cart { position, heading: @heading, hopper: count - 1, clock: @tick }
  cart.lay_rest(room, dominoes, part)
  Placement { center: dominoes.center(part.last), stand: cart.position, tick: cart.clock }
}

// What every trip needs to know.
data Yard { room: Room, dominoes: read Dominoes, corners: [Corner], ways: List<Way> }

// A trip that began at tick 0, with the cart as it was at the end.
type Driven { first_heading: Heading, loaded: Int, laid: List<Laid>, cart: Cart }
  claim @loaded == count_of(@laid)

fn Yard.drive_trip(self, trip: Trip, heading: Heading) -> Driven {
  claim result.loaded == trip.count()

  // Nothing is fed while the hopper is open.
  count = trip.count()
  var cart = Cart {
    position: @corners[trip.way_out].point,
    heading,
    hopper: count,
    clock: count * ticks_to_load,
  }

  var laid = List<Laid>()
  cart.follow(@ways[trip.way_out].out)
  for order in trip.orders {
    match order {
      :drive(to) => cart.drive(@room, to)
      :lay(stretch) => {
        cart.lay(@room, @dominoes, stretch.first, stretch)
        laid.push(Laid { stretch, tick: cart.clock, heading: cart.heading })
        cart.lay_rest(@room, @dominoes, stretch)
      }
    }
  }

  if cart.position != @corners[trip.way_home].point { panic("a trip doesn't end at the depot") }
  cart.follow(@ways[trip.way_home].home)
  Driven { first_heading: heading, loaded: count, laid, cart }
}

data Cart {
  position: Point,
  heading: Heading,
  hopper: Int,
  feed_ticks: Int = 0,  // how far the next domino has come along the boom
  clock: Int,
  rolled: Int = 0,
}

// The wheels and the dispenser share this clock, so the next domino is fed while the cart moves.
inline fn Cart.tick(edit self, ticks: Int) {
  @clock += ticks
  if @hopper > 0 { @feed_ticks = min(@feed_ticks + ticks, ticks_to_feed) }
}

inline fn Cart.follow(edit self, drive: Drive) {
  if drive.length == 0 { return }
  @tick(ticks_to_turn(@heading, drive.first_heading) + drive.ticks)
  @heading = drive.last_heading
  @rolled += drive.length
}

inline fn Cart.drive(edit self, room: Room, to: Point) {
  @follow(straight_drive(room, @position, to))
  @position = to
}

fn Cart.lay(edit self, room: Room, dominoes: Dominoes, id: Int, stretch: Stretch) {
  piece = dominoes.at(id)
  @drive(room, stand_for(piece, stretch.side))

  // A domino is the same from both sides, so the cart lines up with it whichever way is nearer.
  heading = piece.fall_heading(@heading)
  @tick(ticks_to_turn(@heading, heading))
  @heading = heading
  @clock += ticks_to_feed - @feed_ticks + ticks_to_lower
  @hopper -= 1
  @feed_ticks = 0
}

// Lays all of a stretch but its first domino.
simd fn Cart.lay_rest(edit self, room: Room, dominoes: Dominoes, stretch: Stretch) {
  var position = @position, heading = @heading, rolled = 0, easy = 0
  for done in 1..stretch.count() {
    id = stretch.first + done * stretch.step()
    piece = dominoes.at(id)
    (stand, next_heading) = (stand_for(piece, stretch.side), piece.fall_heading(heading))
    if is_easy_hop(position, heading, stand, next_heading) and room.has(stand) {
      rolled += position.distance_to(stand)
      (position, heading, easy) = (stand, next_heading, easy + 1)
    } else {
      (@position, @heading) = (position, heading)
      @lay(room, dominoes, id, stretch)
      (position, heading) = (@position, @heading)
    }
  }

  (@position, @heading) = (position, heading)
  @rolled += rolled
  @clock += easy * (ticks_to_feed + ticks_to_lower)
  @hopper -= easy
}

// Says whether the wheels are sure to be ready before the dispenser, so that their exact time
// doesn't matter. Such a hop takes at most 3 ticks to turn, 11 to roll and 6 to line up.
inline fn is_easy_hop(from: Point, heading: Heading, to: Point, next_heading: Heading) -> Bool {
  (ahead, aside) = from.offset_of(to, heading)
  (2 * mm <= ahead <= 50 * mm)
    & (5 * aside.abs() <= ahead)
    & (turn_between(heading, next_heading).abs() <= 150)
}

expect 3 + 11 + 6 <= ticks_to_feed

inline fn ticks_to_turn(from: Heading, to: Heading) -> Int {
  turn_between(from, to).abs().ceil_div(turn_per_tick)
}

// A series of straight lines. Its ticks include the turns between them, but not the turn onto the
// first. Its headings mean nothing if it has no length.
data Drive {
  first_heading: Heading = 0,
  last_heading: Heading = 0,
  ticks: Int = 0,
  length: Int = 0,
}

inline fn straight_drive(room: Room, from: Point, to: Point) -> Drive {
  if to == from { return Drive {} }
  if not room.has(to) { panic("the cart would hit a wall") }
  (heading, length) = (from.heading_to(to), from.distance_to(to))
  Drive {
    first_heading: heading,
    last_heading: heading,
    ticks: length.ceil_div(roll_per_tick),
    length,
  }
}

fn Drive.then(self, next: Drive) -> Drive {
  if @length == 0 { return next }
  if next.length == 0 { return self }
  Drive {
    first_heading: @first_heading,
    last_heading: next.last_heading,
    ticks: @ticks + ticks_to_turn(@last_heading, next.first_heading) + next.ticks,
    length: @length + next.length,
  }
}

// From the depot to a corner, and back.
data Way { out: Drive = Drive {}, home: Drive = Drive {} }

fn measure_ways(room: Room, corners: [Corner]) -> List<Way> {
  var ways: List<Way> = [Way {}]
  for corner in corners[1..] {
    (before, from) = (ways[corner.previous], corners[corner.previous].point)
    ways.push(Way {
      out: before.out.then(straight_drive(room, from, corner.point)),
      home: straight_drive(room, corner.point, from).then(before.home),
    })
  }

  ways
}
