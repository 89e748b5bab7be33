// The simulated cart. It's round, turns on the spot, and sets dominoes down from a boom that swings
// to either side above their tops. It doesn't trust the plan: an order that would have it touch a
// wall or a domino is a panic.
import bitset { BitSet }
import parallel
import ./cells { Room }
import ./dominoes { Dominoes, Id }
import ./geometry { Floor, Heading, Point, mm, turn_between }
import ./inspection
import ./itinerary { Corner, Itinerary, Stretch, Trip, lays_in, stand_for }
import ./moves { Move, laid_by, laying, length_of, rolling, stand_of }

// The cart's clock counts beats. They're longer than ticks, which time the fall.
pub const ms_per_beat = 10

const roll_per_beat = 5 * mm
const turn_per_beat = 60
const beats_to_feed = 20  // from the hopper to the end of the boom
const beats_to_lower = 5
const beats_to_load = 2

// What the cart did, in order.
pub type Logbook {
  pub readonly position: Point,  // where it ended
  pub readonly refills: List<Refill> = [],
  pub readonly laid: List<Laid> = [],
  pub readonly taken: Int = 0,  // from the supply
  pub readonly rolled: Int = 0,
  pub readonly clock: Int = 0,
  pub readonly moves: ProofOnly<List<Move>> = proof_only([]),  // each one, as the cart made it
}
  // Each domino that left the supply did so at a refill stop, and was set down by the cart.
  claim @taken == @refills.sum(refill => refill.count)
  claim @taken == laid_by(@moves).size

  // The stretches in the log have just the dominoes that it set down, in order.
  claim laid_by(@moves) == ids_in(@laid)
  claim @taken == count_of(@laid)

  // The distance counts every move.
  claim @rolled == length_of(@moves)

pub data Refill { beat: Int, count: Int, first: Id }

// The beat and the heading are the cart's as it laid the stretch's first domino.
pub data Laid { stretch: Stretch, beat: Int, heading: Heading }

pub data Placement { center: Point, stand: Point, beat: Int }

pub fn Logbook.laid_count(self) -> Int {
  claim result == @taken

  @laid.sum(entry => Int(entry.stretch.count()))
}

spec fn count_of(laid: [Laid]) -> Int { laid.sum(entry => Int(entry.stretch.count())) }

pub spec fn ids_in(laid: [Laid]) -> [Int] {
  laid.flat_map(entry => entry.stretch.ids(entry.stretch.count()))
}

// Returns the first `count` dominoes that were laid.
pub fn Logbook.laid_ids(self, count: Int) -> BitSet {
  claim every id: Int {
    if count == @taken { result.has(id) == laid_by(@moves).has(id) }
  }

  var ids = BitSet.new(), left = count
  for at, laid in @laid {
    invariant if count == @taken {
      left == count_of(@laid[at..]) and every id: Int { ids.has(id) == ids_in(@laid[..at]).has(id) }
    }

    if left == 0 { break }
    part = min(left, laid.stretch.count())
    add_first(edit ids, laid.stretch, part)
    left -= part
  }

  ids
}

fn add_first(edit ids: BitSet, stretch: Stretch, count: Int) {
  claim every id: Int {
    ids.has(id) == ((old ids).has(id) or stretch.ids(count).has(id))
  }

  first = if stretch.step() > 0 { Int(stretch.first) } else { stretch.first + 1 - count }
  add_range(edit ids, first, first + count)
}

fn add_range(edit ids: BitSet, from: Size, to: Size) {
  require from <= to
  claim every id: Int { ids.has(id) == ((old ids).has(id) or from <= id < to) }

  _ = ids.add_range(from, to)
}

pub fn run(floor: Floor, capacity: Int, dominoes: Dominoes, plan: Itinerary) -> Logbook {
  claim result.taken == plan.trips.sum(trip => lays_in(trip.orders))

  // It makes just the moves of the plan, without a jump, from the depot to where it's said to end.
  claim result.moves == moves.of_plan(dominoes, plan)
  claim moves.lead(result.moves, moves.point_of(plan.corners, 0), result.position)

  // It never touches a domino that it has laid. A plan that would have it do so is a panic.
  claim moves.keep_clear(dominoes, result.moves)

  if plan.trips.any(trip => trip.count() > capacity) {
    panic("a trip needs more than the hopper holds")
  }

  yard = Yard {
    room: Room(floor),
    dominoes,
    corners: plan.corners,
    ways: measure_ways(Room(floor), plan.corners),
  }

  // All that one trip leaves for the next is the cart's heading, which its way home nearly always
  // settles. So they're driven side by side, and one that began the wrong way is driven again.
  guesses = parallel.filled_by(plan.trips.size, at => {
    heading = if at > 0 and plan.trips[at - 1].way_home is some(way) {
      yard.ways[way].home.last_heading
    } else {
      0
    }

    yard.drive_trip(plan.trips[at], heading)
  })

  depot = plan.corners[0].point
  var book = Logbook { position: depot }, heading: Heading = 0
  for at, guess in guesses {
    if book.position != depot { panic("a trip doesn't begin at the depot") }
    driven = if guess.first_heading == heading {
      guess
    } else {
      yard.drive_trip(plan.trips[at], heading)
    }

    proof moves.leads_join(book.moves, driven.cart.moves, depot, depot, driven.cart.position)
    book.add(driven)
    heading = driven.cart.heading
  }

  if not inspection.is_safe(floor, dominoes, plan) { panic("the cart would hit a domino") }
  book
}

fn Logbook.add(edit self, trip: Driven) {
  claim @taken == old @taken + trip.loaded
  claim @moves == old @moves + trip.cart.moves and @position == trip.cart.position

  if trip.laid.first() is some(entry) {
    @refills.push(Refill { beat: @clock, count: trip.loaded, first: entry.stretch.first })
  }

  for done, entry in trip.laid {
    invariant count_of(@laid) == @taken + count_of(trip.laid[..done])
    invariant ids_in(@laid) == laid_by(@moves) + ids_in(trip.laid[..done])

    @laid.push(Laid { ..entry, beat: @clock + entry.beat })
  }

  @position = trip.cart.position
  @taken += trip.loaded
  @rolled += trip.cart.rolled
  @clock += trip.cart.clock
  @moves = proof_only(@moves + trip.cart.moves)
}

// Returns the laying of the domino that brought the number laid to `count`.
pub fn Logbook.placement(self, floor: Floor, dominoes: Dominoes, count: Int) -> Placement? {
  var left = count
  for laid in @laid {
    if left == 0 { break }
    if left <= laid.stretch.count() { return laid.replay(Room(floor), dominoes, left) }
    left -= laid.stretch.count()
  }

  none
}

fn Laid.replay(self, room: Room, dominoes: Dominoes, count: Int) -> Placement {
  part = @stretch.part(0, count)
  position = stand_for(dominoes.at(@stretch.first), @stretch.side)
  var cart = Cart { position, heading: @heading, hopper: count - 1, clock: @beat }
  cart.lay_rest(room, dominoes, part)
  Placement { center: dominoes.center(part.last), stand: cart.position, beat: cart.clock }
}

// What every trip needs to know.
data Yard { room: Room, dominoes: read Dominoes, corners: [Corner], ways: List<Way> }

// A trip that began at beat 0, with the cart as it was at the end.
type Driven { first_heading: Heading, loaded: Int, laid: List<Laid>, cart: Cart }
  // The cart set down all that it was loaded with, and ended with an empty hopper.
  claim @loaded == laid_by(@cart.moves).size and @cart.hopper == 0
  claim laid_by(@cart.moves) == ids_in(@laid) and @loaded == count_of(@laid)
  claim @cart.rolled == length_of(@cart.moves)

fn Yard.drive_trip(self, trip: Trip, heading: Heading) -> Driven {
  proved require are_ways_of(@corners, @ways)
  claim result.loaded == lays_in(trip.orders)
  claim result.cart.moves == moves.of_trip(@dominoes, @corners, trip)
  claim moves.lead(result.cart.moves, moves.point_of(@corners, 0), result.cart.position) by {
    moves.trip_is_unbroken(@dominoes, @corners, trip)
  }

  // Nothing is fed while the hopper is open.
  count = trip.count()
  var cart = Cart {
    position: @corners[trip.way_out].point,
    heading,
    hopper: count,
    clock: count * beats_to_load,
  }

  var laid = List<Laid>()
  cart.follow(@ways[trip.way_out].out)
  spec start = cart.position
  for at, order in trip.orders {
    invariant cart.position == moves.position_after(@dominoes, start, trip.orders[..at])
    invariant cart.moves
      == moves.way_out(@corners, trip.way_out)
        + moves.of_orders(@dominoes, start, trip.orders[..at])
    invariant laid_by(cart.moves) == ids_in(laid)
    invariant laid_by(cart.moves).size == count_of(laid)
      and count_of(laid) == lays_in(trip.orders[..at])
    invariant cart.hopper == count - count_of(laid)
    invariant cart.rolled == length_of(cart.moves)

    match order {
      :drive(to) => cart.drive(@room, to)
      :lay(stretch) => {
        cart.lay(@room, @dominoes, stretch.first, stretch)
        laid.push(Laid { stretch, beat: cart.clock, heading: cart.heading })
        cart.lay_rest(@room, @dominoes, stretch)
      }
    }
  }

  if trip.way_home is some(way) {
    if cart.position != @corners[way].point { panic("a trip doesn't end at the depot") }
    cart.follow(@ways[way].home)
    cart.position = @corners[0].point
  }

  Driven { first_heading: heading, loaded: count, laid, cart }
}

data Cart {
  position: Point,
  heading: Heading,
  hopper: Int,
  feed_beats: Int = 0,  // how far the next domino has come along the boom
  clock: Int,
  rolled: Int = 0,
  moves: ProofOnly<List<Move>> = proof_only([]),
}

// The wheels and the dispenser share this clock, so the next domino is fed while the cart moves.
inline fn Cart.spend(edit self, beats: Int) {
  @clock += beats
  if @hopper > 0 { @feed_beats = min(@feed_beats + beats, beats_to_feed) }
}

inline fn Cart.follow(edit self, drive: Drive) {
  claim @moves == old @moves + drive.moves
  claim @hopper == old @hopper and @position == old @position
  claim @rolled == old @rolled + drive.length

  @moves = proof_only(@moves + drive.moves)
  if drive.length == 0 { return }
  @spend(beats_to_turn(@heading, drive.first_heading) + drive.beats)
  @heading = drive.last_heading
  @rolled += drive.length
}

inline fn Cart.drive(edit self, room: Room, to: Point) {
  @follow(straight_drive(room, @position, to))
  @position = to
}

fn Cart.lay(edit self, room: Room, dominoes: Dominoes, id: Int, stretch: Stretch) {
  claim @position == stand_of(dominoes, id, stretch.side)
  claim @moves == old @moves + rolling(old @position, @position) + laying(id, @position)
  claim @hopper == old @hopper - 1
  claim @rolled - length_of(@moves) == old @rolled - length_of(old @moves)

  piece = dominoes.at(id)
  @drive(room, stand_for(piece, stretch.side))

  // A domino is the same from both sides, so the cart lines up with it whichever way is nearer.
  heading = piece.fall_heading(@heading)
  @spend(beats_to_turn(@heading, heading))
  @heading = heading
  @clock += beats_to_feed - @feed_beats + beats_to_lower
  @hopper -= 1
  @feed_beats = 0
  @moves = proof_only(@moves + laying(id, @position))
}

// Lays all of a stretch but its first domino.
simd fn Cart.lay_rest(edit self, room: Room, dominoes: Dominoes, stretch: Stretch) {
  proved require @position == stand_of(dominoes, stretch.first, stretch.side)
  claim @position == stand_of(dominoes, stretch.last, stretch.side)
  claim @moves == old @moves + moves.of_hops(dominoes, stretch, stretch.count() - 1)
  claim @hopper == old @hopper - (stretch.count() - 1)
  claim @rolled - length_of(@moves) == old @rolled - length_of(old @moves)

  var position = @position, heading = @heading, rolled = 0, easy = 0
  for done in 1..stretch.count() {
    invariant position == stand_of(dominoes, stretch.id_after(done - 1), stretch.side)
    invariant @moves == old @moves + moves.of_hops(dominoes, stretch, done - 1)
    invariant @rolled + rolled - length_of(@moves) == old @rolled - length_of(old @moves)

    id = stretch.first + done * stretch.step()
    piece = dominoes.at(id)
    (stand, next_heading) = (stand_for(piece, stretch.side), piece.fall_heading(heading))
    if is_easy_hop(position, heading, stand, next_heading) and room.has(stand) {
      @moves = proof_only(@moves + rolling(position, stand) + laying(id, stand))
      rolled += position.distance_to(stand)
      (position, heading, easy) = (stand, next_heading, easy + 1)
    } else {
      (@position, @heading) = (position, heading)
      @lay(room, dominoes, id, stretch)
      (position, heading) = (@position, @heading)
    }
  }

  (@position, @heading) = (position, heading)
  @rolled += rolled
  @clock += easy * (beats_to_feed + beats_to_lower)
  @hopper -= easy
}

// Says whether the wheels are sure to be ready before the dispenser, so that their exact time
// doesn't matter. Such a hop takes at most 3 beats to turn, 11 to roll and 6 to line up.
inline fn is_easy_hop(from: Point, heading: Heading, to: Point, next_heading: Heading) -> Bool {
  (ahead, aside) = from.offset_of(to, heading)
  (2 * mm <= ahead <= 50 * mm)
    & (5 * aside.abs() <= ahead)
    & (turn_between(heading, next_heading).abs() <= 150)
}

expect 3 + 11 + 6 <= beats_to_feed

inline fn beats_to_turn(from: Heading, to: Heading) -> Int {
  turn_between(from, to).abs().ceil_div(turn_per_beat)
}

// A series of straight lines. Its beats include the turns between them, but not the turn onto the
// first. Its headings mean nothing if it has no length.
data Drive {
  first_heading: Heading = 0,
  last_heading: Heading = 0,
  beats: Int = 0,
  length: Int = 0,
  moves: ProofOnly<List<Move>> = proof_only([]),
}

inline fn straight_drive(room: Room, from: Point, to: Point) -> Drive {
  claim result.moves == rolling(from, to) and result.length == length_of(result.moves)

  if to == from { return Drive { moves: proof_only(rolling(from, to)) } }
  if not room.has(to) { panic("the cart would hit a wall") }
  (heading, length) = (from.heading_to(to), from.distance_to(to))
  Drive {
    first_heading: heading,
    last_heading: heading,
    beats: length.ceil_div(roll_per_beat),
    length,
    moves: proof_only(rolling(from, to)),
  }
}

fn Drive.then(self, next: Drive) -> Drive {
  claim result.moves == @moves + next.moves and result.length == @length + next.length

  both: ProofOnly<List<Move>> = proof_only(@moves + next.moves)
  if @length == 0 { return Drive { ..next, moves: both } }
  if next.length == 0 { return Drive { ..self, moves: both } }
  Drive {
    first_heading: @first_heading,
    last_heading: next.last_heading,
    beats: @beats + beats_to_turn(@last_heading, next.first_heading) + next.beats,
    length: @length + next.length,
    moves: both,
  }
}

// From the depot to a corner, and back.
data Way { out: Drive = Drive {}, home: Drive = Drive {} }

spec fn are_ways_of(corners: [Corner], ways: [Way]) -> Bool {
  ways.size == corners.size and moves.is_tree(corners) and every at, way in ways {
    way.out.is_along(moves.way_out(corners, at)) and way.home.is_along(moves.way_home(corners, at))
  }
}

spec fn Drive.is_along(self, made: [Move]) -> Bool { @moves == made and @length == length_of(made) }

fn measure_ways(room: Room, corners: [Corner]) -> List<Way> {
  claim are_ways_of(corners, result)

  var ways: List<Way> = [Way {}]
  for done, corner in corners[1..] {
    invariant ways.size == done + 1 and every at in 1..done + 1 { corners[at].previous < at }
    invariant every at, way in ways {
      way.out.is_along(moves.way_out(corners, at))
        and way.home.is_along(moves.way_home(corners, at))
    }

    (before, from) = (ways[corner.previous], corners[corner.previous].point)
    ways.push(Way {
      out: before.out.then(straight_drive(room, from, corner.point)),
      home: straight_drive(room, corner.point, from).then(before.home),
    })
  }

  ways
}
