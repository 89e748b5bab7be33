import sim
import tasks
import ./domino { Domino }
import ./geometry { turned }
import ./itinerary { Order, Side }
import ./orders { ids_of }

const floor = Floor { width: 9000, depth: 9000 }

const row = Dominoes.of([
  Domino { center: Point(1200, 1900), heading: 0 },
  Domino { center: Point(1400, 1900), heading: 0 },
  Domino { center: Point(4400, 1900), heading: 0 },
])

// The depot, and the first domino's stand.
const corners = [
  Corner { point: Point(1000, 1000), previous: 0 },
  Corner { point: Point(1200, 1000), previous: 0 },
]

fn follow(trips: List<Trip>) -> Logbook {
  run(floor, 3, row, Itinerary { corners: corners.list(), trips })
}

// These trips have all of their driving in their orders.
fn round_trip(orders: List<Order>) -> Trip { Trip { way_out: 0, orders, way_home: 0 } }

fn one_way(orders: List<Order>) -> Trip { Trip { way_out: 0, orders, way_home: none } }

fn obey(trips: [List<Order>]) -> Logbook { follow(trips.map(round_trip)) }

fn to(x: Int, y: Int = 1000) -> Order { :drive(Point(x, y)) }

fn lay(first: Id, last: Id) -> Order { :lay(Stretch { first, last, side: :left }) }

fn Logbook.laying_beats(self) -> List<Int?> {
  List.filled_by(@taken, done => @placement(floor, row, done + 1)?.beat)
}

test "a domino is laid once both the wheels and the dispenser are ready" {
  book =
    obey([each([lay(0, 2), to(1000)].list(), [lay(0, 0), to(1400), lay(1, 2), to(1000)].list())])

  // Loading takes 6 beats. The first two wait 20 for the feed, and the third 60 for the wheels.
  expect book.laying_beats() == [6 + 25, 6 + 25 + 25, 6 + 25 + 25 + 65]

  // Then it turns about in 30 beats, and rolls home in 68.
  expect book.clock == 121 + 30 + 68
  expect book.rolled == 2 * 3400
}

test "each refill takes just what the trip lays" {
  book = obey([[lay(0, 1), to(1000)], [lay(2, 2), to(1000)]])
  expect book.refills == [
    Refill { beat: 0, count: 2, first: 0 },
    Refill { beat: 4 + 50 + 30 + 8, count: 1, first: 2 },
  ]
  expect book.taken == 3
}

// A record with a field that's only for proofs has no `==`, so these list the other fields.
fn Logbook.entries(self) -> (List<Refill>, List<Laid>, Int, Int, Int) {
  (@refills, @laid, @taken, @rolled, @clock)
}

fn Cart.state(self) -> (Point, Heading, Int, Int, Int, Int) {
  (@position, @heading, @hopper, @feed_beats, @clock, @rolled)
}

test "a way through the corners is driven as the same orders would be" {
  by_ways = follow([
    Trip { way_out: 0, orders: [lay(2, 2), to(1000)], way_home: 0 },
    Trip { way_out: 1, orders: [lay(1, 0)], way_home: 1 },
  ])
  by_orders = obey([[lay(2, 2), to(1000)], [to(1200), lay(1, 0), to(1000)]])
  expect by_ways.entries() == by_orders.entries()
}

fn is_refused(trips: [List<Order>]) -> Bool { is_plan_refused(trips.map(round_trip)) }

fn is_plan_refused(trips: List<Trip>) -> Bool {
  sim.allow_panics(1)
  _ = tasks.isolated(() => follow(trips).clock) catch _ { return true }
  false
}

test "the cart won't cross a domino that it has laid" {
  expect obey([[to(1200), to(1200, 3000), to(1000)]]).laid.is_empty()
  expect is_refused([[lay(0, 0), to(1200, 3000), to(1000)]])
}

test "the cart won't hit a wall, overfill or stay out" {
  expect is_refused([[to(400), to(1000)]])
  expect is_refused([[lay(0, 0), lay(0, 0), lay(0, 0), lay(0, 0), to(1000)]])
  expect is_refused([[to(1200)]])
}

test "a last trip with no way home leaves the cart where its orders do" {
  book = follow([one_way([lay(0, 0), to(6200)])])
  expect book.position == Point(6200, 1000)

  // It loads in 2 beats, lays in 25, and rolls on in 100.
  expect (book.rolled, book.clock) == (200 + 5000, 2 + 25 + 100)
  expect obey([[lay(0, 0), to(1000)]]).position == corners[0].point
}

test "a trip that lays nothing has no refill stop" {
  book = follow([one_way([to(6000)])])
  expect book.refills.is_empty() and (book.rolled, book.clock) == (5000, 100)
}

test "a cart that stays out can't cross a domino, hit a wall or make another trip" {
  expect is_plan_refused([one_way([lay(0, 0), to(1200, 3000)])])
  expect is_plan_refused([one_way([to(400)])])
  expect is_plan_refused([one_way([lay(0, 0)]), round_trip([lay(2, 2), to(1000)])])
}

test "a stretch takes as long as its dominoes do one by one" (
  heading: Heading,
  hops: [(u8, i8, i8); 6],
) {
  var piece = Domino { center: Point(6000, 6000), heading }, pieces = List<Domino>()
  for (pitch, aside, bend) in hops {
    pieces.push(piece)
    center = piece.center.moved(piece.heading, 3 * Int(pitch), aside)
    piece = Domino { center, heading: turned(piece.heading, 2 * Int(bend)) }
  }

  (room, dominoes) = (Room(Floor { width: 20_000, depth: 20_000 }), Dominoes.of(pieces))
  stretch = Stretch { first: each(0, 5), last: 3, side: each(Side.all) }
  var together = Cart { position: Point(6000, 6000), heading: 0, hopper: 6, clock: 0 }
  together.lay(room, dominoes, stretch.first, stretch)
  var singly = copy together
  together.lay_rest(room, dominoes, stretch)
  for id in ids_of(stretch)[1..] { singly.lay(room, dominoes, id, stretch) }
  expect together.state() == singly.state()
}
