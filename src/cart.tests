import sim
import tasks

const depot = Point(1000, 1000)

const row = [
  Domino { center: Point(1200, 1900), heading: 0 },
  Domino { center: Point(1400, 1900), heading: 0 },
  Domino { center: Point(4400, 1900), heading: 0 },
]

fn obey(trips: [Trip]) -> Cart {
  run(Floor { width: 9000, depth: 9000 }, depot, 3, Dominoes.of(row), trips)
}

fn to(x: Int, y: Int = 1000) -> Order { :drive(Point(x, y)) }

test "a domino is laid once both the wheels and the dispenser are ready" {
  cart = obey([[to(1200), :lay(0), to(1400), :lay(1), to(4400), :lay(2), to(1000)]])

  // Loading takes 6 ticks. The first two wait 20 for the feed, and the third 60 for the wheels.
  expect cart.laid.map(placed => placed.tick) == [6 + 25, 6 + 25 + 25, 6 + 25 + 25 + 65]

  // Then it turns about in 30 ticks, and rolls home in 68.
  expect cart.clock == 121 + 30 + 68
  expect cart.rolled == 2 * 3400
}

test "each refill takes just what the trip lays" {
  cart = obey([[to(1200), :lay(0), to(1400), :lay(1), to(1000)], [to(4400), :lay(2), to(1000)]])
  expect cart.refills == [Refill { tick: 0, count: 2 }, Refill { tick: 4 + 50 + 30 + 8, count: 1 }]
  expect cart.taken == 3
}

fn is_refused(trips: [Trip]) -> Bool {
  sim.allow_panics(1)
  _ = tasks.isolated(() => obey(trips).clock) catch _ { return true }
  false
}

test "the cart won't cross a domino that it has laid" {
  expect obey([[to(1200), to(1200, 3000), to(1000)]]).laid.is_empty()
  expect is_refused([[to(1200), :lay(0), to(1200, 3000), to(1000)]])
}

test "the cart won't hit a wall, lay from afar, overfill or stay out" {
  expect is_refused([[to(400), to(1000)]])
  expect is_refused([[:lay(0)]])
  expect is_refused([[to(1200), :lay(0), :lay(0), :lay(0), :lay(0), to(1000)]])
  expect is_refused([[to(1200)]])
}
