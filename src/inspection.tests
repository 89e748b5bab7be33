import random { Rng }
import ./crew
import ./domino { Domino }
import ./drawing
import ./layout
import ./geometry { plain_point, turned }
import ./itinerary { Corner, Order, Side, Trip }
import ./orders { actions_of }
import ./plain/geometry as plain_geometry
import ./plain/grid as plain_grid
import ./plain/route as plain_route
import ./sketches

const side = 16_000

fn anywhere(edit rng: Rng) -> Point { Point(3000 + rng.below(10_000), 3000 + rng.below(10_000)) }

// Returns three runs of four dominoes.
fn scatter(edit rng: Rng) -> Dominoes {
  var pieces = List<Domino>()
  for _ in 0..3 {
    var piece = Domino { center: anywhere(edit rng), heading: u16(rng.below(3600)) }
    for _ in 0..4 {
      pieces.push(piece)
      piece = Domino {
        center: piece.center.moved(piece.heading, 300),
        heading: turned(piece.heading, rng.below(400) - 200),
      }
    }
  }

  Dominoes.of(pieces)
}

// Returns a trip for each run, by ways that share corners and pay no heed to the dominoes.
fn reckless_plan(edit rng: Rng) -> Itinerary {
  corners = List.filled_by(4, at => Corner {
    point: anywhere(edit rng),
    previous: u32(rng.below(max(at, 1))),
  })

  trips = List.filled_by(3, run => {
    (first, last) = if rng.below(2) == 0 { (4 * run, 4 * run + 3) } else { (4 * run + 3, 4 * run) }
    stretch = Stretch { first: u32(first), last: u32(last), side: Side.all[rng.below(2)] }
    way_home = u32(rng.below(4))
    orders: List<Order> = [:lay(stretch), :drive(corners[way_home].point)]
    Trip { way_out: u32(rng.below(4)), orders, way_home }
  })

  Itinerary { corners, trips }
}

fn is_safe_in_model(floor: Floor, dominoes: Dominoes, plan: Itinerary) -> Bool {
  var grid = plain_grid.Grid(plain_geometry.Floor { width: floor.width, depth: floor.depth })
  var position = plain_point(plan.corners[0].point)
  for action in actions_of(plan, dominoes) {
    if action is :lay(id) { grid.block(plain_point(dominoes.center(id))) }
    next = if action is :drive(to) { plain_point(to) } else { position }
    if not plain_route.is_clear(grid, position, next) { return false }
    position = next
  }

  true
}

test "a plan passes just when each of its lines is clear in a plain grid" {
  var safe = 0
  for seed in 0..400 {
    var rng = random.new(u64(seed))
    (dominoes, plan) = (scatter(edit rng), reckless_plan(edit rng))
    expected = is_safe_in_model(Floor { width: side, depth: side }, dominoes, plan)
    expect is_safe_in_bands(Floor { width: side, depth: side }, dominoes, plan, 1 + seed % 20)
      == expected
    safe += Int(expected)
  }

  expect 10 < safe < 390
}

test "a line that goes past the top or the left wall doesn't pass, since the grid ends there" {
  beside_wall = Dominoes.of([Domino { center: Point(200, 200), heading: 900 }])
  depot = Corner { point: Point(3000, 3000), previous: 0 }
  orders: List<Order> = [:lay(Stretch { first: 0, last: 0, side: :left }), :drive(depot.point)]
  detour: List<Order> = [:drive(each(Point(-10, 3000), Point(3000, -10))), :drive(depot.point)]

  floor = Floor { width: side, depth: side }
  for (followed, is_expected) in [(orders, true), (orders + detour, false)] {
    plan = Itinerary {
      corners: [depot],
      trips: [Trip { way_out: 0, orders: followed, way_home: 0 }],
    }

    expect is_safe(floor, beside_wall, plan) == is_expected
  }
}

test "a real plan passes in any number of bands, and with shortcuts only if it does in a plain grid" (
  seed: u64,
) {
  set_time_limit(120s)
  drawn = drawing.parse(each(sketches.of_each_kind(seed))) catch _ { return }
  arranged = layout.arrange(drawn) catch _ { return }
  var plan = (crew.work(drawn, arranged) catch _ { return }).0.itinerary
  dominoes = arranged.field.dominoes
  for count in [1, 2, 7, 16] { expect is_safe_in_bands(drawn.floor, dominoes, plan, count) }

  // The cart now drives straight from the depot to each corner.
  for edit corner in plan.corners { corner.previous = 0 }
  expected = is_safe_in_model(drawn.floor, dominoes, plan)
  for count in [1, 2, 7, 16] {
    expect is_safe_in_bands(drawn.floor, dominoes, plan, count) == expected
  }
}
