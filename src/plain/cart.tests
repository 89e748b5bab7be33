// The simulated cart. It's round, turns on the spot, and sets dominoes down from a boom that swings
// to either side above their tops. It keeps its own grid of what it has laid, and doesn't trust the
// plan: an order that would have it touch a domino is a panic.
import ./domino { Domino }
import ./field { Id }
import ./geometry { Floor, Heading, Point, mm, turn_between, turned }
import ./grid { Grid }

pub const ms_per_tick = 10
const roll_per_tick = 5 * mm
const turn_per_tick = 60
const ticks_to_feed = 20  // from the hopper to the end of the boom
const ticks_to_lower = 5
const ticks_to_load = 2
const boom_length = 90 * mm

pub type Order = drive(Point) | lay(Id)

// A trip begins at the depot. The last ends wherever the cart is to finish.
pub type Trip = List<Order>

// Returns the two places, to its left and right, from which a domino can be laid.
pub fn stands_for(piece: Domino) -> [Point; 2] {
  [
    piece.center.moved(piece.heading, 0, -boom_length),
    piece.center.moved(piece.heading, 0, boom_length),
  ]
}

pub data Refill { tick: Int, count: Int }
pub data Placement { id: Id, center: Point, stand: Point, tick: Int }

pub type Cart {
  grid: Grid,
  position: Point,
  heading: Heading = 0,
  hopper: Int = 0,
  feed_ticks: Int = 0,  // how far the next domino has come along the boom
  pub readonly clock: Int = 0,
  pub readonly rolled: Int = 0,
  pub readonly taken: Int = 0,  // from the supply
  pub readonly refills: List<Refill> = [],
  pub readonly laid: List<Placement> = [],
}

// Returns the cart as it is after the last trip.
pub fn run(
  floor: Floor,
  depot: Point,
  end: Point,
  capacity: Int,
  dominoes: [Domino],
  trips: [Trip],
) -> Cart {
  var cart = Cart { grid: Grid(floor), position: depot }
  for trips_done, trip in trips {
    if cart.position != depot { panic("a trip doesn't begin at the depot") }
    count = count_lays(trip)
    if count > capacity { panic("a trip needs more than the hopper holds") }
    if count > 0 { cart.refill(count) }
    for at, order in trip {
      match order {
        :drive(to) => cart.drive(to)
        :lay(id) => cart.lay(id, dominoes[id])
      }
    }
  }

  if cart.position != end { panic("the cart ends in the wrong place") }
  cart
}

fn count_lays(orders: [Order]) -> Size { orders.count(order => order is :lay(_)) }

// The wheels and the dispenser share this clock, so the next domino is fed while the cart moves.
fn Cart.tick(edit self) {
  @clock += 1
  if @hopper > 0 and @feed_ticks < ticks_to_feed { @feed_ticks += 1 }
}

fn Cart.refill(edit self, count: Size) {
  @refills.push(Refill { tick: @clock, count })
  @taken += count
  @hopper += count
  @clock += count * ticks_to_load  // Nothing is fed while the hopper is open.
}

fn Cart.turn_to(edit self, heading: Heading) {
  while @heading != heading {
    @heading =
      turned(@heading, turn_between(@heading, heading).clamp(-turn_per_tick, turn_per_tick))
    @tick()
  }
}

fn Cart.drive(edit self, to: Point) {
  from = @position
  if to == from { return }
  @turn_to(from.heading_to(to))

  (dx, dy) = (Int(to.x) - from.x, Int(to.y) - from.y)
  length = from.squared_distance(to).isqrt()
  steps = length.ceil_div(roll_per_tick)
  for step in 1..=steps {
    @roll_to(Point(from.x + (dx * step).floor_div(steps), from.y + (dy * step).floor_div(steps)))
  }

  @rolled += length
}

fn Cart.roll_to(edit self, next: Point) {
  if not @grid.is_open(next) { panic("the cart would hit a domino or a wall") }
  @position = next
  @tick()
}

fn Cart.lay(edit self, id: Id, piece: Domino) {
  if not stands_for(piece).has(@position) { panic("the boom doesn't reach the domino's place") }

  // A domino is the same from both sides, so the cart lines up with it whichever way is nearer.
  @turn_to(piece.fall_heading(@heading))
  for _ in 0..ticks_to_feed - @feed_ticks + ticks_to_lower { @tick() }

  @grid.block(piece.center)
  if not @grid.is_open(@position) { panic("the domino would land on the cart") }
  @laid.push(Placement { id, center: piece.center, stand: @position, tick: @clock })
  @hopper -= 1
  @feed_ticks = 0
}
