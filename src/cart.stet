// The simulated cart. It's round, turns on the spot, and sets dominoes down from a boom that swings
// to either side above their tops. It keeps its own grid of what it has laid, and doesn't trust the
// plan: an order that would have it touch a domino is a panic.
import ./bitmap { Bitmap }
import ./cells { Line, Room, are_apart, cell_of }
import ./domino { Domino }
import ./dominoes { Dominoes, Id }
import ./geometry { Floor, Heading, Point, mm, turn_between }

pub const ms_per_tick = 10
const roll_per_tick = 5 * mm
const turn_per_tick = 60
const ticks_to_feed = 20  // from the hopper to the end of the boom
const ticks_to_lower = 5
const ticks_to_load = 2
const boom_length = 90 * mm

pub type Order = drive(Point) | lay(Id)

// A trip begins and ends at the depot.
pub type Trip = List<Order>

// Returns the two places, to its left and right, from which a domino can be laid.
pub fn stands_for(piece: Domino) -> [Point; 2] {
  [
    piece.center.moved(piece.heading, 0, -boom_length),
    piece.center.moved(piece.heading, 0, boom_length),
  ]
}

pub data Refill { tick: Int, count: Int }
pub data Placement { id: Id, center: Point, stand: Point, tick: Int }

pub type Cart {
  room: Room,
  blocked: Bitmap,
  position: Point,
  heading: Heading = 0,
  hopper: Int = 0,
  feed_ticks: Int = 0,  // how far the next domino has come along the boom
  pub readonly clock: Int = 0,
  pub readonly rolled: Int = 0,
  pub readonly taken: Int = 0,  // from the supply
  pub readonly refills: List<Refill> = [],
  pub readonly laid: List<Placement> = [],
}
  // Wherever it rolls, its body is clear of every domino that it has laid.
  tested claim every placed in @laid { are_apart(@position, placed.center) }

  // Each domino that left the supply did so at a refill stop, and is in the hopper or on the floor.
  claim @taken == @refills.sum(refill => refill.count)
  claim @taken == @hopper + @laid.size

// Returns the cart as it is after the last trip.
pub fn run(floor: Floor, depot: Point, capacity: Int, dominoes: Dominoes, trips: [Trip]) -> Cart {
  claim result.laid.size == result.taken
  claim result.laid.size == trips.sum(trip => count_lays(trip))

  var cart = Cart { room: Room(floor), blocked: Bitmap(floor), position: depot }
  for trips_done, trip in trips {
    invariant cart.hopper == 0
      and cart.laid.size == trips[..trips_done].sum(done => count_lays(done))

    count = count_lays(trip)
    if count > capacity { panic("a trip needs more than the hopper holds") }
    cart.refill(count)
    for at, order in trip {
      invariant cart.hopper == count - count_lays(trip[..at])

      match order {
        :drive(to) => cart.drive(to)
        :lay(id) => cart.lay(id, dominoes.at(id))
      }
    }

    if cart.position != depot { panic("a trip doesn't end at the depot") }
  }

  cart
}

fn count_lays(orders: [Order]) -> Size { orders.count(order => order is :lay(_)) }

// The wheels and the dispenser share this clock, so the next domino is fed while the cart moves.
fn Cart.tick(edit self, ticks: Int) {
  @clock += ticks
  if @hopper > 0 { @feed_ticks = min(@feed_ticks + ticks, ticks_to_feed) }
}

fn Cart.refill(edit self, count: Size) {
  @refills.push(Refill { tick: @clock, count })
  @taken += count
  @hopper += count
  @clock += count * ticks_to_load  // Nothing is fed while the hopper is open.
}

fn Cart.turn_to(edit self, heading: Heading) {
  @tick(turn_between(@heading, heading).abs().ceil_div(turn_per_tick))
  @heading = heading
}

fn Cart.drive(edit self, to: Point) {
  from = @position
  if to == from { return }
  if not @is_clear(from, to) { panic("the cart would hit a domino or a wall") }

  @turn_to(from.heading_to(to))
  length = from.squared_distance(to).isqrt()
  @tick(length.ceil_div(roll_per_tick))
  @position = to
  @rolled += length
}

fn Cart.is_clear(self, from: Point, to: Point) -> Bool {
  @room.has(from)
    and @room.has(to)
    and @blocked.find_under(Line(from, to), cell_of(from.y), cell_of(to.y)) is none
}

fn Cart.lay(edit self, id: Id, piece: Domino) {
  if not stands_for(piece).has(@position) { panic("the boom doesn't reach the domino's place") }

  // A domino is the same from both sides, so the cart lines up with it whichever way is nearer.
  @turn_to(piece.fall_heading(@heading))
  @tick(ticks_to_feed - @feed_ticks + ticks_to_lower)

  @blocked.stamp(cell_of(piece.center.x), cell_of(piece.center.y))
  if not @is_clear(@position, @position) { panic("the domino would land on the cart") }
  @laid.push(Placement { id, center: piece.center, stand: @position, tick: @clock })
  @hopper -= 1
  @feed_ticks = 0
}
