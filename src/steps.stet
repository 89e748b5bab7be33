// Lists what the inspection has to look at. Nothing that's laid is taken away, so a line that
// several ways share is clear for all of them if it's clear for the last. It's listed only then.
import ./dominoes { Dominoes }
import ./geometry { Point }
import ./itinerary { Corner, Itinerary, Order, Stretch, Trip, stand_for }
import ./moves { Move, blocks, is_safe_at, join_everywhere, point_of, rolling, visits }
import ./segment { is_on_line }

// For a stretch, the cart is at the first stand already.
pub type Step = roll(Point, Point) | lay(Stretch)

pub spec fn moves_of(dominoes: Dominoes, step: Step) -> [Move] {
  match step {
    :roll(from, to) => rolling(from, to)
    :lay(stretch) => moves.of_stretch(dominoes, stretch, stretch.count() - 1)
  }
}

// The steps are listed from the last to the first.
pub spec fn spelled_out(dominoes: Dominoes, steps: [Step]) -> [Move] {
  step = steps.last() else return []
  moves_of(dominoes, step) + spelled_out(dominoes, steps[..steps.size - 1])
}

// The steps go wherever the moves do, and are only safe where the moves are.
pub spec fn stand_in_for(dominoes: Dominoes, steps: [Step], made: [Move]) -> Bool {
  spec listed = spelled_out(dominoes, steps)
  every point: Point {
    (if visits(made, point) { visits(listed, point) })
      and if is_safe_at(dominoes, listed, point) { is_safe_at(dominoes, made, point) }
  }
}

pub fn list(dominoes: Dominoes, plan: Itinerary) -> List<Step> {
  claim stand_in_for(dominoes, result, moves.of_plan(dominoes, plan))

  var listing = Listing { is_listed: List.filled(plan.corners.size, false) }
  for at, trip in reverse plan.trips {
    invariant listing.made
      == plan.trips[at..].flat_map(later => moves.of_trip(dominoes, plan.corners, later))

    listing.add_trip(dominoes, plan.corners, trip)
  }

  take listing.steps
}

// `made` has the moves from the one that it has gone back to, up to the end.
data Listing {
  steps: List<Step> = [],
  is_listed: List<Bool>,  // for the line to each corner from its previous one
  made: ProofOnly<List<Move>> = proof_only([]),
}

spec fn Listing.is_true(self, dominoes: Dominoes, corners: [Corner]) -> Bool {
  stand_in_for(dominoes, @steps, @made) and @has_ways(dominoes, corners, 0)
}

// The way to each listed corner is in the steps, except for the part before `unfinished`.
spec fn Listing.has_ways(self, dominoes: Dominoes, corners: [Corner], unfinished: Int) -> Bool {
  @is_listed.size == corners.size and every at, corner in corners {
    if @is_listed[at] {
      corner.previous < corners.size
        and (corner.previous == 0 or corner.previous == unfinished or @is_listed[corner.previous])
        and every point: Point {
          if is_on_line(point, point_of(corners, corner.previous), corner.point) {
            visits(spelled_out(dominoes, @steps), point)
          }
        }
    }
  }
}

fn Listing.add_trip(edit self, dominoes: Dominoes, corners: [Corner], trip: Trip) {
  proved require @is_true(dominoes, corners)
  claim @is_true(dominoes, corners)
  claim @made == moves.of_trip(dominoes, corners, trip) + old @made

  if trip.way_home is some(way) {
    @add_way(dominoes, corners, way, proof_only(moves.way_home(corners, way)))
  }

  start = corners[trip.way_out].point
  spec whole = moves.of_orders(dominoes, start, trip.orders) + @made
  for at, order in reverse trip.orders {
    invariant moves.of_orders(dominoes, start, trip.orders[..at]) + @made == whole

    from = position_after(dominoes, start, trip.orders[..at])
    match order {
      :drive(to) => @add_step(dominoes, corners, :roll(from, to))
      :lay(stretch) => {
        @add_step(dominoes, corners, :lay(stretch))
        @add_step(
          dominoes,
          corners,
          :roll(from, stand_for(dominoes.at(stretch.first), stretch.side)),
        )
      }
    }
  }

  @add_way(dominoes, corners, trip.way_out, proof_only(moves.way_out(corners, trip.way_out)))
}

fn position_after(dominoes: Dominoes, start: Point, orders: [Order]) -> Point {
  claim result == moves.position_after(dominoes, start, orders)

  match orders.last() else return start {
    :drive(to) => to
    :lay(stretch) => stand_for(dominoes.at(stretch.last), stretch.side)
  }
}

fn Listing.add_step(edit self, _dominoes: Dominoes, _corners: [Corner], step: Step) {
  proved require @is_true(_dominoes, _corners)
  claim @is_true(_dominoes, _corners)
  claim @made == moves_of(_dominoes, step) + old @made

  spec added = moves_of(_dominoes, step)
  @steps.push(step)
  @made = proof_only(added + @made)
}

// `along` is the way's moves, in either direction.
fn Listing.add_way(
  edit self,
  _dominoes: Dominoes,
  corners: [Corner],
  way: u32,
  along: ProofOnly<List<Move>>,
) {
  proved require @is_true(_dominoes, corners)
  proved require along == moves.way_out(corners, way) or along == moves.way_home(corners, way)
  claim @is_true(_dominoes, corners)
  claim @made == along + old @made

  var at = way
  while at != 0 and not @is_listed[at] {
    invariant stand_in_for(_dominoes, @steps, @made) and @has_ways(_dominoes, corners, at)
    invariant at == way or way < @is_listed.size and @is_listed[way]

    corner = corners[at]
    from = corners[corner.previous].point
    proof join_everywhere(_dominoes, rolling(from, corner.point), spelled_out(_dominoes, @steps))

    @steps.push(:roll(from, corner.point))
    @is_listed[at] = true
    at = corner.previous
  }

  prove every point: Point {
    not blocks(_dominoes, along, point)
      and is_safe_at(_dominoes, along, point)
      and if visits(along, point) { visits(spelled_out(_dominoes, @steps), point) }
  } by {
    listed_way_is_visited(self, _dominoes, corners, way, point)
  }

  proof join_everywhere(_dominoes, along, @made)
  @made = proof_only(along + @made)
}

proof fn listed_way_is_visited(
  listing: Listing,
  dominoes: Dominoes,
  corners: [Corner],
  way: Int,
  point: Point,
) {
  require listing.has_ways(dominoes, corners, 0)
  require way == 0 or 0 < way < corners.size and listing.is_listed[way]

  spec out = moves.way_out(corners, way)
  spec home = moves.way_home(corners, way)
  claim not blocks(dominoes, out, point) and not blocks(dominoes, home, point)
  claim if visits(out, point) or visits(home, point) {
    visits(spelled_out(dominoes, listing.steps), point)
  }

  decreases way

  if way > 0 and corners[way].previous < way {
    previous = Int(corners[way].previous)
    (from, to) = (point_of(corners, previous), corners[way].point)
    listed_way_is_visited(listing, dominoes, corners, previous, point)
    segment.is_on_line_back(point, to, from)
  }
}
