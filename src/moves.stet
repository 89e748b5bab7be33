// An itinerary spelled out, a line and a domino at a time. It's only for claims.
part proofs/clearance, proofs/unbroken

import ./cells { are_apart }
import ./dominoes { Dominoes }
import ./geometry { Point }
import ./itinerary { Corner, Itinerary, Order, Side, Stretch, Trip, stand_beside }
import ./segment { is_on_line }

// The cart either rolls along a straight line, or stays where it is and lays a domino.
pub spec data Move { from: Point, to: Point, lays: Int? }

pub spec fn rolling(from: Point, to: Point) -> [Move] { [Move { from, to, lays: none }] }

pub spec fn laying(id: Int, stand: Point) -> [Move] { [Move { from: stand, to: stand, lays: id }] }

// Returns the dominoes that are set down, in order.
pub spec fn laid_by(moves: [Move]) -> [Int] {
  moves.flat_map(move => if move.lays is some(id) { [id] } else { [] })
}

// Returns how far the cart rolls.
pub spec fn length_of(moves: [Move]) -> Int {
  moves.sum(move => if move.from == move.to { 0 } else { move.from.distance_to(move.to) })
}

// At every point of every move, the cart is clear of each domino that it has laid, or is laying.
pub spec fn keep_clear(dominoes: Dominoes, moves: [Move]) -> Bool {
  every now, move in moves {
    every earlier in 0..=now {
      every point: Point {
        if moves[earlier].lays is some(id) and is_on_line(point, move.from, move.to) {
          are_apart(point, dominoes.piece(id).center)
        }
      }
    }
  }
}

// Each move begins where the one before ended, so none is left out.
pub spec fn lead(moves: [Move], from: Point, to: Point) -> Bool {
  last = moves.last() else return from == to
  last.to == to and lead(moves[..moves.size - 1], from, last.from)
}

pub spec fn of_plan(dominoes: Dominoes, plan: Itinerary) -> [Move] {
  plan.trips.flat_map(trip => of_trip(dominoes, plan.corners, trip))
}

pub spec fn of_trip(dominoes: Dominoes, corners: [Corner], trip: Trip) -> [Move] {
  way_out(corners, trip.way_out)
    + of_orders(dominoes, point_of(corners, trip.way_out), trip.orders)
    + if trip.way_home is some(way) { way_home(corners, way) } else { [] }
}

pub spec fn point_of(corners: [Corner], at: Int) -> Point {
  corners.get(at)?.point else Point { x: 0, y: 0 }
}

pub spec fn way_out(corners: [Corner], way: Int) -> [Move] {
  claim laid_by(result) == []
  decreases way

  corner = corners.get(way) else return []
  if corner.previous >= way { return [] }
  way_out(corners, corner.previous) + rolling(point_of(corners, corner.previous), corner.point)
}

pub spec fn way_home(corners: [Corner], way: Int) -> [Move] {
  claim laid_by(result) == []
  decreases way

  corner = corners.get(way) else return []
  if corner.previous >= way { return [] }
  rolling(corner.point, point_of(corners, corner.previous)) + way_home(corners, corner.previous)
}

pub spec fn of_orders(dominoes: Dominoes, start: Point, orders: [Order]) -> [Move] {
  order = orders.last() else return []
  earlier = orders[..orders.size - 1]
  of_orders(dominoes, start, earlier)
    + of_order(dominoes, position_after(dominoes, start, earlier), order)
}

pub spec fn position_after(dominoes: Dominoes, start: Point, orders: [Order]) -> Point {
  match orders.last() {
    none => start
    some(:drive(to)) => to
    some(:lay(stretch)) => stand_of(dominoes, stretch.last, stretch.side)
  }
}

pub spec fn of_order(dominoes: Dominoes, from: Point, order: Order) -> [Move] {
  match order {
    :drive(to) => rolling(from, to)
    :lay(stretch) => rolling(from, stand_of(dominoes, stretch.first, stretch.side))
      + of_stretch(dominoes, stretch, stretch.count() - 1)
  }
}

// The cart is at the stand of a stretch's first domino. It lays that, and then `hops` more.
pub spec fn of_stretch(dominoes: Dominoes, stretch: Stretch, hops: Int) -> [Move] {
  laying(stretch.first, stand_of(dominoes, stretch.first, stretch.side))
    + of_hops(dominoes, stretch, hops)
}

pub spec fn of_hops(dominoes: Dominoes, stretch: Stretch, hops: Int) -> [Move] {
  claim if hops >= 0 {
    [Int(stretch.first)] + laid_by(result) == stretch.ids(hops + 1)
  }

  decreases hops

  if hops <= 0 { return [] }
  stand = stand_of(dominoes, stretch.id_after(hops), stretch.side)
  of_hops(dominoes, stretch, hops - 1)
    + rolling(stand_of(dominoes, stretch.id_after(hops - 1), stretch.side), stand)
    + laying(stretch.id_after(hops), stand)
}

pub spec fn stand_of(dominoes: Dominoes, id: Int, side: Side) -> Point {
  stand_beside(dominoes.piece(id), side)
}

// Each corner but the depot comes after its previous one.
pub spec fn is_tree(corners: [Corner]) -> Bool {
  every at in 1..corners.size { corners[at].previous < at }
}
