// Shows that a trip's moves lead from the depot to where it ends, with no jump.
part of moves

pub proof fn leads_join(first: [Move], then: [Move], from: Point, middle: Point, to: Point) {
  claim if lead(first, from, middle) and lead(then, middle, to) { lead(first + then, from, to) }

  if then.last() is some(last) {
    leads_join(first, then[..then.size - 1], from, middle, last.from)
  }
}

proof fn ways_are_unbroken(corners: [Corner], way: Int) {
  require is_tree(corners), 0 <= way < corners.size
  claim lead(way_out(corners, way), point_of(corners, 0), point_of(corners, way))
  claim lead(way_home(corners, way), point_of(corners, way), point_of(corners, 0))
  decreases way

  if way > 0 {
    previous = Int(corners[way].previous)
    (depot, middle, end) =
      (point_of(corners, 0), point_of(corners, previous), point_of(corners, way))
    ways_are_unbroken(corners, previous)
    leads_join(rolling(end, middle), way_home(corners, previous), end, middle, depot)
  }
}

proof fn hops_are_unbroken(dominoes: Dominoes, stretch: Stretch, hops: Int) {
  require hops >= 0
  claim lead(
    of_hops(dominoes, stretch, hops),
    stand_of(dominoes, stretch.first, stretch.side),
    stand_of(dominoes, stretch.id_after(hops), stretch.side),
  )
  decreases hops

  if hops > 0 { hops_are_unbroken(dominoes, stretch, hops - 1) }
}

proof fn order_is_unbroken(dominoes: Dominoes, from: Point, order: Order) {
  claim lead(of_order(dominoes, from, order), from, position_after(dominoes, from, [order]))

  if order is :lay(stretch) {
    (first, last) = (
      stand_of(dominoes, stretch.first, stretch.side),
      stand_of(dominoes, stretch.last, stretch.side),
    )
    hops = stretch.count() - 1
    hops_are_unbroken(dominoes, stretch, hops)
    leads_join(laying(stretch.first, first), of_hops(dominoes, stretch, hops), first, first, last)
    leads_join(rolling(from, first), of_stretch(dominoes, stretch, hops), from, first, last)
  }
}

proof fn orders_are_unbroken(dominoes: Dominoes, start: Point, orders: [Order]) {
  claim lead(of_orders(dominoes, start, orders), start, position_after(dominoes, start, orders))

  if orders.last() is some(order) {
    earlier = orders[..orders.size - 1]
    (middle, end) =
      (position_after(dominoes, start, earlier), position_after(dominoes, start, orders))
    orders_are_unbroken(dominoes, start, earlier)
    order_is_unbroken(dominoes, middle, order)
    leads_join(
      of_orders(dominoes, start, earlier),
      of_order(dominoes, middle, order),
      start,
      middle,
      end,
    )
  }
}

pub proof fn trip_is_unbroken(dominoes: Dominoes, corners: [Corner], trip: Trip) {
  spec depot = point_of(corners, 0)
  spec start = point_of(corners, trip.way_out)
  spec end = position_after(dominoes, start, trip.orders)

  require is_tree(corners), trip.way_out < corners.size
  require if trip.way_home is some(way) { way < corners.size and point_of(corners, way) == end }

  claim lead(
    of_trip(dominoes, corners, trip),
    depot,
    if trip.way_home is none { end } else { depot },
  )

  (out, work) = (way_out(corners, trip.way_out), of_orders(dominoes, start, trip.orders))
  ways_are_unbroken(corners, trip.way_out)
  orders_are_unbroken(dominoes, start, trip.orders)
  leads_join(out, work, depot, start, end)
  if trip.way_home is some(way) {
    ways_are_unbroken(corners, way)
    leads_join(out + work, way_home(corners, way), depot, end, depot)
  }
}
