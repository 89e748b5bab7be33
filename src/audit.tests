import ./dominoes { Id }
import ./drawing
import ./itinerary { Corner, Itinerary, Order, Trip }

// Has the cart lay stretches of two lanes, which have dominoes 0 to 4 and 5 to 9.
fn passes_with(stretches: [(Id, Id)], unreachable: [Run]) -> Bool {
  drawn = drawing.parse("""
    floor 2000 2000
    depot 100,100
    start near 500,500 575,500
    start far 1500,500 1575,500
    """)
  arranged = layout.arrange(drawn)
  expect arranged.runs == [part(0, 0, 4), part(1, 5, 9)]

  var orders = stretches.map(((first, last)) => Order.lay(Stretch { first, last, side: :left }))
  orders.push(:drive(drawn.depot))
  plan = Itinerary {
    corners: [Corner { point: drawn.depot, previous: 0 }],
    trips: [Trip { way_out: 0, orders, way_home: 0 }],
  }

  passes(arranged, cart.run(drawn.floor, 99, arranged.field.dominoes, plan), unreachable)
}

fn part(branch: Int, first: Id, last: Id) -> Run { Run { branch, first, last } }

test "any order passes that lays or reports each domino" {
  expect passes_with([(0, 4), (5, 9)], [])
  expect passes_with([(9, 7), (2, 0), (3, 3)], [part(0, 4, 4), part(1, 5, 6)])
  expect passes_with([], [part(1, 5, 9), part(0, 0, 4)])
}

test "a domino can't be laid twice, or be both laid and reported" {
  expect not passes_with([(0, 4), (4, 4), (5, 9)], [])
  expect not passes_with([(0, 4), (5, 9)], [part(1, 9, 9)])

  // The total is right.
  expect not passes_with([(0, 2), (2, 3), (5, 9)], [])
}

test "a domino can't be forgotten" {
  expect not passes_with([each((1, 4), (0, 3)), (5, 9)], [])
  expect not passes_with([(0, 4), (5, 8)], [])
}

test "what's reported has to be on the branch that it names" {
  expect not passes_with([(0, 4)], [part(each(0, 2), 5, 9)])
  expect not passes_with([(0, 3)], [part(0, 4, 9)])
}
