// Helpers that spell an itinerary out, a line and a domino at a time.
import ./dominoes { Dominoes, Id }
import ./geometry { Point }
import ./itinerary { Itinerary, Stretch, stand_for }

pub type Move = drive(Point) | lay(Id)

pub fn ids_of(stretch: Stretch) -> List<Id> {
  List.filled_by(stretch.count(), done => u32(stretch.first + done * stretch.step()))
}

pub fn moves_of(plan: Itinerary, dominoes: Dominoes) -> List<Move> {
  var moves = List<Move>()
  for trip in plan.trips {
    moves.extend(way_to_depot(plan, trip.way_out).reversed())
    for order in trip.orders {
      match order {
        :drive(to) => moves.push(:drive(to))
        :lay(stretch) => for id in ids_of(stretch) {
          moves.extend([:drive(stand_for(dominoes.at(id), stretch.side)), :lay(id)])
        }
      }
    }

    if trip.way_home is some(way) { moves.extend(way_to_depot(plan, way)) }
  }

  moves
}

fn way_to_depot(plan: Itinerary, from: u32) -> List<Move> {
  var moves: List<Move> = [:drive(plan.corners[from].point)], at = from
  while at != 0 {
    at = plan.corners[at].previous
    moves.push(:drive(plan.corners[at].point))
  }

  moves
}
