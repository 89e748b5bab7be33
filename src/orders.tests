// Helpers that spell an itinerary out, a line and a domino at a time.
import ./dominoes { Dominoes, Id, ids_from }
import ./geometry { Point }
import ./itinerary { Itinerary, Stretch, stand_for }

pub type Action = drive(Point) | lay(Id)

pub fn ids_of(stretch: Stretch) -> List<Id> { ids_from(stretch.first, stretch.last) }

pub fn actions_of(plan: Itinerary, dominoes: Dominoes) -> List<Action> {
  var actions = List<Action>()
  for trip in plan.trips {
    actions.extend(way_to_depot(plan, trip.way_out).reversed())
    for order in trip.orders {
      match order {
        :drive(to) => actions.push(:drive(to))
        :lay(stretch) => for id in ids_of(stretch) {
          actions.extend([:drive(stand_for(dominoes.at(id), stretch.side)), :lay(id)])
        }
      }
    }

    if trip.way_home is some(way) { actions.extend(way_to_depot(plan, way)) }
  }

  actions
}

fn way_to_depot(plan: Itinerary, from: u32) -> List<Action> {
  var actions: List<Action> = [:drive(plan.corners[from].point)], at = from
  while at != 0 {
    at = plan.corners[at].previous
    actions.push(:drive(plan.corners[at].point))
  }

  actions
}
