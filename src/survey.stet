// Finds the parts of the runs that the cart could lay on an empty floor. The walls rule out the
// others.
import bitset { BitSet }
import parallel
import ./cells { Room, cart_radius, cell_size }
import ./domino
import ./dominoes { Dominoes, Id, Run }
import ./geometry { Floor }
import ./itinerary { Side, boom_length, stand_for }

pub data Survey {
  within: List<Run> = [],
  beyond: List<Run> = [],
  has_collision: Bool = false,  // Some domino stands in a wall, or past it.
}

pub fn Survey.new(floor: Floor, dominoes: Dominoes, runs: [Run]) -> Survey {
  extents = parallel.map(runs, run => dominoes.extent(run.first, run.last))
  var survey = Survey { has_collision: extents.any(area => not area.is_on(floor, domino.radius)) }
  for at, run in runs {
    if extents[at].is_on(floor, margin: cart_radius + cell_size + boom_length) {
      survey.within.push(run)
    } else {
      survey.sort_out(Room(floor), dominoes, run)
    }
  }

  survey
}

fn Survey.sort_out(edit self, room: Room, dominoes: Dominoes, run: Run) {
  var first = run.first, is_within = has_a_stand(room, dominoes, first)
  for id in run.first..=run.last {
    if id < run.last and has_a_stand(room, dominoes, id + 1) == is_within { continue }

    edit kind = if is_within { @within } else { @beyond }
    kind.push(Run { branch: run.branch, first, last: id })
    (first, is_within) = (id + 1, not is_within)
  }
}

fn has_a_stand(room: Room, dominoes: Dominoes, id: Id) -> Bool {
  Side.all.any(side => room.has(stand_for(dominoes.at(id), side)))
}

pub fn ids_in(runs: [Run]) -> BitSet {
  var ids = BitSet.new()
  for run in runs { _ = ids.add_range(run.first, Int(run.last) + 1) }
  ids
}
