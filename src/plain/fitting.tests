// A schedule takes any time in a leg's range to be possible, but a short leg can take only some.
// This searches near a schedule for ends that the legs can really keep to, a finale at a time.
// Unlike the tuned version, it goes on for as long as that takes.

// How far an end may move, in the order that's tried.
const shifts: List<Int> = List.filled_by(63, at => at - 31).sorted_by(shift => shift.abs())

// `previous` and `planned` have each leg's previous one and its end. `can_take` is given a leg and
// a time from the end of its previous one. Returns new ends for the legs that lead to the finales.
//
// Those that were planned to be together go first, and none is changed for a later one. A finale's
// marks keep their ends if they can, since later ones count on that. If not, they stay within the
// tolerance, or as close as was planned. If they can't do that either, its legs get no ends.
pub fn fit(
  previous: [Int?],
  planned: [Int],
  finales: [List<Int>],
  tolerance: Int,
  can_take: fn(Int, Int) -> Bool,
) -> List<Int?> {
  var ends = List<Int?>.filled(planned.size, none)
  together = finales.filter(members => spread_of(planned, members) <= tolerance)
  for members in together + finales.filter(members => spread_of(planned, members) > tolerance) {
    ticks = members.map(member => planned[member])
    (some(earliest), some(latest)) = (ticks.min(), ticks.max()) else continue
    spread = max(tolerance, latest - earliest)
    var choices = [Map.of(members, member => (member, (planned[member], 0)))].list()
    for shift in shifts {
      first = (earliest + latest) / 2 - spread / 2 + shift
      choices.push(Map.of(members, member => (member, (first, spread))))
    }

    for windows in choices {
      var search = Search { previous, planned, windows, ends }
      if not search.places_after(none, 0, can_take) { continue }
      ends = search.ends
      break
    }
  }

  ends
}

pub fn spread_of(ends: [Int], members: [Int]) -> Int {
  ticks = members.map(member => ends[member])
  (ticks.max() else 0) - (ticks.min() else 0)
}

type Search {
  previous: [Int?],
  planned: [Int],
  windows: Map<Int, (Int, Int)>,  // each member's earliest end, and how much later it may be
  ends: List<Int?>,
  dead_ends: Set<(Int, Int)> = Set(),
}

// Gives each leg that follows this one and leads to a member the nearest end that works.
fn Search.places_after(edit self, leg: Int?, begins: Int, can_take: fn(Int, Int) -> Bool) -> Bool {
  before = copy @ends
  for at in 0..@planned.size {
    if @previous[at] == leg and @leads_to_member(at) and not @places(at, begins, can_take) {
      @ends = before
      return false
    }
  }

  true
}

fn Search.places(edit self, at: Int, begins: Int, can_take: fn(Int, Int) -> Bool) -> Bool {
  if @ends[at] is some(end) { return @allows(at, end) and @places_after(at, end, can_take) }
  for shift in shifts {
    end = @planned[at] + shift
    if @dead_ends.has((at, end)) or not @allows(at, end) or not can_take(at, end - begins) {
      continue
    }

    if @places_after(at, end, can_take) {
      @ends[at] = end
      return true
    }

    @dead_ends.add((at, end))
  }

  false
}

fn Search.allows(self, at: Int, end: Int) -> Bool {
  (first, spread) = @windows.get(at) else return true
  0 <= end - first <= spread
}

fn Search.leads_to_member(self, leg: Int) -> Bool {
  @windows.any((member, _) => {
    var at: Int? = member
    while at is some(here) and here > leg { at = @previous[here] }
    at == leg
  })
}
