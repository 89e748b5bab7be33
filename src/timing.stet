// Chooses when each leg of the show should end, so that the finales coincide. Finales may share
// legs, so this is a system of difference constraints, which it solves by narrowing windows of
// time.
import ./course { Leg, Timer }

// When each leg ends, and how long each timer waits.
pub data Schedule { ends: List<Int>, waits: List<Size> }

// A finale lists legs that should end together, which is within the tolerance. Each does if it can
// along with the earlier ones that do. Then each is brought as close as it can be, beginning with
// those that are together. Then each wait is made as short as it can be, beginning with the last.
pub fn schedule(
  take legs: List<Leg>,
  timers: [Timer],
  finales: [List<Int>],
  tolerance: Int,
) -> Schedule {
  claim result.waits.size == timers.size
  claim every at, timer in timers { timer.least <= result.waits[at] <= timer.most }

  // A timer with no finale after it can't be needed, so there's no call to search for its wait.
  matters = lead_to_finales(legs, finales)
  var waits = timers.map(timer => if matters[timer.leg] { timer.most } else { timer.least })
  for at, timer in timers {
    legs[timer.leg].fewest_ticks += timer.least
    legs[timer.leg].most_ticks += waits[at]
  }

  var network = Network {}
  for leg in legs { network.add_leg(leg) }
  horizon = network.late.ticks.max() else 0
  var together = List<List<Int>>(), apart = List<List<Int>>()
  for members in finales {
    if network.least_spread(members) <= tolerance {
      network.add_finale(members, min(tolerance, horizon))
      together.push(members)
    } else {
      apart.push(members)
    }
  }

  first_moment = network.late.ticks.size
  for members in together + apart { network.add_finale(members, network.least_spread(members)) }

  for at, timer in reverse timers {
    waits[at] -= network.shorten(timer.leg, edit legs[timer.leg], waits[at] - timer.least)
  }

  // The middle of a window leaves the spacing the most room on both sides.
  for moment in first_moment..network.late.ticks.size { network.fix_in_middle(moment) }

  // With the moments fixed, choosing a leg's end only narrows those that come after it.
  var ends = List<Int>()
  for end, leg in legs {
    begins = leg.begins(at => ends[at])
    earliest = max(network.earliest(end), begins + leg.fewest_ticks)
    latest = min(network.latest(end), begins + leg.most_ticks)
    ends.push((earliest + latest) / 2)
  }

  Schedule { ends, waits }
}

// Says of each leg whether it or one that comes after it is in a finale.
pub fn lead_to_finales(legs: [Leg], finales: [List<Int>]) -> List<Bool> {
  var leads = List.filled(legs.size, false)
  for members in finales {
    for member in members { leads[member] = true }
  }

  for at, leg in reverse legs {
    if leads[at] and leg.previous is some(previous) { leads[previous] = true }
  }

  leads
}

// The events are the legs' ends, and then the finales' moments. Each has a window, with just the
// ticks that some schedule uses. Its start is negated in `early`, so that both sides only go down.
type Network { early: Limits = Limits {}, late: Limits = Limits {} }

fn Network.earliest(self, event: Int) -> Int { -@early.ticks[event] }

fn Network.latest(self, event: Int) -> Int { @late.ticks[event] }

fn Network.add_event(edit self, earliest: Int, latest: Int) -> Int {
  @early.add(-earliest)
  @late.add(latest)
  @late.ticks.size - 1
}

// The second event comes from `least` to `most` ticks after the first.
fn Network.tie(edit self, first: Int, second: Int, least: Int, most: Int) {
  @early.tie(first, second, -most, -least)
  @late.tie(first, second, least, most)
}

fn Network.add_leg(edit self, leg: Leg) {
  (earliest, latest) = (leg.begins(at => @earliest(at)), leg.begins(at => @latest(at)))
  end = @add_event(earliest + leg.fewest_ticks, latest + leg.most_ticks)
  if leg.previous is some(at) { @tie(at, end, leg.fewest_ticks, leg.most_ticks) }
}

// Ties the members to one moment. The spread has to be one that's possible.
fn Network.add_finale(edit self, members: [Int], spread: Int) {
  last = members.map(member => @earliest(member)).max() else return
  (earliest, latest) = (max(last - spread, 0), @late.lowest_of(members))
  @narrow(members, earliest, latest + spread)
  moment = @add_event(earliest, latest)
  for member in members { @tie(moment, member, 0, spread) }
}

fn Network.least_spread(edit self, members: [Int]) -> Int { @least_time(members, members) }

// Has the last of `to` come as soon as it can, and sees how late the first of `from` can then be.
// To put off the last would put off the first by no more, so that's as close as they come.
fn Network.least_time(edit self, from: [Int], to: [Int]) -> Int {
  last = to.map(event => @earliest(event)).max() else return 0
  former = @late.lower(to, last)
  first = @late.lowest_of(from)
  for (event, tick) in former { @late.ticks[event] = tick }
  last - first
}

// Takes as much as it can off the most that a leg may last, up to `spare`, and returns how much.
fn Network.shorten(edit self, end: Int, edit leg: Leg, spare: Size) -> Size {
  claim result <= spare

  if spare == 0 { return 0 }
  needed = if leg.previous is some(at) { @least_time([at], [end]) } else { @earliest(end) }
  cut = min(spare, leg.most_ticks - needed)
  leg.most_ticks -= cut
  if leg.previous is some(at) {
    _ = @early.lower([at], leg.most_ticks - @earliest(end))
    _ = @late.lower([end], @latest(at) + leg.most_ticks)
    @tie(at, end, leg.fewest_ticks, leg.most_ticks)
  } else {
    _ = @late.lower([end], leg.most_ticks)
  }

  cut
}

fn Network.fix_in_middle(edit self, event: Int) {
  middle = (@earliest(event) + @latest(event)) / 2
  @narrow([event], middle, middle)
}

fn Network.narrow(edit self, events: [Int], earliest: Int, latest: Int) {
  _ = @early.lower(events, -earliest)
  _ = @late.lower(events, latest)
}

// An upper limit for each event. Between calls, they're in keeping with all of the ties.
type Limits { ticks: List<Int> = [], ties: List<List<Tie>> = [] }

// The other event's limit is at most `most` above that of the one that has the tie.
data Tie { other: Int, most: Int }

fn Limits.add(edit self, tick: Int) {
  @ticks.push(tick)
  @ties.push([])
}

fn Limits.tie(edit self, first: Int, second: Int, least: Int, most: Int) {
  require least <= @ticks[second] - @ticks[first] <= most

  @ties[first].push(Tie { other: second, most })
  @ties[second].push(Tie { other: first, most: -least })
}

fn Limits.lowest_of(self, events: [Int]) -> Int {
  events.map(event => @ticks[event]).min() else panic("there's an event")
}

// Lowers some limits and passes that on, and returns those that changed, as they were. A drop never
// grows as it's passed on. So, as in Dijkstra's search, the largest goes first and each drops once.
fn Limits.lower(edit self, events: [Int], to: Int) -> List<(Int, Int)> {
  var drops = Heap<Drop>(), former = List<(Int, Int)>()
  for event in events { @offer(edit drops, event, to) }
  while drops.pop((a, b) => a.size > b.size) is some(drop) {
    if drop.to >= @ticks[drop.event] { continue }
    former.push((drop.event, replace(edit @ticks[drop.event], drop.to)))
    for tie in @ties[drop.event] { @offer(edit drops, tie.other, drop.to + tie.most) }
  }

  former
}

data Drop { event: Int, to: Int, size: Int }

inline fn Limits.offer(self, edit drops: Heap<Drop>, event: Int, to: Int) {
  size = @ticks[event] - to
  if size > 0 {
    drops.push(Drop { event, to, size }, (a, b) => a.size > b.size)
  }
}
