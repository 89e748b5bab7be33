// Chooses when each leg of the show should end, so that the finales coincide. Finales may share
// legs, so this is a system of difference constraints, which it solves by narrowing windows of
// time.

// A leg runs from one fork or mark to the next. It comes after `previous` in the list, or else
// begins at tick 0.
pub data Leg { previous: Int?, fewest_ticks: Int, most_ticks: Int }

// A timer adds a wait to a leg's time.
pub data Timer { leg: Int, least: Int, most: Int }

// When each leg ends, and how long each timer waits.
pub data Schedule { ends: List<Int>, waits: List<Int> }

// A finale lists legs that should end together, which is within the tolerance. Each does if it can
// along with the earlier ones that do. Then each is brought as close as it can be, beginning with
// those that are together. Then each wait is made as short as it can be, beginning with the last.
pub fn schedule(legs: [Leg], timers: [Timer], finales: [List<Int>], tolerance: Int) -> Schedule {
  var network = Network {}, ends = List<Int>(), pauses = List.filled(timers.size, (0, 0))
  origin = network.add_event(Window { earliest: 0, latest: 0 })
  for at, leg in legs {
    start = if leg.previous is some(previous) { ends[previous] } else { origin }
    var end = network.add_after(start, leg.fewest_ticks, leg.most_ticks)
    for number, timer in timers {
      if timer.leg != at { continue }
      pauses[number] = (end, network.add_after(end, timer.least, timer.most))
      end = pauses[number].1
    }

    ends.push(end)
  }

  horizon = network.windows.map(window => window.latest).max() else 0
  var together = List<List<Int>>(), apart = List<List<Int>>()
  for marked in finales {
    members = marked.map(at => ends[at])
    if network.try_finale(members, min(tolerance, horizon), horizon) {
      together.push(members)
    } else {
      apart.push(members)
    }
  }

  first_moment = network.windows.size
  for members in together + apart { network.add_finale(members, horizon) }

  var waits = List.filled(timers.size, 0)
  for at, (struck, let_go) in reverse pauses {
    waits[at] = network.fix_shortest(struck, let_go, timers[at])
  }

  // The middle of a window leaves the spacing the most room on both sides.
  for moment in first_moment..network.windows.size { network.fix_in_middle(moment) }
  for end in ends { network.fix_in_middle(end) }
  Schedule { ends: ends.map(end => network.windows[end].earliest), waits }
}

data Window { earliest: Int, latest: Int }

// The other event comes from `least` to `most` ticks after the one that has the tie.
data Tie { other: Int, least: Int, most: Int }

// The events are tick 0, the legs' ends before and after each wait, and then the finales' moments.
type Network { windows: List<Window> = [], ties: List<List<Tie>> = [] }

fn Network.add_event(edit self, window: Window) -> Int {
  @windows.push(window)
  @ties.push([])
  @windows.size - 1
}

fn Network.add_after(edit self, start: Int, least: Int, most: Int) -> Int {
  end = @add_event(@windows[start].later_by(least, most))
  @tie(start, end, least, most)
  end
}

// Holds a timer to the shortest wait that's possible, and returns that.
fn Network.fix_shortest(edit self, struck: Int, let_go: Int, timer: Timer) -> Int {
  wait = timer.least + (timer.most - timer.least).partition_point(more => {
    var trial = copy self
    trial.tie(struck, let_go, timer.least, timer.least + more)
    not narrow(edit trial.windows, trial.ties, [struck, let_go])
  })

  @tie(struck, let_go, wait, wait)
  if not narrow(edit @windows, @ties, [struck, let_go]) { panic("that wait was possible") }
  wait
}

// Ties the members to one moment, with the least spread that's possible.
fn Network.add_finale(edit self, members: [Int], horizon: Int) {
  moment = @add_event(Window { earliest: 0, latest: horizon })
  var too_small = -1, enough = horizon
  while enough - too_small > 1 {
    spread = if too_small < 0 { 0 } else { (too_small + enough) / 2 }
    if @allows(moment, members, spread) { enough = spread } else { too_small = spread }
  }

  @hold_together(moment, members, enough)
}

// Keeps the members within a spread, or returns false if they can't be.
fn Network.try_finale(edit self, members: [Int], spread: Int, horizon: Int) -> Bool {
  moment = @add_event(Window { earliest: 0, latest: horizon })
  if not @allows(moment, members, spread) { return false }
  @hold_together(moment, members, spread)
  true
}

fn Network.hold_together(edit self, moment: Int, members: [Int], spread: Int) {
  for member in members { @tie(moment, member, 0, spread) }
  if not narrow(edit @windows, @ties, members) { panic("that spread was allowed") }
}

fn Network.allows(edit self, moment: Int, members: [Int], spread: Int) -> Bool {
  for member in members { @tie(moment, member, 0, spread) }
  var trial = copy @windows
  is_possible = narrow(edit trial, @ties, members)

  for member in members { @ties[member].pop() }
  @ties[moment].clear()
  is_possible
}

fn Network.tie(edit self, first: Int, second: Int, least: Int, most: Int) {
  @ties[first].push(Tie { other: second, least, most })
  @ties[second].push(Tie { other: first, least: -most, most: -least })
}

fn Network.fix_in_middle(edit self, event: Int) {
  middle = (@windows[event].earliest + @windows[event].latest) / 2
  @windows[event] = Window { earliest: middle, latest: middle }
  if not narrow(edit @windows, @ties, [event]) { panic("any tick of a narrowed window works") }
}

// Passes changes on until each window has only ticks that some schedule uses, or returns false if
// there's no schedule. As in Bellman-Ford, it settles in a round for each event or never does.
fn narrow(edit windows: [Window], ties: [List<Tie>], changed: [Int]) -> Bool {
  var frontier = Set.of(changed)
  for _ in 0..=windows.size {
    var next = Set<Int>()
    for event in frontier {
      for tie in ties[event] {
        narrowed = windows[tie.other].within(windows[event].later_by(tie.least, tie.most))
        if narrowed.earliest > narrowed.latest { return false }
        if narrowed != replace(edit windows[tie.other], narrowed) { next.add(tie.other) }
      }
    }

    if next.is_empty() { return true }
    frontier = next
  }

  false
}

fn Window.later_by(self, least: Int, most: Int) -> Window {
  Window { earliest: @earliest + least, latest: @latest + most }
}

fn Window.within(self, other: Window) -> Window {
  Window { earliest: max(@earliest, other.earliest), latest: min(@latest, other.latest) }
}
