// Chooses when each leg of the show should end, so that the finales coincide. Finales may share
// legs, so this is a system of difference constraints, which it solves by narrowing windows of
// time.

// A leg runs from one fork or mark to the next. It comes after `previous` in the list, or else
// begins at tick 0.
pub data Leg { previous: Int?, fewest_ticks: Int, most_ticks: Int }

// Returns each leg's end. A finale lists legs that should end together. If they can't, they end as
// close together as the finales before it allow.
pub fn schedule(legs: [Leg], finales: [List<Int>]) -> List<Int> {
  var network = Network {}
  for leg in legs { network.add_leg(leg) }
  horizon = network.windows.map(window => window.latest).max() else return []
  for members in finales { network.add_finale(members, horizon) }

  // The middle of a window leaves the spacing the most room on both sides.
  for moment in legs.size..network.windows.size { network.fix_in_middle(moment) }
  for end in 0..legs.size { network.fix_in_middle(end) }
  network.windows[..legs.size].map(window => window.earliest)
}

data Window { earliest: Int, latest: Int }

// The other event comes from `least` to `most` ticks after the one that has the tie.
data Tie { other: Int, least: Int, most: Int }

// The events are the legs' ends, and then the finales' moments.
type Network {
  windows: List<Window> = [],
  ties: List<List<Tie>> = [],

  // Scratch space for `narrow`, which notes each window as it was before it changed it.
  former: List<(Int, Window)> = [],
  frontier: List<Int> = [],
  next: List<Int> = [],
  queued_in: List<Int> = [],  // the last round that put each event in `next`
  round: Int = 0,
}

fn Network.add_event(edit self, window: Window) -> Int {
  @windows.push(window)
  @ties.push([])
  @queued_in.push(0)
  @windows.size - 1
}

fn Network.add_leg(edit self, leg: Leg) {
  start = if leg.previous is some(at) { @windows[at] } else { Window { earliest: 0, latest: 0 } }
  end = @add_event(start.later_by(leg.fewest_ticks, leg.most_ticks))
  if leg.previous is some(at) { @tie(at, end, leg.fewest_ticks, leg.most_ticks) }
}

// Ties the members to one moment, with the least spread that's possible.
fn Network.add_finale(edit self, members: [Int], horizon: Int) {
  moment = @add_event(Window { earliest: 0, latest: horizon })
  var too_small = -1, enough = horizon
  while enough - too_small > 1 {
    spread = if too_small < 0 { 0 } else { (too_small + enough) / 2 }
    if @allows(moment, members, spread) { enough = spread } else { too_small = spread }
  }

  for member in members { @tie(moment, member, 0, enough) }
  if not @narrow(members) { panic("that spread was allowed") }
}

fn Network.allows(edit self, moment: Int, members: [Int], spread: Int) -> Bool {
  for member in members { @tie(moment, member, 0, spread) }
  is_possible = @narrow(members)

  for (event, window) in @former { @windows[event] = window }
  for member in members { @ties[member].pop() }
  @ties[moment].clear()
  is_possible
}

fn Network.tie(edit self, first: Int, second: Int, least: Int, most: Int) {
  @ties[first].push(Tie { other: second, least, most })
  @ties[second].push(Tie { other: first, least: -most, most: -least })
}

fn Network.fix_in_middle(edit self, event: Int) {
  middle = (@windows[event].earliest + @windows[event].latest) / 2
  @windows[event] = Window { earliest: middle, latest: middle }
  if not @narrow([event]) { panic("any tick of a narrowed window works") }
}

// Passes changes on until each window has only ticks that some schedule uses, or returns false if
// there's no schedule. As in Bellman-Ford, it settles in a round for each event or never does.
fn Network.narrow(edit self, changed: [Int]) -> Bool {
  @former.clear()
  @next.clear()
  @next.extend(changed)
  first_round = @round + 1
  for _ in 0..=@windows.size {
    swap(edit @frontier, edit @next)
    @next.clear()
    @round += 1
    for event in @frontier {
      for tie in @ties[event] {
        window = @windows[tie.other]
        narrowed = window.within(@windows[event].later_by(tie.least, tie.most))
        if narrowed.earliest > narrowed.latest { return false }
        if narrowed == window { continue }

        @windows[tie.other] = narrowed
        last_round = replace(edit @queued_in[tie.other], @round)
        if last_round < first_round { @former.push((tie.other, window)) }
        if last_round < @round { @next.push(tie.other) }
      }
    }

    if @next.is_empty() { return true }
  }

  false
}

fn Window.later_by(self, least: Int, most: Int) -> Window {
  Window { earliest: @earliest + least, latest: @latest + most }
}

fn Window.within(self, other: Window) -> Window {
  Window { earliest: max(@earliest, other.earliest), latest: min(@latest, other.latest) }
}
