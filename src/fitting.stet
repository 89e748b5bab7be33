// A schedule takes any time in a leg's range to be possible, but a short leg can take only some.
// This searches near a schedule for ends that the legs can really keep to, a finale at a time.
import ./course { Leg }

// How far an end may move. A short leg's times are about 13 ticks apart, and a wavy one's can be
// farther near its limit.
const max_shift = 31

// A search that can't succeed could take long to find that out. So each has some steps for its
// legs, and what the earlier ones left of theirs and of those that are to spare.
const spare_steps = 200_000

fn steps_for(leg_count: Int) -> Int { 1000 + 40 * leg_count }

// `planned` has each leg's end. `can_take` is given a leg, and a time from when it begins. Returns
// new ends for the legs that lead to the finales.
//
// Those that were planned to be together go first, and none is changed for a later one. A finale's
// marks keep their ends if they can, since later ones count on that. If not, they stay within the
// tolerance, or as close as was planned. If they can't do that either, its legs get no ends.
pub fn fit(
  legs: [Leg],
  planned: [Int],
  finales: [List<Int>],
  tolerance: Int,
  can_take: fn(Int, Int) -> Bool,
) -> List<Int?> {
  var search = Search { legs, nodes: planned.map(end => Node { planned: end }) }
  together = finales.filter(members => spread_of(planned, members) <= tolerance)
  apart = finales.filter(members => spread_of(planned, members) > tolerance)
  for members in together + apart {
    search.fit(members, max(tolerance, spread_of(planned, members)), can_take)
  }

  search.nodes.map(node => node.end())
}

pub fn spread_of(ends: [Int], members: [Int]) -> Int {
  ticks = members.map(member => ends[member])
  (ticks.max() else 0) - (ticks.min() else 0)
}

// A leg's ends are numbered by their ranks, which `shift_at` turns into ticks.
data Node {
  planned: Int,
  chosen: Int? = none,    // the rank of its end
  is_open: Bool = false,  // It leads to the present finale, and to none that was fitted before.
  next: List<Int> = [],   // the open legs that follow it
  ruled_out: u64 = 0,     // a bit for each rank that it may not have
}

fn Node.end_at(self, rank: Int) -> Int { @planned + shift_at(rank) }

fn Node.end(self) -> Int? { @chosen.map(rank => @end_at(rank)) }

fn Node.rule_out(edit self, rank: Int) { @ruled_out |= u64(1) << rank }

type Search { legs: [Leg], nodes: List<Node>, steps_left: Int = spare_steps }

// The shifts go 0, -1, 1, -2, 2 and so on.
const shift_count = 2 * max_shift + 1

fn shift_at(rank: Int) -> Int {
  if rank % 2 == 0 { rank / 2 } else { -(rank + 1) / 2 }
}

fn Search.fit(edit self, members: [Int], spread: Int, can_take: fn(Int, Int) -> Bool) {
  open = @open_up(members)
  ticks = members.map(member => @nodes[member].planned)
  (some(earliest), some(latest)) = (ticks.min(), ticks.max()) else return

  @steps_left += steps_for(open.size)
  var is_fitted = @try_ends(open, members, (planned, end) => end == planned, can_take)

  @steps_left += steps_for(open.size)
  for rank in 0..shift_count {
    if is_fitted or @steps_left == 0 { break }
    first = (earliest + latest) / 2 - spread / 2 + shift_at(rank)
    is_fitted =
      @try_ends(open, members, (_, end) => first <= end and end - spread <= first, can_take)
  }

  for at in open {
    edit node = @nodes[at]
    node = Node { planned: node.planned, chosen: if is_fitted { node.chosen } else { none } }
  }
}

// Returns the legs that lead to the members and have no ends yet.
fn Search.open_up(edit self, members: [Int]) -> List<Int> {
  var open = List<Int>()
  for member in members {
    var at = member
    while @nodes[at].chosen is none and not replace(edit @nodes[at].is_open, true) {
      open.push(at)
      at = @legs[at].previous else break
    }
  }

  for at in open {
    if @open_previous(at) is some(previous) { @nodes[previous].next.push(at) }
  }

  open
}

fn Search.open_previous(self, at: Int) -> Int? {
  previous = try @legs[at].previous
  if @nodes[previous].is_open { previous } else { none }
}

// Gives each open leg the nearest end that it can have. If it can have none, the end of its
// previous leg is ruled out, and that one goes again. `allows` is given a member's planned end and
// another.
fn Search.try_ends(
  edit self,
  open: [Int],
  members: [Int],
  allows: fn(Int, Int) -> Bool,
  can_take: fn(Int, Int) -> Bool,
) -> Bool {
  for at in open { (@nodes[at].chosen, @nodes[at].ruled_out) = (none, 0) }
  for member in members {
    edit node = @nodes[member]
    if node.end() is some(end) and not allows(node.planned, end) { return false }
    for rank in 0..shift_count {
      if not allows(node.planned, node.end_at(rank)) { node.rule_out(rank) }
    }
  }

  var waiting = open.filter(at => @open_previous(at) is none)
  while waiting.pop() is some(at) {
    if @steps_left == 0 { return false }
    @steps_left -= 1

    // If the leg before has lost its end, this one goes again once that has another.
    if @legs[at].previous is some(previous) and @nodes[previous].chosen is none { continue }

    begins = @legs[at].begins(previous => @nodes[previous].end() else panic("it has an end"))
    if @nodes[at].nearest_rank(end => can_take(at, end - begins)) is some(rank) {
      if replace(edit @nodes[at].chosen, rank) != rank { waiting.extend(@nodes[at].next) }
      continue
    }

    previous = @open_previous(at) else return false
    edit before = @nodes[previous]
    before.rule_out(before.chosen.take() else panic("a leg begins at that end"))
    waiting.push(previous)
  }

  true
}

inline fn Node.nearest_rank(self, is_possible: fn(Int) -> Bool) -> Int? {
  for rank in 0..shift_count {
    if (@ruled_out >> rank) & 1 == 0 and is_possible(@end_at(rank)) { return rank }
  }

  none
}
