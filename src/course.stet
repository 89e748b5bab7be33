// A drawing as balancing sees it: its tracks are cut into legs, each with a range of times.
import parallel
import ./drawing { Branch, Drawing, Wait }
import ./sharing
import ./spacing { Span }
import ./track { Track }

pub data Course {
  tracks: [Track],
  legs: List<Leg>,
  timers: List<Timer>,       // in the drawing's order
  finales: List<List<Int>>,  // the legs that end at each one's marks, in order
  tolerance: Int,
  groups: List<Int>,  // how the legs are shared among the cores
}

// A leg is a part of a branch that ends at a mark, a timer or the branch's end. Its ticks include
// the hop from the parent, if it's a branch's first leg, but not its timers' waits.
pub data Leg {
  branch: Int,
  span: Span,
  previous: Int?,  // It's earlier in the list.
  handover: Int,   // the time of that hop
  fewest_ticks: Int = 0,
  most_ticks: Int = 0,
}

// A timer adds a wait to a leg's time. It holds the leg's last domino, or for a late start, its
// first.
pub data Timer { leg: Int, least: Size, most: Size, is_late_start: Bool = false }
  where least <= most

// A leg begins as its previous one ends, or else at tick 0.
pub inline fn Leg.begins(self, end_of: fn(Int) -> Int) -> Int {
  if @previous is some(previous) { end_of(previous) } else { 0 }
}

// Returns the pitches that come closest to taking this long, less the least that a pitch can be,
// and how long they really take.
pub fn Leg.space(self, tracks: [Track], ticks: Int) -> (List<u8>, Int) {
  spaced = spacing.space(tracks[@branch], @span, ticks - @handover)
  stations = spaced.stations[..]
  pitches =
    List.filled_by(stations.size - 1, at => u8(stations[at + 1] - stations[at] - spacing.min_pitch))
  (pitches, @handover + spaced.ticks)
}

pub fn Leg.can_take(self, tracks: [Track], ticks: Int) -> Bool {
  @handover + spacing.space(tracks[@branch], @span, ticks - @handover).ticks == ticks
}

fn Leg.allow_even_spacings(edit self, tracks: [Track]) {
  @fewest_ticks = @handover + spacing.fewest_ticks(tracks[@branch], @span)
  @most_ticks = @handover + spacing.most_ticks(tracks[@branch], @span)
}

pub fn Leg.allow_uneven_spacings(edit self, tracks: [Track]) {
  (fewest, most) = spacing.uneven_limits(tracks[@branch], @span)
  (@fewest_ticks, @most_ticks) = (@handover + fewest, @handover + most)
}

pub fn Leg.allow_only(edit self, ticks: Int) { (@fewest_ticks, @most_ticks) = (ticks, ticks) }

// Each leg is allowed the times from its quickest even spacing to its slowest.
pub fn Course.new(drawn: Drawing, tracks: [Track]) -> Course {
  var (legs, timers, finales) = cut_legs(drawn, tracks)
  groups = sharing.groups(
    legs.size,
    at => 20 + (legs[at].span.to - legs[at].span.from) / spacing.max_pitch,
  )

  parallel.parts(edit legs, groups, (_, edit part) => {
    for edit leg in part { leg.allow_even_spacings(tracks) }
  })

  Course { tracks, legs, timers, finales, tolerance: drawn.tolerance, groups }
}

fn cut_legs(drawn: Drawing, tracks: [Track]) -> (List<Leg>, List<Timer>, List<List<Int>>) {
  var legs = List<Leg>(), timers = List<Timer>(), last_legs = List<Int>()
  var finales = List.filled(drawn.finales.size, List<Int>())
  for at, branch in drawn.branches {
    var from = 0, previous: Int? = none, handover = 0
    if branch.parent is some(parent) {
      previous = last_legs[parent]
      tip = tracks[parent].domino_at(tracks[parent].length())
      handover = spacing.hop_ticks(tip, tracks[at].domino_at(0))
    }

    ends = leg_ends(branch)
    for wait in branch.waits {
      leg = legs.size + ends.partition_point(((point, _)) => point < wait.point)
      timers.push(Timer {
        leg,
        least: wait.least,
        most: wait.most,
        is_late_start: is_late_start(branch, wait),
      })
    }

    drawn_stations = tracks[at].stations.last_items(branch.points.size)  // without the lead-in's
    for (point, finale) in ends {
      to = drawn_stations[point]
      if to - from < spacing.min_pitch {
        fail branch.mistake("has no room for a domino before {branch.points[point]}")
      }

      if finale is some(number) { finales[number].push(legs.size) }
      legs.push(Leg { branch: at, span: Span { from, to }, previous, handover })
      (from, previous, handover) = (to, legs.size - 1, 0)
    }

    last_legs.push(legs.size - 1)
  }

  (legs, timers, finales)
}

fn is_late_start(branch: Branch, wait: Wait) -> Bool { branch.parent is none and wait.point == 0 }

// Returns the points that legs end at, each with its finale if it's marked.
fn leg_ends(branch: Branch) -> List<(Int, Int?)> {
  var ends = List<(Int, Int?)>()
  for mark in branch.marks { ends.push((mark.point, mark.finale)) }
  for wait in branch.waits {
    if not is_late_start(branch, wait) { ends.push((wait.point, none)) }
  }

  ends.push((branch.points.size - 1, none))

  // Of those at one point, this keeps the first, which has any finale.
  ends.sort_by(((point, _)) => point)
  ends.dedup_by(((point, _)) => point)
  ends
}
