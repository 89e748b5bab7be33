// Turns a drawing into a place for each domino, balanced so that the finales should coincide.
import parallel
import ./drawing { Branch, Drawing, Wait }
import ./dominoes { Dominoes, Id, Packed, Run, pack }
import ./field { Field }
import ./fitting { spread_of }
import ./sharing
import ./spacing { Span }
import ./timing { Schedule }
import ./tracing { trace_tracks }
import ./track { Track }

pub data Layout {
  field: Frozen<Field>,
  runs: List<Run>,  // one for each branch
  starts: List<Id>,
  finales: List<List<Id>>,  // the marked dominoes
  waits: Map<Id, Size>,     // for each timer's domino, in the drawing's order
}

pub fn Layout.branch_of(self, id: Id) -> Int { @runs.partition_point(run => run.last < id) }

// The dominoes may be in each other's way, until `collisions.check_room` says otherwise.
pub fn arrange(drawn: Drawing) -> Layout {
  Placed { dominoes, runs, starts, finales, waits } = place(drawn)
  Layout { field: Frozen.of(Field(dominoes)), runs, starts, finales, waits }
}

// A layout before it's indexed, by when the tracks have been freed.
data Placed {
  dominoes: Dominoes,
  runs: List<Run>,
  starts: List<Id>,
  finales: List<List<Id>>,
  waits: Map<Id, Size>,
}

fn place(drawn: Drawing) -> Placed {
  tracks = trace_tracks(drawn.branches)
  (legs, timers) = cut_legs(drawn.branches, tracks)
  groups = sharing.groups(
    legs.size,
    at => 20 + (legs[at].span.to - legs[at].span.from) / spacing.max_pitch,
  )
  course = Course {
    tracks,
    groups,
    timers,
    finale_count: drawn.finales.size,
    tolerance: drawn.tolerance,
  }

  Balance { spacings, settled } =
    course.balance_first_foremost(legs, time_legs(legs, groups, tracks))

  // A leg has a domino at the end of each pitch, and a branch's first leg has one before those.
  var runs = List<Run>(), starts = List<Id>(), bounds: List<Int> = [0]
  var finales = List.filled(drawn.finales.size, List<Id>())
  for at, leg in legs {
    first = u32(bounds[at])
    bounds.push(first + spacings[at].pitches.size + Int(leg.span.from == 0))
    last = u32(bounds[at + 1] - 1)
    if leg.span.from == 0 { runs.push(Run { branch: leg.branch, first, last }) }
    if leg.previous is none { starts.push(first) }
    runs[leg.branch].last = last
    if leg.finale is some(finale) { finales[finale].push(last) }
  }

  var waits = Map<Id, Size>()
  for at, timer in timers {
    id = if timer.is_late_start { bounds[timer.leg] } else { bounds[timer.leg + 1] - 1 }
    waits[u32(id)] = settled.waits[at]
  }

  var packed = List<Packed>.filled(bounds[legs.size], 0)
  parallel.parts(edit packed, groups.map(at => bounds[at]), (group, edit part) => {
    offset = bounds[groups[group]]
    for at in groups[group]..groups[group + 1] {
      edit places = part[bounds[at] - offset..bounds[at + 1] - offset]
      stand_along(tracks[legs[at].branch], legs[at].span.from, spacings[at].pitches, edit places)
    }
  })

  Placed { dominoes: Dominoes { packed }, runs, starts, finales, waits }
}

simd fn stand_along(path: Track, from: Int, pitches: [u8], edit places: [Packed]) {
  var mark = path.bookmark_at(from), station = from
  skipped = places.size - pitches.size
  if skipped > 0 { places[0] = pack(path.next_domino(edit mark, from)) }
  for at, pitch in pitches {
    station += spacing.min_pitch + pitch
    places[skipped + at] = pack(path.next_domino(edit mark, station))
  }
}

// A leg's pitches, less the least that one can be, and when it was taken to begin and so ends.
data Spacing { pitches: List<u8>, begins: Int, ends: Int }

// Each leg counts from when the one before really ends, so that small errors don't add up. That's
// nearly always when it should, so the legs are spaced side by side, and then put right.
fn space_legs(
  legs: [Leg],
  groups: [Int],
  tracks: [Track],
  ends: [Int],
  tolerance: Int,
) -> List<Spacing> {
  var spacings = sharing.map(groups, at => {
    space_leg(legs[at], tracks, legs[at].begins(previous => ends[previous]), ends[at])
  })

  begins = legs.map(leg => leg.begins(previous => spacings[previous].ends))
  redo = sharing.groups(legs.size, at => if spacings[at].begins == begins[at] {
    0
  } else {
    spacings[at].pitches.size
  })

  parallel.parts(edit spacings, redo, (group, edit part) => {
    for offset, edit spaced in part {
      at = redo[group] + offset
      if spaced.begins != begins[at] { spaced = space_leg(legs[at], tracks, begins[at], ends[at]) }
    }
  })

  var finales = Map<Int, Arrivals>()
  for at, leg in legs {
    real = leg.begins(previous => spacings[previous].ends)
    edit spaced = spacings[at]
    if spaced.begins != real { spaced = space_leg(leg, tracks, real, ends[at]) }

    // A short leg can't take just any time, so two marks may miss theirs on opposite sides. If that
    // parts them, the later one tries missing as the first did.
    finale = leg.finale else continue
    first = Arrivals {
      first_miss: spaced.ends - ends[at],
      earliest: spaced.ends,
      latest: spaced.ends,
    }

    edit arrivals = finales.get_or_insert(finale, first)
    if arrivals.first_miss != 0 and arrivals.with(spaced.ends).spread() > tolerance {
      other = space_leg(leg, tracks, real, ends[at] + arrivals.first_miss)
      if arrivals.with(other.ends).spread() <= tolerance { spaced = other }
    }

    arrivals = arrivals.with(spaced.ends)
  }

  spacings
}

// When a finale's marks fall, of those that have been spaced.
data Arrivals { first_miss: Int, earliest: Int, latest: Int }

fn Arrivals.with(self, tick: Int) -> Arrivals {
  Arrivals { ..self, earliest: min(@earliest, tick), latest: max(@latest, tick) }
}

fn Arrivals.spread(self) -> Int { @latest - @earliest }

fn space_leg(leg: Leg, tracks: [Track], begins: Int, ends: Int) -> Spacing {
  spaced = spacing.space(tracks[leg.branch], leg.span, ends - begins)
  stations = spaced.stations[..]
  pitches =
    List.filled_by(stations.size - 1, at => u8(stations[at + 1] - stations[at] - spacing.min_pitch))
  Spacing { pitches, begins, ends: begins + spaced.ticks }
}

// A branch is cut into legs at its marks and timers. `handover` is the time of the hop from its
// parent, and `waited` is that of its timers, once they're set.
data Leg { branch: Int, span: Span, previous: Int?, handover: Int, finale: Int?, waited: Int = 0 }

// A timer holds the last domino of a leg, or for a late start, the first.
data Timer { leg: Int, is_late_start: Bool, wait: Wait }

// It makes no difference to the spacing where a leg waits, so this counts that as coming first.
fn Leg.begins(self, end_of: fn(Int) -> Int) -> Int {
  @handover + @waited + if @previous is some(previous) { end_of(previous) } else { 0 }
}

fn cut_legs(branches: [Branch], tracks: [Track]) -> (List<Leg>, List<Timer>) {
  var legs = List<Leg>(), timers = List<Timer>(), last_legs = List<Int>()
  for at, branch in branches {
    var from = 0, previous: Int? = none, handover = 0
    if branch.parent is some(parent) {
      previous = last_legs[parent]
      tip = tracks[parent].domino_at(tracks[parent].length())
      handover = spacing.hop_ticks(tip, tracks[at].domino_at(0))
    }

    ends = leg_ends(branch)
    for wait in branch.waits {
      leg = legs.size + ends.partition_point(((point, _)) => point < wait.point)
      timers.push(Timer { leg, is_late_start: is_late_start(branch, wait), wait })
    }

    drawn_stations = tracks[at].stations.last_items(branch.points.size)  // without the lead-in's
    for (point, finale) in ends {
      to = drawn_stations[point]
      if to - from < spacing.min_pitch {
        fail branch.mistake("has no room for a domino before {branch.points[point]}")
      }

      legs.push(Leg { branch: at, span: Span { from, to }, previous, handover, finale })
      (from, previous, handover) = (to, legs.size - 1, 0)
    }

    last_legs.push(legs.size - 1)
  }

  (legs, timers)
}

fn is_late_start(branch: Branch, wait: Wait) -> Bool { branch.parent is none and wait.point == 0 }

// Returns the points that legs end at, each with its finale if it's marked.
fn leg_ends(branch: Branch) -> List<(Int, Int?)> {
  var ends = List<(Int, Int?)>()
  for mark in branch.marks { ends.push((mark.point, mark.finale)) }
  for wait in branch.waits {
    if not is_late_start(branch, wait) { ends.push((wait.point, none)) }
  }

  ends.push((branch.points.size - 1, none))

  // Of those at one point, this keeps the first, which has any finale.
  ends.sort_by(((point, _)) => point)
  ends.dedup_by(((point, _)) => point)
  ends
}

fn time_legs(legs: [Leg], groups: [Int], tracks: [Track]) -> List<timing.Leg> {
  sharing.map(groups, at => {
    leg = legs[at]
    timing.Leg {
      previous: leg.previous,
      fewest_ticks: leg.handover + spacing.fewest_ticks(tracks[leg.branch], leg.span),
      most_ticks: leg.handover + spacing.most_ticks(tracks[leg.branch], leg.span),
    }
  })
}

// What stays the same while a drawing's legs are balanced.
data Course { tracks: [Track], groups: [Int], timers: [Timer], finale_count: Int, tolerance: Int }

// The legs' spacings, and the ends and the waits that they lead to.
data Balance { spacings: List<Spacing>, settled: Schedule }

// Later finales can pull the first to times that its legs can't take. So if it's apart, this tries
// it by itself. If it's then together, its legs keep those times, and the others get the rest.
fn Course.balance_first_foremost(self, legs: [Leg], timed: [timing.Leg]) -> Balance {
  (finales, joint) = (@marked_legs(legs), @balance(legs, timed))
  if finales.size < 2 or not @is_apart(joint, finales[0]) { return joint }

  unmarked = legs.map(leg => Leg { ..leg, finale: if leg.finale == 0 { 0 } else { none } })
  var ranges = timed.list(), alone = @balance(unmarked, timed)

  // A later mark on the way fixes a domino in place. Uneven spacings may win back what that costs.
  leads = timing.lead_to_finales(timed, finales[..1])
  if @is_apart(alone, finales[0]) and finales[1..].any(members => members.any(at => leads[at])) {
    for at, leg in legs {
      if not leads[at] { continue }
      (fewest, most) = spacing.uneven_limits(@tracks[leg.branch], leg.span)
      ranges[at].fewest_ticks = leg.handover + fewest
      ranges[at].most_ticks = leg.handover + most
    }

    alone = @balance(unmarked, ranges)
  }

  if @is_apart(alone, finales[0]) { return joint }

  for at, real in real_times(legs, alone.spacings) {
    if leads[at] { ranges[at] = real }
  }

  @better(@balance(legs, ranges), alone, finales)
}

fn Course.is_apart(self, balance: Balance, members: [Int]) -> Bool {
  spread_of(balance.settled.ends, members) > @tolerance
}

// `timed` has the times that each leg's spacing is taken to be able to take.
fn Course.balance(self, take legs: List<Leg>, timed: [timing.Leg]) -> Balance {
  finales = @marked_legs(legs)
  planned = @schedule(timed, finales)
  for at, timer in @timers { legs[timer.leg].waited += planned.waits[at] }
  spacings = space_legs(legs, @groups, @tracks, planned.ends, @tolerance)
  ends = spacings.map(spaced => spaced.ends)
  if not @is_parted(ends, planned, finales) {
    return Balance { spacings, settled: Schedule { ends, waits: planned.waits } }
  }

  reset = @with_timers_reset(legs, spacings, finales)
  if not @is_parted(reset.settled.ends, planned, finales) { return reset }
  @better(reset, @fitted(legs, timed, planned, finales), finales)
}

fn Course.marked_legs(self, legs: [Leg]) -> List<List<Int>> {
  var finales = List.filled(@finale_count, List<Int>())
  for at, leg in legs {
    if leg.finale is some(finale) { finales[finale].push(at) }
  }

  finales
}

fn Course.schedule(self, take timed: List<timing.Leg>, finales: [List<Int>]) -> Schedule {
  ranges = @timers.map(timer => {
    timing.Timer { leg: timer.leg, least: timer.wait.least, most: timer.wait.most }
  })

  timing.schedule(timed, ranges, finales, @tolerance)
}

// Says whether legs that missed their times have parted a finale, or widened one that's apart.
fn Course.is_parted(self, ends: [Int], planned: Schedule, finales: [List<Int>]) -> Bool {
  finales.any(
    members => spread_of(ends, members) > max(spread_of(planned.ends, members), @tolerance)
  )
}

// The shortest waits leave the spacing no room to make up for a short leg that misses its time. So
// this sets the timers again, for the times that the legs really take.
fn Course.with_timers_reset(
  self,
  legs: [Leg],
  take spacings: List<Spacing>,
  finales: [List<Int>],
) -> Balance {
  real = real_times(legs, spacings)
  Balance { spacings, settled: @schedule(real, finales) }
}

fn real_times(legs: [Leg], spacings: [Spacing]) -> List<timing.Leg> {
  List.filled_by(legs.size, at => {
    ticks = legs[at].handover + spacings[at].ends - spacings[at].begins
    timing.Leg { previous: legs[at].previous, fewest_ticks: ticks, most_ticks: ticks }
  })
}

// Spaces the legs again, for ends near the planned ones that they can keep to exactly.
fn Course.fitted(
  self,
  take legs: List<Leg>,
  timed: [timing.Leg],
  planned: Schedule,
  finales: [List<Int>],
) -> Balance {
  var trials = timed.map(range => Trials { range })
  for timer in @timers {
    trials[timer.leg].least_wait += timer.wait.least
    trials[timer.leg].most_wait += timer.wait.most
  }

  befores = legs.map(leg => leg.previous)
  found = fitting.fit(befores, planned.ends, finales, @tolerance, (at, ticks) => {
    trials[at].shortest_wait(legs[at], @tracks, ticks) is not none
  })

  ends = List.filled_by(legs.size, at => found[at] else planned.ends[at])
  for at, edit leg in legs {
    if found[at] is none { continue }
    ticks = ends[at] - (leg.previous.map(previous => ends[previous]) else 0)
    leg.waited = trials[at].shortest_wait(leg, @tracks, ticks) else panic("it was found to fit")
  }

  // With no tolerance to exceed, a mark never leaves its new end to miss as another did.
  spacings = space_legs(legs, @groups, @tracks, ends, tolerance: Int.max_value())
  @with_timers_reset(legs, spacings, finales)
}

// Which times a leg's spacing was found to take exactly, and which it misses.
data Trials {
  range: timing.Leg,
  least_wait: Int = 0,
  most_wait: Int = 0,
  hits: Map<Int, Bool> = Map(),
}

// Returns the least that the leg's timers can wait, if it's to take just this long with them.
fn Trials.shortest_wait(edit self, leg: Leg, tracks: [Track], ticks: Int) -> Int? {
  least = max(@least_wait, ticks - @range.most_ticks)
  for wait in least..=min(@most_wait, ticks - @range.fewest_ticks) {
    if @is_hit(tracks[leg.branch], leg.span, ticks - wait - leg.handover) { return wait }
  }

  none
}

fn Trials.is_hit(edit self, path: Track, span: Span, ticks: Int) -> Bool {
  @hits.get_or_insert_by(ticks, () => spacing.space(path, span, ticks).ticks == ticks)
}

fn Course.better(self, take one: Balance, take other: Balance, finales: [List<Int>]) -> Balance {
  if @rank(other, finales) < @rank(one, finales) { other } else { one }
}

// As in a schedule, which finales are apart counts first, then the others' spreads, then their own.
fn Course.rank(self, balance: Balance, finales: [List<Int>]) -> List<Int> {
  spreads = finales.map(members => spread_of(balance.settled.ends, members))
  spreads.map(spread => Int(spread > @tolerance)) + spreads.sorted_by(spread => spread > @tolerance)
}
