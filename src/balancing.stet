// Chooses the legs' spacings and the timers' waits, so that the finales should coincide.
import ./course { Leg, Timer }
import ./fitting { spread_of }
import ./pacing { Spacing, space_legs }
import ./sharing
import ./spacing { Span }
import ./timing { Schedule }
import ./track { Track }

pub fn time_legs(legs: [Leg], groups: [Int], tracks: [Track]) -> List<timing.Leg> {
  sharing.map(groups, at => {
    leg = legs[at]
    timing.Leg {
      previous: leg.previous,
      fewest_ticks: leg.handover + spacing.fewest_ticks(tracks[leg.branch], leg.span),
      most_ticks: leg.handover + spacing.most_ticks(tracks[leg.branch], leg.span),
    }
  })
}

// What stays the same while a drawing's legs are balanced.
pub data Course {
  tracks: [Track],
  groups: [Int],
  timers: [Timer],
  finale_count: Int,
  tolerance: Int,
}

// The legs' spacings, and the ends and the waits that they lead to.
pub data Balance { spacings: List<Spacing>, settled: Schedule }

// Later finales can pull the first to times that its legs can't take. So if it's apart, this tries
// it by itself. If it's then together, its legs keep those times, and the others get the rest.
pub fn Course.balance_first_foremost(self, legs: [Leg], timed: [timing.Leg]) -> Balance {
  (finales, joint) = (@marked_legs(legs), @balance(legs, timed))
  if finales.size < 2 or not @is_apart(joint, finales[0]) { return joint }

  unmarked = legs.map(leg => Leg { ..leg, finale: if leg.finale == 0 { 0 } else { none } })
  var ranges = timed.list(), alone = @balance(unmarked, timed)

  // A later mark on the way fixes a domino in place. Uneven spacings may win back what that costs.
  leads = timing.lead_to_finales(timed, finales[..1])
  if @is_apart(alone, finales[0]) and finales[1..].any(members => members.any(at => leads[at])) {
    for at, leg in legs {
      if not leads[at] { continue }
      (fewest, most) = spacing.uneven_limits(@tracks[leg.branch], leg.span)
      ranges[at].fewest_ticks = leg.handover + fewest
      ranges[at].most_ticks = leg.handover + most
    }

    alone = @balance(unmarked, ranges)
  }

  if @is_apart(alone, finales[0]) { return joint }

  for at, real in real_times(legs, alone.spacings) {
    if leads[at] { ranges[at] = real }
  }

  @better(@balance(legs, ranges), alone, finales)
}

fn Course.is_apart(self, balance: Balance, members: [Int]) -> Bool {
  spread_of(balance.settled.ends, members) > @tolerance
}

// `timed` has the times that each leg's spacing is taken to be able to take.
fn Course.balance(self, take legs: List<Leg>, timed: [timing.Leg]) -> Balance {
  finales = @marked_legs(legs)
  planned = @schedule(timed, finales)
  for at, timer in @timers { legs[timer.leg].waited += planned.waits[at] }
  spacings = space_legs(legs, @groups, @tracks, planned.ends, @tolerance)
  ends = spacings.map(spaced => spaced.ends)
  if not @is_parted(ends, planned, finales) {
    return Balance { spacings, settled: Schedule { ends, waits: planned.waits } }
  }

  reset = @with_timers_reset(legs, spacings, finales)
  if not @is_parted(reset.settled.ends, planned, finales) { return reset }
  @better(reset, @fitted(legs, timed, planned, finales), finales)
}

fn Course.marked_legs(self, legs: [Leg]) -> List<List<Int>> {
  var finales = List.filled(@finale_count, List<Int>())
  for at, leg in legs {
    if leg.finale is some(finale) { finales[finale].push(at) }
  }

  finales
}

fn Course.schedule(self, take timed: List<timing.Leg>, finales: [List<Int>]) -> Schedule {
  ranges = @timers.map(timer => {
    timing.Timer { leg: timer.leg, least: timer.wait.least, most: timer.wait.most }
  })

  timing.schedule(timed, ranges, finales, @tolerance)
}

// Says whether legs that missed their times have parted a finale, or widened one that's apart.
fn Course.is_parted(self, ends: [Int], planned: Schedule, finales: [List<Int>]) -> Bool {
  finales.any(
    members => spread_of(ends, members) > max(spread_of(planned.ends, members), @tolerance)
  )
}

// The shortest waits leave the spacing no room to make up for a short leg that misses its time. So
// this sets the timers again, for the times that the legs really take.
fn Course.with_timers_reset(
  self,
  legs: [Leg],
  take spacings: List<Spacing>,
  finales: [List<Int>],
) -> Balance {
  real = real_times(legs, spacings)
  Balance { spacings, settled: @schedule(real, finales) }
}

fn real_times(legs: [Leg], spacings: [Spacing]) -> List<timing.Leg> {
  List.filled_by(legs.size, at => {
    ticks = legs[at].handover + spacings[at].ends - spacings[at].begins
    timing.Leg { previous: legs[at].previous, fewest_ticks: ticks, most_ticks: ticks }
  })
}

// Spaces the legs again, for ends near the planned ones that they can keep to exactly.
fn Course.fitted(
  self,
  take legs: List<Leg>,
  timed: [timing.Leg],
  planned: Schedule,
  finales: [List<Int>],
) -> Balance {
  var trials = timed.map(range => Trials { range })
  for timer in @timers {
    trials[timer.leg].least_wait += timer.wait.least
    trials[timer.leg].most_wait += timer.wait.most
  }

  befores = legs.map(leg => leg.previous)
  found = fitting.fit(befores, planned.ends, finales, @tolerance, (at, ticks) => {
    trials[at].shortest_wait(legs[at], @tracks, ticks) is not none
  })

  ends = List.filled_by(legs.size, at => found[at] else planned.ends[at])
  for at, edit leg in legs {
    if found[at] is none { continue }
    ticks = ends[at] - (leg.previous.map(previous => ends[previous]) else 0)
    leg.waited = trials[at].shortest_wait(leg, @tracks, ticks) else panic("it was found to fit")
  }

  // With no tolerance to exceed, a mark never leaves its new end to miss as another did.
  spacings = space_legs(legs, @groups, @tracks, ends, tolerance: Int.max_value())
  @with_timers_reset(legs, spacings, finales)
}

// Which times a leg's spacing was found to take exactly, and which it misses.
data Trials {
  range: timing.Leg,
  least_wait: Int = 0,
  most_wait: Int = 0,
  hits: Map<Int, Bool> = Map(),
}

// Returns the least that the leg's timers can wait, if it's to take just this long with them.
fn Trials.shortest_wait(edit self, leg: Leg, tracks: [Track], ticks: Int) -> Int? {
  least = max(@least_wait, ticks - @range.most_ticks)
  for wait in least..=min(@most_wait, ticks - @range.fewest_ticks) {
    if @is_hit(tracks[leg.branch], leg.span, ticks - wait - leg.handover) { return wait }
  }

  none
}

fn Trials.is_hit(edit self, path: Track, span: Span, ticks: Int) -> Bool {
  @hits.get_or_insert_by(ticks, () => spacing.space(path, span, ticks).ticks == ticks)
}

fn Course.better(self, take one: Balance, take other: Balance, finales: [List<Int>]) -> Balance {
  if @rank(other, finales) < @rank(one, finales) { other } else { one }
}

// As in a schedule, which finales are apart counts first, then the others' spreads, then their own.
fn Course.rank(self, balance: Balance, finales: [List<Int>]) -> List<Int> {
  spreads = finales.map(members => spread_of(balance.settled.ends, members))
  spreads.map(spread => Int(spread > @tolerance)) + spreads.sorted_by(spread => spread > @tolerance)
}
