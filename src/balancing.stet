// Chooses the legs' spacings and the timers' waits, so that the finales should coincide.
import ./course { Course, Leg }
import ./fitting { spread_of }
import ./pacing { Aims, Spacing }
import ./timing { Schedule }
import ./track { Track }

// The legs' spacings, and the ends and the waits that they lead to.
pub data Balance { spacings: List<Spacing>, settled: Schedule }

// Later finales can pull the first to times that its legs can't take. So if it's apart, this tries
// it by itself. If it's then together, its legs keep those times, and the others get the rest.
pub fn balance(course: Course) -> Balance {
  joint = balance_jointly(course)
  if course.finales.size < 2 or not is_first_apart(course, joint) { return joint }

  var lone = Course { ..course, finales: course.finales[..1].list() }
  var alone = balance_jointly(lone)

  // A later mark on the way fixes a domino in place. Uneven spacings may win back what that costs.
  leads = timing.lead_to_finales(course.legs, lone.finales)
  if is_first_apart(course, alone)
      and course.finales[1..].any(members => members.any(at => leads[at])) {
    for at, edit leg in lone.legs {
      if leads[at] { leg.allow_uneven_spacings(course.tracks) }
    }

    alone = balance_jointly(lone)
  }

  if is_first_apart(course, alone) { return joint }

  var rest = copy course
  for at, edit leg in rest.legs {
    if leads[at] { leg.allow_only(alone.spacings[at].ticks) }
  }

  better(course, balance_jointly(rest), alone)
}

fn is_first_apart(course: Course, balanced: Balance) -> Bool {
  spread_of(balanced.settled.ends, course.finales[0]) > course.tolerance
}

fn balance_jointly(course: Course) -> Balance {
  planned = timing.schedule(course.legs, course.timers, course.finales, course.tolerance)
  spacings = pacing.space_legs(course, aims_of(course, planned), course.tolerance)
  ends = spacings.map(spaced => spaced.ends)
  if not is_parted(course, ends, planned) {
    return Balance { spacings, settled: Schedule { ends, waits: planned.waits } }
  }

  reset = with_timers_reset(course, spacings)
  if not is_parted(course, reset.settled.ends, planned) { return reset }

  // With no tolerance to exceed, a mark never leaves its new end to miss as another did.
  fitted = pacing.space_legs(course, fitted_aims(course, planned), tolerance: Int.max_value())
  better(course, reset, with_timers_reset(course, fitted))
}

fn aims_of(course: Course, planned: Schedule) -> Aims {
  var waited = List.filled(course.legs.size, 0)
  for at, timer in course.timers { waited[timer.leg] += planned.waits[at] }
  Aims { ends: planned.ends, waited }
}

// Says whether legs that missed their times have parted a finale, or widened one that's apart.
fn is_parted(course: Course, ends: [Int], planned: Schedule) -> Bool {
  course.finales.any(members => {
    spread_of(ends, members) > max(spread_of(planned.ends, members), course.tolerance)
  })
}

// The shortest waits leave the spacing no room to make up for a short leg that misses its time. So
// this sets the timers again, for the times that the legs really take.
fn with_timers_reset(course: Course, take spacings: List<Spacing>) -> Balance {
  var legs = copy course.legs
  for at, edit leg in legs { leg.allow_only(spacings[at].ticks) }
  Balance {
    spacings,
    settled: timing.schedule(legs, course.timers, course.finales, course.tolerance),
  }
}

// Returns ends near the planned ones that the legs can keep to exactly, with the waits for those.
fn fitted_aims(course: Course, planned: Schedule) -> Aims {
  (legs, tracks) = (course.legs[..], course.tracks)
  var trials = List.filled(legs.size, Trials {})
  for timer in course.timers {
    trials[timer.leg].least_wait += timer.least
    trials[timer.leg].most_wait += timer.most
  }

  found = fitting.fit(legs, planned.ends, course.finales, course.tolerance, (at, ticks) => {
    trials[at].shortest_wait(legs[at], tracks, ticks) is not none
  })

  var aims = aims_of(course, planned)
  for at, leg in legs {
    aims.ends[at] = found[at] else continue
    ticks = aims.ends[at] - leg.begins(previous => aims.ends[previous])
    aims.waited[at] = trials[at].shortest_wait(leg, tracks, ticks) else panic("it was found to fit")
  }

  aims
}

// What a leg's timers can wait in all, and whether its spacing can take each time that was tried.
data Trials { least_wait: Int = 0, most_wait: Int = 0, hits: Map<Int, Bool> = Map() }

// Returns the least that the leg's timers can wait, if it's to take just this long with them.
fn Trials.shortest_wait(edit self, leg: Leg, tracks: [Track], ticks: Int) -> Int? {
  for wait in max(@least_wait, ticks - leg.most_ticks)..=min(@most_wait, ticks - leg.fewest_ticks) {
    if @hits.get_or_insert_by(ticks - wait, () => leg.can_take(tracks, ticks - wait)) {
      return wait
    }
  }

  none
}

fn better(course: Course, take one: Balance, take other: Balance) -> Balance {
  if rank(course, other) < rank(course, one) { other } else { one }
}

// As in a schedule, which finales are apart counts first, then the others' spreads, then their own.
fn rank(course: Course, balanced: Balance) -> List<Int> {
  spreads = course.finales.map(members => spread_of(balanced.settled.ends, members))
  spreads.map(spread => Int(spread > course.tolerance))
    + spreads.sorted_by(spread => spread > course.tolerance)
}
