// Chooses the legs' spacings and the timers' waits, so that the finales should coincide.
//
// It begins with a schedule (timing.stet), which takes a leg to be able to take any time in its
// range. That's nearly always so. But a leg that's short, or near its limit, can miss its time by a
// few ticks, and so part a finale. These are the remedies, in the order that they're tried. Each
// disturbs more, or costs more, than the one before, and so is only tried if that wasn't enough.
//
// 1. A finale's later marks miss their times as its first did. That's just one more try for each.
// 2. The timers are set again, for the times that the legs really take. The schedule made the waits
//    as short as it could, which left the spacing no room to make up for a miss.
// 3. Other legs make up for it, by a search for nearby ends that they can all keep to
//    (fitting.stet). The timers are then set again, and the better of this and 2 is kept.
// 4. The first finale is balanced by itself, by 1 to 3, since later ones can pull it to times that
//    its legs can't take. If that brings it together, its legs keep their times, and all the
//    finales are balanced again with the other legs.
import ./course { Course, Leg }
import ./fitting { spread_of }
import ./pacing { Aims, Spacing }
import ./timing { Schedule }
import ./track { Track }

// The legs' spacings, and the ends and the waits that they lead to.
pub data Balance { spacings: List<Spacing>, settled: Schedule }

pub fn balance(course: Course) -> Balance {
  joint = balance_jointly(course)
  if course.finales.size < 2 or not is_first_apart(course, joint) { return joint }
  balance_first_foremost(course) else joint
}

// Tries remedies 1 to 3.
fn balance_jointly(course: Course) -> Balance {
  planned = timing.schedule(course.legs, course.timers, course.finales, course.tolerance)
  spacings = pacing.space_legs_missing_alike(course, aims_of(course, planned))
  ends = spacings.map(spaced => spaced.ends)
  if not is_parted(course, ends, planned) {
    return Balance { spacings, settled: Schedule { ends, waits: planned.waits } }
  }

  reset = with_timers_reset(course, spacings)
  if not is_parted(course, reset.settled.ends, planned) { return reset }

  fitted = with_timers_reset(course, pacing.space_legs(course, fitted_aims(course, planned)))
  better(course, reset, fitted)
}

// Tries remedy 4, and returns none if the first finale is apart even by itself.
fn balance_first_foremost(course: Course) -> Balance? {
  leads = timing.lead_to_finales(course.legs, course.finales[..1])
  alone = try balance_first_alone(course, leads)
  var rest = copy course
  for at, edit leg in rest.legs {
    if leads[at] { leg.allow_only(alone.spacings[at].ticks) }
  }

  better(course, balance_jointly(rest), alone)
}

// `leads` says of each leg whether it's on the way to the first finale. A later mark there still
// fixes a domino in place, and uneven spacings may win back what that costs.
fn balance_first_alone(course: Course, leads: [Bool]) -> Balance? {
  var lone = Course { ..course, finales: course.finales[..1].list() }
  even = balance_jointly(lone)
  if not is_first_apart(lone, even) { return even }
  if not course.finales[1..].any(members => members.any(at => leads[at])) { return none }

  for at, edit leg in lone.legs {
    if leads[at] { leg.allow_uneven_spacings(course.tracks) }
  }

  uneven = balance_jointly(lone)
  if is_first_apart(lone, uneven) { none } else { uneven }
}

fn is_first_apart(course: Course, balanced: Balance) -> Bool {
  spread_of(balanced.settled.ends, course.finales[0]) > course.tolerance
}

fn aims_of(course: Course, planned: Schedule) -> Aims {
  var waited = List.filled(course.legs.size, 0)
  for at, timer in course.timers { waited[timer.leg] += planned.waits[at] }
  Aims { ends: planned.ends, waited }
}

// Says whether legs that missed their times have parted a finale, or widened one that's apart.
fn is_parted(course: Course, ends: [Int], planned: Schedule) -> Bool {
  course.finales.any(members => {
    spread_of(ends, members) > max(spread_of(planned.ends, members), course.tolerance)
  })
}

// Sets the timers for the times that the legs really take.
fn with_timers_reset(course: Course, take spacings: List<Spacing>) -> Balance {
  var legs = copy course.legs
  for at, edit leg in legs { leg.allow_only(spacings[at].ticks) }
  Balance {
    spacings,
    settled: timing.schedule(legs, course.timers, course.finales, course.tolerance),
  }
}

// Returns ends near the planned ones that the legs can keep to exactly, with the waits for those.
fn fitted_aims(course: Course, planned: Schedule) -> Aims {
  (legs, tracks) = (course.legs[..], course.tracks)
  var trials = List.filled(legs.size, Trials {})
  for timer in course.timers {
    trials[timer.leg].least_wait += timer.least
    trials[timer.leg].most_wait += timer.most
  }

  found = fitting.fit(legs, planned.ends, course.finales, course.tolerance, (at, ticks) => {
    trials[at].shortest_wait(legs[at], tracks, ticks) is not none
  })

  var aims = aims_of(course, planned)
  for at, leg in legs {
    aims.ends[at] = found[at] else continue
    ticks = aims.ends[at] - leg.begins(previous => aims.ends[previous])
    aims.waited[at] = trials[at].shortest_wait(leg, tracks, ticks) else panic("it was found to fit")
  }

  aims
}

// What a leg's timers can wait in all, and whether its spacing can take each time that was tried.
data Trials { least_wait: Int = 0, most_wait: Int = 0, hits: Map<Int, Bool> = Map() }

// Returns the least that the leg's timers can wait, if it's to take just this long with them.
fn Trials.shortest_wait(edit self, leg: Leg, tracks: [Track], ticks: Int) -> Int? {
  for wait in max(@least_wait, ticks - leg.most_ticks)..=min(@most_wait, ticks - leg.fewest_ticks) {
    if @hits.get_or_insert_by(ticks - wait, () => leg.can_take(tracks, ticks - wait)) {
      return wait
    }
  }

  none
}

fn better(course: Course, take one: Balance, take other: Balance) -> Balance {
  if rank(course, other) < rank(course, one) { other } else { one }
}

// As in a schedule, which finales are apart counts first, then the others' spreads, then their own.
// Within each of those, an earlier finale counts before a later one.
fn rank(course: Course, balanced: Balance) -> List<Int> {
  spreads = course.finales.map(members => spread_of(balanced.settled.ends, members))
  tolerance = course.tolerance
  spreads.map(spread => Int(spread > tolerance))
    + spreads.filter(spread => spread <= tolerance)
    + spreads.filter(spread => spread > tolerance)
}
