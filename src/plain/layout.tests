// Turns a drawing into a place for each domino, balanced so that the finales should coincide.
import ./domino { Domino }
import ./drawing { Branch, Drawing, Wait }
import ./field { Field, Id }
import ./fitting { spread_of }
import ./geometry { Heading, Point, mm, turn_between, turned }
import ./spacing { Spaced, Span }
import ./timing { Schedule }
import ./track { SharpTurn, Track }

pub data Layout {
  field: Field,
  runs: List<Run>,  // one for each branch
  starts: List<Id>,
  finales: List<List<Id>>,  // the marked dominoes
  waits: Map<Id, Int>,      // for each timer's domino, in the drawing's order
}

// Dominoes that follow one another on a branch.
pub data Run { branch: Int, first: Id, last: Id }

pub fn Run.count(self) -> Int { Int(@last) - @first + 1 }

pub fn Layout.branch_of(self, id: Id) -> Int { @runs.partition_point(run => run.last < id) }

pub fn arrange(drawn: Drawing) -> Layout {
  tracks = trace_tracks(drawn.branches)
  legs = cut_legs(drawn.branches, tracks)
  ranges = legs.map(leg => {
    (
      spacing.fewest_ticks(tracks[leg.branch], leg.span),
      spacing.most_ticks(tracks[leg.branch], leg.span),
    )
  })

  Balance { spacings, settled } = balance_first_foremost(legs, tracks, drawn, ranges)
  var dominoes = List<Domino>(), runs = List<Run>(), starts = List<Id>(), timers = List<Id>()
  var finales = List.filled(drawn.finales.size, List<Id>())
  for at, leg in legs {
    path = tracks[leg.branch]
    if leg.span.from == 0 {
      first = u32(dominoes.size)
      dominoes.push(path.domino_at(0))
      runs.push(Run { branch: leg.branch, first, last: first })
      if leg.previous is none { starts.push(first) }
      if leg.late_start is not none { timers.push(first) }
    }

    for station in spacings[at].stations[1..] { dominoes.push(path.domino_at(station)) }

    last = u32(dominoes.size - 1)
    runs[leg.branch].last = last
    if leg.finale is some(finale) { finales[finale].push(last) }
    if leg.wait is not none { timers.push(last) }
  }

  arranged = Layout {
    field: Field(dominoes),
    runs,
    starts,
    finales,
    waits: Map.of_pairs(List.filled_by(timers.size, at => (timers[at], settled.waits[at]))),
  }

  arranged.check_room(drawn)
  arranged
}

fn Layout.check_room(self, drawn: Drawing) {
  for run in @runs {
    branch = drawn.branches[run.branch]
    for id in run.first..=run.last {
      piece = @field.dominoes[id]
      if not drawn.floor.has(piece.center, domino.radius) {
        fail branch.mistake("runs into a wall at {piece.center}")
      }

      @field.each_near(piece.center, 2 * spacing.max_pitch, other => {
        if other < id
            and (piece.overlaps(@field.dominoes[other]) or @hops_cross(drawn, other, id)) {
          name = if other >= run.first { "itself" } else { drawn.branches[@branch_of(other)].name }
          fail branch.mistake("runs into {name} at {piece.center}")
        }
      })
    }
  }
}

// Widely spaced runs could thread through each other without overlapping, and then fell each other
// sideways. This says whether the hops from two dominoes to their next ones do that.
fn Layout.hops_cross(self, drawn: Drawing, earlier: Id, later: Id) -> Bool {
  pieces = @field.dominoes
  for one in @next_ones(drawn, earlier).filter(id => id != later) {
    for other in @next_ones(drawn, later) {
      (a, b) = (pieces[earlier].center, pieces[one].center)
      (c, d) = (pieces[later].center, pieces[other].center)
      if is_right_turn(a, b, c) != is_right_turn(a, b, d)
          and is_right_turn(c, d, a) != is_right_turn(c, d, b) {
        return true
      }
    }
  }

  false
}

fn Layout.next_ones(self, drawn: Drawing, id: Id) -> List<Id> {
  run = @runs[@branch_of(id)]
  if id < run.last { return [id + 1] }
  drawn.branches[run.branch].children.map(child => @runs[child].first)
}

fn is_right_turn(a: Point, b: Point, c: Point) -> Bool {
  Int(b.x - a.x) * (c.y - a.y) > Int(b.y - a.y) * (c.x - a.x)
}

// A branch begins one hop past its parent's end. At a fork, the two first dominoes stand side by
// side and turned apart, so that the parent's last one strikes both.
const handover_pitch = 24 * mm
const fork_offset = 14 * mm
const fork_angle = 150
const lead_ins = [100, 90, 80, 70, 60, 50, 40, 30, 20, 10]  // in mm

fn trace_tracks(branches: [Branch]) -> List<Track> {
  var tracks = List<Track>()
  for at, branch in branches {
    path = trace_track(branches, at, tracks) catch e {
      fail branch.mistake("turns too sharply at {e.corner}")
    }

    tracks.push(path)
  }

  tracks
}

fn trace_track(branches: [Branch], at: Int, earlier: [Track]) -> Track {
  branch = branches[at]
  parent = branch.parent else return Track(branch.points)
  tip = earlier[parent].domino_at(earlier[parent].length())
  side = fork_side(branches, at, branches[parent].children, tip)
  first = tip.center.moved(tip.heading, handover_pitch, side * fork_offset)
  trace_from(first, turned(tip.heading, side * fork_angle), branch.points)
}

// The lead-in is the longest that leaves room to turn to the first point. If none will do, this
// fails with the farthest corner that any got to.
fn trace_from(first: Point, heading: Heading, points: [Point]) -> Track {
  var failures = List<SharpTurn>()
  for lead_in in lead_ins {
    var all: List<Point> = [first, first.moved(heading, lead_in * mm)]
    all.extend(points)
    return Track(all) catch e {
      failures.push(e)
      continue
    }
  }

  fail failures.min_by(failure => -failure.at) else panic("each one failed")
}

// Returns -1 for the left branch of a fork, 1 for the right, and 0 for a branch that's alone.
fn fork_side(branches: [Branch], branch: Int, family: [Int], tip: Domino) -> Int {
  sibling = family.first_where(other => other != branch) else return 0
  is_left = (bearing(tip, branches[branch]), branch) < (bearing(tip, branches[sibling]), sibling)
  if is_left { -1 } else { 1 }
}

fn bearing(tip: Domino, branch: Branch) -> Int {
  turn_between(tip.heading, tip.center.heading_to(branch.points[0]))
}

// A branch is cut into legs at its marks and timers. `handover` is the time of the hop from its
// parent. A late start holds the leg's first domino, and a wait holds its last.
data Leg {
  branch: Int,
  span: Span,
  previous: Int?,
  handover: Int,
  finale: Int?,
  late_start: Wait?,
  wait: Wait?,
}

fn Leg.waits(self) -> List<Wait> { [@late_start, @wait].filter_map(wait => wait) }

fn cut_legs(branches: [Branch], tracks: [Track]) -> List<Leg> {
  var legs = List<Leg>(), last_legs = List<Int>()
  for at, branch in branches {
    var from = 0, previous: Int? = none, handover = 0
    if branch.parent is some(parent) {
      previous = last_legs[parent]
      tip = tracks[parent].domino_at(tracks[parent].length())
      handover = spacing.hop_ticks(tip, tracks[at].domino_at(0))
    }

    drawn_stations = tracks[at].stations.last_items(branch.points.size)  // without the lead-in's
    var late_start: Wait? = none
    for point, to in drawn_stations {
      finale = branch.marks.first_where(mark => mark.point == point)?.finale
      var wait: Wait? = branch.waits.first_where(each => each.point == point)
      if point == 0 and branch.parent is none { late_start = wait.take() }
      if finale is none and wait is none and point < branch.points.size - 1 { continue }
      if to - from < spacing.min_pitch {
        fail branch.mistake("has no room for a domino before {branch.points[point]}")
      }

      legs.push(Leg {
        branch: at,
        span: Span { from, to },
        previous,
        handover,
        finale,
        late_start: late_start.take(),
        wait,
      })

      (from, previous, handover) = (to, legs.size - 1, 0)
    }

    last_legs.push(legs.size - 1)
  }

  legs
}

// The fewest and the most ticks that each leg's span is taken to be able to take.
type Ranges = List<(Int, Int)>

fn schedule(legs: [Leg], drawn: Drawing, ranges: Ranges) -> Schedule {
  var timers = List<timing.Timer>(), timed = List<timing.Leg>()
  for at, leg in legs {
    (fewest, most) = ranges[at]
    timed.push(timing.Leg {
      previous: leg.previous,
      fewest_ticks: leg.handover + fewest,
      most_ticks: leg.handover + most,
    })

    for wait in leg.waits() {
      timers.push(timing.Timer { leg: at, least: wait.least, most: wait.most })
    }
  }

  timing.schedule(timed, timers, marked_legs(legs, drawn), drawn.tolerance)
}

fn marked_legs(legs: [Leg], drawn: Drawing) -> List<List<Int>> {
  var finales = List.filled(drawn.finales.size, List<Int>())
  for at, leg in legs {
    if leg.finale is some(finale) { finales[finale].push(at) }
  }

  finales
}

// The legs' spacings, and the ends and the waits that they lead to.
data Balance { spacings: List<Spaced>, settled: Schedule }

// Later finales pull the first to where its legs may not be able to follow. If it's apart, this
// tries it by itself, and if it's then together, leaves the others only the legs that don't lead to
// it.
fn balance_first_foremost(
  legs: [Leg],
  tracks: [Track],
  drawn: Drawing,
  take ranges: Ranges,
) -> Balance {
  joint = balance(legs, tracks, drawn, ranges)
  [first, _, ..] = marked_legs(legs, drawn) else return joint
  if spread_of(joint.settled.ends, first) <= drawn.tolerance { return joint }

  var on_the_way = Set.of(first)
  for at, leg in reverse legs {
    if on_the_way.has(at) and leg.previous is some(previous) { on_the_way.add(previous) }
  }

  var unmarked = legs.list()
  for edit leg in unmarked {
    if leg.finale != 0 { leg.finale = none }
  }

  // A later mark on the way fixes a domino in place. Uneven spacings may win back what that costs.
  var alone = balance(unmarked, tracks, drawn, ranges)
  if spread_of(alone.settled.ends, first) > drawn.tolerance
      and on_the_way.any(at => (legs[at].finale else 0) > 0) {
    for at in on_the_way {
      ranges[at] = spacing.uneven_limits(tracks[legs[at].branch], legs[at].span)
    }

    alone = balance(unmarked, tracks, drawn, ranges)
  }

  if spread_of(alone.settled.ends, first) > drawn.tolerance { return joint }

  for at in on_the_way {
    ranges[at] = (alone.spacings[at].ticks, alone.spacings[at].ticks)
  }

  best_of([balance(legs, tracks, drawn, ranges), alone], legs, drawn)
}

fn balance(legs: [Leg], tracks: [Track], drawn: Drawing, ranges: Ranges) -> Balance {
  planned = schedule(legs, drawn, ranges)
  var waited = List<Int>(), timers = 0
  for leg in legs {
    waited.push(planned.waits[timers..timers + leg.waits().size].sum())
    timers += leg.waits().size
  }

  (spacings, ends) = space_legs(legs, tracks, planned.ends, waited, drawn.tolerance)
  if not is_parted(legs, drawn, ends, planned) {
    return Balance { spacings, settled: Schedule { ends, waits: planned.waits } }
  }

  // Legs have missed their times. The timers may make up for that, or else other ends nearby.
  reset = with_timers_reset(legs, drawn, spacings)
  if not is_parted(legs, drawn, reset.settled.ends, planned) { return reset }

  var times = Map<(Int, Int), Int>()
  previous = legs.map(leg => leg.previous)
  found = fitting.fit(
    previous,
    planned.ends,
    marked_legs(legs, drawn),
    drawn.tolerance,
    (at, ticks) => {
      shortest_wait(legs, tracks, ranges, at, ticks, edit times) is not none
    },
  )

  fitted = List.filled_by(legs.size, at => found[at] else planned.ends[at])
  for at in 0..legs.size {
    if found[at] is none { continue }
    ticks = fitted[at] - if previous[at] is some(before) { fitted[before] } else { 0 }
    waited[at] = shortest_wait(legs, tracks, ranges, at, ticks, edit times) else panic("it fits")
  }

  again = space_legs(legs, tracks, fitted, waited, tolerance: Int.max_value()).0
  best_of([reset, with_timers_reset(legs, drawn, again)], legs, drawn)
}

// Returns the legs' spacings, and when they really end.
fn space_legs(
  legs: [Leg],
  tracks: [Track],
  ends: [Int],
  waited: [Int],
  tolerance: Int,
) -> (List<Spaced>, List<Int>) {
  var spacings = List<Spaced>(), arrivals = List<Int>(), marked = Map<Int, List<Int>>()
  for at, leg in legs {
    // This counts from when the leg before really ends, so that small errors don't add up.
    begins = leg.handover
      + waited[at]
      + if leg.previous is some(previous) { arrivals[previous] } else { 0 }
    path = tracks[leg.branch]
    var spaced = spacing.space(path, leg.span, ends[at] - begins)

    // A short leg can't take just any time, so two marks may miss theirs on opposite sides. If that
    // parts them, the later one tries missing as the first did.
    if leg.finale is some(finale) {
      edit members = marked.get_or_insert(finale, [])
      members.push(at)
      first = members[0]
      if spread_of(arrivals + [begins + spaced.ticks], members) > tolerance {
        retry = spacing.space(path, leg.span, ends[at] + arrivals[first] - ends[first] - begins)
        if spread_of(arrivals + [begins + retry.ticks], members) <= tolerance { spaced = retry }
      }
    }

    arrivals.push(begins + spaced.ticks)
    spacings.push(spaced)
  }

  (spacings, arrivals)
}

fn is_parted(legs: [Leg], drawn: Drawing, ends: [Int], planned: Schedule) -> Bool {
  marked_legs(legs, drawn).any(members => {
    real = spread_of(ends, members)
    real > drawn.tolerance and real > spread_of(planned.ends, members)
  })
}

fn with_timers_reset(legs: [Leg], drawn: Drawing, spacings: [Spaced]) -> Balance {
  Balance {
    spacings,
    settled: schedule(legs, drawn, spacings.map(spaced => (spaced.ticks, spaced.ticks))),
  }
}

// Returns the least that a leg's timers can wait, if it's to take just this long with them. `times`
// keeps what each leg took when it was spaced for a time.
fn shortest_wait(
  legs: [Leg],
  tracks: [Track],
  ranges: Ranges,
  at: Int,
  ticks: Int,
  edit times: Map<(Int, Int), Int>,
) -> Int? {
  (leg, (fewest, most)) = (legs[at], ranges[at])
  for wait in leg.waits().sum(timer => timer.least)..=leg.waits().sum(timer => timer.most) {
    aim = ticks - leg.handover - wait
    if not fewest <= aim <= most { continue }
    took = times.get_or_insert_by(
      (at, aim),
      () => spacing.space(tracks[leg.branch], leg.span, aim).ticks,
    )
    if took == aim { return wait }
  }

  none
}

// As in a schedule, which finales are apart counts first, then the others' spreads, and then
// theirs.
fn best_of(balances: [Balance], legs: [Leg], drawn: Drawing) -> Balance {
  balances.min_by(one => {
    spreads = marked_legs(legs, drawn).map(members => spread_of(one.settled.ends, members))
    spreads.map(spread => Int(spread > drawn.tolerance))
      + spreads.filter(spread => spread <= drawn.tolerance)
      + spreads.filter(spread => spread > drawn.tolerance)
  }) else panic("there's one")
}
