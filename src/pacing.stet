// Spaces all the legs of a course, so that each ends when it should. A leg counts from when the one
// before it really ends, so that small errors don't add up.
import parallel
import ./course { Course }
import ./sharing

// When each leg should end, and how long its timers wait in all.
pub data Aims { ends: List<Int>, waited: List<Int> }

// A leg's pitches, less the least that one can be, and the ticks that they take. It was spaced to
// begin at `begins`, and with its timers' waits it then really ends at `ends`.
pub data Spacing { pitches: List<u8>, ticks: Int, begins: Int, ends: Int }

// Brings each leg as close to its aim as it can.
pub fn space_legs(course: Course, aims: Aims) -> List<Spacing> {
  var spacings = draft(course, aims)
  for at in 0..spacings.size { put_right(course, aims, at, edit spacings) }
  spacings
}

// A short leg can't take just any time, so two marks may miss theirs on opposite sides. This is
// `space_legs`, but if that would part them, the later one tries missing as the first did.
pub fn space_legs_missing_alike(course: Course, aims: Aims) -> List<Spacing> {
  var spacings = draft(course, aims), finales = Map<Int, Arrivals>()
  for at, marked in finale_of_each_leg(course) {
    put_right(course, aims, at, edit spacings)
    finale = marked else continue
    edit spaced = spacings[at]
    edit arrivals = finales.get_or_insert(finale, Arrivals(spaced.ends, aims.ends[at]))
    if arrivals.first_miss != 0 and arrivals.with(spaced.ends).spread() > course.tolerance {
      other = space_leg(course, aims, at, spaced.begins, miss: arrivals.first_miss)
      if arrivals.with(other.ends).spread() <= course.tolerance { spaced = other }
    }

    arrivals = arrivals.with(spaced.ends)
  }

  spacings
}

// Guesses at the spacings on all cores, which only saves time. Nearly every leg ends when it
// should, so the first guess counts on that, and the second spaces those again that come after one
// that didn't.
fn draft(course: Course, aims: Aims) -> List<Spacing> {
  legs = course.legs
  var spacings = sharing.map(course.groups, at => {
    space_leg(course, aims, at, legs[at].begins(previous => aims.ends[previous]))
  })

  begins = legs.map(leg => leg.begins(previous => spacings[previous].ends))
  redo = sharing.groups(legs.size, at => if spacings[at].begins == begins[at] {
    0
  } else {
    spacings[at].pitches.size
  })

  parallel.parts(edit spacings, redo, (group, edit part) => {
    for offset, edit spaced in part {
      at = redo[group] + offset
      if spaced.begins != begins[at] { spaced = space_leg(course, aims, at, begins[at]) }
    }
  })

  spacings
}

// Spaces a leg again, if its draft guessed wrong. The legs before it have to be right already.
fn put_right(course: Course, aims: Aims, at: Int, edit spacings: [Spacing]) {
  begins = course.legs[at].begins(previous => spacings[previous].ends)
  if spacings[at].begins != begins { spacings[at] = space_leg(course, aims, at, begins) }
}

// Spaces a leg to end `miss` ticks after it should.
fn space_leg(course: Course, aims: Aims, at: Int, begins: Int, miss: Int = 0) -> Spacing {
  // It makes no difference to the spacing where a leg waits, so this counts that as coming first.
  sets_off = begins + aims.waited[at]
  (pitches, ticks) = course.legs[at].space(course.tracks, aims.ends[at] + miss - sets_off)
  Spacing { pitches, ticks, begins, ends: sets_off + ticks }
}

fn finale_of_each_leg(course: Course) -> List<Int?> {
  var finales = List<Int?>.filled(course.legs.size, none)
  for finale, members in course.finales {
    for member in members { finales[member] = finale }
  }

  finales
}

// When a finale's marks fall, of those that have been spaced.
data Arrivals { first_miss: Int, earliest: Int, latest: Int }

fn Arrivals.new(first: Int, aim: Int) -> Arrivals {
  Arrivals { first_miss: first - aim, earliest: first, latest: first }
}

fn Arrivals.with(self, tick: Int) -> Arrivals {
  Arrivals { ..self, earliest: min(@earliest, tick), latest: max(@latest, tick) }
}

fn Arrivals.spread(self) -> Int { @latest - @earliest }
