// Spaces all the legs of a course, so that each ends when it should.
import parallel
import ./course { Leg }
import ./sharing
import ./spacing
import ./track { Track }

// A leg's pitches, less the least that one can be, and when it was taken to begin and so ends.
pub data Spacing { pitches: List<u8>, begins: Int, ends: Int }

// Each leg counts from when the one before really ends, so that small errors don't add up. That's
// nearly always when it should, so the legs are spaced side by side, and then put right.
pub fn space_legs(
  legs: [Leg],
  groups: [Int],
  tracks: [Track],
  ends: [Int],
  tolerance: Int,
) -> List<Spacing> {
  var spacings = sharing.map(groups, at => {
    space_leg(legs[at], tracks, legs[at].begins(previous => ends[previous]), ends[at])
  })

  begins = legs.map(leg => leg.begins(previous => spacings[previous].ends))
  redo = sharing.groups(legs.size, at => if spacings[at].begins == begins[at] {
    0
  } else {
    spacings[at].pitches.size
  })

  parallel.parts(edit spacings, redo, (group, edit part) => {
    for offset, edit spaced in part {
      at = redo[group] + offset
      if spaced.begins != begins[at] { spaced = space_leg(legs[at], tracks, begins[at], ends[at]) }
    }
  })

  var finales = Map<Int, Arrivals>()
  for at, leg in legs {
    real = leg.begins(previous => spacings[previous].ends)
    edit spaced = spacings[at]
    if spaced.begins != real { spaced = space_leg(leg, tracks, real, ends[at]) }

    // A short leg can't take just any time, so two marks may miss theirs on opposite sides. If that
    // parts them, the later one tries missing as the first did.
    finale = leg.finale else continue
    first = Arrivals {
      first_miss: spaced.ends - ends[at],
      earliest: spaced.ends,
      latest: spaced.ends,
    }

    edit arrivals = finales.get_or_insert(finale, first)
    if arrivals.first_miss != 0 and arrivals.with(spaced.ends).spread() > tolerance {
      other = space_leg(leg, tracks, real, ends[at] + arrivals.first_miss)
      if arrivals.with(other.ends).spread() <= tolerance { spaced = other }
    }

    arrivals = arrivals.with(spaced.ends)
  }

  spacings
}

// When a finale's marks fall, of those that have been spaced.
data Arrivals { first_miss: Int, earliest: Int, latest: Int }

fn Arrivals.with(self, tick: Int) -> Arrivals {
  Arrivals { ..self, earliest: min(@earliest, tick), latest: max(@latest, tick) }
}

fn Arrivals.spread(self) -> Int { @latest - @earliest }

fn space_leg(leg: Leg, tracks: [Track], begins: Int, ends: Int) -> Spacing {
  spaced = spacing.space(tracks[leg.branch], leg.span, ends - begins)
  stations = spaced.stations[..]
  pitches =
    List.filled_by(stations.size - 1, at => u8(stations[at + 1] - stations[at] - spacing.min_pitch))
  Spacing { pitches, begins, ends: begins + spaced.ticks }
}
