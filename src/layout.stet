// Turns a drawing into a place for each domino, balanced so that the finales should coincide.
import parallel
import ./balancing { Balance }
import ./course { Course }
import ./drawing { Drawing }
import ./dominoes { Dominoes, Id, Packed, Run, pack }
import ./field { Field }
import ./spacing
import ./tracing { trace_tracks }
import ./track { Track }

pub data Layout {
  field: Frozen<Field>,
  runs: List<Run>,  // one for each branch
  starts: List<Id>,
  finales: List<List<Id>>,  // the marked dominoes
  waits: Map<Id, Size>,     // for each timer's domino, in the drawing's order
}

pub fn Layout.branch_of(self, id: Id) -> Int { @runs.partition_point(run => run.last < id) }

// The dominoes may be in each other's way, until `collisions.check_room` says otherwise.
pub fn arrange(drawn: Drawing) -> Layout {
  Placed { dominoes, runs, starts, finales, waits } = place(drawn)
  Layout { field: Frozen.of(Field(dominoes)), runs, starts, finales, waits }
}

// A layout before it's indexed, by when the tracks have been freed.
data Placed {
  dominoes: Dominoes,
  runs: List<Run>,
  starts: List<Id>,
  finales: List<List<Id>>,
  waits: Map<Id, Size>,
}

fn place(drawn: Drawing) -> Placed {
  tracks = trace_tracks(drawn.branches)
  course = Course(drawn, tracks)
  Balance { spacings, settled } = balancing.balance(course)
  (legs, groups) = (course.legs[..], course.groups[..])

  // A leg has a domino at the end of each pitch, and a branch's first leg has one before those.
  var runs = List<Run>(), starts = List<Id>(), bounds: List<Int> = [0]
  for at, leg in legs {
    first = u32(bounds[at])
    bounds.push(first + spacings[at].pitches.size + Int(leg.span.from == 0))
    last = u32(bounds[at + 1] - 1)
    if leg.span.from == 0 { runs.push(Run { branch: leg.branch, first, last }) }
    if leg.previous is none { starts.push(first) }
    runs[leg.branch].last = last
  }

  finales = course.finales.map(members => members.map(at => u32(bounds[at + 1] - 1)))
  var waits = Map<Id, Size>()
  for at, timer in course.timers {
    id = if timer.is_late_start { bounds[timer.leg] } else { bounds[timer.leg + 1] - 1 }
    waits[u32(id)] = settled.waits[at]
  }

  var packed = List<Packed>.filled(bounds[legs.size], 0)
  parallel.parts(edit packed, groups.map(at => bounds[at]), (group, edit part) => {
    offset = bounds[groups[group]]
    for at in groups[group]..groups[group + 1] {
      edit places = part[bounds[at] - offset..bounds[at + 1] - offset]
      stand_along(tracks[legs[at].branch], legs[at].span.from, spacings[at].pitches, edit places)
    }
  })

  Placed { dominoes: Dominoes { packed }, runs, starts, finales, waits }
}

simd fn stand_along(path: Track, from: Int, pitches: [u8], edit places: [Packed]) {
  var mark = path.bookmark_at(from), station = from
  skipped = places.size - pitches.size
  if skipped > 0 { places[0] = pack(path.next_domino(edit mark, from)) }
  for at, pitch in pitches {
    station += spacing.min_pitch + pitch
    places[skipped + at] = pack(path.next_domino(edit mark, station))
  }
}
