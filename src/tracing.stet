// Gives each branch its track, which carries on from the end of its parent's.
import ./domino { Domino }
import ./drawing { Branch }
import ./geometry { Heading, Point, mm, turn_between, turned }
import ./sharing
import ./track { SharpTurn, Track }

// A branch begins one hop past its parent's end. At a fork, the two first dominoes stand side by
// side and turned apart, so that the parent's last one strikes both.
const handover_pitch = 24 * mm
const fork_offset = 14 * mm
const fork_angle = 150
const lead_ins = [100, 90, 80, 70, 60, 50, 40, 30, 20, 10]  // in mm

// A branch has to wait for its parent's track, but the starts can be traced side by side.
pub fn trace_tracks(branches: [Branch]) -> List<Track> {
  groups = sharing.groups(branches.size, at => if branches[at].parent is none {
    4 * branches[at].points.size
  } else {
    0
  })

  var starts = sharing.map(groups, at => {
    if branches[at].parent is not none { return none }
    some(Track(branches[at].points)) catch _ { none }
  })

  var tracks = List<Track>()
  for at in 0..branches.size {
    path = starts[at].take() else (trace_track(branches, at, tracks) catch e {
      fail branches[at].mistake("turns too sharply at {e.corner}")
    })

    tracks.push(path)
  }

  tracks
}

fn trace_track(branches: [Branch], at: Int, earlier: [Track]) -> Track {
  branch = branches[at]
  parent = branch.parent else return Track(branch.points)
  tip = earlier[parent].domino_at(earlier[parent].length())
  side = fork_side(branches, at, branches[parent].children, tip)
  first = tip.center.moved(tip.heading, handover_pitch, side * fork_offset)
  trace_from(first, turned(tip.heading, side * fork_angle), branch.points)
}

// The lead-in is the longest that leaves room to turn to the first point. If none will do, this
// fails with the farthest corner that any got to.
fn trace_from(first: Point, heading: Heading, points: [Point]) -> Track {
  var failures = List<SharpTurn>()
  for lead_in in lead_ins {
    var all: List<Point> = [first, first.moved(heading, lead_in * mm)]
    all.extend(points)
    return Track(all) catch e {
      failures.push(e)
      continue
    }
  }

  fail failures.min_by(failure => -failure.at) else panic("each one failed")
}

// Returns -1 for the left branch of a fork, 1 for the right, and 0 for a branch that's alone.
fn fork_side(branches: [Branch], branch: Int, family: [Int], tip: Domino) -> Int {
  sibling = family.first_where(other => other != branch) else return 0
  is_left = (bearing(tip, branches[branch]), branch) < (bearing(tip, branches[sibling]), sibling)
  if is_left { -1 } else { 1 }
}

fn bearing(tip: Domino, branch: Branch) -> Int {
  turn_between(tip.heading, tip.center.heading_to(branch.points[0]))
}
