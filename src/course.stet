// Cuts the tracks into the legs that are balanced.
import ./drawing { Branch, Wait }
import ./spacing { Span }
import ./track { Track }

// A branch is cut into legs at its marks and timers. `handover` is the time of the hop from its
// parent, and `waited` is that of its timers, once they're set.
pub data Leg {
  branch: Int,
  span: Span,
  previous: Int?,
  handover: Int,
  finale: Int?,
  waited: Int = 0,
}

// A timer holds the last domino of a leg, or for a late start, the first.
pub data Timer { leg: Int, is_late_start: Bool, wait: Wait }

// It makes no difference to the spacing where a leg waits, so this counts that as coming first.
pub fn Leg.begins(self, end_of: fn(Int) -> Int) -> Int {
  @handover + @waited + if @previous is some(previous) { end_of(previous) } else { 0 }
}

pub fn cut_legs(branches: [Branch], tracks: [Track]) -> (List<Leg>, List<Timer>) {
  var legs = List<Leg>(), timers = List<Timer>(), last_legs = List<Int>()
  for at, branch in branches {
    var from = 0, previous: Int? = none, handover = 0
    if branch.parent is some(parent) {
      previous = last_legs[parent]
      tip = tracks[parent].domino_at(tracks[parent].length())
      handover = spacing.hop_ticks(tip, tracks[at].domino_at(0))
    }

    ends = leg_ends(branch)
    for wait in branch.waits {
      leg = legs.size + ends.partition_point(((point, _)) => point < wait.point)
      timers.push(Timer { leg, is_late_start: is_late_start(branch, wait), wait })
    }

    drawn_stations = tracks[at].stations.last_items(branch.points.size)  // without the lead-in's
    for (point, finale) in ends {
      to = drawn_stations[point]
      if to - from < spacing.min_pitch {
        fail branch.mistake("has no room for a domino before {branch.points[point]}")
      }

      legs.push(Leg { branch: at, span: Span { from, to }, previous, handover, finale })
      (from, previous, handover) = (to, legs.size - 1, 0)
    }

    last_legs.push(legs.size - 1)
  }

  (legs, timers)
}

fn is_late_start(branch: Branch, wait: Wait) -> Bool { branch.parent is none and wait.point == 0 }

// Returns the points that legs end at, each with its finale if it's marked.
fn leg_ends(branch: Branch) -> List<(Int, Int?)> {
  var ends = List<(Int, Int?)>()
  for mark in branch.marks { ends.push((mark.point, mark.finale)) }
  for wait in branch.waits {
    if not is_late_start(branch, wait) { ends.push((wait.point, none)) }
  }

  ends.push((branch.points.size - 1, none))

  // Of those at one point, this keeps the first, which has any finale.
  ends.sort_by(((point, _)) => point)
  ends.dedup_by(((point, _)) => point)
  ends
}
