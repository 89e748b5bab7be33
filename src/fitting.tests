import random
import ./course { leg }
import ./plain/fitting as plain

// The search asks `can_take` for the legs' times, and doesn't look at their ranges.
fn legs_after(previous: [Int?]) -> List<Leg> { previous.map(before => leg(before, 0, 0)) }

// Legs that can take only some of the times around their planned ones.
data Show {
  previous: List<Int?>,
  planned: List<Int>,
  times: List<List<Int>>,
  finales: List<List<Int>>,
}

fn small_show(seed: u64, finale_count: Int) -> Show {
  var rng = random.new(seed)
  var show = Show { previous: [], planned: [], times: [], finales: List.filled(finale_count, []) }
  for at in 0..3 + rng.below(4) {
    place = rng.below(at + 2)
    previous = if place < at { some(place) } else { none }
    (begins, end) = (previous.map(before => show.planned[before]) else 0, 100 + rng.below(3))
    show.previous.push(previous)
    show.planned.push(end)
    show.times.push(List.filled_by(1 + rng.below(4), _ => end - begins + rng.below(9) - 4))
    if rng.below(3) > 0 { show.finales[rng.below(finale_count)].push(at) }
  }

  show
}

fn Show.fit(self, tolerance: Int) -> List<Int?> {
  fit(legs_after(@previous), @planned, @finales, tolerance, (at, ticks) => @times[at].has(ticks))
}

// Lists every way to time the first legs.
fn Show.all_ends(self, count: Int) -> List<List<Int>> {
  if count == 0 { return [[]] }
  @all_ends(count - 1).flat_map(ends => {
    begins = @previous[count - 1].map(before => ends[before]) else 0
    @times[count - 1].map(ticks => ends + [begins + ticks])
  })
}

test "a finale is fitted just if some choice of the legs' times keeps it together" (seed: u64) {
  show = small_show(seed, finale_count: 1)
  (members, tolerance) = (show.finales[0], each(2, 4))
  found = show.fit(tolerance)
  possible = show.all_ends(found.size).filter(ends => spread_of(ends, members) <= tolerance)
  expect members.all(member => found[member] is not none) == not possible.is_empty()
  expect possible.is_empty()
    or possible.any(ends => ends.size.all_below(at => (found[at] else ends[at]) == ends[at]))
}

test "the fitted ends are the plain version's" (seed: u64) {
  (show, tolerance) = (small_show(seed, finale_count: 3), each(0..4))
  expect show.fit(tolerance)
    == plain.fit(show.previous, show.planned, show.finales, tolerance, (at, ticks) => {
      show.times[at].has(ticks)
    })
}

// The time limit is what's tested. Every time is even, and the marks' ends have to differ by one.
test "a search that can't succeed soon stops" {
  set_time_limit(30s)
  previous = List.filled_by(4000, at => if at < 2 { none } else { some(at - 2) })
  planned = List.filled_by(4000, at => 100 * (at / 2 + 1))
  found =
    fit(legs_after(previous), planned, [[3998, 3999]], 0, (at, ticks) => ticks % 2 == Int(at == 0))
  expect found.all(end => end is none)
}
