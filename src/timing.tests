import random
import ./course { leg }
import ./plain/timing as plain

fn ends_of(legs: List<Leg>, finales: [List<Int>], tolerance: Int) -> List<Int> {
  schedule(legs, [], finales, tolerance).ends
}

test "a leg with no finale takes a middling time" {
  expect ends_of([leg(none, 10, 20), leg(0, 100, 200)], [], 10) == [15, 165]
}

test "a short branch is slowed, and a long one is hurried" {
  expect ends_of([leg(none, 10, 10), leg(0, 50, 90), leg(0, 80, 140)], [[1, 2]], 10) == [10, 95, 95]
}

test "a finale that can't coincide comes as close as it can" {
  expect ends_of([leg(none, 50, 90), leg(none, 100, 180)], [[0, 1]], 10) == [90, 100]
}

test "an earlier finale makes room for a later one" {
  legs = [leg(none, 10, 30), leg(none, 10, 30), leg(0, 10, 10), leg(none, 40, 50)]
  expect ends_of(legs, [[0, 1], [2, 3]], 10) == [30, 30, 40, 40]
}

test "a near miss is found without narrowing a wide window tick by tick" {
  ends = ends_of([leg(none, 1, 1_000_000_000), leg(0, 5, 5), leg(0, 6, 6)], [[1, 2]], 10)
  expect ends[1..] == [ends[0] + 5, ends[0] + 6]
}

fn timer(leg: Int, least: Size, most: Size) -> Timer { Timer { leg, least, most } }

test "a timer that isn't needed gets the least of its range" {
  expect schedule([leg(none, 10, 20)], [timer(0, 7, 500)], [], 10)
    == Schedule { ends: [22], waits: [7] }
}

test "a fixed wait is balanced by the spacing" {
  expect schedule([leg(none, 50, 90), leg(none, 50, 90)], [timer(0, 30, 30)], [[0, 1]], 10)
    == Schedule { ends: [85, 85], waits: [30] }
}

test "a timer makes up only what spacing can't, or as much as it can" {
  legs = [leg(none, 50, 90), leg(none, 200, 360)]
  expect schedule(legs, [timer(0, 0, 500)], [[0, 1]], 10)
    == Schedule { ends: [200, 200], waits: [110] }
  expect schedule(legs, [timer(0, 0, 60)], [[0, 1]], 10)
    == Schedule { ends: [150, 200], waits: [60] }
}

test "one timer before a fork does the work of two after it" {
  legs = [leg(none, 10, 10), leg(0, 10, 10), leg(0, 10, 10), leg(none, 300, 300)]
  timers = [timer(0, 0, 500), timer(1, 0, 500), timer(2, 0, 500)]
  expect schedule(legs, timers, [[1, 2, 3]], 10).waits == [280, 0, 0]
}

// Lists every way to time the legs.
fn all_schedules(legs: [Leg]) -> List<List<Int>> {
  last = legs.last() else return [[]]
  var schedules = List<List<Int>>()
  for ends in all_schedules(legs[..legs.size - 1]) {
    start = if last.previous is some(at) { ends[at] } else { 0 }
    for ticks in last.fewest_ticks..=last.most_ticks { schedules.push(ends + [start + ticks]) }
  }

  schedules
}

fn spreads(ends: [Int], finales: [List<Int>]) -> List<Int> {
  finales.map(members => {
    ticks = members.map(member => ends[member])
    (ticks.max() else 0) - (ticks.min() else 0)
  })
}

data Sketch { previous: u8, fewest: u8, spare: u8, finale: u8 }

fn small_show(sketches: [Sketch]) -> (List<Leg>, List<List<Int>>) {
  var legs = List<Leg>(), finales: List<List<Int>> = [[], [], []]
  for at, sketch in sketches {
    (previous, fewest) = (Int(sketch.previous) % (at + 1), 1 + Int(sketch.fewest) % 4)
    legs.push(leg(if previous < at { previous } else { none }, fewest, fewest + sketch.spare % 3))
    if sketch.finale % 4 < 3 { finales[sketch.finale % 4].push(at) }
  }

  (legs, finales)
}

test "if any spread is tolerated, no other schedule brings the finales closer" (
  sketches: [Sketch; 6],
) {
  (legs, finales) = small_show(sketches)
  (chosen, possible) = (ends_of(legs, finales, Int.max_value()), all_schedules(legs))
  expect possible.has(chosen)
  expect possible.all(ends => spreads(chosen, finales) <= spreads(ends, finales))
}

// Which finales are apart counts first, then the spreads of the others, and then their own.
fn rank(found: [Int], tolerance: Int) -> List<Int> {
  found.map(spread => Int(spread > tolerance))
    + found.filter(spread => spread <= tolerance)
    + found.filter(spread => spread > tolerance)
}

test "no finale is apart unless earlier ones that are together leave it no choice" (
  sketches: [Sketch; 6],
) {
  (legs, finales) = small_show(sketches)
  possible = all_schedules(legs).map(ends => spreads(ends, finales))
  for tolerance in 0..4 {
    chosen = spreads(ends_of(legs, finales, tolerance), finales)
    expect possible.has(chosen)
    expect possible.all(other => rank(chosen, tolerance) <= rank(other, tolerance))
  }
}

// Lists every way to set the timers.
fn all_waits(timers: [Timer]) -> List<List<Size>> {
  last = timers.last() else return [[]]
  all_waits(timers[..timers.size - 1]).flat_map(waits => {
    List.filled_by(last.most - last.least + 1, more => waits + [Size(last.least + more)])
  })
}

fn with_waits(take legs: List<Leg>, timers: [Timer], waits: [Size]) -> List<Leg> {
  for at, wait in waits {
    legs[timers[at].leg].fewest_ticks += wait
    legs[timers[at].leg].most_ticks += wait
  }

  legs
}

test "no other waits bring the finales closer, or as close with shorter waits, the last first" (
  sketches: [Sketch; 5],
  drawn: [(u8, u8, u8); 3],
  tolerance: u8,
) {
  (legs, finales) = small_show(sketches)
  timers = drawn.map(((at, least, spare)) => timer(at % 5, least % 3, least % 3 + spare % 4))
  chosen = schedule(legs, timers, finales, tolerance % 3)
  expect all_waits(timers).has(chosen.waits)
  expect all_schedules(with_waits(legs, timers, chosen.waits)).has(chosen.ends)

  best = (rank(spreads(chosen.ends, finales), tolerance % 3), chosen.waits.reversed())
  for waits in all_waits(timers) {
    for ends in all_schedules(with_waits(legs, timers, waits)) {
      expect best <= (rank(spreads(ends, finales), tolerance % 3), waits.reversed())
    }
  }
}

test "the schedule is the plain version's" (
  sketches: List<Sketch>,
  drawn: List<(u8, u8, u16)>,
  tolerance: u8,
) {
  var legs = List<Leg>(), copies = List<plain.Leg>(), finales = List.filled(5, List<Int>())
  for at, sketch in sketches {
    place = Int(sketch.previous) % (at + 1)
    (previous, fewest) = (if place < at { some(place) } else { none }, 1 + Int(sketch.fewest))
    legs.push(leg(previous, fewest, fewest + sketch.spare))
    copies.push(plain.Leg { previous, fewest_ticks: fewest, most_ticks: fewest + sketch.spare })
    if sketch.finale % 8 < 5 { finales[sketch.finale % 8].push(at) }
  }

  timers = drawn.first_items(each(0, legs.size))
    .map(((at, least, spare)) => timer(at % legs.size, least, Int(least) + spare))
  plain_timers =
    timers.map(each => plain.Timer { leg: each.leg, least: each.least, most: each.most })
  (chosen, expected) = (
    schedule(legs, timers, finales, tolerance),
    plain.schedule(copies, plain_timers, finales, tolerance),
  )
  expect chosen.ends == expected.ends and chosen.waits.map(wait => Int(wait)) == expected.waits
}

// The time limit is what's tested. It's many times what this takes.
test "a great many finales are soon scheduled, however they conflict" {
  set_time_limit(30s)
  var rng = random.new(u64(each(0..2))), legs = List<Leg>()
  var finales = List.filled(1500, List<Int>())
  for _ in 0..each(2, 3) {
    for at, edit members in finales {
      fewest = 100 + rng.below(200)
      members.push(legs.size)
      legs.push(leg(if at > 0 { legs.size - 1 } else { none }, fewest, fewest * 7 / 4))
    }
  }

  for at in 0..finales.size - 1 {
    if rng.below(10) == 0 { finales.swap(at, at + 1) }
  }

  ends = ends_of(legs, finales, 10)
  for at, timed in legs {
    begins = if timed.previous is some(previous) { ends[previous] } else { 0 }
    expect timed.fewest_ticks <= ends[at] - begins <= timed.most_ticks
  }
}
