import bitset { BitSet }
import random { Rng }
import ./collisions { check_room }
import ./geometry { Heading, Point, turned }
import ./topple { Toppling }

const room = "floor 4000 3000\ndepot 99,99\n"

// Fails if the drawing is refused.
fn checked_layout(text: Str) -> Layout {
  drawn = drawing.parse(text)
  layout = arrange(drawn)
  check_room(layout, drawn)
  layout
}

pub fn arranged(paths: Str) -> Layout { checked_layout("{room}{paths}") }

pub fn complaint(paths: Str) -> Text {
  _ = arranged(paths) catch e { return e.message }
  "accepted"
}

// Topples the whole layout, all of which has to fall.
fn toppled(layout: Layout) -> Toppling {
  count = layout.field.dominoes.count()
  toppling = topple.topple(topple.Scene {
    field: layout.field,
    in_single_file: BitSet.of_words(layout.field.single_file_bits(0)),
    laid: BitSet.new().complement(count),
    starts: layout.starts,
    waits: layout.waits,
  })

  expect count.all_below(id => toppling.falls.has(u32(id)))
  toppling
}

// Returns when each finale's marks fall.
pub fn mark_ticks(text: Str) -> List<List<Int>> {
  layout = checked_layout(text)
  falls = toppled(layout).falls
  layout.finales.map(marks => marks.map(id => Int(falls.get(id)?.tick else panic("it fell"))))
}

fn finale_ticks(paths: Str) -> List<List<Int>> { mark_ticks("{room}{paths}") }

pub fn spread_among(ticks: [Int]) -> Int { (ticks.max() else 0) - (ticks.min() else 0) }

type Reach = Int where 2300 <= it <= 3400

test "branches of different lengths arrive together" (x: Reach) {
  ticks = finale_ticks("""
    start stem 300,1500 1000,1500
    branch left from stem 1500,800 2800,800 *bang
    branch right from stem 1500,2000 {x},2400 *bang
    """)
  expect ticks[0][0] == ticks[0][1]
}

test "marks along the way coincide, from separate starts" {
  ticks = finale_ticks("""
    start a 300,500 1300,500 *first 3000,500 *second 3500,500
    start b 300,900 1700,900 *first 2900,900 *second
    """)
  expect ticks[0][0] == ticks[0][1] and ticks[1][0] == ticks[1][1]
}

test "two short runs of nearly the same length arrive within the default tolerance" {
  ticks = finale_ticks("start a 500,500 528,500 *x\nstart b 500,900 529,900 *x")
  expect spread_among(ticks[0]) <= 10
}

// From 28 mm on, a run has a choice of spacings. Up to a quarter longer is well within balancing.
test "any two short runs of like lengths arrive within the default tolerance" {
  set_time_limit(120s)
  for short in 28..160 {
    for long in short..=short + short / 4 {
      lines = ["start a 500,500 {500 + short},500 *x", "start b 500,900 {500 + long},900 *x"]
      for text in [lines.join("\n"), lines.reversed().join("\n")] {
        expect spread_among(finale_ticks(text)[0]) <= 10
      }
    }
  }
}

test "a timer balances what spacing can't, wherever it is" {
  short = each(
    "500,600 wait 0..5000 1500,600",
    "500,600 900,600 wait 0..5000 1500,600",
    "500,600 1500,600 wait 0..5000",
  )
  expect finale_ticks("start short {short} *end\nstart long 500,1200 3500,1200 *end")
    == [[2110, 2110]]
}

test "timers make up for short stretches that miss their times, if that parts a finale" {
  ticks = finale_ticks("""
    start a 300,900 wait 28 332,900 *x wait 0..5000 406,900 wait 0..5000 460,900 *y wait 0..5000
    start b 300,500 wait 0..5000 333,500 wait 0..5000 357,500 *x wait 0..5000 806,500 *y wait 0..5000
    """)
  expect ticks.map(marks => spread_among(marks)) == [0, 0]
}

test "marks that all have timers with time to spare coincide, however short their runs" (
  lengths: [u8; 3],
) {
  var paths = "tolerance 0\n"
  for at, length in lengths {
    y = 500 + 300 * at
    paths.add("start run{at} 500,{y} {514 + Int(length)},{y} *x wait 0..1000\n")
  }

  expect spread_among(finale_ticks(paths)[0]) == 0
}

test "a timer that no finale needs doesn't make up for a short stretch" {
  for x in 514..700 {
    expect arranged("start a 500,500 {x},500 wait 3..100 900,500").waits.values() == [3]
  }
}

test "each timer gets the domino at its point" {
  layout = arranged("""
    start a 500,500 wait 1 514,500 wait 2 700,500 *x 900,500 *x wait 3 1000,500 wait 4..9
    branch b from a 1200,500 wait 5 1500,500
    """)
  expect layout.waits.map((id, wait) => "{layout.field.dominoes.center(id)} {wait}")
    == ["500,500 1", "514,500 2", "900,500 3", "1000,500 4", "1200,500 5"]
}

test "a drawing that dominoes can't follow is refused" {
  expect complaint("start a 500,500 900,500 500,520") == "line 3: a turns too sharply at 900,500"
  expect complaint("start a 500,500 505,500") == "line 3: a has no room for a domino before 505,500"
  expect complaint("start a 5,500 900,500") == "line 3: a runs into a wall at 5,500"
  expect complaint("start a 500,500 900,500\nstart b 700,300 700,700")
    .starts_with("line 4: b runs into a at 700,4")
  expect complaint("start a 500,500 1500,500 1500,900 900,900 900,300")
    .starts_with("line 3: a runs into itself")
}

test "a wait keeps its distance as a mark does, and only a wait can be on a start's first point" {
  expect complaint("start a 500,500 {each("", "wait 5")} 513,500 wait 5 900,500")
    == "line 3: a has no room for a domino before 513,500"
  expect complaint("start a 500,500 600,500 *x 613,500 wait 5 900,500 *x")
    == "line 3: a has no room for a domino before 613,500"
  expect complaint("start a 500,500 600,500 wait 5 613,500")
    == "line 3: a has no room for a domino before 613,500"
  expect complaint("start a 500,500 wait 5 *x 900,500 *x")
    == "line 3: a has no room for a domino before 500,500"
}

// Each domino has to fall just its wait after the one before it on its run strikes it. Returns
// false if the drawing is refused.
fn expect_no_slip(paths: Str) -> Bool {
  layout = arranged(paths) catch _ { return false }
  (dominoes, falls) = (layout.field.dominoes, toppled(layout).falls)
  for at, branch in drawing.parse("{room}{paths}").branches {
    run = layout.runs[at]
    for id in run.first..=run.last {
      before = if id > run.first { id - 1 } else { layout.runs[branch.parent else continue].last }
      hop = spacing.hop_ticks(dominoes.at(before), dominoes.at(id))
      expect falls.get(id)?.tick
        == falls.get(before).map(fall => fall.tick + hop + (layout.waits.get(id) else 0))
    }
  }

  true
}

// The lone run is so short or so long that the other is as close or as wide as it can be, or
// between.
test "the fall never slips past a timer on the tightest bends" (
  heading: Heading,
  pace: u8,
  wait: u8,
) {
  for side in 126..150 {
    corners = [(0, 0), (62, 0), (62, side), (62 + side, side), (62 + side, 0), (2 * side + 62, 0)]
    points =
      corners.map(((ahead, aside)) => Point(15_000, 15_000).moved(heading, 10 * ahead, 10 * aside))
    words = points.map(point => "{point} wait {wait}")
    expect expect_no_slip(
      "start a {words.join(" ")} *x\nstart lone 300,300 {320 + 6 * Int(pace)},300 *x"
    )
  }
}

test "the fall never slips past a timer at a fork, however close to it the timer is" (seed: u64) {
  var rng = random.new(seed), accepted = 0
  for _ in 0..100 {
    (heading, bend) = (u16(rng.below(3600)), rng.below(1801) - 900)
    (corner, onward) = (Point(15_000, 15_000), turned(heading, bend))
    (tip, wait) =
      (corner.moved(onward, 150 + bend.abs() * 6 / 10), rng.below([20, 200][rng.below(2)]))
    var paths = "start a {corner.moved(heading, -700)} {corner} {maybe_wait(edit rng, wait)}"
    paths.add(" {tip} {maybe_wait(edit rng, wait)}\n")
    for side in [-1, 1] {
      (away, ahead) = (turned(onward, side * 150), 150 + rng.below(300))
      first = tip.moved(onward, 240, side * 140).moved(away, ahead)
      end = first.moved(turned(away, side * rng.below(ahead / 2)), 1500)
      paths.add("branch b{side} from a {first} {maybe_wait(edit rng, wait)} {end} *x\n")
    }

    lone = "start lone 300,300 {320 + rng.below(2) * rng.below(900)},300 *x"
    accepted += Int(expect_no_slip(paths + lone))
  }

  expect accepted >= 25
}

fn maybe_wait(edit rng: Rng, wait: Int) -> Text {
  if rng.below(2) == 0 { "wait {wait}" } else { "" }
}
