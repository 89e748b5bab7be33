import bitset { BitSet }
import random { Rng }
import ./collisions { check_room }
import ./geometry { Heading, Point, turned }
import ./topple { Toppling }

const room = "floor 4000 3000\ndepot 99,99\n"

// Fails if the drawing is refused.
fn checked_layout(text: Str) -> Layout {
  drawn = drawing.parse(text)
  layout = arrange(drawn)
  check_room(layout, drawn)
  layout
}

pub fn arranged(paths: Str) -> Layout { checked_layout("{room}{paths}") }

pub fn complaint(paths: Str) -> Text {
  _ = arranged(paths) catch e { return e.message }
  "accepted"
}

// Topples the whole layout, all of which has to fall.
fn toppled(layout: Layout) -> Toppling {
  count = layout.field.dominoes.count()
  toppling = topple.topple(topple.Scene {
    field: layout.field,
    in_single_file: BitSet.of_words(layout.field.single_file_bits(0)),
    laid: BitSet.new().complement(count),
    starts: layout.starts,
    waits: layout.waits,
  })

  expect count.all_below(id => toppling.falls.has(u32(id)))
  toppling
}

// Returns when each finale's marks fall.
pub fn mark_ticks(text: Str) -> List<List<Int>> {
  layout = checked_layout(text)
  falls = toppled(layout).falls
  layout.finales.map(marks => marks.map(id => Int(falls.get(id)?.tick else panic("it fell"))))
}

pub fn finale_ticks(paths: Str) -> List<List<Int>> { mark_ticks("{room}{paths}") }

pub fn spread_among(ticks: [Int]) -> Int { (ticks.max() else 0) - (ticks.min() else 0) }

test "each timer gets the domino at its point" {
  layout = arranged("""
    start a 500,500 wait 1 514,500 wait 2 700,500 *x 900,500 *x wait 3 1000,500 wait 4..9
    branch b from a 1200,500 wait 5 1500,500
    """)
  expect layout.waits.map((id, wait) => "{layout.field.dominoes.center(id)} {wait}")
    == ["500,500 1", "514,500 2", "900,500 3", "1000,500 4", "1200,500 5"]
}

test "a drawing that dominoes can't follow is refused" {
  expect complaint("start a 500,500 900,500 500,520") == "line 3: a turns too sharply at 900,500"
  expect complaint("start a 500,500 505,500") == "line 3: a has no room for a domino before 505,500"
  expect complaint("start a 5,500 900,500") == "line 3: a runs into a wall at 5,500"
  expect complaint("start a 500,500 900,500\nstart b 700,300 700,700")
    .starts_with("line 4: b runs into a at 700,4")
  expect complaint("start a 500,500 1500,500 1500,900 900,900 900,300")
    .starts_with("line 3: a runs into itself")
}

test "a wait keeps its distance as a mark does, and only a wait can be on a start's first point" {
  expect complaint("start a 500,500 {each("", "wait 5")} 513,500 wait 5 900,500")
    == "line 3: a has no room for a domino before 513,500"
  expect complaint("start a 500,500 600,500 *x 613,500 wait 5 900,500 *x")
    == "line 3: a has no room for a domino before 613,500"
  expect complaint("start a 500,500 600,500 wait 5 613,500")
    == "line 3: a has no room for a domino before 613,500"
  expect complaint("start a 500,500 wait 5 *x 900,500 *x")
    == "line 3: a has no room for a domino before 500,500"
}

// Each domino has to fall just its wait after the one before it on its run strikes it. Returns
// false if the drawing is refused.
fn expect_no_slip(paths: Str) -> Bool {
  layout = arranged(paths) catch _ { return false }
  (dominoes, falls) = (layout.field.dominoes, toppled(layout).falls)
  for at, branch in drawing.parse("{room}{paths}").branches {
    run = layout.runs[at]
    for id in run.first..=run.last {
      before = if id > run.first { id - 1 } else { layout.runs[branch.parent else continue].last }
      hop = spacing.hop_ticks(dominoes.at(before), dominoes.at(id))
      expect falls.get(id)?.tick
        == falls.get(before).map(fall => fall.tick + hop + (layout.waits.get(id) else 0))
    }
  }

  true
}

// The lone run is so short or so long that the other is as close or as wide as it can be, or
// between.
test "the fall never slips past a timer on the tightest bends" (
  heading: Heading,
  pace: u8,
  wait: u8,
) {
  for side in 126..150 {
    corners = [(0, 0), (62, 0), (62, side), (62 + side, side), (62 + side, 0), (2 * side + 62, 0)]
    points =
      corners.map(((ahead, aside)) => Point(15_000, 15_000).moved(heading, 10 * ahead, 10 * aside))
    words = points.map(point => "{point} wait {wait}")
    expect expect_no_slip(
      "start a {words.join(" ")} *x\nstart lone 300,300 {320 + 6 * Int(pace)},300 *x"
    )
  }
}

test "the fall never slips past a timer at a fork, however close to it the timer is" (seed: u64) {
  var rng = random.new(seed), accepted = 0
  for _ in 0..100 {
    (heading, bend) = (u16(rng.below(3600)), rng.below(1801) - 900)
    (corner, onward) = (Point(15_000, 15_000), turned(heading, bend))
    (tip, wait) =
      (corner.moved(onward, 150 + bend.abs() * 6 / 10), rng.below([20, 200][rng.below(2)]))
    var paths = "start a {corner.moved(heading, -700)} {corner} {maybe_wait(edit rng, wait)}"
    paths.add(" {tip} {maybe_wait(edit rng, wait)}\n")
    for side in [-1, 1] {
      (away, ahead) = (turned(onward, side * 150), 150 + rng.below(300))
      first = tip.moved(onward, 240, side * 140).moved(away, ahead)
      end = first.moved(turned(away, side * rng.below(ahead / 2)), 1500)
      paths.add("branch b{side} from a {first} {maybe_wait(edit rng, wait)} {end} *x\n")
    }

    lone = "start lone 300,300 {320 + rng.below(2) * rng.below(900)},300 *x"
    accepted += Int(expect_no_slip(paths + lone))
  }

  expect accepted >= 25
}

fn maybe_wait(edit rng: Rng, wait: Int) -> Text {
  if rng.below(2) == 0 { "wait {wait}" } else { "" }
}
