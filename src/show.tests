// Performs random drawings, and checks the rules with plain geometry and no grid.
import random { Rng }
import ./dominoes { Dominoes }
import ./geometry { Point }
import ./itinerary { Itinerary }
import ./orders { ids_of, moves_of }

// Draws a small tree that's crowded by the walls, with a finale on two of its tips.
fn sketch(edit rng: Rng) -> Text {
  depth = 500 + rng.below(500)
  var text = "floor 1300 {depth}\ndepot 70,70\nhopper {1 + rng.below(40)}\n"
  text.add("start a {15 + rng.below(200)},{depth / 2} 300,{depth / 2}\n")
  for half, name in ["b", "c"] {
    text.add("branch {name} from a {650 + rng.below(100)},{depth * (1 + half) / 3}\n")
    for quarter in 2 * half..2 * half + 2 {
      y = depth * quarter / 4 + 15 + rng.below(depth / 4 - 30)
      mark = if quarter % 2 == 0 { "*x" } else { "" }
      text.add("branch {name}{quarter} from {name} {1100 + rng.below(185)},{y} {mark}\n")
    }
  }

  text
}

fn distance_to_line(point: Point, from: Point, to: Point) -> F64 {
  (dx, dy) = (F64(to.x - from.x), F64(to.y - from.y))
  (px, py) = (F64(point.x - from.x), F64(point.y - from.y))
  along = if from == to { 0.0 } else { ((px * dx + py * dy) / (dx * dx + dy * dy)).clamp(0.0, 1.0) }
  ((px - along * dx).powi(2) + (py - along * dy).powi(2)).sqrt()
}

fn expect_no_crossing(drawn: Drawing, dominoes: Dominoes, plan: Itinerary) {
  var position = drawn.depot, corners = List<Point>()
  for move in moves_of(plan, dominoes) {
    match move {
      :lay(id) => corners.extend(dominoes.at(id).outline())
      :drive(to) => {
        expect corners.all(corner => distance_to_line(corner, position, to) > 500.0)
        expect drawn.floor.has(to, margin: 500)
        position = to
      }
    }
  }
}

test "the cart's body never meets a standing domino or a wall" (seed: u64) {
  var rng = random.new(seed)
  drawn = drawing.parse(sketch(edit rng))
  arranged = layout.arrange(drawn)
  plan = crew.work(drawn, arranged).0
  expect_no_crossing(drawn, arranged.field.dominoes, plan.itinerary)
}

test "every domino is laid once or reported, and a whole layout all falls" (seed: u64) {
  var rng = random.new(seed)
  shown = perform(drawing.parse(sketch(edit rng)))
  var accounted = shown.logbook.laid.flat_map(laid => ids_of(laid.stretch))
  for run in shown.unreachable {
    for id in run.first..=run.last {
      expect shown.layout.branch_of(id) == run.branch and shown.toppling.falls.get(id) is none
      accounted.push(id)
    }
  }

  expect accounted.sorted() == List.filled_by(shown.layout.field.dominoes.count(), id => u32(id))
  expect shown.logbook.refills.sum(refill => refill.count) == shown.logbook.laid_count()
  if shown.unreachable.is_empty() { expect shown.toppling.fallen_count == accounted.size }
}

fn falls_at(ticks: [Size?]) -> List<Fall?> {
  ticks.map(fell => fell.map(tick => Fall { tick, is_backward: false }))
}

test "a finale is judged by its earliest and latest marks" {
  falls = falls_at([105, 100, 110, none])
  expect judge(falls[..3], tolerance: 10) == :together(10)
  expect judge(falls[..3], tolerance: 9) == :apart(10)
  expect judge([falls[0], falls[3]], tolerance: 999) == :incomplete
}

test "a run that the picker gave up on isn't toppled, though the crew's early toppling had it" {
  drawn = drawing.parse("""
    floor 2000 290
    depot 100,100
    start long 500,100 1900,100
    start short 1000,190 1300,190
    """)
  shown = perform(drawn)
  (long, short) = (shown.layout.runs[0], shown.layout.runs[1])
  expect crew.work(drawn, shown.layout).1.fallen_count == long.count() + short.count()
  expect shown.unreachable == [short] and shown.toppling.fallen_count == long.count()
  expect shown.toppling.falls.get(short.first) is none and not shown.is_flawless()
}
