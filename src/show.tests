// Performs random drawings, and checks the rules with plain geometry and no grid.
import bitset { BitSet }
import ./dominoes { Dominoes }
import ./geometry { Point }
import ./itinerary { Itinerary }
import ./orders { ids_of, moves_of }
import ./plain/whole as plain
import ./sketches

fn distance_to_line(point: Point, from: Point, to: Point) -> F64 {
  (dx, dy) = (F64(to.x - from.x), F64(to.y - from.y))
  (px, py) = (F64(point.x - from.x), F64(point.y - from.y))
  along = if from == to { 0.0 } else { ((px * dx + py * dy) / (dx * dx + dy * dy)).clamp(0.0, 1.0) }
  ((px - along * dx).powi(2) + (py - along * dy).powi(2)).sqrt()
}

fn expect_no_crossing(drawn: Drawing, dominoes: Dominoes, plan: Itinerary) {
  var position = drawn.depot, corners = List<Point>()
  for move in moves_of(plan, dominoes) {
    match move {
      :lay(id) => corners.extend(dominoes.at(id).outline())
      :drive(to) => {
        expect corners.all(corner => distance_to_line(corner, position, to) > 500.0)
        expect drawn.floor.has(to, margin: 500)
        position = to
      }
    }
  }
}

// A figure can be drawn with no room, or be squashed against a wall. That has to be refused just as
// the plain version refuses it.
fn perform_any_sketch(seed: u64) -> Show? {
  text = each(sketches.of_each_kind(seed))
  perform(drawing.parse(text)) catch e {
    expect e.message == plain.output(text, frame_count: 0, size: 1)
    none
  }
}

test "the cart's body never meets a standing domino or a wall" (seed: u64) {
  set_time_limit(120s)
  shown = perform_any_sketch(seed) else return
  plan = crew.work(shown.drawing, shown.layout).0
  expect_no_crossing(shown.drawing, shown.layout.field.dominoes, plan.itinerary)
}

fn expect_all_accounted_for(shown: Show) {
  var accounted = shown.logbook.laid.flat_map(laid => ids_of(laid.stretch))
  for run in shown.unreachable {
    for id in run.first..=run.last {
      expect shown.layout.branch_of(id) == run.branch and shown.toppling.falls.get(id) is none
      accounted.push(id)
    }
  }

  expect accounted.sorted() == List.filled_by(shown.layout.field.dominoes.count(), id => u32(id))
  expect shown.logbook.refills.sum(refill => refill.count) == shown.logbook.laid_count()
}

test "every domino is laid once or reported" (seed: u64) {
  set_time_limit(120s)
  expect_all_accounted_for(perform_any_sketch(seed) else return)
}

test "a tree that's all laid all falls" (seed: u64) {
  shown = perform(drawing.parse(sketches.tree(seed)))
  expect_all_accounted_for(shown)
  if shown.unreachable.is_empty() {
    expect shown.toppling.fallen_count == shown.layout.field.dominoes.count()
  }
}

// With none in single file, the toppling's claims leave out no domino that's in range.
test "skipping the search for those in single file changes no fall" (seed: u64) {
  set_time_limit(120s)
  shown = perform_any_sketch(seed) else return
  searched = topple.topple(Scene { ..shown.toppling.scene, in_single_file: BitSet.new() })
  for id in 0..shown.layout.field.dominoes.count() {
    expect shown.toppling.falls.get(u32(id)) == searched.falls.get(u32(id))
  }
}

test "no domino stands on another or in a wall, and each can fell the next" (seed: u64) {
  set_time_limit(120s)
  shown = perform_any_sketch(seed) else return
  dominoes = shown.layout.field.dominoes
  for run in shown.layout.runs {
    for id in run.first..=run.last {
      piece = dominoes.at(id)
      expect piece.outline().all(corner => shown.drawing.floor.has(corner, margin: 0))
      expect Int(id).all_below(earlier => not piece.overlaps(dominoes.at(earlier)))
      if id < run.last { expect piece.gap_to(dominoes.at(id + 1)) is not none }
    }

    if shown.drawing.branches[run.branch].parent is some(parent) {
      expect dominoes.at(shown.layout.runs[parent].last).gap_to(dominoes.at(run.first)) is not none
    }
  }
}

fn falls_at(ticks: [Size?]) -> List<Fall?> {
  ticks.map(fell => fell.map(tick => Fall { tick, is_backward: false }))
}

test "a finale is judged by its earliest and latest marks" {
  falls = falls_at([105, 100, 110, none])
  expect judge(falls[..3], tolerance: 10) == :together(10)
  expect judge(falls[..3], tolerance: 9) == :apart(10)
  expect judge([falls[0], falls[3]], tolerance: 999) == :incomplete
}

test "a run that the picker gave up on isn't toppled, though the crew's early toppling had it" {
  drawn = drawing.parse("""
    floor 2000 290
    depot 100,100
    start long 500,100 1900,100
    start short 1000,190 1300,190
    """)
  shown = perform(drawn)
  (long, short) = (shown.layout.runs[0], shown.layout.runs[1])
  expect crew.work(drawn, shown.layout).1.fallen_count == long.count() + short.count()
  expect shown.unreachable == [short] and shown.toppling.fallen_count == long.count()
  expect shown.toppling.falls.get(short.first) is none and not shown.is_flawless()
}

test "each timer's wait is within its range, and its domino is the one at its point" (seed: u64) {
  shown = perform(drawing.parse(sketches.with_timers(sketches.tree(seed), seed)))
  ids = shown.layout.waits.keys()
  var at = 0
  for number, branch in shown.drawing.branches {
    for drawn in branch.waits {
      expect shown.layout.waits.get(ids[at]) is some(wait) and drawn.least <= wait <= drawn.most
      expect shown.layout.branch_of(ids[at]) == number
      expect shown.layout.field.dominoes.center(ids[at]).distance_to(branch.points[drawn.point]) < 5
      at += 1
    }
  }

  expect at == ids.size
}
