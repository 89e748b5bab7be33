// Performs random drawings, and checks the rules with plain geometry and no grid.
import bitset { BitSet }
import ./dominoes { Dominoes }
import ./frames { each_frame }
import ./geometry { Point }
import ./itinerary { Itinerary }
import ./orders { actions_of, ids_of }
import ./plain/whole as plain
import ./report
import ./sketches
import ./svg_picture
import ./text_picture

fn distance_to_line(point: Point, from: Point, to: Point) -> F64 {
  (dx, dy) = (F64(to.x - from.x), F64(to.y - from.y))
  (px, py) = (F64(point.x - from.x), F64(point.y - from.y))
  along = if from == to { 0.0 } else { ((px * dx + py * dy) / (dx * dx + dy * dy)).clamp(0.0, 1.0) }
  ((px - along * dx).powi(2) + (py - along * dy).powi(2)).sqrt()
}

fn expect_no_crossing(drawn: Drawing, dominoes: Dominoes, plan: Itinerary) {
  var position = drawn.depot, corners = List<Point>()
  for action in actions_of(plan, dominoes) {
    match action {
      :lay(id) => corners.extend(dominoes.at(id).outline())
      :drive(to) => {
        expect corners.all(corner => distance_to_line(corner, position, to) > 500.0)
        expect drawn.floor.has(to, margin: 500)
        position = to
      }
    }
  }
}

// A figure can be drawn with no room, or be squashed against a wall. That has to be refused just as
// the plain version refuses it.
fn perform_any_sketch(seed: u64) -> Show? {
  text = each(sketches.of_each_kind(seed))
  perform(drawing.parse(text)) catch e {
    expect e.message == plain.output(text, frame_count: 0, size: 1)
    none
  }
}

test "the cart's body never meets a standing domino or a wall" (seed: u64) {
  set_time_limit(120s)
  shown = perform_any_sketch(seed) else return
  plan = crew.work(shown.drawing, shown.layout).0
  expect_no_crossing(shown.drawing, shown.layout.field.dominoes, plan.itinerary)
}

fn expect_all_accounted_for(shown: Show) {
  var accounted = shown.logbook.laid.flat_map(laid => ids_of(laid.stretch))
  for run in shown.unreachable {
    for id in run.first..=run.last {
      expect shown.layout.branch_of(id) == run.branch and shown.toppling.falls.get(id) is none
      accounted.push(id)
    }
  }

  expect accounted.sorted() == List.filled_by(shown.layout.field.dominoes.count(), id => u32(id))
  expect shown.logbook.refills.sum(refill => refill.count) == shown.logbook.laid_count()
}

test "every domino is laid once or reported" (seed: u64) {
  set_time_limit(120s)
  expect_all_accounted_for(perform_any_sketch(seed) else return)
}

test "a tree that's all laid all falls" (seed: u64) {
  shown = perform(drawing.parse(sketches.tree(seed)))
  expect_all_accounted_for(shown)
  if shown.unreachable.is_empty() {
    expect shown.toppling.fallen_count == shown.layout.field.dominoes.count()
  }
}

// With none in single file, the toppling's claims leave out no domino that's in range.
test "skipping the search for those in single file changes no fall" (seed: u64) {
  set_time_limit(120s)
  shown = perform_any_sketch(seed) else return
  searched = topple.topple(Scene { ..shown.toppling.scene, in_single_file: BitSet.new() })
  for id in 0..shown.layout.field.dominoes.count() {
    expect shown.toppling.falls.get(u32(id)) == searched.falls.get(u32(id))
  }
}

test "no domino stands on another or in a wall, and each can fell the next" (seed: u64) {
  set_time_limit(120s)
  shown = perform_any_sketch(seed) else return
  dominoes = shown.layout.field.dominoes
  for run in shown.layout.runs {
    for id in run.first..=run.last {
      piece = dominoes.at(id)
      expect piece.outline().all(corner => shown.drawing.floor.has(corner, margin: 0))
      expect Int(id).all_below(earlier => not piece.overlaps(dominoes.at(earlier)))
      if id < run.last { expect piece.gap_to(dominoes.at(id + 1)) is not none }
    }

    if shown.drawing.branches[run.branch].parent is some(parent) {
      expect dominoes.at(shown.layout.runs[parent].last).gap_to(dominoes.at(run.first)) is not none
    }
  }
}

fn falls_at(ticks: [Size?]) -> List<Fall?> {
  ticks.map(fell => fell.map(tick => Fall { tick, is_backward: false }))
}

test "a finale is judged by its earliest and latest marks" {
  falls = falls_at([105, 100, 110, none])
  expect judge(falls[..3], tolerance: 10) == :together(10)
  expect judge(falls[..3], tolerance: 9) == :apart(10)
  expect judge([falls[0], falls[3]], tolerance: 999) == :incomplete
}

test "a run that the picker gave up on isn't toppled, though the crew's early toppling had it" {
  drawn = drawing.parse("""
    floor 2000 290
    depot 100,100
    start long 500,100 1900,100
    start short 1000,190 1300,190
    """)
  shown = perform(drawn)
  (long, short) = (shown.layout.runs[0], shown.layout.runs[1])
  expect crew.work(drawn, shown.layout).1.fallen_count == long.count() + short.count()
  expect shown.unreachable == [short] and shown.toppling.fallen_count == long.count()
  expect shown.toppling.falls.get(short.first) is none and not shown.is_flawless()
}

test "each timer's wait is within its range, and its domino is the one at its point" (seed: u64) {
  shown = perform(drawing.parse(sketches.with_timers(sketches.tree(seed), seed)))
  ids = shown.layout.waits.keys()
  var at = 0
  for number, branch in shown.drawing.branches {
    for drawn in branch.waits {
      expect shown.layout.waits.get(ids[at]) is some(wait) and drawn.least <= wait <= drawn.most
      expect shown.layout.branch_of(ids[at]) == number
      expect shown.layout.field.dominoes.center(ids[at]).distance_to(branch.points[drawn.point]) < 5
      at += 1
    }
  }

  expect at == ids.size
}

fn perform_with_any_spot(seed: u64) -> Show? {
  text = each(sketches.of_each_kind(seed))
  for spot in sketches.spots(text, seed, 8) {
    return perform(drawing.parse("{text}park {spot}")) catch _ { continue }
  }

  none
}

test "a parked cart got to its spot, and its distance and time include that" (seed: u64) {
  set_time_limit(120s)
  shown = perform_with_any_spot(seed) else return
  (drawn, dominoes, book) = (shown.drawing, shown.layout.field.dominoes, shown.logbook)
  plan = crew.work(drawn, shown.layout).0.itinerary
  expect_no_crossing(drawn, dominoes, plan)

  var position = drawn.depot, rolled = 0, since_laying = List<Int>()
  for action in actions_of(plan, dominoes) {
    :drive(to) = action else {
      since_laying.clear()
      continue
    }

    length = position.squared_distance(to).isqrt()
    if length > 0 { since_laying.push(length) }
    (position, rolled) = (to, rolled + length)
  }

  expect position == drawn.park and book.rolled == rolled

  // It rolls 5 mm in a beat, and turns onto a line in at most 30.
  beats = book.clock - (book.placement(drawn.floor, dominoes, book.taken)?.beat else 0)
  rolling = since_laying.sum(length => length.ceil_div(50))
  expect rolling <= beats <= rolling + 30 * since_laying.size
}

fn all_but_the_carts_line(shown: Show) -> List<Text> {
  var all = List<Text>()
  each_frame(shown, 2, frame => {
    all.extend([text_picture.draw(shown, frame, 50), svg_picture.draw(shown, frame)])
  })

  for line in report.write(shown).join("").lines() {
    if not line.starts_with("The cart drove") { all.push(line) }
  }

  all
}

test "parking changes nothing but the cart's line" (seed: u64) {
  set_time_limit(120s)
  parked = perform_with_any_spot(seed) else return
  unparked = perform(Drawing { ..parked.drawing, park: none })
  expect all_but_the_carts_line(parked) == all_but_the_carts_line(unparked)
  expect parked.is_flawless() == unparked.is_flawless()
}

test "parking at the depot is the usual drive home" (seed: u64) {
  set_time_limit(120s)
  home = perform_any_sketch(seed) else return
  parked = perform(Drawing { ..home.drawing, park: home.drawing.depot })
  expect (parked.logbook.rolled, parked.logbook.clock) == (home.logbook.rolled, home.logbook.clock)
}

fn complaint_of_room(take drawn: Drawing) -> Text? {
  _ = perform(drawn) catch e {
    return if e.message.contains("too close") { e.message } else { none }
  }

  none
}

test "a spot has no room just if a depot there would have none" (seed: u64) {
  set_time_limit(120s)
  text = each(sketches.of_each_kind(seed))
  _ = perform(drawing.parse(text)) catch _ { return }
  drawn = drawing.parse("{text}park {sketches.spots(text, seed, 1)[0]}")
  as_depot = Drawing { ..drawn, depot: drawn.park else panic("it parks"), park: none }
  expect complaint_of_room(drawn)
    == complaint_of_room(as_depot).map(message => message.replace("depot", "parking spot"))
}

test "a run that was left out is no obstacle, but the spot can't be on it" {
  corridor = """
    floor 3000 290
    depot 100,100
    start long 500,100 1900,100
    start short 1000,190 1300,190
    """
  expect perform(drawing.parse("{corridor}\npark 2500,200")).logbook.position == Point(25_000, 2000)
  expect complaint_of_room(drawing.parse("{corridor}\npark 1100,200"))
    == "the parking spot is too close to a path"
}
