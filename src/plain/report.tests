// The printed account of a show.
import unicode
import ./cart { ms_per_tick }
import ./field { Id }
import ./geometry { divide_rounding, mm }
import ./show { Show, judge }

pub fn write(shown: Show) -> Text {
  [
    section("Laying order", laying_order(shown)),
    section("Refill stops", refill_stops(shown)),
    section("Timers", timers(shown)),
    section("Arrival times", arrivals(shown)),
    section("Finales", finales(shown)),
    section("Out of the cart's reach", out_of_reach(shown)),
    section("Left standing", left_standing(shown)),
    totals(shown),
  ].join("")
}

type Row = List<Text>

fn section(title: Str, rows: [Row]) -> Text {
  if rows.is_empty() { return "" }
  var text = "{title}\n"
  for line in unicode.format_table(rows, []).lines() { text.add("  {line}\n") }
  text + "\n"
}

// Has a row for each stretch of a branch that was laid in one go.
fn laying_order(shown: Show) -> List<Row> {
  laid = shown.cart.laid
  var rows = List<Row>(), begins = 0
  for at, placed in laid {
    if laid.get(at + 1) is some(next) and are_neighbors(shown, placed.id, next.id) { continue }
    first = laid[begins]
    rows.push([
      cart_time(first.tick),
      name_of(shown, first.id),
      "{dominoes(at + 1 - begins)} from {first.center} to {placed.center}",
    ])
    begins = at + 1
  }

  rows
}

fn are_neighbors(shown: Show, a: Id, b: Id) -> Bool {
  (Int(a) - b).abs() == 1 and shown.layout.branch_of(a) == shown.layout.branch_of(b)
}

fn refill_stops(shown: Show) -> List<Row> {
  var rows = List<Row>(), laid_before = 0
  for refill in shown.cart.refills {
    next = place_of(shown, shown.cart.laid[laid_before].id)
    rows.push([cart_time(refill.tick), "load {refill.count}", "for {next}"])
    laid_before += refill.count
  }

  rows
}

fn timers(shown: Show) -> List<Row> {
  var rows = List<Row>()
  for id, wait in shown.layout.waits {
    outcome = shown.toppling.falls[id].map(fall => "lets go at {fall_time(fall.tick)}")
    rows.push([place_of(shown, id), "waits {wait} ms", outcome else "never lets go"])
  }

  rows
}

fn arrivals(shown: Show) -> List<Row> { shown.layout.runs.map(run => arrival(shown, run.last)) }

fn finales(shown: Show) -> List<Row> {
  var rows = List<Row>()
  for at, marks in shown.layout.finales {
    verdict = match judge(shown.toppling.falls, marks, shown.drawing.tolerance) {
      :together(spread) => "together, within {spread} ms"
      :apart(spread) => "APART by {spread} ms"
      :incomplete => "INCOMPLETE"
    }

    rows.push(["*{shown.drawing.finales[at]}", verdict])
    for id in marks { rows.push(arrival(shown, id, indent: "  ")) }
  }

  rows
}

fn arrival(shown: Show, id: Id, indent: Str = "") -> Row {
  time = if shown.toppling.falls[id] is some(fall) { fall_time(fall.tick) } else { "never" }
  ["{indent}{place_of(shown, id)}", time]
}

fn out_of_reach(shown: Show) -> List<Row> {
  pieces = shown.layout.field.dominoes
  var rows = List<Row>()
  for run in shown.unreachable {
    (from, to) = (pieces[run.first].center, pieces[run.last].center)
    rows.push([name_of(shown, run.first), "{dominoes(run.count())} from {from} to {to}"])
  }

  rows
}

fn left_standing(shown: Show) -> List<Row> {
  standing = shown.cart.laid.map(placed => placed.id).filter(id => shown.toppling.falls[id] is none)
  var rows = List<Row>()
  for _, ids in standing.sorted().group_by(id => shown.layout.branch_of(id)) {
    first = shown.layout.field.dominoes[ids[0]].center
    rows.push([name_of(shown, ids[0]), "{dominoes(ids.size)}, the first at {first}"])
  }

  rows
}

fn totals(shown: Show) -> Text {
  done = shown.cart
  meters = divide_rounding(done.rolled, 1000 * mm).with_commas()
  parked = if shown.drawing.park is some(spot) { ", and parked at {spot}" } else { "" }
  (fallen, time) = (shown.fallen_count().with_commas(), fall_time(shown.toppling.ticks))
  """
    Took {dominoes(done.taken)} from the supply, and laid {done.laid.size.with_commas()}.
    The cart drove {meters} m in {cart_time(done.clock)}{parked}.
    {fallen} fell in {time}, with at most {shown.toppling.most_in_motion} in motion at once.

    """
}

fn name_of(shown: Show, id: Id) -> Text { shown.drawing.branches[shown.layout.branch_of(id)].name }

fn place_of(shown: Show, id: Id) -> Text {
  "{name_of(shown, id)} at {shown.layout.field.dominoes[id].center}"
}

fn dominoes(count: Int) -> Text {
  "{count.with_commas()} {if count == 1 { "domino" } else { "dominoes" }}"
}

pub fn cart_time(tick: Int) -> Text {
  seconds = tick * ms_per_tick / 1000
  "{seconds / 3600}:{(seconds / 60 % 60).zero_pad(2)}:{(seconds % 60).zero_pad(2)}"
}

pub fn fall_time(tick: Int) -> Text { "{tick / 1000}.{(tick % 1000).zero_pad(3)} s" }
