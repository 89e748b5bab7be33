// The printed account of a show.
import unicode
import ./cart { ms_per_tick }
import ./dominoes { Id }
import ./geometry { divide_rounding, mm }
import ./show { Show }

pub fn write(shown: Show) -> Text {
  [
    section("Laying order", laying_order(shown)),
    section("Refill stops", refill_stops(shown)),
    section("Arrival times", arrivals(shown)),
    section("Finales", finales(shown)),
    section("Out of the cart's reach", out_of_reach(shown)),
    section("Left standing", left_standing(shown)),
    totals(shown),
  ].join("")
}

type Row = List<Text>

fn section(title: Str, rows: [Row]) -> Text {
  if rows.is_empty() { return "" }
  var text = "{title}\n"
  for line in unicode.format_table(rows, []).lines() { text.add("  {line}\n") }
  text + "\n"
}

// Has a row for each stretch of a branch that was laid in one go.
fn laying_order(shown: Show) -> List<Row> {
  (laid, pieces) = (shown.logbook.laid[..], shown.layout.field.dominoes)
  var rows = List<Row>(), begins = 0, count = 0
  for at, entry in laid {
    count += entry.stretch.count()
    last = entry.stretch.last
    if laid.get(at + 1) is some(next) and are_neighbors(shown, last, next.stretch.first) {
      continue
    }

    first = laid[begins].stretch.first
    rows.push([
      cart_time(laid[begins].tick),
      name_of(shown, first),
      "{dominoes(count)} from {pieces.center(first)} to {pieces.center(last)}",
    ])
    (begins, count) = (at + 1, 0)
  }

  rows
}

fn are_neighbors(shown: Show, a: Id, b: Id) -> Bool {
  (Int(a) - b).abs() == 1 and shown.layout.branch_of(a) == shown.layout.branch_of(b)
}

fn refill_stops(shown: Show) -> List<Row> {
  shown.logbook.refills.map(refill => {
    next = place_of(shown, refill.first else panic("every trip lays something"))
    [cart_time(refill.tick), "load {refill.count}", "for {next}"]
  })
}

fn arrivals(shown: Show) -> List<Row> { shown.layout.runs.map(run => arrival(shown, run.last)) }

fn finales(shown: Show) -> List<Row> {
  var rows = List<Row>()
  for at, marks in shown.layout.finales {
    verdict = match shown.verdict(marks) {
      :together(spread) => "together, within {spread} ms"
      :apart(spread) => "APART by {spread} ms"
      :incomplete => "INCOMPLETE"
    }

    rows.push(["*{shown.drawing.finales[at]}", verdict])
    for id in marks { rows.push(arrival(shown, id, indent: "  ")) }
  }

  rows
}

fn arrival(shown: Show, id: Id, indent: Str = "") -> Row {
  time = if shown.toppling.falls.get(id) is some(fall) { fall_time(fall.tick) } else { "never" }
  ["{indent}{place_of(shown, id)}", time]
}

fn out_of_reach(shown: Show) -> List<Row> {
  pieces = shown.layout.field.dominoes
  var rows = List<Row>()
  for run in shown.unreachable {
    (from, to) = (pieces.center(run.first), pieces.center(run.last))
    rows.push([name_of(shown, run.first), "{dominoes(run.count())} from {from} to {to}"])
  }

  rows
}

fn left_standing(shown: Show) -> List<Row> {
  standing = shown.logbook.laid_ids(shown.logbook.taken)
    .list()
    .map(id => u32(id))
    .filter(id => shown.toppling.falls.get(id) is none)
  var rows = List<Row>()
  for _, ids in standing.group_by(id => shown.layout.branch_of(id)) {
    first = shown.layout.field.dominoes.center(ids[0])
    rows.push([name_of(shown, ids[0]), "{dominoes(ids.size)}, the first at {first}"])
  }

  rows
}

fn totals(shown: Show) -> Text {
  done = shown.logbook
  meters = divide_rounding(done.rolled, 1000 * mm).with_commas()
  (fallen, time) = (shown.toppling.fallen_count.with_commas(), fall_time(shown.toppling.ticks()))
  """
    Took {dominoes(done.taken)} from the supply, and laid {done.laid_count().with_commas()}.
    The cart drove {meters} m in {cart_time(done.clock)}.
    {fallen} fell in {time}, with at most {shown.toppling.most_in_motion} in motion at once.

    """
}

fn name_of(shown: Show, id: Id) -> Text { shown.drawing.branches[shown.layout.branch_of(id)].name }

fn place_of(shown: Show, id: Id) -> Text {
  "{name_of(shown, id)} at {shown.layout.field.dominoes.center(id)}"
}

fn dominoes(count: Int) -> Text {
  "{count.with_commas()} {if count == 1 { "domino" } else { "dominoes" }}"
}

pub fn cart_time(tick: Int) -> Text {
  seconds = tick * ms_per_tick / 1000
  "{seconds / 3600}:{(seconds / 60 % 60).zero_pad(2)}:{(seconds % 60).zero_pad(2)}"
}

pub fn fall_time(tick: Int) -> Text { "{tick / 1000}.{(tick % 1000).zero_pad(3)} s" }

expect cart_time(372_599) == "1:02:05"
expect fall_time(2050) == "2.050 s"
