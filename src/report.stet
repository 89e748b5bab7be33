// The printed account of a show.
import parallel
import ./cart { ms_per_beat }
import ./dominoes { Id }
import ./geometry { divide_rounding, mm }
import ./show { Show }

table Section   | title: Str {
  laying_order  | "Laying order"
  refill_stops  | "Refill stops"
  timers        | "Timers"
  arrivals      | "Arrival times"
  finales       | "Finales"
  out_of_reach  | "Out of the cart's reach"
  left_standing | "Left standing"
}

// Returns the report in pieces.
pub fn write(shown: Show) -> List<Text> {
  var pieces = if shown.layout.runs.size < 100 {
    Section.all.map(section => write_section(shown, section))
  } else {
    parallel.map(Section.all, section => write_section(shown, section))
  }

  pieces.push(totals(shown))
  pieces
}

fn write_section(shown: Show, section: Section) -> Text {
  var rows = Rows {}
  match section {
    :laying_order => laying_order(shown, edit rows)
    :refill_stops => refill_stops(shown, edit rows)
    :timers => timers(shown, edit rows)
    :arrivals => for run in shown.layout.runs { arrival(shown, run.last, edit rows) }
    :finales => finales(shown, edit rows)
    :out_of_reach => out_of_reach(shown, edit rows)
    :left_standing => left_standing(shown, edit rows)
  }

  rows.lined_up(section.title)
}

// A table of up to three columns, whose cells are written one after another. They're all ASCII, so
// their sizes are their widths.
type Rows { text: Text = "", cells: List<Cell> = [], widths: [Int; 2] = [0, 0], column: Int = 0 }

// The last cell of a row has no column, since it isn't padded.
data Cell { end: Int, column: u8? }

fn Rows.end_cell(edit self) {
  @widths[@column] = max(@widths[@column], @text.size - (@cells.last()?.end else 0))
  @cells.push(Cell { end: @text.size, column: u8(@column) })
  @column += 1
}

fn Rows.end_row(edit self) {
  @cells.push(Cell { end: @text.size, column: none })
  @column = 0
}

fn Rows.lined_up(self, title: Str) -> Text {
  if @cells.is_empty() { return "" }
  spaces = " ".repeat(max(@widths[0], @widths[1]) + 2)
  var lines = "{title}\n  ", begins = 0
  lines.reserve(2 * @text.size)
  for cell in @cells {
    lines.add(@text[begins..cell.end])
    lines.add(
      if cell.column is some(column) {
        spaces[..@widths[column] + 2 - (cell.end - begins)]
      } else {
        "\n  "
      }
    )
    begins = cell.end
  }

  lines.truncate(lines.size - 2)
  lines + "\n"
}

// Has a row for each stretch of a branch that was laid in one go.
fn laying_order(shown: Show, edit rows: Rows) {
  laid = shown.logbook.laid
  var begins = 0, count = 0
  for at, entry in laid {
    count += entry.stretch.count()
    last = entry.stretch.last
    if laid.get(at + 1) is some(next) and are_neighbors(shown, last, next.stretch.first) {
      continue
    }

    rows.text.add(cart_time(laid[begins].beat))
    rows.end_cell()
    add_part(shown, laid[begins].stretch.first, last, count, edit rows)
    (begins, count) = (at + 1, 0)
  }
}

fn are_neighbors(shown: Show, a: Id, b: Id) -> Bool {
  (Int(a) - b).abs() == 1 and shown.layout.branch_of(a) == shown.layout.branch_of(b)
}

fn refill_stops(shown: Show, edit rows: Rows) {
  for refill in shown.logbook.refills {
    rows.text.add(cart_time(refill.beat))
    rows.end_cell()
    rows.text.add("load {refill.count}")
    rows.end_cell()
    rows.text.add("for ")
    add_place(shown, refill.first, edit rows.text)
    rows.end_row()
  }
}

fn timers(shown: Show, edit rows: Rows) {
  for id, wait in shown.layout.waits {
    add_place(shown, id, edit rows.text)
    rows.end_cell()
    rows.text.add("waits {wait} ms")
    rows.end_cell()
    if shown.toppling.falls.get(id) is some(fall) {
      rows.text.add("lets go at {fall_time(fall.tick)}")
    } else {
      rows.text.add("never lets go")
    }

    rows.end_row()
  }
}

fn finales(shown: Show, edit rows: Rows) {
  for at, marks in shown.layout.finales {
    rows.text.add("*{shown.drawing.finales[at]}")
    rows.end_cell()
    match shown.verdict(marks) {
      :together(spread) => rows.text.add("together, within {spread} ms")
      :apart(spread) => rows.text.add("APART by {spread} ms")
      :incomplete => rows.text.add("INCOMPLETE")
    }

    rows.end_row()
    for id in marks {
      rows.text.add("  ")
      arrival(shown, id, edit rows)
    }
  }
}

fn arrival(shown: Show, id: Id, edit rows: Rows) {
  add_place(shown, id, edit rows.text)
  rows.end_cell()
  if shown.toppling.falls.get(id) is some(fall) {
    rows.text.add(fall_time(fall.tick))
  } else {
    rows.text.add("never")
  }

  rows.end_row()
}

fn out_of_reach(shown: Show, edit rows: Rows) {
  for run in shown.unreachable { add_part(shown, run.first, run.last, run.count(), edit rows) }
}

fn left_standing(shown: Show, edit rows: Rows) {
  laid_count = shown.logbook.laid_count()
  if shown.toppling.fallen_count == laid_count { return }

  laid = shown.logbook.laid_ids(laid_count)
  for run in shown.layout.runs {
    var first: Id? = none, count = 0
    for id in run.first..=run.last {
      if not laid.has(id) or shown.toppling.falls.has(id) { continue }
      (first, count) = (first else id, count + 1)
    }

    id = first else continue
    rows.text.add(name_of(shown, id))
    rows.end_cell()
    rows.text.add("{dominoes(count)}, the first at {shown.layout.field.dominoes.center(id)}")
    rows.end_row()
  }
}

// Ends a row with a branch's name, and a part of it.
fn add_part(shown: Show, first: Id, last: Id, count: Int, edit rows: Rows) {
  pieces = shown.layout.field.dominoes
  rows.text.add(name_of(shown, first))
  rows.end_cell()
  rows.text.add("{dominoes(count)} from {pieces.center(first)} to {pieces.center(last)}")
  rows.end_row()
}

fn totals(shown: Show) -> Text {
  done = shown.logbook
  meters = divide_rounding(done.rolled, 1000 * mm).with_commas()
  parked = if shown.drawing.park is some(spot) { ", and parked at {spot}" } else { "" }
  (fallen, time) = (shown.toppling.fallen_count.with_commas(), fall_time(shown.toppling.ticks()))
  """
    Took {dominoes(done.taken)} from the supply, and laid {done.laid_count().with_commas()}.
    The cart drove {meters} m in {cart_time(done.clock)}{parked}.
    {fallen} fell in {time}, with at most {shown.toppling.most_in_motion} in motion at once.

    """
}

fn name_of(shown: Show, id: Id) -> Str { shown.drawing.branches[shown.layout.branch_of(id)].name }

fn add_place(shown: Show, id: Id, edit text: Text) {
  text.add("{name_of(shown, id)} at {shown.layout.field.dominoes.center(id)}")
}

fn dominoes(count: Int) -> Text {
  "{count.with_commas()} {if count == 1 { "domino" } else { "dominoes" }}"
}

pub fn cart_time(beat: Int) -> Text {
  seconds = beat * ms_per_beat / 1000
  "{seconds / 3600}:{(seconds / 60 % 60).zero_pad(2)}:{(seconds % 60).zero_pad(2)}"
}

pub fn fall_time(tick: Int) -> Text { "{tick / 1000}.{(tick % 1000).zero_pad(3)} s" }

expect cart_time(372_599) == "1:02:05"
expect fall_time(2050) == "2.050 s"
