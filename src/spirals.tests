import ./comparison { compared_show }
import ./drawing
import ./orders { ids_of }
import ./report
import ./show
import ./sketches { placed, round_spiral, square_spiral }

// Returns the dominoes in the order that they were laid, unless the drawing is refused.
fn laid_order(text: Str) -> List<u32>? {
  shown = show.perform(drawing.parse(text)) catch _ { return none }
  expect shown.unreachable.is_empty()
  shown.logbook.laid.flat_map(laid => ids_of(laid.stretch))
}

test "no domino of a spiral is laid before one that's farther in" (seed: u64) {
  set_time_limit(120s)
  (text, is_outward) = sketches.spiral(seed)
  order = laid_order(text) else return
  expect if is_outward { order.is_sorted() } else { order.reversed().is_sorted() }
}

test "most of the generated spirals can be laid" {
  expect List
      .filled_by(30, seed => sketches.spiral(u64(seed)).0)
      .count(text => laid_order(text) is not none)
    >= 20
}

fn square(x: Int, y: Int, sides: Int, hand: Int = 1, gap: Int = 300) -> List<Text> {
  placed(square_spiral(gap, sides), x, y, hand)
}

// Returns the report's laying order, without the times and the counts.
fn stretches(text: Str) -> List<Text> {
  shown = compared_show(text)
  written = report.write(shown).join("")
  expect shown.unreachable.is_empty()
  written.cut_text("\n\n").0.lines()[1..].map(line => {
    words = line.words().list()
    "{words[1]} {words[5]} {words[7]}"
  })
}

const floor = "floor 6000 4000\n"

fn any_depot() -> Text { "{floor}depot {each(100, 2000, 5900)},{each(100, 3900)}\n" }

test "what stands inside a spiral is laid before it" {
  coils = square(2000, 2000, 14, gap: 400)[1..].join(" ")
  order = stretches("{any_depot()}start s {coils}\nstart inside 1900,2000 2100,2000")
  expect order.size == 2 and order[0].starts_with("inside") and order[1] == "s 2400,2000 3600,3600"
}

test "a spiral that begins at a fork is laid from the inside out" {
  order = stretches("""
    {any_depot()}start stem 3200,3700 3200,3000
    branch aside from stem 3500,2600 3900,2600
    branch s from stem 3150,2500 {square(2000, 1700, 13).reversed().join(" ")}
    """)
  expect order.filter(line => line.starts_with("s ")) == ["s 2000,1700 3186,2976"]
}

test "two spirals that wind around each other are both laid from the inside out" {
  arm = round_spiral(radius: 300, gap: 471, step: 100, radians: 19.0)
  arms = [1, -1].map(hand => placed(arm, 2000, 2000, hand).join(" "))
  order = stretches("{any_depot()}start a {arms[0]}\nstart b {arms[1]}").sorted()
  expect order.size == 2
    and order[0].starts_with("a 2300,2000")
    and order[1].starts_with("b 1700,2000")
}

test "two spirals on one run are both laid from the inside out" {
  (one, other) = (square(1500, 2000, 13), square(4500, 2000, 13, hand: -1))
  order = stretches("{any_depot()}start s {one.join(" ")} {other.reversed().join(" ")}")
  expect order.size == 2
  expect order.any(line => line.starts_with("s 1500,2000"))
    and order.any(line => line.starts_with("s 4500,2000"))
}

test "a spiral whose outer end the cart can't get to at first is laid from the inside out" {
  hook = "3200,1100 3200,800 2900,800 2900,1040 3100,1040"
  order = stretches("{any_depot()}start s {square(2000, 2000, 12).join(" ")} {hook}")
  expect order == ["s 3100,1040 2921,988", "s 2000,2000 2906,958"]
}

test "a spiral around the depot is laid from the outside in" {
  expect stretches("{floor}depot 2000,2150\nstart s {square(2000, 2000, 14).join(" ")}")
    == ["s 3200,3200 2000,2000"]
}

test "of several spirals with hooked outer ends, the nearest to the depot is laid last" {
  var text = "floor 12000 4000\ndepot {each(100, 11_900)},100\n"
  for x in [5000, 2000, 8000] {
    hook = [(1200, 1100), (1200, 800), (900, 800), (900, 1040), (1100, 1040)]
    points = square(x, 2000, 12) + hook.map(((right, y)) => "{x + right},{y}")
    text.add("start s{x} {points.join(" ")}\n")
  }

  names = stretches(text).last_items(3).map(line => Text(line.cut(' ').0))
  from_the_left: List<Text> = ["s2000", "s5000", "s8000"]
  expect names == if text.contains("depot 100,") { from_the_left.reversed() } else { from_the_left }
}
