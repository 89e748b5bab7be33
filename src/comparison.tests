// Compares all that the program writes with what the plain version does.
import ./collisions { check_room }
import ./drawing
import ./frames { each_frame }
import ./layout
import ./plain/whole as plain
import ./report
import ./show { Show }
import ./sketches
import ./svg_picture
import ./text_picture

const fork: Str = embed "../examples/fork.txt"
const garden: Str = embed "../examples/garden.txt"
const timers: Str = embed "../examples/timers.txt"

fn output(text: Str, frame_count: Int, size: Int) -> Text {
  shown = show.perform(drawing.parse(text)) catch e { return e.message }
  var all = ""
  each_frame(shown, frame_count, frame => all.add(text_picture.draw(shown, frame, size)))
  each_frame(shown, frame_count, frame => all.add(svg_picture.draw(shown, frame)))
  "{all}{report.write(shown).join("")}{shown.is_flawless()}"
}

fn expect_same(text: Str) {
  expect output(text, frame_count: 3, size: 50) == plain.output(text, frame_count: 3, size: 50)
}

// Returns the show, once it has been compared. Unlike `expect_same`, this fails if it's refused.
pub fn compared_show(text: Str) -> Show {
  expect_same(text)
  show.perform(drawing.parse(text))
}

test "the examples come out as in the plain version" { expect_same(each(fork, garden, timers)) }

test "a fork whose first points are close to it comes out as in the plain version" {
  x = each(1030, 1080, 1120)
  expect_same("""
    floor 2000 1000
    depot 100,100
    start a 500,500 1000,500
    branch b from a {x},450 1500,200 *x
    branch c from a {x},560 1500,900 *x
    """)
}

test "a finale of runs that are too short to time exactly comes out as in the plain version" {
  expect_same("""
    floor 1000 700
    depot 100,100
    start a 500,200 {each(528, 533, 537)},200 *x
    start b 500,350 534,350 *x
    start c 500,500 538,500 *x
    """)
}

test "timers that are set again for short runs come out as in the plain version" (
  lengths: [u8; 3],
  tolerance: u8,
) {
  expect_same("""
    floor 1200 700
    depot 100,100
    tolerance {tolerance % 8}
    start a 300,200 wait 0..50 {314 + Int(lengths[0] % 90)},200 *x 700,200 *y
    start b 300,350 {314 + Int(lengths[1] % 90)},350 *x wait 2..90 600,350 wait 0..500 *y
    start c 300,500 wait 9 {314 + Int(lengths[2] % 90)},500 *x
    """)
}

test "generated drawings come out as in the plain version" (seed: u64) {
  set_time_limit(120s)
  expect_same(sketches.figures(seed))
}

test "nested runs and crowded corridors come out as in the plain version" (seed: u64) {
  set_time_limit(120s)
  expect_same(each(sketches.nest(seed), sketches.corridor(seed)))
}

test "drawings with timers come out as in the plain version" (seed: u64) {
  set_time_limit(120s)
  expect_same(sketches.with_timers(each(sketches.of_each_kind(seed) + [Text(garden)]), seed))
}

test "drawings with a parking spot come out as in the plain version" (seed: u64) {
  set_time_limit(120s)
  text = each(sketches.of_each_kind(seed))
  expect_same("{text}park {sketches.spots(text, seed, 1)[0]}")
}

// Most large drawings have a figure with no room, so this takes the first from a seed on that
// doesn't.
fn festival_with_room(seed: u64, lanes: Int) -> Text {
  for tries in 0..100 {
    text = sketches.festival(seed +% u64(tries), lanes)
    drawn = drawing.parse(text)
    _ = check_room(layout.arrange(drawn), drawn) catch _ { continue }
    return text
  }

  panic("most figures have room")
}

// Each takes a second or two, so there are only a few.
test "drawings of several batches and bands come out as in the plain version" {
  set_time_limit(300s)
  text = festival_with_room(u64(100 * each(0..6)), lanes: 70)
  expect layout.arrange(drawing.parse(text)).field.dominoes.count() >= 2 << 15
  expect output(text, frame_count: 1, size: 50) == plain.output(text, frame_count: 1, size: 50)
}

test "spirals come out as in the plain version" (seed: u64) {
  set_time_limit(120s)
  expect_same(sketches.spiral(seed).0)
}
