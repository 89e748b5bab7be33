// Compares all that the program writes with what the plain version does.
import random { Rng }
import ./drawing
import ./frames { each_frame }
import ./plain/whole as plain
import ./report
import ./show
import ./svg_picture
import ./text_picture

const fork: Str = embed "../examples/fork.txt"
const garden: Str = embed "../examples/garden.txt"

fn output(text: Str, frame_count: Int, size: Int) -> Text {
  shown = show.perform(drawing.parse(text)) catch e { return e.message }
  var all = ""
  each_frame(shown, frame_count, frame => all.add(text_picture.draw(shown, frame, size)))
  each_frame(shown, frame_count, frame => all.add(svg_picture.draw(shown, frame)))
  "{all}{report.write(shown).join("")}{shown.is_flawless()}"
}

fn expect_same(text: Str) {
  expect output(text, frame_count: 3, size: 50) == plain.output(text, frame_count: 3, size: 50)
}

test "the examples come out as in the plain version" { expect_same(each(fork, garden)) }

// A drawing that's made up of figures, which are turned and moved into place.
type Sketch { rng: Rng, text: Text = "", x: Int = 0, y: Int = 0, angle: F64 = 0.0 }

// Half of the figures are square to the walls, since that's when distances tie.
fn Sketch.move_to(edit self, x: Int, y: Int) {
  (@x, @y) = (x + @rng.below(200), y + @rng.below(200))
  @angle = F64(if @rng.below(2) == 0 { 90 * @rng.below(4) } else { @rng.below(360) }).to_radians()
}

// A point that would be past the top or the left wall is put near it instead.
fn Sketch.at(self, ahead: Int, aside: Int) -> Text {
  (cos, sin) = (@angle.cos(), @angle.sin())
  x = @x + (F64(ahead) * cos - F64(aside) * sin).round().to_int_clamped()
  y = @y + (F64(ahead) * sin + F64(aside) * cos).round().to_int_clamped()
  "{max(x, 14)},{max(y, 14)}"
}

fn Sketch.lanes(edit self, name: Str) {
  gap = 25 + if @rng.below(2) == 0 { @rng.below(30) } else { @rng.below(150) }
  for lane in 0..2 + @rng.below(4) {
    (near, far) = (-150 - @rng.below(200), 150 + @rng.below(200))
    (from, to) = if @rng.below(4) == 0 { (far, near) } else { (near, far) }
    aside = gap * (lane - 2)
    @text.add("start {name}{lane} {@at(from, aside)} {@at(to, aside)} *{name}\n")
  }
}

fn Sketch.spiral(edit self, name: Str) {
  gap = F64(30 + @rng.below(180))
  var points = List<Text>(), angle = 0.0
  for _ in 0..8 + @rng.below(16) {
    radius = 130.0 + gap * angle / 6.28
    points.push(
      @at((radius * angle.cos()).to_int_clamped(), (radius * angle.sin()).to_int_clamped())
    )
    angle += 100.0 / radius
  }

  if @rng.below(2) == 0 { points.reverse() }
  @text.add("start {name} {points.join(" ")}\n")
}

fn Sketch.fork(edit self, name: Str) {
  @text.add("start {name} {@at(-400, 0)} {@at(-350 + @rng.below(200), 0)}\n")
  for side in [-1, 1] {
    aside = side * (40 + @rng.below(150))
    end = @at(300 + @rng.below(200), aside)
    @text.add("branch {name}_{side} from {name} {@at(150, aside)} {end} *{name}\n")
  }
}

// One run points at another's side or end, from close enough to fell it.
fn Sketch.collision(edit self, name: Str) {
  @text.add("start {name}_a {@at(-300, 0)} {@at(300, 0)}\n")
  (ahead, gap) = (@rng.below(640) - 320, 22 + @rng.below(40))
  @text.add(
    "start {name}_b {@at(ahead + @rng.below(200), 100 + @rng.below(200))} {@at(ahead, gap)}\n"
  )
}

fn sketch(seed: u64) -> Text {
  var made = Sketch { rng: random.new(seed) }
  made.text = "floor 2700 {1100 + made.rng.below(900)}\ndepot 2600,{60 + made.rng.below(900)}\n"
  made.text.add("hopper {1 + made.rng.below(120)}\n")
  for place in 0..2 {
    made.move_to(450 + 1100 * place, 350)
    match made.rng.below(4) {
      0 => made.lanes("lanes{place}")
      1 => made.spiral("spiral{place}")
      2 => made.fork("fork{place}")
      else => made.collision("collision{place}")
    }
  }

  made.text
}

test "generated drawings come out as in the plain version" (seed: u64) {
  set_time_limit(120s)
  expect_same(sketch(seed))
}
