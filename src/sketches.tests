// Generates drawings for the tests.
import random { Rng }
import ./drawing
import ./geometry { mm }

// Draws a small tree that's crowded by the walls, with a finale on two of its tips.
pub fn tree(seed: u64) -> Text {
  var rng = random.new(seed)
  depth = 500 + rng.below(500)
  var text = "floor 1300 {depth}\ndepot 70,70\nhopper {1 + rng.below(40)}\n"
  text.add("start a {15 + rng.below(200)},{depth / 2} 300,{depth / 2}\n")
  for half, name in ["b", "c"] {
    text.add("branch {name} from a {650 + rng.below(100)},{depth * (1 + half) / 3}\n")
    for quarter in 2 * half..2 * half + 2 {
      y = depth * quarter / 4 + 15 + rng.below(depth / 4 - 30)
      mark = if quarter % 2 == 0 { "*x" } else { "" }
      text.add("branch {name}{quarter} from {name} {1100 + rng.below(185)},{y} {mark}\n")
    }
  }

  text
}

// Returns a round spiral's points around 0,0, from the inside out. It begins at `radius`, widens by
// `gap` with each turn, and has a point about every `step` until it has turned by `radians`.
pub fn round_spiral(radius: Int, gap: Int, step: Int, radians: F64) -> List<(Int, Int)> {
  var points = List<(Int, Int)>(), angle = 0.0
  while angle < radians {
    far = F64(radius) + F64(gap) * angle / 6.28
    points.push(((far * angle.cos()).to_int_clamped(), (far * angle.sin()).to_int_clamped()))
    angle += F64(step) / far
  }

  points
}

// Returns a square spiral's corners, from 0,0 out.
pub fn square_spiral(gap: Int, sides: Int) -> List<(Int, Int)> {
  List.filled_by(sides + 1, side => {
    far = gap * (side / 4 + 1)
    [(gap - far, gap - far), (far, gap - far), (far, far), (-far, far)][side % 4]
  })
}

// Returns points as X,Y, with their 0,0 moved to x,y. A `hand` of -1 turns them half around it.
pub fn placed(points: [(Int, Int)], x: Int, y: Int, hand: Int = 1) -> List<Text> {
  points.map(((right, down)) => "{x + hand * right},{y + hand * down}")
}

// A drawing that's made up of figures, which are turned and moved into place.
type Sketch { rng: Rng, text: Text = "", x: Int = 0, y: Int = 0, angle: F64 = 0.0 }

// Half of the figures are square to the walls, since that's when distances tie.
fn Sketch.move_to(edit self, x: Int, y: Int) {
  (@x, @y) = (x + @rng.below(200), y + @rng.below(200))
  @angle = F64(if @rng.below(2) == 0 { 90 * @rng.below(4) } else { @rng.below(360) }).to_radians()
}

// A point that would be past the top or the left wall is put near it instead.
fn Sketch.at(self, ahead: Int, aside: Int) -> Text {
  (cos, sin) = (@angle.cos(), @angle.sin())
  x = @x + (F64(ahead) * cos - F64(aside) * sin).round().to_int_clamped()
  y = @y + (F64(ahead) * sin + F64(aside) * cos).round().to_int_clamped()
  "{max(x, 14)},{max(y, 14)}"
}

fn Sketch.lanes(edit self, name: Str) {
  gap = 25 + if @rng.below(2) == 0 { @rng.below(30) } else { @rng.below(150) }
  for lane in 0..2 + @rng.below(4) {
    (near, far) = (-150 - @rng.below(200), 150 + @rng.below(200))
    (from, to) = if @rng.below(4) == 0 { (far, near) } else { (near, far) }
    aside = gap * (lane - 2)
    @text.add("start {name}{lane} {@at(from, aside)} {@at(to, aside)} *{name}\n")
  }
}

fn Sketch.spiral(edit self, name: Str) {
  whole = round_spiral(radius: 130, gap: 30 + @rng.below(180), step: 100, radians: 20.0)
  var points = whole[..8 + @rng.below(16)].map(((ahead, aside)) => @at(ahead, aside))
  if @rng.below(2) == 0 { points.reverse() }
  @text.add("start {name} {points.join(" ")}\n")
}

fn Sketch.fork(edit self, name: Str) {
  @text.add("start {name} {@at(-400, 0)} {@at(-350 + @rng.below(200), 0)}\n")
  for side in [-1, 1] {
    aside = side * (40 + @rng.below(150))
    end = @at(300 + @rng.below(200), aside)
    @text.add("branch {name}_{side} from {name} {@at(150, aside)} {end} *{name}\n")
  }
}

// One run points at another's side or end, from close enough to fell it.
fn Sketch.collision(edit self, name: Str) {
  @text.add("start {name}_a {@at(-300, 0)} {@at(300, 0)}\n")
  (ahead, gap) = (@rng.below(640) - 320, 22 + @rng.below(40))
  @text.add(
    "start {name}_b {@at(ahead + @rng.below(200), 100 + @rng.below(200))} {@at(ahead, gap)}\n"
  )
}

fn Sketch.figure(edit self, number: Int) {
  match @rng.below(4) {
    0 => @lanes("lanes{number}")
    1 => @spiral("spiral{number}")
    2 => @fork("fork{number}")
    else => @collision("collision{number}")
  }
}

// Two figures side by side, which may run into the walls or each other.
pub fn figures(seed: u64) -> Text {
  var made = Sketch { rng: random.new(seed) }
  made.text = "floor 2700 {1100 + made.rng.below(900)}\ndepot 2600,{60 + made.rng.below(900)}\n"
  made.text.add("hopper {1 + made.rng.below(120)}\n")
  for place in 0..2 {
    made.move_to(450 + 1100 * place, 350)
    made.figure(place)
  }

  made.text
}

// Up to four rings, one inside another, whose gaps are too narrow for the cart. The outermost may
// be close to the walls.
pub fn nest(seed: u64) -> Text {
  var made = Sketch { rng: random.new(seed), x: 700, y: 700 }
  made.text = "floor 1600 1400\ndepot 1530,{60 + made.rng.below(1200)}\n"
  made.text.add("hopper {1 + made.rng.below(120)}\n")
  var half = 680 - made.rng.below(200)
  for ring in 0..2 + made.rng.below(3) {
    if half < 150 { break }
    made.angle = F64(90 * made.rng.below(4)).to_radians()
    gap = 15 + made.rng.below(40)
    corners = [
      (half, gap),
      (half, half),
      (-half, half),
      (-half, -half),
      (half, -half),
      (half, -gap),
    ]
    points = corners.map(((ahead, aside)) => made.at(ahead, aside))
    made.text.add("start ring{ring} {points.join(" ")}\n")
    half -= 30 + made.rng.below(150)
  }

  made.text
}

// Lanes along a floor that's so narrow that they often block each other, and all that's behind
// them.
pub fn corridor(seed: u64) -> Text {
  var rng = random.new(seed)
  depth = 240 + rng.below(200)
  var text =
    "floor 2200 {depth}\ndepot {[70, 2130][rng.below(2)]},{depth / 2}\nhopper {1 + rng.below(40)}\n"
  var y = 20 + rng.below(100)
  while y < depth - 14 {
    var x = 200 + rng.below(700)
    while x < 1900 {
      end = min(x + 30 + rng.below(500), 2000)
      (from, to) = if rng.below(2) == 0 { (x, end) } else { (end, x) }
      text.add("start lane{x}_{y} {from},{y} {to},{y}\n")
      x = end + 30 + rng.below(900)
    }

    y += 30 + rng.below(120)
  }

  text
}

// Gives about a third of a drawing's points a wait, which may be fixed or have a range.
pub fn with_timers(text: Str, seed: u64) -> Text {
  var rng = random.new(seed), timed = ""
  for line in text.lines() {
    for word in line.words() {
      timed.add("{word} ")
      if not word.has(',') or line.starts_with("depot") or rng.below(3) > 0 { continue }
      least = rng.below([1, 30, 400][rng.below(3)])
      timed.add(
        if rng.below(3) == 0 { "wait {least} " } else { "wait {least}..{least + rng.below(900)} " }
      )
    }

    timed.add("\n")
  }

  timed
}

// Returns places all over a drawing's floor, as X,Y.
pub fn spots(text: Str, seed: u64, count: Int) -> List<Text> {
  floor = drawing.parse(text).floor
  var rng = random.new(~seed)
  List.filled_by(count, _ => "{rng.below(floor.width / mm)},{rng.below(floor.depth / mm)}")
}

// Returns one of each kind, for `each`.
pub fn of_each_kind(seed: u64) -> List<Text> {
  [tree(seed), figures(seed), nest(seed), corridor(seed)]
}

// Rows of figures, far enough apart that they have room, above lanes that have most of the
// dominoes. There are about 1,000 dominoes for each lane.
pub fn festival(seed: u64, lanes: Int) -> Text {
  var made = Sketch { rng: random.new(seed) }
  made.text = "floor 30000 {6000 + 300 * lanes}\ndepot {100 + made.rng.below(29_000)},100\n"
  made.text.add("hopper {20 + made.rng.below(400)}\n")
  for place in 0..30 {
    made.move_to(1500 + 1800 * (place % 15), 1500 + 1800 * (place / 15))
    made.figure(place)
  }

  var y = 5000
  for lane in 0..lanes {
    (near, far) = (500 + made.rng.below(2000), 26_000 + made.rng.below(2000))
    (from, to) = if made.rng.below(4) == 0 { (far, near) } else { (near, far) }
    made.text.add("start long{lane} {from},{y} {to},{y} *long\n")
    y += 26 + made.rng.below([30, 250][made.rng.below(2)])
  }

  made.text
}

// Returns the points of a square or a round spiral, from the inside out.
fn Sketch.coils(edit self) -> List<Text> {
  (gap, hand) = (130 + @rng.below(200), [-1, 1][@rng.below(2)])
  points = if @rng.below(2) == 0 {
    square_spiral(gap, sides: 12 + @rng.below(9))
  } else {
    turns = 3.0 + F64(@rng.below(3)) * @rng.float()
    round_spiral(radius: 200, gap, step: 250, radians: 6.29 * turns)
  }

  points.map(((ahead, aside)) => @at(ahead, hand * aside))
}

// A spiral of three to five turns around 3100,3100 or so, with the depot outside it. It's round or
// square, drawn inward or outward, and may be cut into a start and branches. Returns whether it's
// drawn outward too.
pub fn spiral(seed: u64) -> (Text, Bool) {
  var made = Sketch { rng: random.new(seed) }
  made.move_to(3000, 3000)
  var points = made.coils()
  is_outward = made.rng.below(2) == 0
  if not is_outward { points.reverse() }

  (along, edge) = (100 + made.rng.below(6000), [100, 6100][made.rng.below(2)])
  depot = if made.rng.below(2) == 0 { "{along},{edge}" } else { "{edge},{along}" }
  var text = "floor 6200 6200\ndepot {depot}\nhopper {50 + made.rng.below(200)}\nstart s0"
  var branches = 0
  odds = [3, 12, 1000][made.rng.below(3)]
  for at, point in points {
    if at >= 2 and made.rng.below(odds) == 0 {
      branches += 1
      text.add("\nbranch s{branches} from s{branches - 1}")
    }

    text.add(" {point}")
  }

  ("{text}\n", is_outward)
}
