// Reads the artist's drawing. README.md describes the format.
import ./geometry { Floor, Point, max_side, mm }

pub type Capacity = Int where it >= 1

pub data Drawing {
  floor: Floor,
  depot: Point,
  park: Point?,
  hopper: Capacity,
  supply: Int?,
  tolerance: Int,
  branches: List<Branch>,  // A branch comes after its parent.
  finales: List<Text>,
}

pub data Branch {
  name: Text,
  line: Int,
  parent: Int?,
  children: List<Int> = [],
  points: List<Point> = [],
  marks: List<Mark> = [],
  waits: List<Wait> = [],
}

// Positions in the branch's points, and in the drawing's finales.
pub data Mark { point: Int, finale: Int }

// A timer at one of the branch's points, and the range of milliseconds that it may be set to.
pub data Wait { point: Int, least: Size, most: Size }

// Something that the artist has to change before anything is laid.
pub data Mistake { message: Text }

pub fn Branch.mistake(self, message: Str) -> Mistake { mistake("line {@line}: {@name} {message}") }

pub fn mistake(message: Str) -> Mistake { Mistake { message } }

const default_hopper = 200
const default_tolerance = 10
const longest_wait = 60_000

pub fn parse(text: Str) -> Drawing {
  var draft = Draft {}
  for index, line in text.lines() {
    (code, _comment) = line.cut('#')
    draft.read_line(code.words().list(), index + 1) catch e {
      fail mistake("line {index + 1}: {e.message}")
    }
  }

  draft.finish()
}

type Draft {
  floor: Floor? = none,
  depot: Point? = none,
  park: Point? = none,
  hopper: Int? = none,
  supply: Int? = none,
  tolerance: Int? = none,
  branches: List<Branch> = [],
  branch_numbers: Map<Text, Int> = Map(),
  finale_numbers: Map<Text, Int> = Map(),
}

fn Draft.read_line(edit self, words: [Str], line: Int) {
  match words {
    [] => {}
    ["floor", width, depth] => {
      set_once(edit @floor, "floor", Floor { width: length(width, 1), depth: length(depth, 1) })
    }
    ["depot", place] => set_once(edit @depot, "depot", point(place))
    ["park", place] => set_once(edit @park, "park", point(place))
    ["hopper", count] => set_once(edit @hopper, "hopper", number(count, 1))
    ["supply", count] => set_once(edit @supply, "supply", number(count, 0))
    ["tolerance", ms] => set_once(edit @tolerance, "tolerance", number(ms, 0))
    ["start", name, ..] => {
      @add_branch(name, none, line)
      @add_places(words[2..])
    }
    ["branch", name, "from", parent, ..] => {
      found = @branch_numbers.get(parent) else fail mistake("nothing above is called {parent}")
      @add_branch(name, found, line)
      @add_places(words[4..])
    }
    [first, ..] if first[0] is '0'..='9' | '*' or first == "wait" => @add_places(words)
    [first, ..] => fail mistake("expected {usage(first)}")
  }
}

table usage(keyword: Str) -> Str {
  "floor"     => "floor WIDTH DEPTH"
  "depot"     => "depot X,Y"
  "park"      => "park X,Y"
  "hopper"    => "hopper COUNT"
  "supply"    => "supply COUNT"
  "tolerance" => "tolerance MS"
  "start"     => "start NAME X,Y X,Y ..."
  "branch"    => "branch NAME from PARENT X,Y ..."
  else        => "floor, depot, park, hopper, supply, tolerance, start or branch"
}

fn set_once<T>(edit setting: T?, name: Str, take value: T) {
  if setting is not none { fail mistake("{name} is given twice") }
  setting = value
}

fn Draft.add_branch(edit self, name: Str, parent: Int?, line: Int) {
  check_name(name)
  if @branch_numbers.has(name) { fail mistake("{name} is drawn twice") }
  added = @branches.size
  if parent is some(at) {
    edit stem = @branches[at]
    if stem.children.size == 2 { fail mistake("{stem.name} already forks in two") }
    stem.children.push(added)
  }

  @branch_numbers[name] = added
  @branches.push(Branch { name, line, parent })
}

// Adds points, marks and waits to the latest branch.
fn Draft.add_places(edit self, words: [Str]) {
  edit branch = @branches.last() else fail mistake("these points have no start or branch")
  for at, word in words {
    if at > 0 and words[at - 1] == "wait" { continue }
    if word == "wait" {
      branch.add_wait(words.get(at + 1) else fail mistake("expected wait MS or wait MS..MS"))
      continue
    }

    name = word.strip_prefix("*") else {
      place = point(word)
      if branch.points.last() == place { fail mistake("{place} comes twice in a row") }
      branch.points.push(place)
      continue
    }

    check_name(name)
    latest = branch.points.size - 1
    if latest < 0 or branch.marks.last()?.point == latest {
      fail mistake("{word} has to follow a point")
    }

    next_number = @finale_numbers.size
    branch.marks.push(Mark {
      point: latest,
      finale: @finale_numbers.get_or_insert(name, next_number),
    })
  }
}

fn Branch.add_wait(edit self, range: Str) {
  latest = @points.size - 1
  if latest < 0 { fail mistake("wait has to follow a point") }
  if @waits.last()?.point == latest { fail mistake("{@points[latest]} already has a wait") }

  (from, to) = range.cut_text("..")
  (some(least), some(most)) = (wait_time(from), wait_time(to else from))
    else fail mistake("expected a wait of whole ms from 0 to {longest_wait}, but found \"{range}\"")

  if least > most { fail mistake("wait {range} runs backward") }
  @waits.push(Wait { point: latest, least, most })
}

fn wait_time(word: Str) -> Size? {
  ms = try word.to_int()
  if 0 <= ms <= longest_wait { ms } else { none }
}

fn Draft.finish(take self) -> Drawing {
  floor = @floor else fail mistake("the drawing has no floor")
  depot = @depot else fail mistake("the drawing has no depot")
  if @branches.is_empty() { fail mistake("the drawing has no start") }

  finales = @finale_numbers.keys()
  var mark_counts = List.filled(finales.size, 0)
  for branch in @branches {
    branch.check_points(floor)
    for mark in branch.marks { mark_counts[mark.finale] += 1 }
  }

  // This is most likely a misspelling, which would otherwise pass as two perfect finales.
  if mark_counts.find(1) is some(lone) { fail mistake("only one place is marked *{finales[lone]}") }

  Drawing {
    floor,
    depot,
    park: @park,
    hopper: @hopper else default_hopper,
    supply: @supply,
    tolerance: @tolerance else default_tolerance,
    branches: take @branches,
    finales,
  }
}

fn Branch.check_points(self, floor: Floor) {
  if @parent is none and @points.size < 2 { fail @mistake("needs at least two points") }
  if @points.is_empty() { fail @mistake("needs at least one point") }
  for place in @points {
    if not floor.has(place, margin: 0) { fail @mistake("leaves the floor at {place}") }
  }
}

fn check_name(name: Str) {
  is_plain = name.bytes.all(c => c.is_letter() or c.is_digit() or c is '-' | '_')
  if name.is_empty() or not is_plain {
    fail mistake("expected a name of letters, digits, - and _, but found \"{name}\"")
  }
}

fn point(word: Str) -> Point {
  (x, some(y)) = word.cut(',') else fail mistake("expected a point X,Y, but found \"{word}\"")
  Point(length(x, 0), length(y, 0))
}

fn length(word: Str, least: Int) -> Int {
  millimeters = number(word, least)
  if millimeters > max_side / mm { fail mistake("{word} mm is more than a kilometer") }
  millimeters * mm
}

fn number(word: Str, least: Int) -> Int {
  if word.to_int() is some(value) and value >= least { return value }
  fail mistake("expected a whole number from {least} up, but found \"{word}\"")
}
