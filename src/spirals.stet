// Finds the spirals, which have to be picked up from the outside in, or else every trip would wind
// through their coils. Nothing of a run lies between the depot and its nearest domino. So how far
// the run turns from there tells how many of its coils another domino is behind.
import ./dominoes { Dominoes, Id, Run }
import ./drawing { Branch, Drawing }
import ./geometry { Point, full_turn, half_turn, turn_between }
import ./pending { Nearest, Pending }

// A spiral's nearest domino is on its outermost turn, and its outer end is within a turn of that.
fn is_deep(turn: Int) -> Bool { turn.abs() >= full_turn + half_turn }

const slight_turn = 100

// The part of a spiral that's on one branch.
pub data Coil { outer: Id, inner: Id }

pub fn Coil.step(self) -> Int { (Int(@inner) - @outer).sign() }

pub fn Coil.ids(self) -> List<Id> {
  List.filled_by((Int(@inner) - @outer).abs() + 1, done => u32(@outer + done * @step()))
}

// Its coils, from the outside in.
pub type Spiral = List<Coil>

pub fn eye_of(spiral: Spiral) -> Id { spiral[spiral.size - 1].inner }

pub fn find(drawn: Drawing, dominoes: Dominoes, runs: [Run]) -> List<Spiral> {
  parts = runs.map(run => {
    before = drawn.branches[run.branch].parent.map(parent => runs[parent].last) else run.first
    Part(dominoes, drawn.depot, before, run.first, run.last)
  })

  var chains = chains_of(drawn.branches, parts), spirals = List<Spiral>()
  while chains.pop() is some(chain) {
    at = chain.find_min_by(part => part.squared_distance) else continue
    part = chain[at]

    // The parts' ends, each by how far the chain turns to there from its nearest domino.
    var depths: List<Int> = [-chain[..at].sum(earlier => earlier.turn) - part.turn_to_nearest]
    for done, next in chain { depths.push(depths[done] + next.turn) }

    // A run that has a spiral at each end is cut between them.
    if is_deep(depths[at]) and is_deep(depths[at + 1]) {
      (before, after) = part.halves(dominoes, drawn.depot)
      chains.extend([chain[..at].list() + [before], [after] + chain[at + 1..].list()])
      continue
    }

    eye = depths.find_max_by(depth => depth.abs()) else panic("a part has two ends")
    if not is_deep(depths[eye]) { continue }

    mouth = mouth_of(depths, eye, nearest: at)
    (from, to) = (min(eye, mouth), max(eye, mouth))
    spirals.push(
      if mouth < eye {
        chain[from..to].map(coil => Coil { outer: coil.first, inner: coil.last })
      } else {
        chain[from..to].reversed().map(coil => Coil { outer: coil.last, inner: coil.first })
      }
    )

    chains.extend([chain[..from].list(), chain[to..].list()])
  }

  spirals
}

// Goes out from the eye, past the nearest part and short of any other spiral, and returns the first
// end at which the chain has unwound the most. Any straight parts that follow count too.
fn mouth_of(depths: [Int], eye: Int, nearest: Int) -> Int {
  step = if eye > nearest { -1 } else { 1 }
  var mouth = eye, end = eye + step
  while depths.get(end) is some(depth) {
    if (end > nearest) != (eye > nearest) and is_deep(depth) { break }
    unwound = (depth - depths[eye]).abs() - (depths[mouth] - depths[eye]).abs()
    if unwound > 0 or (end == mouth + step and -unwound < slight_turn) { mouth = end }
    end += step
  }

  mouth
}

// Dominoes of one branch. Its turns count from the domino `before` them, if there is one.
data Part {
  before: Id,
  first: Id,
  last: Id,
  turn: Int = 0,
  nearest: Id,  // to the depot
  squared_distance: Int = Int.max_value(),
  turn_to_nearest: Int = 0,
}

fn Part.new(dominoes: Dominoes, depot: Point, before: Id, first: Id, last: Id) -> Part {
  var part = Part { before, first, last, nearest: first }, heading = dominoes.at(before).heading
  for id in first..=last {
    piece = dominoes.at(id)
    part.turn += turn_between(replace(edit heading, piece.heading), piece.heading)
    distance = depot.squared_distance(piece.center)
    if distance < part.squared_distance {
      (part.nearest, part.squared_distance, part.turn_to_nearest) = (id, distance, part.turn)
    }
  }

  part
}

fn Part.halves(self, dominoes: Dominoes, depot: Point) -> (Part, Part) {
  (
    Part(dominoes, depot, @before, @first, @nearest),
    Part(dominoes, depot, @nearest, @nearest + 1, @last),
  )
}

// Strings the branches together. At a fork, a chain goes on by the one that it then winds more
// with.
fn chains_of(branches: [Branch], parts: [Part]) -> List<List<Part>> {
  var next = List<Int?>.filled(parts.size, none), turns = parts.map(part => part.turn)
  for at, branch in reverse branches {
    next[at] = branch.children.max_by(child => (turns[at] + turns[child]).abs())
    if next[at] is some(child) { turns[at] += turns[child] }
  }

  var chains = List<List<Part>>()
  for at, branch in branches {
    if branch.parent is some(parent) and next[parent] == at { continue }
    var chain: List<Part> = [parts[at]], last = at
    while next[last] is some(child) {
      chain.push(parts[child])
      last = child
    }

    chains.push(chain)
  }

  chains
}

// Returns the ends that shouldn't be picked up yet, each with the domino that has to go first. In a
// spiral, that's the next one out. What stands inside a spiral waits for all of it.
pub fn held_ends(spirals: [Spiral], dominoes: Dominoes, standing: Pending) -> Map<Id, Id> {
  var held = Map<Id, Id>()
  for spiral in spirals {
    eye = eye_of(spiral)
    (center, squared_radius) = (dominoes.center(eye), squared_radius_of(spiral, eye, dominoes))
    var nearest = Nearest(center)
    while nearest.next(standing) is some((_, id))
        and center.squared_distance(dominoes.center(id)) < squared_radius {
      held[id] = eye
    }
  }

  for spiral in spirals {
    for at, coil in spiral {
      if at > 0 { held[coil.outer] = spiral[at - 1].inner }
      held[coil.inner] = u32(coil.inner - coil.step())
    }
  }

  held
}

// The radius is from the eye to the nearest domino of the outermost turn.
fn squared_radius_of(spiral: Spiral, eye: Id, dominoes: Dominoes) -> Int {
  var least = Int.max_value(), turn = 0, heading = dominoes.at(spiral[0].outer).heading
  for coil in spiral {
    for id in coil.ids() {
      piece = dominoes.at(id)
      least = min(least, dominoes.center(eye).squared_distance(piece.center))
      turn += turn_between(replace(edit heading, piece.heading), piece.heading)
      if turn.abs() >= full_turn { return least }
    }
  }

  least
}
