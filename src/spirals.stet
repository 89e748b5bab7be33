// The rule for spirals. A spiral has to be picked up from the outside in, or else every trip would
// wind through its coils. So the picker doesn't begin at an end that a spiral holds:
//
// - An end within a spiral is held until the next domino out is gone.
// - An end of a run that stands inside a spiral is held until all of the spiral is gone.
//
// That leaves it the spiral's mouth. If the cart can't get there, it goes through the coils from
// the outside in, and picks up what it can.
import bitset { BitSet }
import ./dominoes { Dominoes, Id, Run, ids_from, step_toward }
import ./drawing { Branch, Drawing }
import ./geometry { Point, full_turn, half_turn, turn_between }
import ./pending { Nearest, Pending }

// `held` has each end that's held, with the domino that has to go first.
pub type Spirals { all: List<Spiral>, held: Map<Id, Id> }

// Its coils go from the outside in.
pub data Spiral { coils: List<Coil> }

// The part of a spiral that's on one branch.
pub data Coil { outer: Id, inner: Id }

pub fn Spiral.mouth(self) -> Id { @coils[0].outer }

fn Spiral.eye(self) -> Id { @coils[@coils.size - 1].inner }

pub fn Spirals.new(drawn: Drawing, dominoes: Dominoes, runs: [Run], standing: Pending) -> Spirals {
  all = find(drawn, dominoes, runs)
  var held = Map<Id, Id>()
  for spiral in all { spiral.hold_what_is_inside(dominoes, standing, edit held) }

  // These come second, since a spiral's own ends are inside it too.
  for spiral in all { spiral.hold_own_ends(edit held) }
  Spirals { all, held }
}

pub fn Spirals.holds(self, end: Id, gone: BitSet) -> Bool {
  @held.get(end) is some(other) and not gone.has(other)
}

pub fn Spirals.still_standing(self, gone: BitSet) -> List<Spiral> {
  @all.filter(spiral => not gone.has(spiral.eye()))
}

fn Spiral.hold_own_ends(self, edit held: Map<Id, Id>) {
  for at, coil in @coils {
    if at > 0 { held[coil.outer] = @coils[at - 1].inner }
    held[coil.inner] = u32(coil.inner + step_toward(coil.inner, coil.outer))
  }
}

fn Spiral.hold_what_is_inside(self, dominoes: Dominoes, standing: Pending, edit held: Map<Id, Id>) {
  (center, squared_radius) = (dominoes.center(@eye()), @squared_radius(dominoes))
  var nearest = Nearest(center)
  while nearest.next(standing) is some((_, id))
      and center.squared_distance(dominoes.center(id)) < squared_radius {
    held[id] = @eye()
  }
}

// The radius is from the eye to the nearest domino of the outermost turn.
fn Spiral.squared_radius(self, dominoes: Dominoes) -> Int {
  center = dominoes.center(@eye())
  var least = Int.max_value(), turn = 0, heading = dominoes.at(@mouth()).heading
  for coil in @coils {
    for id in ids_from(coil.outer, coil.inner) {
      piece = dominoes.at(id)
      least = min(least, center.squared_distance(piece.center))
      turn += turn_between(replace(edit heading, piece.heading), piece.heading)
      if turn.abs() >= full_turn { return least }
    }
  }

  least
}

// A spiral's nearest domino is on its outermost turn, and its outer end is within a turn of that.
fn is_deep(turn: Int) -> Bool { turn.abs() >= full_turn + half_turn }

// A part that winds the other way by less than this, 10 degrees, counts as straight.
const slight_turn = full_turn / 36

// Nothing of a run lies between the depot and its nearest domino. So how far the run turns from
// there tells how many of its coils another domino is behind.
fn find(drawn: Drawing, dominoes: Dominoes, runs: [Run]) -> List<Spiral> {
  parts = runs.map(run => {
    before = drawn.branches[run.branch].parent.map(parent => runs[parent].last) else run.first
    Part(dominoes, drawn.depot, before, run.first, run.last)
  })

  var chains = chains_of(drawn.branches, parts), spirals = List<Spiral>()
  while chains.pop() is some(chain) {
    winding = Winding.of(chain) else continue
    if winding.is_deep_both_ways() {
      chains.extend(cut_at_nearest(chain, winding.nearest, dominoes, drawn.depot))
    } else if winding.eye() is some(eye) {
      mouth = winding.mouth(eye)
      spirals.push(spiral_between(chain, mouth, eye))
      chains.extend([chain[..min(eye, mouth)].list(), chain[max(eye, mouth)..].list()])
    }
  }

  spirals
}

// A run that has a spiral at each end is cut between them.
fn cut_at_nearest(chain: [Part], at: Int, dominoes: Dominoes, depot: Point) -> List<List<Part>> {
  part = chain[at]
  before = Part(dominoes, depot, part.before, part.first, part.nearest)
  after = Part(dominoes, depot, part.nearest, part.nearest + 1, part.last)
  [chain[..at].list() + [before], [after] + chain[at + 1..].list()]
}

fn spiral_between(chain: [Part], mouth: Int, eye: Int) -> Spiral {
  coils = if mouth < eye {
    chain[mouth..eye].map(part => Coil { outer: part.first, inner: part.last })
  } else {
    chain[eye..mouth].reversed().map(part => Coil { outer: part.last, inner: part.first })
  }

  Spiral { coils }
}

// How a chain winds. Its part number n goes from end n to end n + 1, and an end's depth is how far
// the chain turns to there from its nearest domino. `nearest` is the part that has that domino.
data Winding { nearest: Int, depths: List<Int> }

// Returns none for an empty chain.
fn Winding.of(chain: [Part]) -> Winding? {
  nearest = try chain.find_min_by(part => part.squared_distance)
  var depths: List<Int> = [
    -chain[..nearest].sum(part => part.turn) - chain[nearest].turn_to_nearest,
  ]
  for done, part in chain { depths.push(depths[done] + part.turn) }
  Winding { nearest, depths }
}

fn Winding.is_deep_both_ways(self) -> Bool {
  is_deep(@depths[@nearest]) and is_deep(@depths[@nearest + 1])
}

// Returns the deepest end, if that's inside a spiral.
fn Winding.eye(self) -> Int? {
  deepest = @depths.find_max_by(depth => depth.abs()) else panic("a part has two ends")
  if is_deep(@depths[deepest]) { deepest } else { none }
}

// Goes out from the eye, past the nearest part and short of any other spiral, and returns the first
// end at which the chain has unwound the most. Any straight parts that follow count too.
fn Winding.mouth(self, eye: Int) -> Int {
  step = if eye > @nearest { -1 } else { 1 }
  var mouth = eye, end = eye + step
  while @depths.get(end) is some(depth) {
    if (end > @nearest) != (eye > @nearest) and is_deep(depth) { break }
    unwound = (depth - @depths[eye]).abs() - (@depths[mouth] - @depths[eye]).abs()
    if unwound > 0 or (end == mouth + step and -unwound < slight_turn) { mouth = end }
    end += step
  }

  mouth
}

// Dominoes of one branch. Its turns count from the domino `before` them, if there is one.
data Part {
  before: Id,
  first: Id,
  last: Id,
  turn: Int = 0,
  nearest: Id,  // to the depot
  squared_distance: Int = Int.max_value(),
  turn_to_nearest: Int = 0,
}

fn Part.new(dominoes: Dominoes, depot: Point, before: Id, first: Id, last: Id) -> Part {
  var part = Part { before, first, last, nearest: first }, heading = dominoes.at(before).heading
  for id in first..=last {
    piece = dominoes.at(id)
    part.turn += turn_between(replace(edit heading, piece.heading), piece.heading)
    distance = depot.squared_distance(piece.center)
    if distance < part.squared_distance {
      (part.nearest, part.squared_distance, part.turn_to_nearest) = (id, distance, part.turn)
    }
  }

  part
}

// Strings the branches together. At a fork, a chain goes on by the one that it then winds more
// with.
fn chains_of(branches: [Branch], parts: [Part]) -> List<List<Part>> {
  var next = List<Int?>.filled(parts.size, none), turns = parts.map(part => part.turn)
  for at, branch in reverse branches {
    next[at] = branch.children.max_by(child => (turns[at] + turns[child]).abs())
    if next[at] is some(child) { turns[at] += turns[child] }
  }

  var chains = List<List<Part>>()
  for at, branch in branches {
    if branch.parent is some(parent) and next[parent] == at { continue }
    var chain: List<Part> = [parts[at]], last = at
    while next[last] is some(child) {
      chain.push(parts[child])
      last = child
    }

    chains.push(chain)
  }

  chains
}
