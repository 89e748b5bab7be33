// Finds the spirals, which have to be picked up from the outside in, or else every trip would wind
// through their coils. Nothing of a run lies between the depot and its nearest domino. So how far
// the run turns from there tells how many of its coils another domino is behind.
import ./drawing { Drawing }
import ./field { Id }
import ./geometry { full_turn, turn_between }
import ./layout { Layout }

// A spiral's nearest domino is on its outermost turn, and its outer end is within a turn of that.
fn is_deep(turn: Int) -> Bool { turn.abs() >= full_turn * 3 / 2 }

const slight_turn = 100

// Its dominoes from the outside in, in a list for each branch.
pub type Spiral = List<List<Id>>

// Dominoes of one branch, and the domino before them, or else their first.
data Part { before: Id, ids: List<Id> }

pub fn find(drawn: Drawing, arranged: Layout) -> List<Spiral> {
  turns = turns_of(drawn, arranged)
  var chains = chains_of(drawn, arranged, turns), spirals = List<Spiral>()
  while chains.pop() is some(chain) {
    nearest = chain
        .flat_map(part => part.ids)
        .min_by(id => drawn.depot.squared_distance(arranged.field.dominoes[id].center))
      else continue
    at = chain.find_where(part => part.ids.has(nearest)) else panic("it's in the chain")
    ends = [chain[0].before] + chain.map(part => part.ids[part.ids.size - 1])
    depths = ends.map(id => turns[id] - turns[nearest])

    // A run that has a spiral at each end is cut between them.
    if is_deep(depths[at]) and is_deep(depths[at + 1]) {
      before = Part { before: chain[at].before, ids: chain[at].ids.filter(id => id <= nearest) }
      after = Part { before: nearest, ids: chain[at].ids.filter(id => id > nearest) }
      chains.extend([chain[..at].list() + [before], [after] + chain[at + 1..].list()])
      continue
    }

    eye = depths.find_max_by(depth => depth.abs()) else panic("a part has two ends")
    if not is_deep(depths[eye]) { continue }

    // The mouth is where the chain has unwound the most, short of any other spiral. Any straight
    // parts that follow count too.
    var mouth = eye
    for away in 1..=if eye > at { eye } else { chain.size - eye } {
      end = if eye > at { eye - away } else { eye + away }
      if (end > at) != (eye > at) and is_deep(depths[end]) { break }
      unwound = (depths[end] - depths[eye]).abs() - (depths[mouth] - depths[eye]).abs()
      if unwound > 0 or ((end - mouth).abs() == 1 and -unwound < slight_turn) { mouth = end }
    }

    spirals.push(
      if mouth < eye {
        chain[mouth..eye].map(part => part.ids)
      } else {
        chain[eye..mouth].reversed().map(part => part.ids.reversed())
      }
    )

    chains.extend([chain[..min(eye, mouth)].list(), chain[max(eye, mouth)..].list()])
  }

  spirals
}

// Returns how far each domino has turned since its start.
fn turns_of(drawn: Drawing, arranged: Layout) -> List<Int> {
  var turns = List<Int>()
  for run in arranged.runs {
    for id in run.first..=run.last {
      before = if id > run.first { id - 1 } else { before_branch(drawn, arranged, run.branch) }
      turns.push(if before == id { 0 } else { turns[before] + turn_of(arranged, before, id) })
    }
  }

  turns
}

fn turn_of(arranged: Layout, from: Id, to: Id) -> Int {
  turn_between(arranged.field.dominoes[from].heading, arranged.field.dominoes[to].heading)
}

fn before_branch(drawn: Drawing, arranged: Layout, branch: Int) -> Id {
  parent = drawn.branches[branch].parent else return arranged.runs[branch].first
  arranged.runs[parent].last
}

// Strings the branches together. At a fork, a chain goes on by the one that it then winds more
// with.
fn chains_of(drawn: Drawing, arranged: Layout, turns: [Int]) -> List<List<Part>> {
  var chains = List.filled(drawn.branches.size, List<Part>())
  for at, run in reverse arranged.runs {
    part = Part {
      before: before_branch(drawn, arranged, at),
      ids: List.filled_by(run.count(), done => u32(run.first + done)),
    }

    next = drawn.branches[at].children.max_by(child => {
      tip = chains[child].last()?.ids.last() else panic("a chain has dominoes")
      (turns[tip] - turns[part.before]).abs()
    })

    chains[at] = [part] + if next is some(child) { chains[child].take() } else { [] }
  }

  chains
}

// Returns the ends that shouldn't be picked up yet, each with the domino that has to go first. In a
// spiral, that's the next one out. What stands inside a spiral's outermost turn waits for all of
// it.
pub fn held_ends(spirals: [Spiral], arranged: Layout, ends: [Id]) -> Map<Id, Id> {
  var held = Map<Id, Id>()
  for spiral in spirals {
    ids = spiral.flat_map(coil => coil)
    eye = ids[ids.size - 1]
    var rim: List<Id> = [ids[0]], turn = 0
    while turn.abs() < full_turn and ids.get(rim.size) is some(id) {
      turn += turn_of(arranged, rim[rim.size - 1], id)
      rim.push(id)
    }

    for end in ends {
      if rim.all(id => squared_distance(arranged, eye, end) < squared_distance(arranged, eye, id)) {
        held[end] = eye
      }
    }
  }

  for spiral in spirals {
    for at, coil in spiral {
      if at > 0 {
        held[coil[0]] = spiral[at - 1].last() else panic("a coil has dominoes")
      }

      held[coil[coil.size - 1]] = coil[coil.size - 2]
    }
  }

  held
}

fn squared_distance(arranged: Layout, one: Id, other: Id) -> Int {
  arranged.field.dominoes[one].center.squared_distance(arranged.field.dominoes[other].center)
}
