// Refuses a layout in which a domino stands in a wall or on another, or two runs cross.
import bitset { BitSet }
import ./domino
import ./dominoes { Id }
import ./drawing { Drawing }
import ./field { batch_size }
import ./geometry { turn }
import ./layout { Layout }
import ./spacing

// Fails with the first domino that has no room, or else returns those that are in single file. It
// goes a batch at a time, since a heap of dominoes would take long to look through.
pub fn check_room(arranged: Layout, drawn: Drawing) -> ignorable BitSet {
  field = arranged.field
  count = field.dominoes.count()
  var in_single_file = List<u64>()
  for first in 0..count by batch_size {
    last = min(first + batch_size, count) - 1
    words = field.single_file_bits(first / batch_size)
    is_on_floor = field.dominoes.extent(u32(first), u32(last)).is_on(drawn.floor, domino.radius)
    sure = if is_on_floor { BitSet.of_words(words) } else { BitSet.new() }
    for at in sure.complement(last + 1 - first).iter() {
      check_place(arranged, drawn, u32(first + at))
    }

    in_single_file.extend(words)
  }

  BitSet.of_words(in_single_file)
}

fn check_place(arranged: Layout, drawn: Drawing, id: Id) {
  field = arranged.field
  piece = field.dominoes.at(id)
  if not drawn.floor.has(piece.center, domino.radius) {
    fail drawn.branches[arranged.branch_of(id)].mistake("runs into a wall at {piece.center}")
  }

  in_the_way = field.near(piece.center, 2 * spacing.max_pitch).filter(other => {
    other < id
      and (piece.overlaps(field.dominoes.at(other)) or hops_cross(arranged, drawn, other, id))
  })

  first = in_the_way.min_by(other => field.rank(other)) else return
  (own, met) = (arranged.branch_of(id), arranged.branch_of(first))
  name = if met == own { "itself" } else { drawn.branches[met].name }
  fail drawn.branches[own].mistake("runs into {name} at {piece.center}")
}

// Widely spaced runs could thread through each other without overlapping, and then fell each other
// sideways. This says whether the hops from two dominoes to their next ones do that.
fn hops_cross(arranged: Layout, drawn: Drawing, earlier: Id, later: Id) -> Bool {
  pieces = arranged.field.dominoes
  any_next(arranged, drawn, earlier, one => {
    one != later and any_next(arranged, drawn, later, other => {
      (a, b) = (pieces.center(earlier), pieces.center(one))
      (c, d) = (pieces.center(later), pieces.center(other))
      (turn(a, b, c) > 0) != (turn(a, b, d) > 0) and (turn(c, d, a) > 0) != (turn(c, d, b) > 0)
    })
  })
}

// A domino's next is the following one of its run, or else the first of each of the run's branches.
inline fn any_next(arranged: Layout, drawn: Drawing, id: Id, is_wanted: fn(Id) -> Bool) -> Bool {
  run = arranged.runs[arranged.branch_of(id)]
  if id < run.last { return is_wanted(id + 1) }
  drawn.branches[run.branch].children.any(child => is_wanted(arranged.runs[child].first))
}
