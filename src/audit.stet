// Checks that each domino of a layout was laid once, or else is reported as out of reach.
import ./cart { Logbook }
import ./dominoes { Run }
import ./itinerary { Stretch }
import ./layout { Layout }
import ./moves { Move, laid_by }

// Each domino of the layout is set down or reported just once in all, and nothing else is. What's
// reported is part of the branch that it names.
pub spec fn all_are_accounted_for(arranged: Layout, made: [Move], unreachable: [Run]) -> Bool {
  (every id: Int {
    laid_by(made).count_of(id) + unreachable.count(run => run.first <= id <= run.last)
      == Int(0 <= id < arranged.field.dominoes.packed.size)
  })
    and every run in unreachable {
      0 <= run.branch < arranged.runs.size
        and arranged.runs[run.branch].first
          <= run.first
          <= run.last
          <= arranged.runs[run.branch].last
    }
}

pub fn passes(arranged: Layout, book: Logbook, unreachable: [Run]) -> Bool {
  claim if result { all_are_accounted_for(arranged, book.moves, unreachable) }

  if not unreachable.all(run => is_on_its_branch(run, arranged.runs)) { return false }
  var ranges = unreachable.map(run => Range { first: run.first, last: run.last })
  for at, entry in book.laid {
    invariant every id: Int {
      times_in(ranges, id)
        == cart.ids_in(book.laid[..at]).count_of(id)
          + unreachable.count(run => run.first <= id <= run.last)
    }

    proof has_each_once(entry.stretch, entry.stretch.count())
    (from, to) = (entry.stretch.first, entry.stretch.last)
    ranges.push(Range { first: min(from, to), last: max(from, to) })
  }

  spec unsorted = ranges
  ranges.sort_by_int(range => range.first)
  prove every id: Int { times_in(ranges, id) == times_in(unsorted, id) }
  cover_once(ranges, arranged.field.dominoes.count())
}

fn is_on_its_branch(part: Run, runs: [Run]) -> Bool {
  runs.get(part.branch) is some(whole) and whole.first <= part.first <= part.last <= whole.last
}

data Range { first: u32, last: u32 }

spec fn times_in(ranges: [Range], id: Int) -> Int {
  ranges.count(range => range.first <= id <= range.last)
}

// Says whether each range begins where the one before ends, from 0 up to `count`.
fn cover_once(ranges: [Range], count: Int) -> Bool {
  claim if result {
    every id: Int { times_in(ranges, id) == Int(0 <= id < count) }
  }

  var next = 0
  for at, range in ranges {
    invariant next >= 0 and every id: Int { times_in(ranges[..at], id) == Int(0 <= id < next) }

    if range.first != next or range.last < range.first { return false }
    next = Int(range.last) + 1
  }

  next == count
}

proof fn has_each_once(stretch: Stretch, count: Int) {
  require count >= 0
  claim every id: Int {
    stretch.ids(count).count_of(id) == Int(0 <= (id - stretch.first) * stretch.step() < count)
  }

  decreases count

  if count > 0 { has_each_once(stretch, count - 1) }
}
