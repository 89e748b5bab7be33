// A whole show: the drawing is arranged, laid and toppled, and then judged by what really fell.
import ./audit { all_are_accounted_for }
import ./cart { Logbook }
import ./crew
import ./drawing { Drawing, mistake }
import ./dominoes { Id, Run }
import ./falls { Fall }
import ./layout { Layout }
import ./moves
import ./topple { Toppling }

pub type Show {
  pub readonly drawing: Drawing,
  pub readonly layout: Layout,
  pub readonly unreachable: List<Run>,
  pub readonly logbook: Logbook,
  pub readonly toppling: Toppling,
}
  // The cart never crosses a standing domino.
  claim moves.keep_clear(@layout.field.dominoes, @logbook.moves)

  // Every domino is either laid once, or reported with its branch as out of reach.
  claim all_are_accounted_for(@layout, @logbook.moves, @unreachable)

  // No more are taken than the supply has.
  claim if @drawing.supply is some(supply) { @logbook.taken <= supply }

pub fn perform(take drawn: Drawing) -> Show {
  arranged = layout.arrange(drawn)
  (plan, toppling) = crew.work(drawn, arranged)
  needed = plan.itinerary.count()
  if drawn.supply is some(supply) and supply < needed {
    fail mistake("the drawing needs {needed} dominoes, but the supply has {supply}")
  }

  logbook = cart.run(drawn.floor, drawn.hopper, arranged.field.dominoes, plan.itinerary)
  if not audit.passes(arranged, logbook, plan.unreachable) {
    panic("a domino would be laid twice, or be neither laid nor reported")
  }

  Show { drawing: drawn, layout: arranged, unreachable: plan.unreachable, logbook, toppling }
}

pub fn Show.is_flawless(self) -> Bool {
  @unreachable.is_empty()
    and @toppling.fallen_count == @logbook.laid_count()
    and @layout.finales.all(marks => @verdict(marks) is :together(_))
}

pub fn Show.verdict(self, marks: [Id]) -> Verdict {
  judge(marks.map(id => @toppling.falls.get(id)), @drawing.tolerance)
}

// The number is the time from the first mark's fall to the last one's.
pub type Verdict = together(Int) | apart(Int) | incomplete

// Takes the falls of a finale's marks.
pub fn judge(falls: [Fall?], tolerance: Int) -> Verdict {
  require falls.size > 0
  claim (result is :incomplete) == any fall in falls { fall is none }
  claim if result is :together(_) {
    every a in falls, b in falls { fell_within(a, b, tolerance) }
  }

  claim if result is :apart(_) {
    any a in falls, b in falls { not fell_within(a, b, tolerance) }
  }

  var first = Int.max_value(), last = Int.min_value()
  for at, entry in falls {
    invariant every done in falls[..at] { done is some(f) and first <= f.tick <= last }
    invariant if at == 0 {
      first == Int.max_value() and last == Int.min_value()
    } else {
      falls[..at].any(done => done?.tick == first) and falls[..at].any(done => done?.tick == last)
    }

    fall = entry else return :incomplete
    (first, last) = (min(first, fall.tick), max(last, fall.tick))
  }

  if last - first <= tolerance { :together(last - first) } else { :apart(last - first) }
}

spec fn fell_within(a: Fall?, b: Fall?, ticks: Int) -> Bool {
  a is some(one) and b is some(other) and (one.tick - other.tick).abs() <= ticks
}
