// A whole show: the drawing is arranged, laid and toppled, and then judged by what really fell.
import ./cart { Cart }
import ./drawing { Drawing, mistake }
import ./field { Id }
import ./layout { Layout, Run }
import ./planner
import ./topple { Fall, Toppling }

pub data Show {
  drawing: Drawing,
  layout: Layout,
  unreachable: List<Run>,
  cart: Cart,
  toppling: Toppling,
}

pub fn perform(take drawn: Drawing) -> Show {
  arranged = layout.arrange(drawn)
  plan = planner.plan(arranged, drawn)
  needed = arranged.field.dominoes.size - plan.unreachable.sum(run => run.count())
  if drawn.supply is some(supply) and supply < needed {
    fail mistake("the drawing needs {needed} dominoes, but the supply has {supply}")
  }

  end = drawn.park else drawn.depot
  finished =
    cart.run(drawn.floor, drawn.depot, end, drawn.hopper, arranged.field.dominoes, plan.trips)
  var is_laid = List.filled(arranged.field.dominoes.size, false)
  for placed in finished.laid { is_laid[placed.id] = true }
  toppling = topple.topple(arranged.field, is_laid, arranged.starts, arranged.waits)
  Show { drawing: drawn, layout: arranged, unreachable: plan.unreachable, cart: finished, toppling }
}

pub fn Show.fallen_count(self) -> Int { @toppling.falls.count(fall => fall is not none) }

pub fn Show.is_flawless(self) -> Bool {
  @unreachable.is_empty()
    and @fallen_count() == @cart.laid.size
    and @layout.finales.all(
      marks => judge(@toppling.falls, marks, @drawing.tolerance) is :together(_)
    )
}

// The number is the time from the first mark's fall to the last one's.
pub type Verdict = together(Int) | apart(Int) | incomplete

pub fn judge(falls: [Fall?], marks: [Id], tolerance: Int) -> Verdict {
  require marks.size > 0, marks.all(id => id < falls.size)

  var first = Int.max_value(), last = Int.min_value()
  for at, id in marks {
    fall = falls[id] else return :incomplete
    (first, last) = (min(first, fall.tick), max(last, fall.tick))
  }

  if last - first <= tolerance { :together(last - first) } else { :apart(last - first) }
}
