// A whole show: the drawing is arranged, laid and toppled, and then judged by what really fell.
import ./audit { all_are_accounted_for }
import ./cart { Logbook }
import ./crew
import ./drawing { Drawing, mistake }
import ./dominoes { Id, Run }
import ./falls { Fall, Falls }
import ./layout { Layout }
import ./moves { Move, laid_by }
import ./topple { Scene, Toppling }

pub type Show {
  pub readonly drawing: Drawing,
  pub readonly layout: Layout,
  pub readonly unreachable: List<Run>,
  pub readonly logbook: Logbook,
  pub readonly toppling: Toppling,
}
  // The cart never crosses a standing domino.
  claim moves.keep_clear(@layout.field.dominoes, @logbook.moves)

  // Those are all of its moves: they lead without a jump from the drawing's depot to its parking
  // spot, or back to the depot if it has none.
  claim moves.lead(@logbook.moves, @drawing.depot, @drawing.park else @drawing.depot)

  // Every domino is either laid once, or reported with its branch as out of reach.
  claim all_are_accounted_for(@layout, @logbook.moves, @unreachable)

  // The toppling is of this layout, and of just the dominoes that the cart set down.
  claim is_scene_of(@toppling.scene, @layout, @logbook.moves)

  // No more are taken than the supply has.
  claim if @drawing.supply is some(supply) { @logbook.taken <= supply }

spec fn is_scene_of(scene: Scene, arranged: Layout, made: [Move]) -> Bool {
  scene.field.dominoes == arranged.field.dominoes
    and scene.starts == arranged.starts
    and scene.waits == arranged.waits
    and every id: Int { scene.laid.has(id) == laid_by(made).has(id) }
}

pub fn perform(take drawn: Drawing) -> Show {
  arranged = layout.arrange(drawn)
  (plan, early) = crew.work(drawn, arranged)
  needed = plan.itinerary.count()
  if drawn.supply is some(supply) and supply < needed {
    fail mistake("the drawing needs {needed} dominoes, but the supply has {supply}")
  }

  if plan.itinerary.corners[0].point != drawn.depot { panic("the cart would begin elsewhere") }
  logbook = cart.run(drawn.floor, drawn.hopper, arranged.field.dominoes, plan.itinerary)
  if logbook.position != (drawn.park else drawn.depot) { panic("the cart would end elsewhere") }
  if not audit.passes(arranged, logbook, plan.unreachable) {
    panic("a domino would be laid twice, or be neither laid nor reported")
  }

  toppling = topple_laid(arranged, logbook, early)
  Show { drawing: drawn, layout: arranged, unreachable: plan.unreachable, logbook, toppling }
}

// The crew's toppling went ahead of the cart, so it only counts if it had what the cart went on to
// lay. It doesn't if the picker gave up on anything.
fn topple_laid(arranged: Layout, book: Logbook, take early: Toppling) -> Toppling {
  claim is_scene_of(result.scene, arranged, book.moves)

  (laid, scene) = (book.laid_ids(book.laid_count()), early.scene)
  if laid.has_all(scene.laid)
      and scene.laid.has_all(laid)
      and scene.starts == arranged.starts
      and scene.waits == arranged.waits
      and scene.field.dominoes == arranged.field.dominoes {
    return early
  }

  topple.topple(Scene {
    ..scene,
    field: arranged.field,
    laid,
    starts: arranged.starts,
    waits: arranged.waits,
  })
}

pub fn Show.is_flawless(self) -> Bool {
  spec falls = @toppling.falls
  claim result
    == (@unreachable.is_empty()
      and (every id in 0..@layout.field.dominoes.packed.size { falls.of(id) is not none })
      and every marks in @layout.finales { fell_together(falls, marks, @drawing.tolerance) })

  @unreachable.is_empty()
    and @toppling.fallen_count == @layout.field.dominoes.count()
    and @layout.finales.all(marks => @verdict(marks) is :together(_))
}

pub fn Show.verdict(self, marks: [Id]) -> Verdict {
  claim (result is :together(_)) == fell_together(@toppling.falls, marks, @drawing.tolerance)

  falls = marks.map(id => @toppling.falls.get(id))
  judge(falls, @drawing.tolerance)
}

spec fn fell_together(falls: Falls, marks: [Id], tolerance: Int) -> Bool {
  every a in marks, b in marks { fell_within(falls.of(a), falls.of(b), tolerance) }
}

// The number is the time from the first mark's fall to the last one's.
pub type Verdict = together(Int) | apart(Int) | incomplete

// Takes the falls of a finale's marks.
pub fn judge(falls: [Fall?], tolerance: Int) -> Verdict {
  require falls.size > 0
  claim (result is :incomplete) == any fall in falls { fall is none }
  claim if result is :together(_) {
    every a in falls, b in falls { fell_within(a, b, tolerance) }
  }

  claim if result is :apart(_) {
    any a in falls, b in falls { not fell_within(a, b, tolerance) }
  }

  var first = Int.max_value(), last = Int.min_value()
  for at, entry in falls {
    invariant every done in falls[..at] { done is some(f) and first <= f.tick <= last }
    invariant if at == 0 {
      first == Int.max_value() and last == Int.min_value()
    } else {
      falls[..at].any(done => done?.tick == first) and falls[..at].any(done => done?.tick == last)
    }

    fall = entry else return :incomplete
    (first, last) = (min(first, fall.tick), max(last, fall.tick))
  }

  if last - first <= tolerance { :together(last - first) } else { :apart(last - first) }
}

spec fn fell_within(a: Fall?, b: Fall?, ticks: Int) -> Bool {
  a is some(one) and b is some(other) and (one.tick - other.tick).abs() <= ticks
}
