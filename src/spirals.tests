import ./drawing
import ./orders { ids_of }
import ./show
import ./sketches

// Returns the dominoes in the order that they were laid, unless the drawing is refused.
fn laid_order(text: Str) -> List<u32>? {
  shown = show.perform(drawing.parse(text)) catch _ { return none }
  expect shown.unreachable.is_empty()
  shown.logbook.laid.flat_map(laid => ids_of(laid.stretch))
}

test "no domino of a spiral is laid before one that's farther in" (seed: u64) {
  set_time_limit(120s)
  (text, is_outward) = sketches.spiral(seed)
  order = laid_order(text) else return
  expect if is_outward { order.is_sorted() } else { order.reversed().is_sorted() }
}

test "most of the generated spirals can be laid" {
  expect List
      .filled_by(30, seed => sketches.spiral(u64(seed)).0)
      .count(text => laid_order(text) is not none)
    >= 20
}
