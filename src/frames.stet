// Snapshots of the floor, while the cart lays it and while it topples.
import bitset { BitSet }
import ./cart { Placement }
import ./dominoes { Id }
import ./falls { Falls }
import ./report { cart_time, fall_time }
import ./show { Show }
import ./tipping

// Where several dominoes share a spot in a picture, the last of these cases shows.
pub type Look = planned | fallen | standing | falling

pub data Frame {
  caption: Text,
  laid: BitSet,
  tick: Int?,        // of the toppling, if that has begun
  cart: Placement?,  // what it has just laid, unless it has finished
}

pub inline fn Frame.look(self, falls: Falls, id: Id) -> Look {
  if @tick is some(now) and falls.get(id) is some(fall) and fall.tick <= now {
    return if now - fall.tick < tipping.ticks_to_fall { :falling } else { :fallen }
  }

  if @laid.has(id) { :standing } else { :planned }
}

// Visits `count` frames of the laying and `count` of the toppling. Each series ends as its work
// does.
pub fn each_frame<E>(shown: Show, count: Int, visit: fn(Frame) fails E) {
  for number in 1..=count {
    visit(laying(shown, (shown.logbook.laid_count() * number).ceil_div(count)))
  }

  last_strike = shown.toppling.last_strike
  for number in 1..=count { visit(toppling(shown, last_strike * number / count)) }
}

fn laying(shown: Show, laid_count: Int) -> Frame {
  latest = shown.logbook.placement(shown.drawing.floor, shown.layout.field.dominoes, laid_count)
  time = cart_time(latest?.beat else 0)
  Frame {
    caption: "Laying, {time}: {laid_count.with_commas()} standing",
    laid: shown.logbook.laid_ids(laid_count),
    tick: none,
    cart: latest,
  }
}

fn toppling(shown: Show, tick: Int) -> Frame {
  laid_count = shown.logbook.laid_count()
  standing = (laid_count - shown.toppling.falls.count_by(tick)).with_commas()
  Frame {
    caption: "Toppling, {fall_time(tick)}: {standing} standing",
    laid: shown.logbook.laid_ids(laid_count),
    tick,
    cart: none,
  }
}
