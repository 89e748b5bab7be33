// Snapshots of the floor, while the cart lays it and while it topples.
import ./cart { Placement }
import ./report { cart_time, fall_time }
import ./show { Show }
import ./tipping

// Where several dominoes share a spot in a picture, the last of these cases shows.
pub type Look = planned | fallen | standing | falling

pub data Frame {
  caption: Text,
  looks: List<Look>,  // by Id
  cart: Placement?,   // what it has just laid, unless it has finished
}

// Visits `count` frames of the laying and `count` of the toppling. Each series ends as its work
// does.
pub fn each_frame<E>(shown: Show, count: Int, visit: fn(Frame) fails E) {
  for number in 1..=count {
    visit(laying(shown, (shown.logbook.laid_count() * number).ceil_div(count)))
  }

  last_strike = shown.toppling.last_strike
  for number in 1..=count { visit(toppling(shown, last_strike * number / count)) }
}

fn laying(shown: Show, laid_count: Int) -> Frame {
  latest = shown.logbook.placement(shown.drawing.floor, shown.layout.field.dominoes, laid_count)
  time = cart_time(latest?.tick else 0)
  Frame {
    caption: "Laying, {time}: {laid_count.with_commas()} standing",
    looks: looks_after(shown, laid_count),
    cart: latest,
  }
}

fn toppling(shown: Show, tick: Int) -> Frame {
  var looks = looks_after(shown, shown.logbook.laid_count())
  for id in 0..looks.size {
    age = tick - (shown.toppling.falls.get(u32(id))?.tick else continue)
    if age >= 0 {
      looks[id] = if age < tipping.ticks_to_fall { :falling } else { :fallen }
    }
  }

  standing = looks.count(look => look == :standing).with_commas()
  Frame { caption: "Toppling, {fall_time(tick)}: {standing} standing", looks, cart: none }
}

fn looks_after(shown: Show, laid_count: Int) -> List<Look> {
  var looks = List.filled(shown.layout.field.dominoes.count(), Look.planned)
  for id in shown.logbook.laid_ids(laid_count).iter() { looks[id] = :standing }
  looks
}
