import random
import ./domino { Domino }

test "ends come in the order that a sort gives" (seed: u64) {
  var rng = random.new(seed)

  // The places are on a lattice, so that distances tie.
  places = List.filled_by(61, _ => Point(512 * rng.below(40), 512 * rng.below(12)))
  dominoes = Dominoes.of(places.map(center => Domino { center, heading: 0 }))
  var runs = List.filled_by(30, at => Run {
    branch: at,
    first: u32(2 * at),
    last: u32(2 * at + rng.below(2)),
  })

  var pending = Pending(Floor { width: 20_000, depth: 6000 }, dominoes, runs)
  for _ in 0..rng.below(31) {
    at = rng.below(runs.size)
    expect pending.swap_remove(dominoes, at) == runs.swap_remove(at)
  }

  var expected = List<(Int, Int, Id)>(), nearest = Nearest(places[60])
  for at, run in runs {
    for id in [run.first, run.last] {
      expected.push((places[60].squared_distance(places[id]), at, id))
    }
  }

  for (_, at, id) in expected.sorted() { expect nearest.next(pending) == (at, id) }
  expect nearest.next(pending) is none
}
