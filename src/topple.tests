import ./geometry { Heading, Point, plain_point }
import ./plain/domino as plain_domino
import ./plain/field as plain_field
import ./plain/topple as plain

fn field_of(spots: [(Int, Int)]) -> Field {
  Field(Dominoes.of(spots.map(((x, y)) => Domino { center: Point(x, y), heading: 0 })))
}

fn topple_from(field: Field, laid: BitSet, starts: [Id], waits: [(Id, Size)] = []) -> Toppling {
  in_single_file = BitSet.of_words(field.single_file_bits(0))
  topple(Scene {
    field: Frozen.of(field),
    in_single_file,
    laid,
    starts,
    waits: Map.of_pairs(waits.list()),
  })
}

fn all(count: Size) -> BitSet { BitSet.new().complement(count) }

fn Toppling.fall_ticks(self, count: Int) -> List<Size?> {
  List.filled_by(count, id => @falls.get(u32(id))?.tick)
}

test "a run falls as far as its first wide gap" {
  toppling = topple_from(field_of([(0, 0), (240, 0), (480, 0), (1100, 0)]), all(4), [0])
  expect toppling.fall_ticks(4) == [0, 25, 50, none]
  expect toppling.ticks() == 50 + tipping.reach_after.size - 1
}

test "nothing falls unless it's started" {
  expect topple_from(field_of([(0, 0), (240, 0)]), all(2), []).fall_ticks(2) == [none, none]
}

test "a domino that wasn't laid neither falls nor strikes" {
  run = field_of([(0, 0), (380, 0), (760, 0)])
  expect topple_from(run, BitSet.of([0, 2]), [0]).fall_ticks(3) == [0, none, none]
  expect topple_from(run, BitSet.of([1, 2]), [0]).fall_ticks(3) == [none, none, none]
}

test "one domino can strike two" {
  fork = field_of([(0, 0), (240, -140), (240, 140)])
  expect topple_from(fork, all(3), [0]).fall_ticks(3) == [0, 25, 25]
}

test "however long the run, only a few dominoes are in motion" {
  toppling = topple_from(field_of(List.filled_by(500, i => (240 * i, 0))), all(500), [0])
  expect toppling.falls.get(499)?.tick == 499 * 25
  expect toppling.most_in_motion == 4
}

test "a timer's domino stands for its wait, whether it's pushed or struck" {
  run = field_of([(0, 0), (380, 0), (760, 0)])
  wait = each(0, 1, 91, 92, 128, 60_000)
  expect topple_from(run, all(3), [0], [(0, wait)]).fall_ticks(3) == [wait, wait + 48, wait + 96]

  toppling = topple_from(run, all(3), [0], [(1, wait)])
  expect toppling.fall_ticks(3) == [0, wait + 48, wait + 96]
  expect toppling.ticks() == wait + 96 + ticks_to_fall
}

test "a domino that's waiting isn't in motion" {
  run = field_of([(0, 0), (380, 0), (760, 0)])
  expect topple_from(run, all(3), [0], [(1, 500), (2, 500)]).most_in_motion == 1
}

test "a timer's domino falls the way that it was first struck, whatever strikes it later" {
  facing_back = Domino { center: Point(380, 0), heading: 1800 }
  run = Field(Dominoes.of([
    Domino { center: Point(-380, 0), heading: 0 },
    Domino { center: Point(0, 0), heading: 0 },
    facing_back,
  ]))

  toppling = topple_from(run, all(3), [0, 2], [(0, each(1, 250, 300)), (1, 300)])
  expect toppling.falls.get(1) == Fall { tick: 348, is_backward: true }
}

test "the fall doesn't reach over a timer's domino, however short or long its wait" {
  run = field_of(List.filled_by(7, i => (140 * i, 0)))
  for wait in 0..200 {
    expect topple_from(run, all(7), [0], [(3, wait)]).fall_ticks(7)
      == [0, 10, 20, 30 + wait, 40 + wait, 50 + wait, 60 + wait]
  }
}

test "a timer whose domino wasn't laid stops nothing" {
  run = field_of([(0, 0), (140, 0), (280, 0)])
  expect topple_from(run, BitSet.of([0, 2]), [0], [(1, 500)]).fall_ticks(3) == [0, none, 32]
}

test "a timer doesn't shield one that's just as near" {
  fork = field_of([(0, 0), (240, -140), (240, 140)])
  expect topple_from(fork, all(3), [0], [(1, 500)]).fall_ticks(3) == [0, 525, 25]
}

test "another run can fall into those beyond a timer" {
  runs = field_of([(0, 0), (240, 0), (480, 140), (240, 300)])
  expect topple_from(runs, all(4), [0, 3], [(1, 500)]).fall_ticks(4) == [0, 525, 25, 0]
}

// The time limit is what's tested. A tick at a time, this would take minutes.
test "long waits take no longer than short ones" {
  set_time_limit(20s)
  (run, count) = (field_of(List.filled_by(80_000, i => (380 * i, 0))), 80_000)
  waits = Map.of_pairs(List.filled_by(count, id => (u32(id), Size(60_000))))
  scene = Scene {
    field: Frozen.of(run),
    in_single_file: BitSet.new(),
    laid: all(count),
    starts: [0],
    waits,
  }

  expect topple(scene).last_strike == count * 60_048 - 48
}

// Gives some of the dominoes a timer.
fn waits_among(count: Int, timers: [(u8, u8)]) -> List<(Id, Size)> {
  timers.map(((id, wait)) => (u32(id % count), Size(wait)))
}

// Returns when one domino's fall brings it to another, without ticking or using the index.
fn contact_tick(toppling: Toppling, striker: Int, target: Int) -> Int? {
  (field, fall) = (toppling.scene.field, try toppling.falls.get(u32(striker)))
  falling = pose(field.dominoes.at(striker), fall.is_backward)
  gap = try falling.gap_to(field.dominoes.at(target))
  for timer, _ in toppling.scene.waits {
    if falling.gap_to(field.dominoes.at(timer)) is some(nearer) and nearer < gap { return none }
  }

  fall.tick + tipping.ticks_to_cross(gap)
}

test "in a jumble, each domino falls just its wait after it's first struck" (
  jumble: List<(u8, u8, Heading)>,
  timers: List<(u8, u8)>,
) {
  if jumble.is_empty() { return }
  field = Field(Dominoes.of(jumble.map(((x, y, heading)) => {
    Domino { center: Point(5 * Int(x), 5 * Int(y)), heading }
  })))

  toppling = topple_from(
    field,
    all(jumble.size),
    [0],
    waits_among(jumble.size, timers[..each(0, timers.size)]),
  )
  for target in 1..jumble.size {
    contacts = List.filled_by(jumble.size, striker => contact_tick(toppling, striker, target))
    wait = toppling.scene.waits.get(u32(target)) else 0
    expect toppling.falls.get(u32(target))?.tick
      == contacts.filter_map(tick => tick).min().map(tick => tick + wait)
  }
}

// On a lattice, many strikes tie, and which one counts decides the way that a domino falls.
test "ties are settled as in the plain version" (
  spots: List<(u8, u8, u8)>,
  timers: List<(u8, u8)>,
) {
  if spots.size < 2 { return }
  pieces = spots.map(((x, y, turn)) => {
    Domino {
      center: Point(700 + 150 * Int(x % 6), 700 + 150 * Int(y % 6)),
      heading: 450 * u16(turn % 8),
    }
  })

  copies = pieces.map(piece => {
    plain_domino.Domino { center: plain_point(piece.center), heading: piece.heading }
  })

  waits = waits_among(pieces.size, timers[..each(0, timers.size)])
  toppling = topple_from(Field(Dominoes.of(pieces)), all(pieces.size), [0, 1], waits)
  expected = plain.topple(
    plain_field.Field(copies),
    List.filled(pieces.size, true),
    [0, 1],
    Map.of(waits, ((id, wait)) => (id, Int(wait))),
  )
  expect (toppling.ticks(), toppling.most_in_motion) == (expected.ticks, expected.most_in_motion)
  for id, piece in pieces {
    expect toppling.falls.get(u32(id))
        .map(fall => (Int(fall.tick), pose(piece, fall.is_backward).heading))
      == expected.falls[id].map(fall => (fall.tick, fall.heading))
  }
}
