import ./geometry { Heading, Point }
import ./plain/domino as plain_domino
import ./plain/field as plain_field
import ./plain/geometry as plain_geometry
import ./plain/topple as plain

fn field_of(spots: [(Int, Int)]) -> Field {
  Field(Dominoes.of(spots.map(((x, y)) => Domino { center: Point(x, y), heading: 0 })))
}

fn topple_from(field: Field, laid: BitSet, starts: [Id]) -> Toppling {
  in_single_file = BitSet.of_words(field.single_file_bits(0))
  topple(Scene { field: Frozen.of(field), in_single_file, laid, starts })
}

fn all(count: Size) -> BitSet { BitSet.new().complement(count) }

fn Toppling.fall_ticks(self, count: Int) -> List<Size?> {
  List.filled_by(count, id => @falls.get(u32(id))?.tick)
}

test "a run falls as far as its first wide gap" {
  toppling = topple_from(field_of([(0, 0), (240, 0), (480, 0), (1100, 0)]), all(4), [0])
  expect toppling.fall_ticks(4) == [0, 25, 50, none]
  expect toppling.ticks() == 50 + tipping.reach_after.size - 1
}

test "nothing falls unless it's started" {
  expect topple_from(field_of([(0, 0), (240, 0)]), all(2), []).fall_ticks(2) == [none, none]
}

test "a domino that wasn't laid neither falls nor strikes" {
  run = field_of([(0, 0), (380, 0), (760, 0)])
  expect topple_from(run, BitSet.of([0, 2]), [0]).fall_ticks(3) == [0, none, none]
  expect topple_from(run, BitSet.of([1, 2]), [0]).fall_ticks(3) == [none, none, none]
}

test "one domino can strike two" {
  fork = field_of([(0, 0), (240, -140), (240, 140)])
  expect topple_from(fork, all(3), [0]).fall_ticks(3) == [0, 25, 25]
}

test "however long the run, only a few dominoes are in motion" {
  toppling = topple_from(field_of(List.filled_by(500, i => (240 * i, 0))), all(500), [0])
  expect toppling.falls.get(499)?.tick == 499 * 25
  expect toppling.most_in_motion == 4
}

// Returns when one domino's fall brings it to another, without ticking or using the index.
fn contact_tick(field: Field, falls: Falls, striker: Int, target: Int) -> Int? {
  fall = try falls.get(u32(striker))
  falling = pose(field.dominoes.at(striker), fall.is_backward)
  fall.tick + tipping.ticks_to_cross(try falling.gap_to(field.dominoes.at(target)))
}

test "in a jumble, each domino falls just when it's first struck" (
  jumble: List<(u8, u8, Heading)>,
) {
  if jumble.is_empty() { return }
  field = Field(Dominoes.of(jumble.map(((x, y, heading)) => {
    Domino { center: Point(5 * Int(x), 5 * Int(y)), heading }
  })))

  falls = topple_from(field, all(jumble.size), [0]).falls
  for target in 1..jumble.size {
    contacts = List.filled_by(jumble.size, striker => contact_tick(field, falls, striker, target))
    expect falls.get(u32(target))?.tick == contacts.filter_map(tick => tick).min()
  }
}

// On a lattice, many strikes tie, and which one counts decides the way that a domino falls.
test "ties are settled as in the plain version" (spots: List<(u8, u8, u8)>) {
  if spots.size < 2 { return }
  pieces = spots.map(((x, y, turn)) => {
    Domino {
      center: Point(700 + 150 * Int(x % 6), 700 + 150 * Int(y % 6)),
      heading: 450 * u16(turn % 8),
    }
  })

  copies = pieces.map(piece => {
    plain_domino.Domino {
      center: plain_geometry.Point(piece.center.x, piece.center.y),
      heading: piece.heading,
    }
  })

  toppling = topple_from(Field(Dominoes.of(pieces)), all(pieces.size), [0, 1])
  expected = plain.topple(plain_field.Field(copies), List.filled(pieces.size, true), [0, 1])
  expect (toppling.ticks(), toppling.most_in_motion) == (expected.ticks, expected.most_in_motion)
  for id, piece in pieces {
    expect toppling.falls.get(u32(id))
        .map(fall => (Int(fall.tick), pose(piece, fall.is_backward).heading))
      == expected.falls[id].map(fall => (fall.tick, fall.heading))
  }
}
