import ./geometry { Point }

fn field_of(spots: [(Int, Int)]) -> Field {
  Field(spots.map(((x, y)) => Domino { center: Point(x, y), heading: 0 }))
}

fn Toppling.fall_ticks(self) -> List<Int?> { @falls.map(fall => fall?.tick) }

test "a run falls as far as its first wide gap" {
  toppling = topple(field_of([(0, 0), (240, 0), (480, 0), (1100, 0)]), [true; 4], [0])
  expect toppling.fall_ticks() == [0, 25, 50, none]
  expect toppling.ticks == 50 + tipping.reach_after.size - 1
}

test "nothing falls unless it's started" {
  expect topple(field_of([(0, 0), (240, 0)]), [true; 2], []).fall_ticks() == [none, none]
}

test "a domino that wasn't laid neither falls nor strikes" {
  run = field_of([(0, 0), (380, 0), (760, 0)])
  expect topple(run, [true, false, true], [0]).fall_ticks() == [0, none, none]
  expect topple(run, [false, true, true], [0]).fall_ticks() == [none, none, none]
}

test "one domino can strike two" {
  fork = field_of([(0, 0), (240, -140), (240, 140)])
  expect topple(fork, [true; 3], [0]).fall_ticks() == [0, 25, 25]
}

test "however long the run, only a few dominoes are in motion" {
  toppling = topple(field_of(List.filled_by(500, i => (240 * i, 0))), [true; 500], [0])
  expect toppling.falls[499]?.tick == 499 * 25
  expect toppling.most_in_motion == 4
}

// Returns when one domino's fall brings it to another, without ticking or using the index.
fn contact_tick(field: Field, falls: [Fall?], striker: Int, target: Int) -> Int? {
  fall = try falls[striker]
  pose = Domino { center: field.dominoes[striker].center, heading: fall.heading }
  fall.tick + tipping.ticks_to_cross(try pose.gap_to(field.dominoes[target]))
}

test "in a jumble, each domino falls just when it's first struck" (
  jumble: List<(u8, u8, Heading)>,
) {
  if jumble.is_empty() { return }
  field = Field(jumble.map(((x, y, heading)) => {
    Domino { center: Point(5 * Int(x), 5 * Int(y)), heading }
  }))

  falls = topple(field, List.filled(jumble.size, true), [0]).falls
  for target in 1..jumble.size {
    contacts = List.filled_by(jumble.size, striker => contact_tick(field, falls, striker, target))
    expect falls[target]?.tick == contacts.filter_map(tick => tick).min()
  }
}
