import bitset { BitSet }
import random
import ./domino { Domino }
import ./geometry { turned }

test "finds just the dominoes that a full scan does" (spots: List<(i8, i8)>, range: u8) {
  pieces = spots.map(((x, y)) => Domino { center: Point(30 * Int(x), 30 * Int(y)), heading: 0 })
  field = Field(Dominoes.of(pieces))
  reach = 10 * Int(range)
  for piece in pieces {
    found = field.near(piece.center, u16(reach)).map(id => Int(id))
    var expected = List<Int>()
    for id, other in pieces {
      if other.center.squared_distance(piece.center) < reach * reach { expected.push(id) }
    }

    expect found.sorted() == expected
  }
}

fn in_single_file(pieces: [Domino]) -> BitSet {
  BitSet.of_words(Field(Dominoes.of(pieces)).single_file_bits(0))
}

// Returns wandering runs, which may come close, cross, or be too tight or too slack.
fn tangle(seed: u64) -> List<Domino> {
  var rng = random.new(seed), pieces = List<Domino>()
  for _ in 0..4 {
    var piece = Domino {
      center: Point(rng.below(5000), rng.below(5000)),
      heading: u16(rng.below(3600)),
    }

    (pitch, bend) = (100 + rng.below(300), rng.below(61) - 30)
    for _ in 0..rng.below(30) {
      pieces.push(piece)
      center = piece.center.moved(piece.heading, pitch + rng.below(20), rng.below(41) - 20)
      piece = Domino { center, heading: turned(piece.heading, bend + rng.below(21) - 10) }
    }
  }

  pieces
}

fn side_of(a: Point, b: Point, c: Point) -> Int {
  (Int(b.x - a.x) * (c.y - a.y) - Int(b.y - a.y) * (c.x - a.x)).sign()
}

fn hops_meet(pieces: [Domino], one: Int, other: Int) -> Bool {
  if (one - other).abs() < 2 or max(one, other) + 1 == pieces.size { return false }
  [a, b, c, d] = [one, one + 1, other, other + 1].map(id => pieces[id].center)[..] else return false
  is_a_hop(a, b)
    and is_a_hop(c, d)
    and side_of(a, b, c) != side_of(a, b, d)
    and side_of(c, d, a) != side_of(c, d, b)
}

test "a domino in single file meets none but those that follow it" (seed: u64) {
  pieces = tangle(seed)
  for id in in_single_file(pieces).list() {
    piece = pieces[id]
    var last_in_range = id
    while pieces.get(last_in_range + 1) is some(next)
        and next.center.squared_distance(piece.center) < 670 * 670 {
      last_in_range += 1
    }

    for at, other in pieces {
      if at == id { continue }
      expect not piece.overlaps(other) and not hops_meet(pieces, id, at)
      if piece.gap_to(other) is not none { expect id < at <= last_in_range }
    }
  }
}

test "lanes that are 40 mm apart are in single file" (heading: Heading) {
  pieces = List.filled_by(200, at => {
    Domino { center: Point(0, 0).moved(heading, 240 * (at % 50), 400 * (at / 50)), heading }
  })

  expect in_single_file(pieces).count() == 200
}
