import ./domino { Domino }
import ./dominoes { Dominoes }
import ./geometry { Floor, Heading, turned }
import ./grid { Grid }

test "no line into a shade is clear" (heading: Heading, bend: i8, pitch: u8, x: i8, y: i8) {
  var piece = Domino { center: Point(6000, 6000), heading }, pieces = List<Domino>()
  for _ in 0..12 {
    pieces.push(piece)
    center = piece.center.moved(piece.heading, 140 + Int(pitch))
    piece = Domino { center, heading: turned(piece.heading, bend) }
  }

  field = Field(Dominoes.of(pieces))
  var grid = Grid(Floor { width: 12_000, depth: 12_000 }, Frozen.of(field), BitSet.new())
  eye = pieces[6].center.moved(
    pieces[6].heading,
    5 * Int(x),
    if y < 0 { Int(y) - 900 } else { Int(y) + 900 },
  )
  shade =
    Shade.find(field, BitSet.new(), eye, spot: pieces[6].center) else panic("it's beside them")
  for bearing in 0..3600 by 20 {
    target = eye.moved(u16(bearing), 900 + bearing % 7 * 500)
    if shade.has(target) { expect not grid.is_clear(eye, target) }
  }

  expect shade.has(Point(2 * pieces[6].center.x - eye.x, 2 * pieces[6].center.y - eye.y))
}
