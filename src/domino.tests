import ./geometry { plain_point }
import ./plain/domino as plain

type Offset = Int where -800 <= it <= 800

fn at(x: Int, y: Int, heading: Heading = 0) -> Domino { Domino { center: Point(x, y), heading } }

test "the gap is measured from face to face" {
  expect at(0, 0).gap_to(at(240, 0)) == 160
  expect at(0, 0, 900).gap_to(at(0, 240, 900)) == 160
  expect at(0, 0).gap_to(at(240, 0, 900)) == 80
  expect at(0, 0).gap_to(at(240, 230)) == 160
  expect at(0, 0).gap_to(at(559, 0)) == 479
}

test "a domino misses what's behind it, beside it or too far ahead" {
  expect at(0, 0).gap_to(each(at(-240, 0), at(240, 250), at(240, -250), at(560, 0))) is none
}

test "dominoes overlap only if they share some floor" {
  expect at(0, 0).overlaps(each(at(0, 0), at(0, 0, 900), at(79, 0), at(-79, 230), at(150, 0, 900)))
  expect not at(0, 0).overlaps(each(at(80, 0), at(-80, 0), at(0, 250), at(170, 0, 900)))
}

test "a domino falls away from the push" {
  expect at(0, 0, 100).fall_heading(3500) == 100
  expect at(0, 0, 100).fall_heading(1700) == 1900
}

test "nothing outside the stated ranges is touched" (heading: Heading, other: Heading) {
  for bearing in 0..3600 by 10 {
    toward = turned(0, bearing)
    distant = Domino { center: Point(0, 0).moved(toward, strike_range), heading: other }
    beside = Domino { center: Point(0, 0).moved(toward, 2 * radius), heading: other }
    expect at(0, 0, heading).gap_to(distant) is none
    expect not at(0, 0, heading).overlaps(beside)
  }
}

test "a domino that slides past the gap meets the other" (x: Offset, y: Offset, heading: Heading) {
  other = at(x, y, heading)
  gap = at(0, 0).gap_to(other) else return
  expect at(gap + 1, 0).overlaps(other)
  for slide in 0..gap { expect not at(slide, 0).overlaps(other) }
}

fn plain_domino(piece: Domino) -> plain.Domino {
  plain.Domino { center: plain_point(piece.center), heading: piece.heading }
}

fn expect_as_plain(a: Domino, b: Domino) {
  expect a.gap_to(b) == plain_domino(a).gap_to(plain_domino(b))
  expect a.overlaps(b) == plain_domino(a).overlaps(plain_domino(b))
}

test "contact is as in the plain version" (x: Offset, y: Offset, heading: Heading, other: Heading) {
  expect_as_plain(at(0, 0, heading), at(x, y, other))
}

test "contact with a domino that's nearly in line is as in the plain version, at every heading" (
  aside: i8,
  turn: i8,
) {
  for heading in 0..3600 {
    center = Point(0, 0).moved(u16(heading), heading % 600, aside / 3)
    expect_as_plain(at(0, 0, u16(heading)), Domino { center, heading: turned(u16(heading), turn) })
  }
}
