import ./geometry { plain_point }
import ./plain/track as plain

test "a straight track passes through its points" {
  track = Track([Point(0, 0), Point(300, 400), Point(3000, 4000)])
  expect track.stations == [0, 500, 5000]
  expect track.domino_at(2500) == Domino { center: Point(1500, 2000), heading: 531 }
}

test "a square corner becomes a quarter circle" {
  track = Track([Point(0, 0), Point(5000, 0), Point(5000, 5000)])
  expect track.stations == [0, 3000 + 1571, 3000 + 3142 + 3000]
  expect track.domino_at(4571) == Domino { center: Point(4414, 586), heading: 450 }
  expect track.domino_at(track.length()) == Domino { center: Point(5000, 5000), heading: 900 }
}

test "a bend can't be tighter than 60 mm" {
  expect Track([Point(0, 0), Point(600, 0), Point(600, 600)]).length() == 942
  expect Track([Point(0, 0), Point(600, 0), each(Point(600, 590), Point(0, 0))]) fails SharpTurn {
    ..,
  }
}

test "a track has no jumps, and ends at its last point" (corners: [(u8, u8); 4]) {
  points = corners.map(((x, y)) => Point(100 * Int(x), 100 * Int(y)))
  track = Track(points) catch _ { return }
  for along in 100..=track.length() by 100 {
    step = track.domino_at(along - 100).center.squared_distance(track.domino_at(along).center)
    expect 98 * 98 <= step <= 102 * 102
  }

  expect track.domino_at(track.length()).center.squared_distance(points[3]) <= 1
}

test "every station is where the plain version has it" (corners: [(u8, u8); 4]) {
  points =
    List.filled_by(4, at => Point(3000 * at + 10 * Int(corners[at].0), 20 * Int(corners[at].1)))
  track = Track(points) catch _ { return }
  model = plain.Track(points.map(plain_point))
  expect track.stations == model.stations

  var mark = track.bookmark_at(0)
  for along in 0..=track.length() by 7 {
    (piece, expected) = (track.next_domino(edit mark, along), model.domino_at(along))
    expect piece == track.domino_at(along) and piece.heading == expected.heading
    expect (piece.center.x, piece.center.y) == (expected.center.x, expected.center.y)
  }
}
