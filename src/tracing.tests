import ./layout { arranged, complaint }

test "the left branch takes the left of a fork, whichever is drawn first" {
  (up, down) = ("branch up from a 1500,500\n", "branch down from a 1500,1500\n")
  is_up_first = each(true, false)
  layout = arranged("start a 300,1000 1000,1000\n{if is_up_first { up + down } else { down + up }}")
  first = layout.runs[if is_up_first { 1 } else { 2 }].first
  expect layout.field.dominoes.at(first) == Domino { center: Point(10_240, 9860), heading: 3450 }
}

test "a branch that's alone carries straight on" {
  layout = arranged("start a 300,1000 1000,1000\nbranch b from a 1500,1000")
  expect layout.field.dominoes.at(layout.runs[1].first)
    == Domino { center: Point(10_240, 10_000), heading: 0 }
}

test "a branch's first point can be close to where it begins" {
  expect complaint("start a 500,500 1000,500\nbranch b from a 1100,500 2000,500") == "accepted"
  expect complaint("start a 500,500 500,1000\nbranch b from a 500,1124") == "accepted"
}

test "a sharp corner past a close first point is the one that's named" {
  expect complaint("start a 500,500 1000,500\nbranch b from a 1100,500 2000,500 1500,520")
    == "line 4: b turns too sharply at 2000,500"
}

test "a gentle path can be cut into a run and a branch, however close its points are" (
  heading: Heading,
  swerve: i8,
) {
  for step in 700..2000 by 40 {
    var points: List<Point> = [Point(20_000, 15_000)]
    for at in 0..6 {
      points.push(points[at].moved(turned(heading, at * (swerve / 4)), step))
    }

    words = points.map(point => "{point}")
    expect complaint("start a {words[..3].join(" ")}\nbranch b from a {words[3..].join(" ")}")
      == "accepted"
  }
}
