import ./geometry { Heading, Point, turned }
import ./layout { complaint }

test "runs can't cross, even if each would fit through a gap in the other" {
  // The long run stretches the others to their widest spacing, which leaves gaps of 30 mm.
  expect complaint("""
    start a 500,500 880,500 *x
    start b 709,329 709,709 *x
    start long 500,1500 3000,1500 *x
    """)
    == "line 4: b runs into a at 709,481"
}

test "a run can't cross another where a branch begins" {
  expect complaint("""
    start a 500,1000 1000,1000
    branch b from a 1500,1000
    start c 1012,829 1012,1209 *x
    start long 500,2500 3000,2500 *x
    """)
    == "line 5: c runs into a at 1012,981"
}

// The long run stretches the one across to its widest spacing, and one of its gaps is on the path.
test "a run across a path is refused, wherever it crosses and whichever is drawn first" (
  heading: Heading,
  slant: i8,
  is_fork: Bool,
  place: u8,
) {
  join = Point(15_000, 10_000)
  lines: List<Text> = [
    "start a {join.moved(heading, -2000)} {join}",
    "branch b from a {join.moved(heading, 4000, if is_fork { 1000 } else { 0 })}",
    if is_fork { "branch c from a {join.moved(heading, 4000, -1000)}" } else { "" },
    "start long 500,2500 1500,2500 *x",
  ]

  across = turned(heading, 900 + slant / 4)
  for along in -400..600 by 20 {
    spot = join.moved(heading, along)
    var all = copy lines
    all.insert(place % 4, "start d {spot.moved(across, -1710)} {spot.moved(across, 2080)} *x")
    expect complaint(all.join("\n")).contains("runs into")
  }
}
