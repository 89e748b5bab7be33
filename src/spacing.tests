import random
import ./geometry { Heading, Point, plain_point }
import ./plain/spacing as plain
import ./plain/track as plain_track

type Percent = Int where 0 <= it <= 100
type Length = Int where 140 <= it <= 9000

fn whole(track: Track) -> Span { Span { from: 0, to: track.length() } }

// Returns how late the run is, when it's asked for a time between its fastest and its slowest.
fn lateness(track: Track, slowness: Percent) -> Int {
  (fewest, most) = (fewest_ticks(track, whole(track)), most_ticks(track, whole(track)))
  wanted = fewest + (most - fewest) * slowness / 100
  space(track, whole(track), wanted).ticks - wanted
}

test "a meter takes from 0.7 to 1.25 seconds" {
  track = Track([Point(0, 0), Point(10_000, 0)])
  expect 690 <= fewest_ticks(track, whole(track)) <= 710
  expect 1240 <= most_ticks(track, whole(track)) <= 1260
}

test "a straight run can be timed to the millisecond" {
  track = Track([Point(0, 0), Point(20_000, 0)])
  for slowness in 5..=95 { expect lateness(track, slowness) == 0 }
}

test "a run that ends in a bend can be timed to the millisecond" {
  track = Track([Point(0, 0), Point(9000, 3000), Point(12_000, 0), Point(11_000, -1000)])
  for slowness in 0..=100 { expect lateness(track, slowness) == 0 }
}

test "on the tightest bends, no time makes dominoes overlap or miss" (
  heading: Heading,
  length: Length,
  ticks: i16,
) {
  corners = [(0, 0), (610, 0), (610, 1220), (-610, 1220), (-610, 2440), (9000, 2440)]
  track = Track(corners.map(((ahead, aside)) => Point(0, 0).moved(heading, ahead, aside)))
  var previous = track.domino_at(0)
  for station in space(track, Span { from: 0, to: length }, ticks).stations[1..] {
    next = track.domino_at(station)
    expect not previous.overlaps(next) and previous.gap_to(next) is not none
    expect next.fall_heading(previous.heading) == next.heading
    previous = next
  }

  expect previous == track.domino_at(length)
}

fn expect_as_plain(points: [Point], slowness: Int) {
  track = Track(points)
  model = plain_track.Track(points.map(plain_point))
  span = plain.Span { from: 0, to: track.length() }
  (fewest, most) = (plain.fewest_ticks(model, span), plain.most_ticks(model, span))
  expect (fewest_ticks(track, whole(track)), most_ticks(track, whole(track))) == (fewest, most)

  wanted = fewest + (most - fewest) * slowness / 100
  (spaced, expected) = (space(track, whole(track), wanted), plain.space(model, span, wanted))
  expect spaced.stations == expected.stations and spaced.ticks == expected.ticks
}

test "a long run is spaced as in the plain version" (
  heading: Heading,
  slowness: Percent,
  bend: u8,
) {
  corners = [(0, 0), (30_000, 0), (50_000 + Int(bend), 40 * Int(bend))]
  expect_as_plain(
    corners.map(((ahead, aside)) => Point(0, 0).moved(heading, ahead, aside)),
    slowness,
  )
}

test "a short run of any length is spaced as in the plain version" {
  for length in 140..1200 {
    expect_as_plain([Point(0, 0), Point(length, length / 3)], length % 101)
  }
}

test "one more hop always goes farther in the same time" {
  for hop in quickest_hop..slowest_hop {
    expect pitch_for(hop) > hop * (pitch_for(hop + 1) - pitch_for(hop))
  }
}

// The slowest times are left out. There the dominoes have no room to slide, and one more of them
// can change the time by tens of ms.
test "a long run takes the time that it's asked for, however it bends" (seed: u64) {
  set_time_limit(120s)
  var rng = random.new(seed)
  (ahead, aside) = (1000 + rng.below(2000), 1000 + rng.below(2000))
  jitter = rng.below(2) * 200
  track = Track(List.filled_by(20 + rng.below(30), at => {
    Point((ahead + jitter) * at + rng.below(jitter + 1), aside * (at % 2))
  })) catch _ {
    return
  }

  for slowness in 0..=95 { expect lateness(track, slowness).abs() <= 6 }
}

test "a wavy run is spaced as in the plain version" {
  points = List.filled_by(41, at => Point(1000 * at, 1000 * (at % 2)))
  for slowness in 75..=100 { expect_as_plain(points, slowness) }
}
