// Spaces the dominoes on a piece of track so that they take a given time to fall. The closer they
// stand, the faster the run goes.
import ./domino { Domino }
import ./geometry { divide_rounding, mm }
import ./tipping { reach_after, ticks_to_cross }
import ./track { Track }

// A pitch is the distance from one domino's center to the next, and a hop is the strike across it.
pub const min_pitch = 14 * mm
pub const max_pitch = 38 * mm

const quickest_hop = ticks_to_cross(min_pitch - domino.thickness)
const slowest_hop = ticks_to_cross(max_pitch - domino.thickness)

// The longest pitch that's sure to take the quickest hop, however its dominoes' places are rounded.
const quickest_pitch = domino.thickness + reach_after[quickest_hop] - 1

const max_trim_ticks = 12
const max_slide = 1 * mm

// A short span can't take just any time, and may miss by this much.
const usual_miss = 6

// A piece of track, with a domino fixed at each end.
pub data Span { from: Size, to: Size } where to - from >= min_pitch

// How far along the track each of a span's dominoes stands, and the time from the first one's fall
// to the last one's.
pub data Spaced { stations: List<Int>, ticks: Int }

pub fn fewest_ticks(track: Track, span: Span) -> Int { pace(track, span, aim: 0).ticks }

pub fn most_ticks(track: Track, span: Span) -> Int { pace(track, span, span.slowest_aim()).ticks }

// Returns the fewest and the most ticks that `space` comes to, when it's asked for too much.
pub fn uneven_limits(track: Track, span: Span) -> (Int, Int) {
  (
    min(fewest_ticks(track, span), space(track, span, 0).ticks),
    max(most_ticks(track, span), space(track, span, span.slowest_aim()).ticks),
  )
}

// Returns the spacing whose time is closest to `ticks`, among those that it tries. A bend near the
// end speeds the run up too late for `pace` to make up for it, so this aims off until they cancel.
pub fn space(track: Track, span: Span, ticks: Int) -> Spaced {
  var best = trimmed(track, span, pace(track, span, ticks), ticks)
  var aim = ticks, late = best.ticks - ticks, stride = late.abs()
  var too_low = -1, too_high = span.slowest_aim() + 1
  while late != 0 {
    if late > 0 { too_high = aim } else { too_low = aim }
    if too_high - too_low <= 1 { break }

    aim -= late.sign() * stride
    if too_low < aim < too_high { stride *= 2 } else { aim = (too_low + too_high) / 2 }

    attempt = trimmed(track, span, pace(track, span, aim), ticks)
    late = attempt.ticks - ticks
    if late.abs() < (best.ticks - ticks).abs() { best = attempt }
  }

  if (best.ticks - ticks).abs() <= usual_miss { best } else { evened(track, span, best, ticks) }
}

// On a wavy run, the next aim up can put every domino elsewhere on its bend, so the time jumps, and
// `pace` leaves many too far apart to slide. This tries the even spacings that come closest.
fn evened(track: Track, span: Span, take best: Spaced, ticks: Int) -> Spaced {
  length = span.to - span.from
  (fewest, most) =
    (length.ceil_div(max_pitch), min(length.ceil_div(quickest_pitch), length / min_pitch))
  nearest = fewest
    + (most - fewest).partition_point(more => evenly(track, span, fewest + more).ticks > ticks)
  for hops in max(nearest - 3, fewest)..=min(nearest + 3, most) {
    attempt = trimmed(track, span, evenly(track, span, hops), ticks, max_ticks: Int.max_value())
    if (attempt.ticks - ticks).abs() < (best.ticks - ticks).abs() { best = attempt }
  }

  best
}

fn evenly(track: Track, span: Span, hops: Int) -> Spaced {
  var stations: List<Int> = [span.from], ticks = 0
  for done in 0..hops {
    stations.push(stations[done] + divide_rounding(span.to - stations[done], hops - done))
    ticks += hop_ticks(track.domino_at(stations[done]), track.domino_at(stations[done + 1]))
  }

  Spaced { stations, ticks }
}

pub fn hop_ticks(from: Domino, to: Domino) -> Int {
  ticks_to_cross(from.gap_to(to) else panic("a pitch or a bend is outside its limits"))
}

fn Span.slowest_aim(self) -> Int { (@to - @from) / min_pitch * slowest_hop }

// Places one domino at a time, and chooses each pitch by the distance and the time that are left.
fn pace(track: Track, span: Span, aim: Int) -> Spaced {
  var stations: List<Int> = [span.from], ticks = 0
  var left = span.to - span.from, hops = 1, previous = track.domino_at(span.from)
  while left > 0 {
    hops = count_hops(left, aim - ticks, guess: hops - 1)
    left -= next_pitch(left, aim - ticks, hops)
    stations.push(span.to - left)
    next = track.domino_at(span.to - left)
    ticks += hop_ticks(previous, next)
    previous = next
  }

  Spaced { stations, ticks }
}

// One domino more or fewer changes the time by about 10 ticks. To get closer than that, this slides
// single dominoes by a hair, wherever that makes their two hops round to a better total.
fn trimmed(
  track: Track,
  span: Span,
  take spaced: Spaced,
  ticks: Int,
  max_ticks: Int = max_trim_ticks,
) -> Spaced {
  for at in reverse 1..spaced.stations.size - 1 {
    late = spaced.ticks - ticks
    if not 0 < late.abs() <= max_ticks { break }

    (before, after) = (spaced.stations[at - 1], spaced.stations[at + 1])
    (first, last) = (track.domino_at(before), track.domino_at(after))
    station = spaced.stations[at]
    present = ticks_through(first, track.domino_at(station), last)
    for slid in station - max_slide..=station + max_slide {
      if not is_safe_pitch(slid - before) or not is_safe_pitch(after - slid) { continue }
      change = ticks_through(first, track.domino_at(slid), last) - present
      if (late + change).abs() < late.abs() {
        spaced.stations[at] = slid
        spaced.ticks += change
        break
      }
    }
  }

  spaced
}

fn is_safe_pitch(pitch: Int) -> Bool { min_pitch <= pitch <= max_pitch }

fn ticks_through(first: Domino, middle: Domino, last: Domino) -> Int {
  hop_ticks(first, middle) + hop_ticks(middle, last)
}

// Returns the number of hops that come closest to covering the distance in the time.
fn count_hops(distance: Int, ticks: Int, guess: Int) -> Int {
  require distance >= min_pitch

  (fewest, most) = (distance.ceil_div(max_pitch), distance / min_pitch)
  var hops = guess.clamp(fewest, most)
  while hops < most and covered(hops, ticks) + covered(hops + 1, ticks) < 2 * distance { hops += 1 }
  while hops > fewest and covered(hops, ticks) + covered(hops - 1, ticks) > 2 * distance {
    hops -= 1
  }

  hops
}

// The hop takes its share of the time, and of the distance that the hops would otherwise miss by.
fn next_pitch(distance: Int, ticks: Int, hops: Int) -> Int {
  require hops >= 1, hops * min_pitch <= distance <= hops * max_pitch

  hop = divide_rounding(possible_ticks(hops, ticks), hops)
  wanted = pitch_for(hop) + divide_rounding(distance - covered(hops, ticks), hops)
  wanted.clamp(
    max(min_pitch, distance - (hops - 1) * max_pitch),
    min(max_pitch, distance - (hops - 1) * min_pitch),
  )
}

// Returns how far the hops go if they share the time as evenly as whole ticks allow.
fn covered(hops: Int, ticks: Int) -> Int {
  total = possible_ticks(hops, ticks)
  (hop, longer) = (total / hops, total % hops)
  (hops - longer) * pitch_for(hop) + longer * pitch_for(hop + 1)
}

fn possible_ticks(hops: Int, ticks: Int) -> Int {
  ticks.clamp(hops * quickest_hop, hops * slowest_hop)
}

// Returns the middle of the pitches at which a straight hop takes this many ticks.
fn pitch_for(hop: Int) -> Int {
  domino.thickness + (reach_after[hop - 1] + 1 + reach_after[hop]) / 2
}
