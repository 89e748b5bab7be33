// Spaces the dominoes on a piece of track so that they take a given time to fall. The closer they
// stand, the faster the run goes.
import ./domino { Domino }
import ./geometry { divide_rounding, mm }
import ./tipping { reach_after, ticks_to_cross }
import ./track { Bookmark, Track }

// A pitch is the distance from one domino's center to the next, and a hop is the strike across it.
pub const min_pitch = 14 * mm
pub const max_pitch = 38 * mm

const quickest_hop = ticks_to_cross(min_pitch - domino.thickness)
const slowest_hop = ticks_to_cross(max_pitch - domino.thickness)

// The longest pitch that's sure to take the quickest hop, however its dominoes' places are rounded.
const quickest_pitch = domino.thickness + reach_after[quickest_hop] - 1

// One domino more or fewer changes the time by about 10 ticks. Within this many, it's for trimming
// to do the rest, and beyond it, for another aim.
const max_trim_ticks = 12
const max_slide = 1 * mm

// A short span can't take just any time, and may miss by this much.
const usual_miss = 6

// On a wavy run, more hops aren't always quicker. So `evened` tries this many more and fewer than
// the number that seems closest.
const hops_each_way = 3

// A piece of track, with a domino fixed at each end.
pub data Span { from: Size, to: Size } where to - from >= min_pitch

// How far along the track each of a span's dominoes stands, and the time from the first one's fall
// to the last one's.
pub data Spaced { stations: List<Int>, ticks: Int }

// There's a domino at each end, and each is from 14 to 38 mm past the one before.
pub spec fn is_safely_spaced(stations: [Int], from: Int, to: Int) -> Bool {
  stations.size > 0
    and stations[0] == from
    and stations[stations.size - 1] == to
    and every at in 1..stations.size { 14 * mm <= stations[at] - stations[at - 1] <= 38 * mm }
}

// When `pace` aims at no time at all, or at more than is possible, it spaces the dominoes evenly.
pub fn fewest_ticks(track: Track, span: Span) -> Int {
  even_ticks(track, span, first_count(span.to - span.from, ticks: 0))
}

pub fn most_ticks(track: Track, span: Span) -> Int {
  even_ticks(track, span, (span.to - span.from).ceil_div(max_pitch))
}

// Returns the fewest and the most ticks that `space` comes to, when it's asked for too much.
pub fn uneven_limits(track: Track, span: Span) -> (Int, Int) {
  (
    min(fewest_ticks(track, span), space(track, span, 0).ticks),
    max(most_ticks(track, span), space(track, span, span.slowest_aim()).ticks),
  )
}

// Each pitch is what's left of the span over the hops that are left, rounded.
simd fn even_ticks(track: Track, span: Span, hops: Int) -> Int {
  pitch = (span.to - span.from) / hops
  var spare = (span.to - span.from) % hops, watch = Stopwatch(track, span.from)
  for left in reverse 1..hops + 1 {
    extra = Int(2 * spare >= left)
    spare -= extra
    watch.hop(track, pitch + extra)
  }

  watch.ticks
}

// Returns the spacing whose time is closest to `ticks`, among those that it tries. A bend near the
// end speeds the run up too late for `pace` to make up for it, so this aims off until they cancel.
pub fn space(track: Track, span: Span, ticks: Int) -> Spaced {
  claim is_safely_spaced(result.stations, span.from, span.to)

  var best = aimed(track, span, aim: ticks, ticks)
  var aim = ticks, late = best.ticks - ticks, stride = late.abs()
  var too_low = -1, too_high = span.slowest_aim() + 1
  while late != 0 {
    if late > 0 { too_high = aim } else { too_low = aim }
    if too_high - too_low <= 1 { break }

    aim -= late.sign() * stride
    if too_low < aim < too_high { stride *= 2 } else { aim = (too_low + too_high) / 2 }

    attempt = aimed(track, span, aim, ticks)
    late = attempt.ticks - ticks
    if late.abs() < (best.ticks - ticks).abs() { best = attempt }
  }

  if (best.ticks - ticks).abs() <= usual_miss { best } else { evened(track, span, best, ticks) }
}

// Paces the span for `aim`, and trims that toward `ticks` if it's close.
fn aimed(track: Track, span: Span, aim: Int, ticks: Int) -> Spaced {
  claim is_safely_spaced(result.stations, span.from, span.to)

  paced = pace(track, span, aim)
  if (paced.ticks - ticks).abs() <= max_trim_ticks {
    trimmed(track, span, paced, ticks)
  } else {
    paced
  }
}

// On a wavy run, the next aim up can put every domino elsewhere on its bend, so the time jumps, and
// `pace` leaves many too far apart to slide. This tries the even spacings that come closest.
fn evened(track: Track, span: Span, take best: Spaced, ticks: Int) -> Spaced {
  proved require is_safely_spaced(best.stations, span.from, span.to)
  claim is_safely_spaced(result.stations, span.from, span.to)

  length = span.to - span.from
  (fewest, most) =
    (length.ceil_div(max_pitch), min(length.ceil_div(quickest_pitch), length / min_pitch))
  nearest =
    fewest + (most - fewest).partition_point(more => even_ticks(track, span, fewest + more) > ticks)
  for hops in max(nearest - hops_each_way, fewest)..=min(nearest + hops_each_way, most) {
    attempt = trimmed(track, span, evenly(track, span, hops), ticks)
    if (attempt.ticks - ticks).abs() < (best.ticks - ticks).abs() { best = attempt }
  }

  best
}

// The spacing that `even_ticks` times.
fn evenly(track: Track, span: Span, hops: Int) -> Spaced {
  require hops * min_pitch <= span.to - span.from <= hops * max_pitch
  claim is_safely_spaced(result.stations, span.from, span.to)

  var left = span.to - span.from, stations: List<Int> = [span.from]
  for done in 0..hops {
    invariant (hops - done) * min_pitch <= left <= (hops - done) * max_pitch
    invariant is_safely_spaced(stations, span.from, span.to - left)

    left -= divide_rounding(left, hops - done)
    stations.push(span.to - left)
  }

  Spaced { stations, ticks: even_ticks(track, span, hops) }
}

pub inline fn hop_ticks(from: Domino, to: Domino) -> Int {
  ticks_to_cross(from.gap_to(to) else panic("a pitch or a bend is outside its limits"))
}

fn Span.slowest_aim(self) -> Int { (@to - @from) / min_pitch * slowest_hop }

// Places one domino at a time, and chooses each pitch by the distance and the time that are left.
simd fn pace(track: Track, span: Span, aim: Int) -> Spaced {
  claim is_safely_spaced(result.stations, span.from, span.to)

  var left = span.to - span.from, hops = first_count(span.to - span.from, aim) + 1, hop = 0
  var stations: List<Int> = [span.from], watch = Stopwatch(track, span.from)
  stations.reserve(left / min_pitch)
  while left > 0 {
    invariant left >= 0 and is_safely_spaced(stations, span.from, span.to - left)

    ticks = aim - watch.ticks
    hops -= 1
    pitch = steady_pitch(left, ticks, hops, hop) else {
      hops = count_hops(left, ticks, guess: hops)
      hop = ticks / hops
      next_pitch(left, ticks, hops)
    }

    left -= pitch
    stations.push(span.to - left)
    watch.hop(track, pitch)
  }

  Spaced { stations, ticks: watch.ticks }
}

// Returns what `count_hops` and `next_pitch` would lead to, without dividing, if they would keep to
// this number of hops, and give each `hop` ticks or one more. Most of a long run goes that way.
inline fn steady_pitch(distance: Int, ticks: Int, hops: Int, hop: Int) -> Int? {
  if not quickest_hop < hop < slowest_hop - 1 { return none }

  // They would be `hop` or one more with a hop more or fewer, too.
  longer = ticks - hop * hops
  if not hop <= longer < hops - hop - 1 { return none }

  (short, long) = (pitch_for(hop), pitch_for(hop + 1))
  twice_missed = 2 * (distance - hops * short - longer * (long - short))
  if twice_missed.abs() > min(short - hop * (long - short), hops - 1) { return none }
  if 2 * longer >= hops { long } else { short }
}

// Times a series of hops along a track.
type Stopwatch {
  ticks: Int = 0,
  station: Int,
  mark: Bookmark,
  straight_until: F64 = 0.0,
  latest: Domino,  // the last one that had to be placed, at `latest_station`
  latest_station: Int,
}

inline fn Stopwatch.new(track: Track, station: Int) -> Stopwatch {
  var mark = track.bookmark_at(station)
  latest = track.next_domino(edit mark, station)
  Stopwatch { station, mark, latest, latest_station: station }
}

inline fn Stopwatch.hop(edit self, track: Track, pitch: Int) {
  from = @station
  @station += pitch
  if F64(@station) < @straight_until and straight_ticks[pitch] > 0 {
    @ticks += straight_ticks[pitch]
    return
  }

  previous = if @latest_station == from { @latest } else { track.domino_at(from) }
  (@latest, @latest_station) = (track.next_domino(edit @mark, @station), @station)
  @straight_until = track.straight_until(@mark)
  @ticks += hop_ticks(previous, @latest)
}

// On a straight, rounding the dominoes' places changes a gap by 1 at most. This has the time of a
// hop for each pitch where that makes no difference, and 0 for the others.
const straight_ticks: List<u8> = List.filled_by(max_pitch + 1, pitch => {
  gap = max(pitch - domino.thickness, 1)
  if ticks_to_cross(gap - 1) == ticks_to_cross(gap + 1) { u8(ticks_to_cross(gap)) } else { 0 }
})

// Slides single dominoes by a hair, wherever that makes their two hops round to a total that's
// closer to `ticks`.
fn trimmed(track: Track, span: Span, take spaced: Spaced, ticks: Int) -> Spaced {
  proved require is_safely_spaced(spaced.stations, span.from, span.to)
  claim is_safely_spaced(result.stations, span.from, span.to)

  for at in reverse 1..spaced.stations.size - 1 {
    late = spaced.ticks - ticks
    if late == 0 { break }

    (before, after) = (spaced.stations[at - 1], spaced.stations[at + 1])
    station = spaced.stations[at]
    var mark = track.bookmark_at(before), ahead = copy mark
    first = track.next_domino(edit mark, before)
    (middle, last) = (track.next_domino(edit ahead, station), track.next_domino(edit ahead, after))
    present = ticks_through(first, middle, last)
    for slid in station - max_slide..=station + max_slide {
      if not is_safe_pitch(slid - before) or not is_safe_pitch(after - slid) { continue }
      change = ticks_through(first, track.next_domino(edit mark, slid), last) - present
      if (late + change).abs() < late.abs() {
        spaced.stations[at] = slid
        spaced.ticks += change
        break
      }
    }
  }

  spaced
}

fn is_safe_pitch(pitch: Int) -> Bool { min_pitch <= pitch <= max_pitch }

fn ticks_through(first: Domino, middle: Domino, last: Domino) -> Int {
  hop_ticks(first, middle) + hop_ticks(middle, last)
}

// Returns the number of hops that come closest to covering the distance in the time.
inline fn count_hops(distance: Int, ticks: Int, guess: Int) -> Int {
  require distance >= min_pitch
  claim result * min_pitch <= distance <= result * max_pitch

  (fewest, most) = (distance.ceil_div(max_pitch), distance / min_pitch)
  var hops = guess.clamp(fewest, most)
  while hops < most and covered(hops, ticks) + covered(hops + 1, ticks) < 2 * distance { hops += 1 }
  while hops > fewest and covered(hops, ticks) + covered(hops - 1, ticks) > 2 * distance {
    hops -= 1
  }

  hops
}

// The same as `count_hops` from a guess of 0. More hops go farther, so it can halve its way there.
fn first_count(distance: Int, ticks: Int) -> Int {
  (fewest, most) = (distance.ceil_div(max_pitch), distance / min_pitch)
  fewest + (most - fewest).partition_point(more => {
    covered(fewest + more, ticks) + covered(fewest + more + 1, ticks) < 2 * distance
  })
}

// The hop takes its share of the time, and of the distance that the hops would otherwise miss by.
inline fn next_pitch(distance: Int, ticks: Int, hops: Int) -> Int {
  require hops >= 1, hops * min_pitch <= distance <= hops * max_pitch

  // Whatever time is asked for, the pitch is safe, and leaves either nothing or room for another.
  claim min_pitch <= result <= max_pitch
  claim result == distance or distance - result >= min_pitch

  hop = if ticks <= hops * quickest_hop {
    quickest_hop
  } else if ticks >= hops * slowest_hop {
    slowest_hop
  } else {
    divide_rounding(ticks, hops)
  }

  wanted = pitch_for(hop) + divide_rounding(distance - covered(hops, ticks), hops)
  wanted.clamp(
    max(min_pitch, distance - (hops - 1) * max_pitch),
    min(max_pitch, distance - (hops - 1) * min_pitch),
  )
}

// Returns how far the hops go if they share the time as evenly as whole ticks allow.
inline fn covered(hops: Int, ticks: Int) -> Int {
  if ticks <= hops * quickest_hop { return hops * pitch_for(quickest_hop) }
  if ticks >= hops * slowest_hop { return hops * pitch_for(slowest_hop) }
  (hop, longer) = (ticks / hops, ticks % hops)
  (hops - longer) * pitch_for(hop) + longer * pitch_for(hop + 1)
}

// Returns the middle of the pitches at which a straight hop takes this many ticks.
inline fn pitch_for(hop: Int) -> Int { middle_pitches[hop - 1] }

const middle_pitches: List<u16> = List.filled_by(slowest_hop, before => {
  u16(domino.thickness + (reach_after[before] + 1 + reach_after[before + 1]) / 2)
})
