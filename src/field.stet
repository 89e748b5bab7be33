// All of a layout's dominoes, with an index for finding those near a point. It also picks out the
// ones that stand in single file, away from all others, since those need no search.
import bitset { BitSet }
import parallel
import ./domino
import ./dominoes { Dominoes, Id }
import ./geometry { Heading, Point, is_beyond, mm, turn_between }

// The floor is cut into squares of about 40 cm, which are hashed into slots.
const square_bits = 12

// A domino that's farther than this from the one before is the first of another run.
const longest_hop = 40 * mm

// Dominoes that follow one another in one square. None is more than `slack` from the line between
// the first and the last. `next` is the following cluster in the same slot.
data Cluster { first: Id, next: u32, slack: u16, count: u8 }

const max_cluster_size = 64
const end_of_chain = u32.max_value()

// The work is shared out in batches of this many dominoes.
const batch_size = 1 << 13

pub type Field {
  pub readonly dominoes: Dominoes,
  clusters: List<Cluster>,
  slots: List<u32>,

  // Such a domino overlaps none, and its hop to the next crosses no other hop. If it falls forward,
  // it can strike only those that follow it, which are farther from it one by one.
  pub readonly in_single_file: BitSet = BitSet.new(),
}

pub fn Field.new(take dominoes: Dominoes) -> Field {
  batches = parallel.filled_by(dominoes.count().ceil_div(batch_size), batch => {
    gather_clusters(dominoes, batch * batch_size, min((batch + 1) * batch_size, dominoes.count()))
  })

  var clusters = batches.flatten()
  var slots = List.filled(1 << clusters.size.bit_width(), end_of_chain)
  for at, edit cluster in clusters {
    slot = slot_of(square_of(dominoes.center(cluster.first)), slots.size)
    cluster.next = replace(edit slots[slot], u32(at))
  }

  var field = Field { dominoes, clusters, slots }
  words = parallel.map(batches, batch => field.single_file_bits(batch))
  field.in_single_file = BitSet.of_words(words.flatten())
  field
}

simd fn gather_clusters(dominoes: Dominoes, from: Int, to: Int) -> List<Cluster> {
  var clusters = List<Cluster>(), first = from
  while first < to {
    var end = first + 1, last = dominoes.center(first)
    square = square_of(last)
    while end < min(to, first + max_cluster_size) {
      next = dominoes.center(end)
      if square_of(next) != square or not is_a_hop(last, next) { break }
      (end, last) = (end + 1, next)
    }

    slack = slack_of(dominoes, first, end)
    clusters.push(Cluster { first: u32(first), next: end_of_chain, slack, count: u8(end - first) })
    first = end
  }

  clusters
}

inline fn is_a_hop(from: Point, to: Point) -> Bool {
  from.squared_distance(to) <= longest_hop * longest_hop
}

inline fn slack_of(dominoes: Dominoes, first: Int, end: Int) -> u16 {
  (start, finish) = (dominoes.center(first), dominoes.center(end - 1))
  (dx, dy) = (Int(finish.x) - start.x, Int(finish.y) - start.y)
  squared_length = dx * dx + dy * dy
  if squared_length == 0 {
    return if end - first == 1 { 0 } else { 2 << square_bits }
  }

  // These are how far they stray to the side and past the ends, times the line's length.
  var aside = 0, past = 0
  for id in first + 1..end - 1 {
    center = dominoes.center(id)
    (x, y) = (Int(center.x) - start.x, Int(center.y) - start.y)
    aside = max(aside, (x * dy - y * dx).abs())
    past = max(past, max(-(x * dx + y * dy), x * dx + y * dy - squared_length))
  }

  u16((aside + past) / squared_length.isqrt() + 1)
}

// Visits each domino whose center is less than `range` from the point, once.
pub inline fn Field.each_near<E>(self, point: Point, range: Int, visit: fn(Id) fails E) {
  (x, y) = (Int(point.x), Int(point.y))
  @each_cluster_in(x - range, y - range, x + range, y + range, (cluster, start, finish) => {
    reach = range + cluster.slack
    if is_beyond(start.x - x, finish.x - x, -reach, reach) { return }
    if is_beyond(start.y - y, finish.y - y, -reach, reach) { return }
    for id in cluster.first..cluster.first + cluster.count {
      if @dominoes.center(id).squared_distance(point) < range * range { visit(id) }
    }
  })
}

// Where it matters which of two neighbors comes first, the one with the lower rank does.
pub fn Field.rank(self, id: Id) -> (i32, i32, Int) {
  center = @dominoes.center(id)
  (center.y >> 10, center.x >> 10, -Int(id))
}

// Visits the clusters in the squares that a box touches, each with its first and last center.
inline fn Field.each_cluster_in<E>(
  self,
  left: Int,
  top: Int,
  right: Int,
  bottom: Int,
  visit: fn(Cluster, Point, Point) fails E,
) {
  for row in (top >> square_bits)..=(bottom >> square_bits) {
    for column in (left >> square_bits)..=(right >> square_bits) {
      var at = @slots[slot_of((column, row), @slots.size)]
      while at != end_of_chain {
        cluster = @clusters[at]
        start = @dominoes.center(cluster.first)
        if square_of(start) == (column, row) {
          visit(cluster, start, @dominoes.center(Int(cluster.first) + cluster.count - 1))
        }

        at = cluster.next
      }
    }
  }
}

inline fn square_of(point: Point) -> (Int, Int) {
  (Int(point.x) >> square_bits, Int(point.y) >> square_bits)
}

// Neighbors in a row get neighboring slots, so that a search reads few cache lines.
inline fn slot_of(square: (Int, Int), slot_count: Int) -> Int {
  (square.0 + square.1 * 0x9e37_79b1) & (slot_count - 1)
}

simd fn Field.single_file_bits(self, batch: [Cluster]) -> List<u64> {
  var words = List.filled(batch_size / 64, u64(0))
  for cluster in batch {
    if not (zone_of(@dominoes, cluster) is some(zone) and @is_undisturbed(zone)) { continue }
    at = cluster.first % batch_size
    bits = u64.max_value() >> (64 - cluster.count)
    words[at / 64] |= bits <<% (at % 64)
    if at % 64 + cluster.count > 64 { words[at / 64 + 1] |= bits >> (64 - at % 64) }
  }

  words
}

// A box along a cluster, which has the center of every domino that the cluster could overlap or
// strike as it falls forward, and an end of every hop that could cross one of its own. It's
// measured from `origin`, along `axis` and to its right. The dominoes from `first` to `last` are
// the cluster's, and those that carry on its line through the box.
data Zone {
  origin: Point,
  axis: Heading,
  first: Int,
  last: Int,
  back: Int,
  front: Int,
  left: Int,
  right: Int,
}

const zone_behind = 2 * domino.radius + mm
const zone_ahead = domino.strike_range + 3 * mm
const zone_beside = 2 * domino.radius + mm / 2
const max_swerve = 150

// Returns none unless the cluster's line runs through the box without bending much.
inline fn zone_of(dominoes: Dominoes, cluster: Cluster) -> Zone? {
  (first, last) = (Int(cluster.first), Int(cluster.first) + cluster.count - 1)
  (origin, axis) = (dominoes.center(first), dominoes.at((first + last) / 2).heading)
  start = bearings(dominoes, first, origin, axis)
  var zone = Zone {
    origin,
    axis,
    first,
    last: first,
    back: -zone_behind,
    front: Int.max_value(),
    left: 0,
    right: 0,
  }

  var behind = start, ahead = start, swerve = start.swerve
  while behind.along >= zone.back and zone.first > 0 {
    next = bearings(dominoes, zone.first - 1, origin, axis)
    if not is_in_line(next, behind) {
      if is_a_hop(dominoes.center(zone.first - 1), dominoes.center(zone.first)) { return none }
      break
    }

    (zone.first, behind, swerve) = (zone.first - 1, next, max(swerve, next.swerve))
  }

  loop {
    if zone.last == last { zone.front = ahead.along + zone_ahead }
    if ahead.along > zone.front or zone.last + 1 == dominoes.count() { break }

    next = bearings(dominoes, zone.last + 1, origin, axis)
    if not is_in_line(ahead, next) {
      if is_a_hop(dominoes.center(zone.last), dominoes.center(zone.last + 1)) { return none }
      break
    }

    (zone.left, zone.right) = (min(zone.left, next.aside), max(zone.right, next.aside))
    (zone.last, ahead, swerve) = (zone.last + 1, next, max(swerve, next.swerve))
  }

  if swerve > max_swerve { return none }

  // At the limit of its range, a domino that swerves by a tenth of a degree strikes 1.17 wider.
  beside = zone_beside + swerve * 6 / 5
  Zone { ..zone, left: zone.left - beside, right: zone.right + beside }
}

// Where a domino stands by a zone's axis, and how far it's turned from that.
data Bearings { along: Int, aside: Int, swerve: Int }

inline fn bearings(dominoes: Dominoes, id: Int, origin: Point, axis: Heading) -> Bearings {
  piece = dominoes.at(id)
  (along, aside) = origin.offset_of(piece.center, axis)
  Bearings { along, aside, swerve: turn_between(axis, piece.heading).abs() }
}

// The step has to be a hop along the axis, and long enough that the two don't overlap. A domino's
// corner comes forward by at most 0.21 for each tenth of a degree that it swerves.
inline fn is_in_line(from: Bearings, to: Bearings) -> Bool {
  step = to.along - from.along
  max(12 * mm, domino.thickness + mm + (from.swerve + to.swerve) / 4) <= step <= longest_hop + mm
    and 2 * (to.aside - from.aside).abs() <= step
}

// Says whether the zone has no dominoes but those of its own line.
inline fn Field.is_undisturbed(self, zone: Zone) -> Bool {
  corners = [
    zone.origin.moved(zone.axis, zone.back, zone.left),
    zone.origin.moved(zone.axis, zone.back, zone.right),
    zone.origin.moved(zone.axis, zone.front, zone.left),
    zone.origin.moved(zone.axis, zone.front, zone.right),
  ]

  var left = Int.max_value()
  var top = Int.max_value()
  var right = Int.min_value()
  var bottom = Int.min_value()
  for corner in corners {
    (left, top) = (min(left, Int(corner.x)), min(top, Int(corner.y)))
    (right, bottom) = (max(right, Int(corner.x)), max(bottom, Int(corner.y)))
  }

  var is_alone = true
  @each_cluster_in(left, top, right, bottom, (other, start, finish) => {
    if zone.is_clear_of(start, finish, other.slack) { return }

    (first, last) = (Int(other.first), Int(other.first) + other.count - 1)
    for id in first..=min(last, zone.first - 1) { is_alone &= not zone.has(@dominoes.center(id)) }
    for id in max(first, zone.last + 1)..=last { is_alone &= not zone.has(@dominoes.center(id)) }
  })

  is_alone
}

// Says whether all that's within `slack` of a line is outside the zone.
inline fn Zone.is_clear_of(self, start: Point, finish: Point, slack: Int) -> Bool {
  (a, b) = (@origin.offset_of(start, @axis), @origin.offset_of(finish, @axis))
  is_beyond(a.1, b.1, @left - slack, @right + slack)
    or is_beyond(a.0, b.0, @back - slack, @front + slack)
}

inline fn Zone.has(self, point: Point) -> Bool { not @is_clear_of(point, point, slack: 0) }
