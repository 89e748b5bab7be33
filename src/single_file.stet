// Picks out the dominoes that stand in single file, away from all others. Most do, and they need no
// search for their neighbors.
part of field

// Returns a bit for each domino of a batch, which is set if it's in single file. Such a domino
// overlaps none, and its hop to the next crosses no other hop. If it falls forward, it can strike
// only those that follow it, which are farther from it one by one.
pub simd fn Field.single_file_bits(self, batch: Int) -> List<u64> {
  var words = List.filled(batch_size / 64, u64(0))
  from = @clusters.partition_point(cluster => cluster.first < batch * batch_size)
  to = @clusters.partition_point(cluster => cluster.first < (batch + 1) * batch_size)
  for cluster in @clusters[from..to] {
    if not (zone_of(@dominoes, cluster) is some(zone) and @is_undisturbed(zone)) { continue }
    at = cluster.first % batch_size
    bits = u64.max_value() >> (64 - cluster.count)
    words[at / 64] |= bits <<% (at % 64)
    if at % 64 + cluster.count > 64 { words[at / 64 + 1] |= bits >> (64 - at % 64) }
  }

  words
}

// A box along a cluster, which has the center of every domino that the cluster could overlap or
// strike as it falls forward, and an end of every hop that could cross one of its own. It's
// measured from `origin`, along `axis` and to its right. The dominoes from `first` to `last` are
// the cluster's, and those that carry on its line through the box.
data Zone {
  origin: Point,
  axis: Heading,
  first: Int,
  last: Int,
  back: Int,
  front: Int,
  left: Int,
  right: Int,
}

const zone_behind = 2 * domino.radius + mm
const zone_ahead = domino.strike_range + 3 * mm
const zone_beside = 2 * domino.radius + mm / 2
const max_swerve = 150

// Returns none unless the cluster's line runs through the box without bending much.
inline fn zone_of(dominoes: Dominoes, cluster: Cluster) -> Zone? {
  (first, last) = (Int(cluster.first), Int(cluster.first) + cluster.count - 1)
  (origin, axis) = (dominoes.center(first), dominoes.at((first + last) / 2).heading)
  start = bearings(dominoes, first, origin, axis)
  var zone = Zone {
    origin,
    axis,
    first,
    last: first,
    back: -zone_behind,
    front: Int.max_value(),
    left: 0,
    right: 0,
  }

  var behind = start, ahead = start, swerve = start.swerve
  while behind.along >= zone.back and zone.first > 0 {
    next = bearings(dominoes, zone.first - 1, origin, axis)
    if not is_in_line(next, behind) {
      if is_a_hop(dominoes.center(zone.first - 1), dominoes.center(zone.first)) { return none }
      break
    }

    (zone.first, behind, swerve) = (zone.first - 1, next, max(swerve, next.swerve))
  }

  loop {
    if zone.last == last { zone.front = ahead.along + zone_ahead }
    if ahead.along > zone.front or zone.last + 1 == dominoes.count() { break }

    next = bearings(dominoes, zone.last + 1, origin, axis)
    if not is_in_line(ahead, next) {
      if is_a_hop(dominoes.center(zone.last), dominoes.center(zone.last + 1)) { return none }
      break
    }

    (zone.left, zone.right) = (min(zone.left, next.aside), max(zone.right, next.aside))
    (zone.last, ahead, swerve) = (zone.last + 1, next, max(swerve, next.swerve))
  }

  if swerve > max_swerve { return none }

  // At the limit of its range, a domino that swerves by a tenth of a degree strikes 1.17 wider.
  beside = zone_beside + swerve * 6 / 5
  Zone { ..zone, left: zone.left - beside, right: zone.right + beside }
}

// Where a domino stands by a zone's axis, and how far it's turned from that.
data Bearings { along: Int, aside: Int, swerve: Int }

inline fn bearings(dominoes: Dominoes, id: Int, origin: Point, axis: Heading) -> Bearings {
  piece = dominoes.at(id)
  (along, aside) = origin.offset_of(piece.center, axis)
  Bearings { along, aside, swerve: turn_between(axis, piece.heading).abs() }
}

// The step has to be a hop along the axis, and long enough that the two don't overlap. A domino's
// corner comes forward by at most 0.21 for each tenth of a degree that it swerves.
inline fn is_in_line(from: Bearings, to: Bearings) -> Bool {
  step = to.along - from.along
  max(12 * mm, domino.thickness + mm + (from.swerve + to.swerve) / 4) <= step <= longest_hop + mm
    and 2 * (to.aside - from.aside).abs() <= step
}

// Says whether the zone has no dominoes but those of its own line.
inline fn Field.is_undisturbed(self, zone: Zone) -> Bool {
  corners = [
    zone.origin.moved(zone.axis, zone.back, zone.left),
    zone.origin.moved(zone.axis, zone.back, zone.right),
    zone.origin.moved(zone.axis, zone.front, zone.left),
    zone.origin.moved(zone.axis, zone.front, zone.right),
  ]

  var left = Int.max_value()
  var top = Int.max_value()
  var right = Int.min_value()
  var bottom = Int.min_value()
  for corner in corners {
    (left, top) = (min(left, Int(corner.x)), min(top, Int(corner.y)))
    (right, bottom) = (max(right, Int(corner.x)), max(bottom, Int(corner.y)))
  }

  var is_alone = true
  @each_cluster_in(left, top, right, bottom, (other, start, finish) => {
    if zone.is_clear_of(start, finish, other.slack) { return }

    (first, last) = (Int(other.first), Int(other.first) + other.count - 1)
    for id in first..=min(last, zone.first - 1) { is_alone &= not zone.has(@dominoes.center(id)) }
    for id in max(first, zone.last + 1)..=last { is_alone &= not zone.has(@dominoes.center(id)) }
  })

  is_alone
}

// Says whether all that's within `slack` of a line is outside the zone.
inline fn Zone.is_clear_of(self, start: Point, finish: Point, slack: Int) -> Bool {
  (a, b) = (@origin.offset_of(start, @axis), @origin.offset_of(finish, @axis))
  is_beyond(a.1, b.1, @left - slack, @right + slack)
    or is_beyond(a.0, b.0, @back - slack, @front + slack)
}

inline fn Zone.has(self, point: Point) -> Bool { not @is_clear_of(point, point, slack: 0) }
