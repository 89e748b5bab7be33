// All of a layout's dominoes, with an index for finding those near a point.
part single_file

import parallel
import ./bitmap { Place, place_of, tile_side }
import ./cells { cell_of, cell_size }
import ./domino
import ./dominoes { Dominoes, Id }
import ./geometry { Heading, Point, is_beyond, mm, turn_between }

// The floor is cut into squares, which are hashed into slots. They're the size of a bitmap's tiles,
// and are shifted up and to the left by half of that.
const square_side = tile_side * cell_size
pub const square_shift = tile_side / 2  // in cells

// A domino that's farther than this from the one before is the first of another run.
const longest_hop = 40 * mm

// Dominoes that follow one another in one square. None is more than `slack` from the line between
// the first and the last. `next` is the following cluster in the same slot.
data Cluster { first: Id, next: u32, slack: u16, count: u8 }

const max_cluster_size = 64
const end_of_chain = u32.max_value()

// The work is shared out in batches of this many dominoes.
pub const batch_size = 1 << 13

pub type Field { pub readonly dominoes: Dominoes, clusters: List<Cluster>, slots: List<u32> }

pub fn Field.new(take dominoes: Dominoes) -> Field {
  batches = parallel.filled_by(dominoes.count().ceil_div(batch_size), batch => {
    gather_clusters(dominoes, batch * batch_size, min((batch + 1) * batch_size, dominoes.count()))
  })

  var clusters = batches.flatten()
  var slots = List.filled(1 << clusters.size.bit_width(), end_of_chain)
  for at, edit cluster in clusters {
    slot = slot_of(square_of(dominoes.center(cluster.first)), slots.size)
    cluster.next = replace(edit slots[slot], u32(at))
  }

  Field { dominoes, clusters, slots }
}

simd fn gather_clusters(dominoes: Dominoes, from: Int, to: Int) -> List<Cluster> {
  var clusters = List<Cluster>(), first = from
  while first < to {
    var end = first + 1, last = dominoes.center(first)
    square = square_of(last)
    while end < min(to, first + max_cluster_size) {
      next = dominoes.center(end)
      if square_of(next) != square or not is_a_hop(last, next) { break }
      (end, last) = (end + 1, next)
    }

    slack = slack_of(dominoes, first, end)
    clusters.push(Cluster { first: u32(first), next: end_of_chain, slack, count: u8(end - first) })
    first = end
  }

  clusters
}

inline fn is_a_hop(from: Point, to: Point) -> Bool {
  from.squared_distance(to) <= longest_hop * longest_hop
}

inline fn slack_of(dominoes: Dominoes, first: Int, end: Int) -> u16 {
  (start, finish) = (dominoes.center(first), dominoes.center(end - 1))
  (dx, dy) = (Int(finish.x) - start.x, Int(finish.y) - start.y)
  squared_length = dx * dx + dy * dy
  if squared_length == 0 {
    return if end - first == 1 { 0 } else { 2 * square_side }
  }

  // These are how far they stray to the side and past the ends, times the line's length.
  var aside = 0, past = 0
  for id in first + 1..end - 1 {
    center = dominoes.center(id)
    (x, y) = (Int(center.x) - start.x, Int(center.y) - start.y)
    aside = max(aside, (x * dy - y * dx).abs())
    past = max(past, max(-(x * dx + y * dy), x * dx + y * dy - squared_length))
  }

  u16((aside + past) / squared_length.isqrt() + 1)
}

// Visits each domino whose center is less than `range` from the point, once.
pub inline fn Field.each_near<E>(self, point: Point, range: Int, visit: fn(Id) fails E) {
  (x, y) = (Int(point.x), Int(point.y))
  @each_cluster_in(x - range, y - range, x + range, y + range, (cluster, start, finish) => {
    reach = range + cluster.slack
    if is_beyond(start.x - x, finish.x - x, -reach, reach) { return }
    if is_beyond(start.y - y, finish.y - y, -reach, reach) { return }
    for id in cluster.first..cluster.first + cluster.count {
      if @dominoes.center(id).squared_distance(point) < range * range { visit(id) }
    }
  })
}

// Where it matters which of two neighbors comes first, the one with the lower rank does.
pub fn Field.rank(self, id: Id) -> (i32, i32, Int) {
  center = @dominoes.center(id)
  (center.y >> 10, center.x >> 10, -Int(id))
}

// Visits the clusters in the squares that a box touches, each with its first and last center.
inline fn Field.each_cluster_in<E>(
  self,
  left: Int,
  top: Int,
  right: Int,
  bottom: Int,
  visit: fn(Cluster, Point, Point) fails E,
) {
  (first, last) = (square_at(left, top), square_at(right, bottom))
  for y in first.y..=last.y {
    for x in first.x..=last.x {
      @each_cluster_of(Place { x, y }, (cluster, start) => {
        visit(cluster, start, @dominoes.center(Int(cluster.first) + cluster.count - 1))
      })
    }
  }
}

// Visits the first domino of each cluster in a square, and the one after its last.
pub inline fn Field.each_range_in(self, square: Place, visit: fn(Int, Int)) {
  @each_cluster_of(square, (cluster, _) => visit(cluster.first, Int(cluster.first) + cluster.count))
}

// Visits each square that has a domino, at least once.
pub inline fn Field.each_square(self, visit: fn(Place)) {
  for cluster in @clusters { visit(square_of(@dominoes.center(cluster.first))) }
}

inline fn Field.each_cluster_of<E>(self, square: Place, visit: fn(Cluster, Point) fails E) {
  var at = @slots[slot_of(square, @slots.size)]
  while at != end_of_chain {
    cluster = @clusters[at]
    start = @dominoes.center(cluster.first)
    if square_of(start) == square { visit(cluster, start) }
    at = cluster.next
  }
}

inline fn square_of(point: Point) -> Place { square_at(point.x, point.y) }

inline fn square_at(x: Int, y: Int) -> Place {
  place_of(cell_of(x) + square_shift, cell_of(y) + square_shift)
}

// Neighbors in a row get neighboring slots, so that a search reads few cache lines.
inline fn slot_of(square: Place, slot_count: Int) -> Int {
  (square.x + square.y * 0x9e37_79b1) & (slot_count - 1)
}
