// All of a layout's dominoes, with an index for finding those near a point.
part single_file, proofs/index

import parallel
import ./bitmap { Place, place_of, tile_bits, tile_side }
import ./cells { cell_of, cell_size }
import ./domino
import ./dominoes { Dominoes, Id }
import ./geometry { Heading, Point, is_beyond, is_within, mm, turn_between }

// The floor is cut into squares, which are hashed into slots. They're the size of a bitmap's tiles,
// and are shifted up and to the left by half of that.
const square_side = tile_side * cell_size
pub const square_shift = tile_side / 2  // in cells

// A domino that's farther than this from the one before is the first of another run.
const longest_hop = 40 * mm

// Dominoes that follow one another in one square. None is more than `slack` from the line between
// the first and the last. `next` is the following cluster in the same slot.
data Cluster { first: Id, next: u32, slack: u16, count: u8 }

const max_cluster_size = 64
const end_of_chain = u32.max_value()

// The work is shared out in batches of this many dominoes.
pub const batch_size = 1 << 13

pub type Field { pub readonly dominoes: Dominoes, clusters: List<Cluster>, slots: List<u32> }
  // Each domino is in a cluster, and each cluster is in the chain of its square's slot.
  claim are_clusters_of(@dominoes, @clusters, 0, @dominoes.packed.size)
  claim every at in 0..@clusters.size { is_indexed(@dominoes, @clusters, @slots, at) }

pub fn Field.new(take dominoes: Dominoes) -> Field {
  claim result.dominoes == old dominoes

  batches = parallel.filled_by(dominoes.count().ceil_div(batch_size), batch => {
    gather_clusters(dominoes, batch * batch_size, min((batch + 1) * batch_size, dominoes.count()))
  })

  var clusters = List<Cluster>()
  clusters.reserve_exact(batches.sum(batch => batch.size))
  for at, batch in batches {
    invariant are_clusters_of(dominoes, clusters, 0, min(at * batch_size, dominoes.count()))

    clusters.extend(batch)
  }

  slots = chain_up(dominoes, edit clusters)
  Field { dominoes, clusters, slots }
}

// Returns the first cluster of each slot.
fn chain_up(dominoes: Dominoes, edit clusters: List<Cluster>) -> List<u32> {
  require clusters.size < end_of_chain
  claim clusters.size == (old clusters).size
  claim every at, cluster in clusters {
    cluster == Cluster { ..(old clusters)[at], next: cluster.next }
  }

  claim every at in 0..clusters.size { is_indexed(dominoes, clusters, result, at) }

  var slots = List.filled(1 << clusters.size.bit_width(), end_of_chain)
  for at in 0..clusters.size {
    invariant every head in slots { head == end_of_chain or head < at }

    spec before = clusters
    spec heads = slots
    slot = slot_of(square_of(dominoes.center(clusters[at].first)), slots.size)
    clusters[at].next = replace(edit slots[slot], u32(at))
    prove every head in heads {
      every done in 0..at {
        if leads_to(before, head, done) { leads_to(clusters, head, done) }
      }
    }
  }

  slots
}

simd fn gather_clusters(dominoes: Dominoes, from: Int, to: Int) -> List<Cluster> {
  claim are_clusters_of(dominoes, result, from, to)

  var clusters = List<Cluster>(), first = from
  while first < to {
    var end = first + 1, last = dominoes.center(first)
    square = square_of(last)
    while end < min(to, first + max_cluster_size) {
      next = dominoes.center(end)
      if square_of(next) != square or not is_a_hop(last, next) { break }
      (end, last) = (end + 1, next)
    }

    slack = slack_of(dominoes, first, end)
    clusters.push(Cluster { first: u32(first), next: end_of_chain, slack, count: u8(end - first) })
    first = end
  }

  clusters
}

inline fn is_a_hop(from: Point, to: Point) -> Bool {
  from.squared_distance(to) <= longest_hop * longest_hop
}

inline fn slack_of(dominoes: Dominoes, first: Int, end: Int) -> u16 {
  proved require first < end
    and every id in first..end { home_of(dominoes, id) == home_of(dominoes, first) }
  claim is_tight(dominoes, first, end - first, result)

  (start, finish) = (dominoes.center(first), dominoes.center(end - 1))
  (dx, dy) = (Int(finish.x) - start.x, Int(finish.y) - start.y)
  squared_length = dx * dx + dy * dy
  if squared_length == 0 {
    return if end - first == 1 { 0 } else { 2 * square_side }
  }

  // These are how far they stray to the side and past the ends, times the line's length.
  var aside = 0, past = 0
  for id in first + 1..end - 1 {
    invariant aside >= 0 and past >= 0

    center = dominoes.center(id)
    (x, y) = (Int(center.x) - start.x, Int(center.y) - start.y)
    aside = max(aside, (x * dy - y * dx).abs())
    past = max(past, max(-(x * dx + y * dy), x * dx + y * dy - squared_length))
  }

  root = squared_length.isqrt()
  slack = (aside + past) / root + 1
  prove every id in first + 1..end - 1 {
    is_by(dominoes.piece(id).center, start, finish, slack)
  } by {
    (x, y) = (dominoes.piece(id).center.x - start.x, dominoes.piece(id).center.y - start.y)
    strays_no_farther(x, y, dx, dy, aside, past, root, slack)
    strays_no_farther(y, x, dy, dx, aside, past, root, slack)
  }

  u16(slack)
}

// Returns each domino whose center is less than `range` from the point, once.
pub inline fn Field.near(self, point: Point, range: u16) -> List<Id> {
  claim every id in 0..@dominoes.packed.size {
    if is_within(@dominoes.piece(id).center, point, range) {
      any found in result { found == id }
    }
  }

  claim @are_wanted(result, point, range)

  (x, y) = (Int(point.x), Int(point.y))
  (first, last) = (square_at(x - range, y - range), square_at(x + range, y + range))
  var found = List<Id>()
  found.reserve(16)
  for row in first.y..last.y + 1 {
    invariant every id in 0..@dominoes.packed.size {
      if @is_wanted(id, point, range) and home_of(@dominoes, id).y < row { lists(found, id) }
    }

    for column in first.x..last.x + 1 {
      invariant every id in 0..@dominoes.packed.size {
        spec home = home_of(@dominoes, id)
        if @is_wanted(id, point, range) and (home.y < row or home.y == row and home.x < column) {
          lists(found, id)
        }
      }

      @add_near(Place { x: column, y: row }, point, range, edit found)
    }
  }

  found
}

inline fn Field.add_near(self, square: Place, point: Point, range: u16, edit found: List<Id>) {
  claim if @are_wanted(old found, point, range) { @are_wanted(found, point, range) }
  claim every id: Int {
    if lists(old found, id) { lists(found, id) }
  }

  claim every id in 0..@dominoes.packed.size {
    if @is_wanted(id, point, range) and home_of(@dominoes, id) == square { lists(found, id) }
  }

  var at = @slots[slot_of(square, @slots.size)]
  while at != end_of_chain {
    invariant every k, cluster in @clusters {
      home_of(@dominoes, cluster.first) != square
        or leads_to(@clusters, at, k)
        or @has_wanted(cluster, point, range, found)
    }

    cluster = @clusters[at]
    if square_of(@dominoes.center(cluster.first)) == square {
      @add_members(cluster, point, range, edit found)
    }

    at = cluster.next
  }
}

inline fn Field.add_members(
  self,
  cluster: Cluster,
  point: Point,
  range: u16,
  edit found: List<Id>,
) {
  proved require is_tight(@dominoes, cluster.first, cluster.count, cluster.slack)
  claim every id: Int {
    if lists(old found, id) { lists(found, id) }
  }

  claim @has_wanted(cluster, point, range, found)
  claim if @are_wanted(old found, point, range) { @are_wanted(found, point, range) }

  end = Int(cluster.first) + cluster.count
  (start, finish) = (@dominoes.center(cluster.first), @dominoes.center(end - 1))
  (x, y, reach) = (Int(point.x), Int(point.y), Int(range) + cluster.slack)
  if is_beyond(start.x - x, finish.x - x, -reach, reach) { return }
  if is_beyond(start.y - y, finish.y - y, -reach, reach) { return }
  for id in Int(cluster.first)..end {
    invariant every other: Int {
      if lists(old found, other) { lists(found, other) }
    }

    invariant every done in Int(cluster.first)..id {
      if @is_wanted(done, point, range) { lists(found, done) }
    }

    if @dominoes.center(id).squared_distance(point) < Int(range) * range { found.push(u32(id)) }
  }
}

// Ranks go by squares of 1,024 tenths of a millimeter, which aren't those of this index.
const rank_square_bits = 10

// Where it matters which of two neighbors comes first, the one with the lower rank does. That
// settles which of two strikes at one tick counts, and which run a refusal names. Any order would
// do, but the output has to be the plain version's. So this is the order in which plain/field.tests
// comes upon them: its squares row by row, and in each square, the latest domino first.
pub fn Field.rank(self, id: Id) -> (i32, i32, Int) {
  center = @dominoes.center(id)
  (center.y >> rank_square_bits, center.x >> rank_square_bits, -Int(id))
}

// Visits the clusters in the squares that a box touches, each with its first and last center.
inline fn Field.each_cluster_in<E>(
  self,
  left: Int,
  top: Int,
  right: Int,
  bottom: Int,
  visit: fn(Cluster, Point, Point) fails E,
) {
  (first, last) = (square_at(left, top), square_at(right, bottom))
  for y in first.y..=last.y {
    for x in first.x..=last.x {
      @each_cluster_of(Place { x, y }, (cluster, start) => {
        visit(cluster, start, @dominoes.center(Int(cluster.first) + cluster.count - 1))
      })
    }
  }
}

// Visits the first domino of each cluster in a square, and the one after its last.
pub inline fn Field.each_range_in(self, square: Place, visit: fn(Int, Int)) {
  @each_cluster_of(square, (cluster, _) => visit(cluster.first, Int(cluster.first) + cluster.count))
}

// Visits each square that has a domino, at least once.
pub inline fn Field.each_square(self, visit: fn(Place)) {
  for cluster in @clusters { visit(square_of(@dominoes.center(cluster.first))) }
}

inline fn Field.each_cluster_of<E>(self, square: Place, visit: fn(Cluster, Point) fails E) {
  var at = @slots[slot_of(square, @slots.size)]
  while at != end_of_chain {
    cluster = @clusters[at]
    start = @dominoes.center(cluster.first)
    if square_of(start) == square { visit(cluster, start) }
    at = cluster.next
  }
}

inline fn square_of(point: Point) -> Place { square_at(point.x, point.y) }

inline fn square_at(x: Int, y: Int) -> Place {
  claim result == square_with(x, y)

  place_of(cell_of(x) + square_shift, cell_of(y) + square_shift)
}

// Neighbors in a row get neighboring slots, so that a search reads few cache lines.
inline fn slot_of(square: Place, slot_count: Int) -> Int {
  claim result == slot_for(square, slot_count)

  (square.x + square.y * 0x9e37_79b1) & (slot_count - 1)
}
