// The line that a branch's dominoes stand on: the drawn points, joined up, with each corner rounded
// to an arc. Floats stay in here, and what comes out is whole numbers.
import math { pi, tau }
import ./domino { Domino }
import ./geometry { Heading, Point, heading_of, is_close_call, mm, nearest }

// On a tighter bend, close dominoes would touch on the inside and distant ones would miss.
pub const min_bend_radius = 60 * mm

// A bend begins at most this far before its corner.
const max_corner_cut = 200 * mm

// `at` is the corner's position among the points.
pub data SharpTurn { corner: Point, at: Int }

pub type Track {
  pieces: List<Piece>,               // one for each point after the first
  pub readonly stations: List<Int>,  // how far along the track each of its points is passed
}

// A straight, and then a bend that lasts until the next piece. The arc is where the straight
// begins, but has the bend's curvature.
data Piece { start: Arc, straight_length: F64 }

inline fn Piece.bend_begins(self) -> F64 { @start.begins + @straight_length }

inline fn Piece.domino_at(self, along: Int) -> Domino {
  if F64(along) < @bend_begins() {
    return @start.straight_on(F64(along) - @start.begins).first_domino()
  }

  @start.straight_on(@straight_length).domino_at(along)
}

// A straight part has no curvature. The last three fields follow from the angle.
data Arc {
  begins: F64,
  x: F64,
  y: F64,
  angle: F64,
  curvature: F64,
  cos: F64,
  sin: F64,
  heading: Heading,
}

pub fn Track.new(points: [Point]) -> Track {
  require points.size >= 2

  first = points[0]
  var edge = Edge(first, points[1]), previous_cut = 0.0
  var pen = straight(begins: 0.0, F64(first.x), F64(first.y), edge.angle)
  var pieces = List<Piece>(), stations: List<Int> = [0]
  pieces.reserve_exact(points.size - 1)
  stations.reserve_exact(points.size - 1)
  for at in 1..points.size {
    next_edge = if at + 1 < points.size { Edge(points[at], points[at + 1]) } else { edge }
    bend = bend_at(points, at, edge, next_edge)
    pen.curvature = bend.curvature
    straight_length = edge.length - previous_cut - bend.cut
    pieces.push(Piece { start: pen, straight_length })
    pen = pen.straight_on(straight_length)
    stations.push(nearest(pen.begins + bend.length / 2.0))
    if bend.curvature != 0.0 { pen = pen.past_bend(bend.length) }
    (edge, previous_cut) = (next_edge, bend.cut)
  }

  Track { pieces, stations }
}

pub fn Track.length(self) -> Int { @stations[@stations.size - 1] }

// Returns a domino that stands this far along the track, and faces along it.
pub fn Track.domino_at(self, along: Int) -> Domino {
  @pieces[@bookmark_at(along).piece].domino_at(along)
}

// Saves searching for each of a series of nearby stations.
pub type Bookmark { piece: Int }

pub fn Track.bookmark_at(self, along: Int) -> Bookmark {
  Bookmark { piece: @pieces[1..].partition_point(later => later.start.begins <= F64(along)) }
}

// The same as `domino_at`, for a station that's at or after the bookmark, which it moves there.
pub inline fn Track.next_domino(self, edit mark: Bookmark, along: Int) -> Domino {
  while @pieces.get(mark.piece + 1) is some(next) and next.start.begins <= F64(along) {
    mark.piece += 1
  }

  @pieces[mark.piece].domino_at(along)
}

// The track is straight from the bookmark's station to any that's less than this.
pub inline fn Track.straight_until(self, mark: Bookmark) -> F64 {
  @pieces[mark.piece].bend_begins()
}

// `cut` is how much of the straight line on each side of the corner the bend replaces.
data Bend { cut: F64 = 0.0, length: F64 = 0.0, curvature: F64 = 0.0 }

// The line from one drawn point to the next.
data Edge { length: F64, angle: F64 }

fn Edge.new(from: Point, to: Point) -> Edge {
  Edge {
    length: F64(from.squared_distance(to)).sqrt(),
    angle: F64(to.y - from.y).atan2(F64(to.x - from.x)),
  }
}

fn bend_at(points: [Point], at: Int, before: Edge, after: Edge) -> Bend {
  var turn = after.angle - before.angle
  if turn > pi { turn -= tau } else if turn < -pi { turn += tau }
  if turn.abs() < 1e-9 { return Bend {} }

  // A line between two corners gives half of itself to each.
  room_before = before.length / if at == 1 { 1.0 } else { 2.0 }
  room_after = after.length / if at == points.size - 2 { 1.0 } else { 2.0 }
  cut = min(min(room_before, room_after), F64(max_corner_cut))
  radius = cut / (turn.abs() / 2.0).tan()
  if radius.round() < F64(min_bend_radius) { fail SharpTurn { corner: points[at], at } }

  length = radius * turn.abs()
  Bend { cut, length, curvature: turn / length }
}

fn straight(begins: F64, x: F64, y: F64, angle: F64) -> Arc {
  Arc {
    begins,
    x,
    y,
    angle,
    curvature: 0.0,
    cos: angle.cos(),
    sin: angle.sin(),
    heading: heading_of(angle),
  }
}

// Returns the rest of a straight arc, from `length` along it.
inline fn Arc.straight_on(self, length: F64) -> Arc {
  Arc { ..self, begins: @begins + length, x: @x + length * @cos, y: @y + length * @sin }
}

// Returns the straight arc that leaves a curved one at `length` along it.
fn Arc.past_bend(self, length: F64) -> Arc {
  half_turn = @curvature * length / 2.0
  chord = if half_turn == 0.0 { length } else { length * half_turn.sin() / half_turn }
  straight(
    @begins + length,
    @x + chord * (@angle + half_turn).cos(),
    @y + chord * (@angle + half_turn).sin(),
    @angle + 2.0 * half_turn,
  )
}

inline fn Arc.domino_at(self, along: Int) -> Domino {
  length = F64(along) - @begins
  if @curvature == 0.0 { return @straight_on(length).first_domino() }

  // Up to a radian, these series are within 0.0002 of the place that the sines would give. So they
  // round to the same point, unless that's a close call.
  turn = @curvature * length
  square = turn * turn
  ahead = length * series(square, 1.0, -1.0 / 6.0, 1.0 / 120.0, -1.0 / 5040.0, 1.0 / 362_880.0)
  aside = length * turn
    * series(square, 0.5, -1.0 / 24.0, 1.0 / 720.0, -1.0 / 40_320.0, 1.0 / 3_628_800.0)
  (x, y) = (@x + ahead * @cos - aside * @sin, @y + ahead * @sin + aside * @cos)
  if square > 1.0 or is_close_call(x) or is_close_call(y) {
    return @past_bend(length).first_domino()
  }

  Domino { center: Point.nearest_to(x, y), heading: heading_of(@angle + turn) }
}

inline fn Arc.first_domino(self) -> Domino {
  Domino { center: Point.nearest_to(@x, @y), heading: @heading }
}

inline fn series(x: F64, a: F64, b: F64, c: F64, d: F64, e: F64) -> F64 {
  a + x * b + x * x * (c + x * d + x * x * e)
}
