// The line that a branch's dominoes stand on: the drawn points, joined up, with each corner rounded
// to an arc. Floats stay in here, and what comes out is whole numbers.
import math { pi, tau }
import ./domino { Domino }
import ./geometry { Point, heading_of, mm, nearest }

// On a tighter bend, close dominoes would touch on the inside and distant ones would miss.
pub const min_bend_radius = 60 * mm

// A bend begins at most this far before its corner.
const max_corner_cut = 200 * mm

// `at` is the corner's position among the points.
pub data SharpTurn { corner: Point, at: Int }

pub type Track {
  arcs: List<Arc>,
  pub readonly stations: List<Int>,  // how far along the track each of its points is passed
}

// A straight part has no curvature.
data Arc { begins: F64, x: F64, y: F64, angle: F64, curvature: F64 }

pub fn Track.new(points: [Point]) -> Track {
  require points.size >= 2

  first = points[0]
  angle = angle_from(first, points[1])
  var pen = Arc { begins: 0.0, x: F64(first.x), y: F64(first.y), angle, curvature: 0.0 }
  var arcs = List<Arc>(), stations: List<Int> = [0], previous_cut = 0.0
  for at in 1..points.size {
    bend = bend_at(points, at)
    arcs.push(pen)
    pen = pen.advanced(distance(points[at - 1], points[at]) - previous_cut - bend.cut)
    stations.push(nearest(pen.begins + bend.length / 2.0))

    pen.curvature = bend.curvature
    arcs.push(pen)
    pen = Arc { ..pen.advanced(bend.length), curvature: 0.0 }
    previous_cut = bend.cut
  }

  Track { arcs, stations }
}

pub fn Track.length(self) -> Int { @stations[@stations.size - 1] }

// Returns a domino that stands this far along the track, and faces along it.
pub fn Track.domino_at(self, along: Int) -> Domino {
  arc = @arcs[@arcs[1..].partition_point(later => later.begins <= F64(along))]
  pen = arc.advanced(F64(along) - arc.begins)
  Domino { center: Point(nearest(pen.x), nearest(pen.y)), heading: heading_of(pen.angle) }
}

// `cut` is how much of the straight line on each side of the corner the bend replaces.
data Bend { cut: F64 = 0.0, length: F64 = 0.0, curvature: F64 = 0.0 }

fn bend_at(points: [Point], at: Int) -> Bend {
  if at == points.size - 1 { return Bend {} }
  (before, corner, after) = (points[at - 1], points[at], points[at + 1])
  var turn = angle_from(corner, after) - angle_from(before, corner)
  if turn > pi { turn -= tau } else if turn < -pi { turn += tau }
  if turn.abs() < 1e-9 { return Bend {} }

  // A line between two corners gives half of itself to each.
  room_before = distance(before, corner) / if at == 1 { 1.0 } else { 2.0 }
  room_after = distance(corner, after) / if at == points.size - 2 { 1.0 } else { 2.0 }
  cut = min(min(room_before, room_after), F64(max_corner_cut))
  radius = cut / (turn.abs() / 2.0).tan()
  if radius.round() < F64(min_bend_radius) { fail SharpTurn { corner, at } }

  length = radius * turn.abs()
  Bend { cut, length, curvature: turn / length }
}

// Returns the rest of the arc, from `length` along it.
fn Arc.advanced(self, length: F64) -> Arc {
  half_turn = @curvature * length / 2.0
  chord = if half_turn == 0.0 { length } else { length * half_turn.sin() / half_turn }
  Arc {
    begins: @begins + length,
    x: @x + chord * (@angle + half_turn).cos(),
    y: @y + chord * (@angle + half_turn).sin(),
    angle: @angle + 2.0 * half_turn,
    curvature: @curvature,
  }
}

fn distance(from: Point, to: Point) -> F64 { F64(from.squared_distance(to)).sqrt() }

fn angle_from(from: Point, to: Point) -> F64 { F64(to.y - from.y).atan2(F64(to.x - from.x)) }
