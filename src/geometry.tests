import ./plain/geometry as plain

// Returns the same point, for the plain version.
pub fn plain_point(point: Point) -> plain.Point { plain.Point(point.x, point.y) }
