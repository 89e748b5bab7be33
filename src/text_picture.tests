import ./domino { Domino }
import ./geometry

// The way that each character's stroke runs on the screen, where y goes down.
const strokes: List<(u8, Point)> = [
  ('|', Point(0, 1000)),
  ('=', Point(1000, 0)),
  ('\\', Point(707, 707)),
  ('/', Point(707, -707)),
]

// Its outline is what the saved pictures draw.
test "a standing domino is drawn by the stroke that's closest to its face" {
  for heading in 0..geometry.full_turn {
    [_, left, right, _] = Domino { center: Point(0, 0), heading: u16(heading) }.outline()
    face = left.heading_to(right)
    drawn = strokes.first_where(((character, _)) => character == symbol(:standing, u16(heading)))
    (_, stroke) = drawn else panic("it's one of the four")
    slant = geometry.turn_between(face, Point(0, 0).heading_to(stroke)).abs()

    // That's a sixteenth of a turn, and half a degree for the corners' rounding.
    expect min(slant, geometry.half_turn - slant) <= 230
  }
}
