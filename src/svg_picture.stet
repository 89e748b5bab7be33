// Draws a frame to scale, as an SVG picture.
import markup
import ./cells { cart_radius }
import ./domino
import ./frames { Frame, Look }
import ./geometry { Point, mm }
import ./show { Show }
import ./topple

pub fn draw(shown: Show, frame: Frame) -> Text {
  (width, depth) = (shown.drawing.floor.width, shown.drawing.floor.depth)
  line = max(width, depth) / 50
  var parts: List<Html> = [ring(shown.drawing.depot, 60 * mm, "#5c6b80")]
  for marks in shown.layout.finales {
    for id in marks {
      parts.push(ring(shown.layout.field.dominoes.center(id), 45 * mm, "#ffd166"))
    }
  }

  for look in Look.all {
    parts.push("<path fill='{color(look)}' d='{shapes(shown, frame, look)}'/>")
  }

  if frame.cart is some(placed) { parts.push(cart(placed.stand, placed.center)) }

  picture: Html = """
    <svg xmlns="http://www.w3.org/2000/svg" viewBox="0 0 {width} {depth + 2 * line}">
    <rect width="{width}" height="{depth + 2 * line}" fill="#0d1117"/>
    <rect width="{width}" height="{depth}" fill="#1b2430"/>
    {parts}
    <text x="{line}" y="{depth + line * 4 / 3}" font-family="sans-serif" font-size="{line}" fill="#f2f0e8">{frame.caption}</text>
    </svg>
    """
  picture.xml()
}

table color(look: Look) -> Str {
  :planned  => "#2f3c4e"
  :fallen   => "#2a9d8f"
  :standing => "#f2f0e8"
  :falling  => "#ff6b4a"
}

// Returns the path data of all the dominoes with one look.
fn shapes(shown: Show, frame: Frame, look: Look) -> Text {
  var path = ""
  for id in 0..shown.layout.field.dominoes.count() {
    piece = shown.layout.field.dominoes.at(id)
    if frame.look(shown.toppling.falls, u32(id)) != look { continue }
    pose = topple.pose(piece, shown.toppling.falls.get(u32(id))?.is_backward else false)
    [a, b, c, d] = pose.outline(ahead: overhang(look))
    path.add("M{a.x} {a.y}L{b.x} {b.y} {c.x} {c.y} {d.x} {d.y}Z")
  }

  path
}

table overhang(look: Look) -> Int {
  :planned or :standing => 0
  :falling              => domino.height / 2
  :fallen               => domino.height
}

fn ring(center: Point, radius: Int, stroke: Str) -> Html {
  "<circle cx='{center.x}' cy='{center.y}' r='{radius}' fill='none' stroke='{stroke}' stroke-width='50'/>"
}

fn cart(body: Point, boom: Point) -> Html {
  """
    <line x1="{body.x}" y1="{body.y}" x2="{boom.x}" y2="{boom.y}" stroke="#4ea8ff" stroke-width="60"/>
    <circle cx="{body.x}" cy="{body.y}" r="{cart_radius}" fill="#4ea8ff"/>
    """
}
