// Draws a frame in characters, as seen from above.
import ./frames { Frame, Look }
import ./geometry { Heading, Point, divide_rounding, quarter_turn }
import ./show { Show }

// The floor's longer side takes `size` columns, or half as many rows, since a character is tall.
pub fn draw(shown: Show, frame: Frame, size: Int) -> Text {
  floor = shown.drawing.floor
  scale = max(floor.width, floor.depth).ceil_div(size)
  (columns, rows) = (floor.width.ceil_div(scale), floor.depth.ceil_div(2 * scale))
  var canvas = Canvas { scale, columns, cells: List.filled(columns * rows, u8(' ')) }
  for look in Look.all {
    for id, piece in shown.layout.field.dominoes {
      if frame.looks[id] == look { canvas.put(piece.center, symbol(look, piece.heading)) }
    }
  }

  canvas.put(shown.drawing.depot, 'D')
  if frame.cart is some(placed) { canvas.put(placed.stand, '@') }

  wall = "#".repeat(columns + 2)
  var text = "{frame.caption}\n{wall}\n"
  for row in canvas.cells.chunks(columns) { text.add("#{row.utf8_lossy()}#\n") }
  text + "{wall}\n\n"
}

type Canvas { scale: Int, columns: Int, cells: List<u8> }

fn Canvas.put(edit self, point: Point, character: u8) {
  @cells[point.y / (2 * @scale) * @columns + point.x / @scale] = character
}

fn symbol(look: Look, heading: Heading) -> u8 {
  match look {
    :planned => '.'
    :standing => `|/=\`[divide_rounding(heading, quarter_turn / 2) % 4]
    :falling => '*'
    :fallen => '_'
  }
}
