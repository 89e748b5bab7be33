// Draws a frame in characters, as seen from above.
import parallel
import ./frames { Frame, Look }
import ./geometry { Heading, Point, divide_rounding, quarter_turn }
import ./show { Show }

// The floor's longer side takes `size` columns, or half as many rows, since a character is tall.
pub fn draw(shown: Show, frame: Frame, size: Int) -> Text {
  floor = shown.drawing.floor
  scale = max(floor.width, floor.depth).ceil_div(size)
  (columns, rows) = (floor.width.ceil_div(scale), floor.depth.ceil_div(2 * scale))
  var canvas = Canvas { scale, columns, cells: List.filled(columns * rows, u8(' ')) }
  count = shown.layout.field.dominoes.count()
  batches = parallel.filled_by(count.ceil_div(batch_size), batch => {
    canvas.spots(shown, frame, batch * batch_size, min((batch + 1) * batch_size, count))
  })

  for look in Look.all {
    for spots in batches {
      for spot in spots {
        if spot.look == look { canvas.cells[spot.cell] = spot.character }
      }
    }
  }

  canvas.put(shown.drawing.depot, 'D')
  if frame.cart is some(placed) { canvas.put(placed.stand, '@') }

  wall = "#".repeat(columns + 2)
  var text = "{frame.caption}\n{wall}\n"
  for row in canvas.cells.chunks(columns) { text.add("#{row.utf8_lossy()}#\n") }
  text + "{wall}\n\n"
}

const batch_size = 1 << 15

type Canvas { scale: Int, columns: Int, cells: List<u8> }

fn Canvas.put(edit self, point: Point, character: u8) {
  @cells[point.y / (2 * @scale) * @columns + point.x / @scale] = character
}

data Spot { cell: u32, look: Look, character: u8 }

// Returns a spot for each series of dominoes that share a character, with the one that shows.
simd fn Canvas.spots(self, shown: Show, frame: Frame, from: Int, to: Int) -> List<Spot> {
  dominoes = shown.layout.field.dominoes
  most_visible = if frame.tick is none { Look.standing } else { Look.falling }
  var spots = List<Spot>(), first = from
  while first < to {
    (column, row) = (dominoes.center(first).x / @scale, dominoes.center(first).y / (2 * @scale))
    (left, top) = (column * @scale, row * 2 * @scale)
    var end = first + 1
    while end < to {
      center = dominoes.center(end)
      if not (0 <= center.x - left < @scale and 0 <= center.y - top < 2 * @scale) { break }
      end += 1
    }

    var best = end - 1, look = Look.planned
    for id in reverse first..end {
      other = frame.look(shown.toppling.falls, u32(id))
      if Int(other) <= Int(look) { continue }
      (best, look) = (id, other)
      if look == most_visible { break }
    }

    spots.push(Spot {
      cell: u32(row * @columns + column),
      look,
      character: symbol(look, dominoes.at(best).heading),
    })

    first = end
  }

  spots
}

fn symbol(look: Look, heading: Heading) -> u8 {
  match look {
    :planned => '.'
    :standing => `|/=\`[divide_rounding(heading, quarter_turn / 2) % 4]
    :falling => '*'
    :fallen => '_'
  }
}
