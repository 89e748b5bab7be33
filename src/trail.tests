import ./drawing
import ./layout
import ./route { Scout }
import ./sketches { placed, round_spiral }

test "a trail into a spiral is shortened as a plain way is, while the spiral is taken out" {
  set_time_limit(120s)
  spiral = round_spiral(radius: 220, gap: each(185, 200, 230), step: 150, radians: 25.0)
  drawn =
    drawing.parse("floor 2600 2600\ndepot 100,100\nstart s {placed(spiral, 1300, 1300).join(" ")}")
  arranged = layout.arrange(drawn)
  field = arranged.field
  var grid = Grid(drawn.floor, field, BitSet.new()), scout = Scout(drawn.depot)
  var way =
    scout.find(edit grid, Point(13_000, 13_000)) else panic("the cart fits between the turns")
  var trail = Trail(drawn.depot), shaded = 0
  for corner in way[1..] { trail.push(corner) }

  for id in 0..u32(field.dominoes.count()) {
    piece = field.dominoes.at(id)
    grid.unblock(id, id)
    trail.forget(field.dominoes, id, id)
    way.push(piece.center.moved(piece.heading, 0, 900))
    trail.push(way[way.size - 1])
    if id % 25 > 1 { continue }

    way = route.shorten(edit grid, way)
    var at = trail.shorten(edit grid)
    for point in reverse way {
      expect trail.corners[at].point == point
      at = trail.corners[at].previous
    }

    expect trail.points == way
    shaded += trail.views.count(view => view.shade is not none)
  }

  expect shaded > 100
}
