// Checks that what's reported as out of reach really is, by flooding the floor. This has none of
// the planner's grid, routes or order, and its measures are those in NOTES.md.
import ./domino { Domino }
import ./dominoes { Id, Run }
import ./drawing { Drawing }
import ./geometry { Point }
import ./orders { ids_of }
import ./show { Show }
import ./sketches

// Square centimeters, each with how many things keep the cart's center out of it.
type Flood { across: Int, obstacles: List<Int>, is_reached: List<Bool> }

fn Flood.new(drawn: Drawing) -> Flood {
  (width, depth) = (drawn.floor.width, drawn.floor.depth)
  (across, down) = (width / 100 + 1, depth / 100 + 1)
  obstacles = List.filled_by(across * down, cell => {
    (x, y) = (100 * (cell % across), 100 * (cell / across))
    Int(x < 500 or x + 100 > width - 500 or y < 500 or y + 100 > depth - 500)
  })

  Flood { across, obstacles, is_reached: List.filled(across * down, false) }
}

fn Flood.cell_at(self, point: Point) -> Int? {
  cell = point.y / 100 * @across + point.x / 100
  if 0 <= point.x < 100 * @across and point.y >= 0 and cell < @obstacles.size { cell } else { none }
}

// A cell is too near if any point of it is within 63 mm of any point of the domino's.
const too_near: List<(Int, Int)> = List
  .filled_by(17 * 17, at => (at % 17 - 8, at / 17 - 8))
  .filter(
    ((right, down)) => (100 * max(right.abs() - 1, 0)).pow(2)
        + (100 * max(down.abs() - 1, 0)).pow(2)
      < 630 * 630
  )

fn Flood.cells_near(self, piece: Domino) -> List<Int> {
  too_near.filter_map(((right, down)) => {
    @cell_at(Point(piece.center.x + 100 * right, piece.center.y + 100 * down))
  })
}

fn Flood.stands_of(self, piece: Domino) -> List<Int> {
  [-900, 900].filter_map(aside => @cell_at(piece.center.moved(piece.heading, 0, aside)))
}

fn Flood.neighbors(self, cell: Int) -> [Int; 4] {
  [cell - 1, cell + 1, cell - @across, cell + @across]
}

fn Flood.spread_from(edit self, start: Int) {
  var edge: List<Int> = [start]
  while edge.pop() is some(cell) {
    if @obstacles[cell] > 0 or replace(edit @is_reached[cell], true) { continue }
    edge.extend(@neighbors(cell))
  }
}

fn Flood.take_away(edit self, piece: Domino) {
  for cell in @cells_near(piece) {
    @obstacles[cell] -= 1
    if @obstacles[cell] == 0 and @neighbors(cell).any(next => @is_reached[next]) {
      @spread_from(cell)
    }
  }
}

// Some order lays them all just if they can all be picked up. Picking one up blocks nothing, so any
// that can be will do.
fn can_be_laid(drawn: Drawing, pieces: [Domino]) -> Bool {
  var flood = Flood(drawn), standing = pieces.list()
  for piece in pieces {
    for cell in flood.cells_near(piece) { flood.obstacles[cell] += 1 }
  }

  flood.spread_from(flood.cell_at(drawn.depot) else panic("the depot is on the floor"))
  while standing.find_last_where(
    piece => flood.stands_of(piece).any(cell => flood.is_reached[cell])
  ) is some(at) {
    flood.take_away(standing.swap_remove(at))
  }

  standing.is_empty()
}

fn Show.pieces(self, ids: [Id]) -> List<Domino> { ids.map(id => @layout.field.dominoes.at(id)) }

fn Show.pieces_of(self, run: Run) -> List<Domino> {
  @pieces(List.filled_by(run.count(), done => u32(run.first + done)))
}

// Returns how many runs were left out for being blocked, and not for the walls.
fn expect_none_left_out_needlessly(text: Str) -> Int {
  shown = show.perform(drawing.parse(text)) catch _ { return 0 }
  (drawn, empty) = (shown.drawing, Flood(shown.drawing))
  laid = shown.pieces(shown.logbook.laid.flat_map(entry => ids_of(entry.stretch)))
  expect can_be_laid(drawn, laid)

  var blocked = 0
  for run in shown.unreachable {
    pieces = shown.pieces_of(run)
    with_room =
      pieces.count(piece => empty.stands_of(piece).any(cell => empty.obstacles[cell] == 0))
    if with_room == 0 { continue }
    expect with_room == pieces.size and not can_be_laid(drawn, laid + pieces)
    blocked += 1
  }

  blocked
}

test "no run that's reported could have been laid along with the rest" (seed: u64) {
  set_time_limit(120s)
  _ = expect_none_left_out_needlessly(each(sketches.of_each_kind(seed)))
}

test "a short run isn't left out for being behind two that block each other" {
  expect expect_none_left_out_needlessly("""
    floor 3000 290
    depot 100,100
    start long 500,100 1900,100
    start middling 1000,190 1400,190
    start behind 2500,60 2600,60
    """)
    == 1
}

// Returns how many of the spots that have room are shut off.
fn expect_just_shut_off_spots_refused(text: Str, seed: u64) -> Int {
  shown = show.perform(drawing.parse(text)) catch _ { return 0 }
  var flood = Flood(shown.drawing), shut_off = 0
  for piece in shown.pieces(shown.logbook.laid.flat_map(entry => ids_of(entry.stretch))) {
    for cell in flood.cells_near(piece) { flood.obstacles[cell] += 1 }
  }

  flood.spread_from(flood.cell_at(shown.drawing.depot) else panic("the depot is on the floor"))
  for spot in sketches.spots(text, seed, 4) {
    drawn = drawing.parse("{text}park {spot}")
    cell = flood.cell_at(drawn.park else panic("it parks")) else panic("the spot is on the floor")
    _ = show.perform(drawn) catch e {
      if e.message.starts_with("the parking spot is too close") { continue }
      expect e.message.starts_with("the cart can't get to") and not flood.is_reached[cell]
      shut_off += 1
      continue
    }

    expect flood.is_reached[cell]
  }

  shut_off
}

test "a spot with room is refused just if what was laid shuts it off" (seed: u64) {
  set_time_limit(120s)
  _ = expect_just_shut_off_spots_refused(each(sketches.of_each_kind(seed)), seed)
}

test "some of the generated spots are shut off" {
  var shut_off = 0
  for seed in 0..12 {
    shut_off += expect_just_shut_off_spots_refused(sketches.nest(u64(seed)), u64(seed))
  }

  expect shut_off > 5
}
