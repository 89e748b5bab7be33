// A clear way from the depot to the cart, which grows as the cart goes and is shortened for each
// trip. Deep in a spiral it has hundreds of corners, and few of them change from trip to trip. So
// each corner keeps the shade of the dominoes that it goes around, and what's in that isn't tried.
import bitset { BitSet }
import ./bitmap { Place, tile_side }
import ./cells { cell_size, stamp_radius }
import ./dominoes { Dominoes, Id }
import ./field { Field }
import ./geometry { Area, Point, mm, turn }
import ./grid { Grid }
import ./itinerary { Corner }
import ./route { shorter_leap }
import ./shade { Shade }

pub type Trail {
  pub readonly points: List<Point>,
  pub corners: List<Corner>,  // of all the ways that it has been shortened to
  numbers: List<u32> = [0],   // the points' positions in `corners`
  views: List<View> = [],     // for the points that were there after the last shortening
  unchanged: Int = 0,         // how many points the last pass left where they were
}

// The points from the one after next up to `hidden_until` are known to be hidden from a corner:
// by its shade, or else by dominoes that stand in the area `watched`.
data View {
  has_looked: Bool = false,
  shade: Shade? = none,
  hidden_until: Int = 0,
  watched: Area? = none,
}

// A corner with fewer than this many after it isn't worth finding a shade for.
const few_corners = 6

// This limits the work of a pass, however long the trail is.
const max_hidden_at_once = 64

// How far inside a corner to look for the dominoes that it goes around.
const look_aside = 100 * mm

// The area around a whole stretch that bends can take in much that it's nowhere near. So `forget`
// also looks at parts of this many dominoes. Fewer would keep more views, but take longer.
const dominoes_per_part = 16

pub fn Trail.new(depot: Point) -> Trail {
  Trail { points: [depot], corners: [Corner { point: depot, previous: 0 }] }
}

pub inline fn Trail.push(edit self, point: Point) { @points.push(point) }

// Has to be told of all dominoes that were taken out, before the next shortening.
pub fn Trail.forget(edit self, dominoes: Dominoes, first: Id, last: Id) {
  if @views.all(view => view.shade is none) { return }
  gone = dominoes.extent(first, last)
  parts = List.filled_by((Int(last) - first) / dominoes_per_part + 1, part => {
    from = first + dominoes_per_part * part
    dominoes.extent(u32(from), u32(min(from + dominoes_per_part - 1, last)))
  })

  for edit view in @views {
    if view.shade is some(shade) and shade.needs_any_of(first, last) {
      view = View {}
    } else if view.watched is some(area)
        and area.meets(gone)
        and parts.any(part => area.meets(part)) {
      (view.hidden_until, view.watched) = (0, none)
    }
  }
}

// Leaves the corners that `route.shorten` would, and returns the way through them.
pub fn Trail.shorten(edit self, edit grid: Grid) -> u32 {
  loop {
    size = @points.size
    @cut_corners(edit grid)
    @numbers.truncate(@unchanged)
    if @points.size == size { break }
  }

  @views.grow_to(@points.size, View {})
  for at in @numbers.size..@points.size {
    @corners.push(Corner { point: @points[at], previous: @numbers[at - 1] })
    @numbers.push(u32(@corners.size - 1))
  }

  @numbers[@points.size - 1]
}

// Makes one pass, and moves the corners that it keeps down over the others.
fn Trail.cut_corners(edit self, edit grid: Grid) {
  var at = 0, kept = 0, kept_views = 0, unchanged = @points.size
  loop {
    leap = @longest_leap(at, edit grid)
    if at != kept {
      @points[kept] = @points[at]
      if at < @views.size { @views[kept] = @views[at] }
    }

    kept += 1
    if at < @views.size { kept_views = kept }
    if leap == 0 { break }
    if leap > 1 { unchanged = min(unchanged, kept) }
    at += leap
  }

  @points.truncate(kept)
  @views.truncate(kept_views)
  @unchanged = unchanged
}

// Returns how many points ahead the next corner to keep is.
inline fn Trail.longest_leap(edit self, at: Int, edit grid: Grid) -> Int {
  from = @points[at]
  var leap = @points.size - 1 - at
  if at + few_corners < @views.size and not @views[at].has_looked {
    @views[at] = View { has_looked: true, shade: shade_at(@points[at..], grid.field, grid.gone) }
  }

  if edit @views.get(at) is some(view) and view.shade is some(shade) {
    var until = max(min(view.hidden_until, @unchanged), at + 2)

    // The last third often changes, and only one leap lands in it.
    limit = min(at + shorter_leap(@views.size - at) + 1, until + max_hidden_at_once)
    while until < limit {
      if not shade.has(@points[until]) {
        obstacle = grid.obstacle_between(from, @points[until]) else break
        area = blockers_of(obstacle)
        view.watched = area.with(view.watched else area)
      }

      until += 1
    }

    view.hidden_until = until
    while leap > 1 and at + leap >= until {
      if not shade.has(@points[at + leap]) and grid.is_clear(from, @points[at + leap]) {
        return leap
      }

      leap = shorter_leap(leap)
    }

    return min(leap, 1)
  }

  while leap > 1 and not grid.is_clear(from, @points[at + leap]) { leap = shorter_leap(leap) }
  leap
}

// Looks for a shade on the side of a way's first corner that the way goes on to turn to.
fn shade_at(way: [Point], field: Field, gone: BitSet) -> Shade? {
  aside = if turn(way[0], way[1], way[way.size - 1]) > 0 { look_aside } else { -look_aside }
  Shade.find(field, gone, eye: way[0], spot: way[0].moved(way[0].heading_to(way[1]), 0, aside))
}

// Returns the area of all the dominoes that can block a cell of a tile.
fn blockers_of(place: Place) -> Area {
  span = tile_side * cell_size
  middle = Point(place.x * span + span / 2, place.y * span + span / 2)
  Area.around(middle, i32(span / 2 + stamp_radius * cell_size))
}
