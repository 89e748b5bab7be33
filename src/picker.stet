// Chooses the order of the work. It goes backward: it begins with every domino standing, and has
// the cart pick them up. Picking up only frees floor, so no choice can spoil a later one, and the
// way back to the depot is never cut off. Each time, it does the first of these that it can:
//
// 1. Work along a run from the nearest end that no spiral holds. spirals.stet has that rule.
// 2. Pick up what it can of each spiral, from the outside in.
// 3. Work along a run from any other domino, as it must if the run curls around both of its ends.
// 4. Give up on a run that's in the way.
import ./cells { Cell, Room }
import ./domino { Domino }
import ./dominoes { Dominoes, Id, Run, ids_from, step_toward }
import ./drawing { Drawing, mistake }
import ./geometry { Point }
import ./grid { Grid }
import ./itinerary { Side, Stretch, stand_for }
import ./layout { Layout }
import ./pending { Nearest, Pending }
import ./route { Scout }
import ./spirals { Spirals }
import ./survey { Survey }

// To pick up a stretch, the cart goes by the corners to the stand of its first domino.
pub type Pick = pick_up(corners: List<Point>, Stretch) | give_up(Run)

pub type Picker {
  grid: Grid,
  pending: Pending,  // what's still standing
  spirals: Frozen<Spirals>,
  position: Point,
  scout: Scout,
  pub readonly is_stuck: Bool = false,  // It can't get to any free end.
  in_the_way: List<Run> = [],           // what it's going to give up on, the next one last
}

pub fn Picker.new(drawn: Drawing, arranged: Layout, walls: Survey) -> Picker {
  field = arranged.field
  var grid = Grid(drawn.floor, field, survey.ids_in(walls.beyond))
  check_place("the depot", drawn.depot, Room(drawn.floor), edit grid)
  if drawn.park is some(spot) {
    check_place("the parking spot", spot, Room(drawn.floor), edit grid)
  }

  standing = Pending(drawn.floor, field.dominoes, walls.within)
  found = Spirals(drawn, field.dominoes, arranged.runs, standing)
  Picker {
    grid,
    pending: standing,
    spirals: Frozen.of(found),
    position: drawn.depot,
    scout: Scout(drawn.depot),
  }
}

// Refuses a place where the cart has no room to stand.
fn check_place(name: Str, place: Point, room: Room, edit grid: Grid) {
  if not room.has(place) { fail mistake("{name} is too close to a wall, or past it") }
  if not grid.is_open(place) { fail mistake("{name} is too close to a path") }
}

pub fn Picker.is_done(self) -> Bool { @pending.runs.is_empty() }

// Returns the next picks, until they have `count` dominoes or it's stuck or done.
pub fn Picker.go_on(edit self, dominoes: Dominoes, count: Int) -> List<Pick> {
  var picks = List<Pick>(), done = 0
  while done < count and not @is_done() {
    done += @pick_next(dominoes, edit picks) else @give_up(dominoes, edit picks)
    if @is_stuck { break }
  }

  picks
}

// Tries 1 to 3, and returns how many it picked up, or none if only giving up is left. 2 and 3 can
// take long, so when 1 fails, this says that it's stuck, and leaves them for the next call.
fn Picker.pick_next(edit self, dominoes: Dominoes, edit picks: List<Pick>) -> Int? {
  if replace(edit @is_stuck, false) {
    return @gather_from_spirals(dominoes, edit picks)
      else @gather_from_anywhere(dominoes, edit picks)
  }

  count = @gather_from_an_end(dominoes, edit picks)
  @is_stuck = count is none
  count else 0
}

fn Picker.is_free_end(self, run: Run, id: Id) -> Bool {
  (id == run.first or id == run.last) and not @spirals.holds(id, @grid.gone)
}

fn Picker.gather_from_an_end(edit self, dominoes: Dominoes, edit picks: List<Pick>) -> Int? {
  var nearest = Nearest(@position)
  while nearest.next(@pending) is some((at, id)) {
    run = @pending.runs[at]
    if not @is_free_end(run, id) { continue }
    if @gather(dominoes, at, id, step_along(run, id), edit picks) is some(count) { return count }
  }

  none
}

// Takes the spiral with the nearest mouth first.
fn Picker.gather_from_spirals(edit self, dominoes: Dominoes, edit picks: List<Pick>) -> Int? {
  var left = @spirals.still_standing(@grid.gone), done = 0, at = 0
  while left.find_min_by(spiral => @position.squared_distance(dominoes.center(spiral.mouth())))
      is some(nearest) {
    for coil in left.swap_remove(nearest).coils {
      inward = step_toward(coil.outer, coil.inner)
      for id in ids_from(coil.outer, coil.inner) {
        if @grid.gone.has(id) { continue }

        // A domino is nearly always on the same run as the one before, which saves a search.
        if not (@pending.runs.get(at)?.has(id) else false) {
          at = @pending.runs.find_where(run => run.has(id)) else panic("it's standing")
        }

        done += @gather(dominoes, at, id, inward, edit picks) else 0
      }
    }
  }

  if done > 0 { done } else { none }
}

// The free ends have just been tried, so this leaves them out.
fn Picker.gather_from_anywhere(edit self, dominoes: Dominoes, edit picks: List<Pick>) -> Int? {
  for at, run in copy @pending.runs {
    for id in run.first..=run.last {
      if @is_free_end(run, id) { continue }
      if @gather(dominoes, at, id, step_along(run, id), edit picks) is some(count) { return count }
    }
  }

  none
}

// A run is picked up toward its last domino, unless that's where the cart begins.
fn step_along(run: Run, from: Id) -> Int {
  if from == run.last { -1 } else { 1 }
}

// No order lays all that's left.
fn Picker.give_up(edit self, dominoes: Dominoes, edit picks: List<Pick>) -> Int {
  if @in_the_way.is_empty() {
    @in_the_way = @needed_of(dominoes, @suspects(dominoes)).reversed()
  }

  run = @in_the_way.pop() else panic("something is in the way")
  @take_out(dominoes, run)
  picks.push(:give_up(run))
  run.count()
}

// Returns what it would leave out, if it took the shortest run each time that it was stuck.
fn Picker.suspects(self, dominoes: Dominoes) -> List<Run> {
  var trial = copy self, runs = List<Run>()
  while trial.pending.runs.min_by(run => run.count()) is some(shortest) {
    runs.push(shortest)
    trial.go_on_without(dominoes, runs.last_items(1))
  }

  runs
}

// Leaving out all the suspects would be enough, but a short one may only be behind the others. This
// spares each that it can, the later ones first, and tries half of them at once.
fn Picker.needed_of(self, dominoes: Dominoes, suspects: [Run]) -> List<Run> {
  if @is_done() { return [] }
  if suspects.size <= 1 { return suspects }
  (earlier, later) = (suspects[..suspects.size / 2], suspects[suspects.size / 2..])
  needed = @without(dominoes, earlier).needed_of(dominoes, later)
  @without(dominoes, needed).needed_of(dominoes, earlier) + needed
}

fn Picker.without(self, dominoes: Dominoes, runs: [Run]) -> Picker {
  var trial = copy self
  if not runs.is_empty() { trial.go_on_without(dominoes, runs) }
  trial
}

// Takes some runs out, and then picks up all that it can.
fn Picker.go_on_without(edit self, dominoes: Dominoes, runs: [Run]) {
  for run in runs { @take_out(dominoes, run) }
  var picks = List<Pick>()
  while @pick_next(dominoes, edit picks) is not none { picks.clear() }
}

// Takes out what's still standing of a run.
fn Picker.take_out(edit self, dominoes: Dominoes, run: Run) {
  while @pending.runs.find_where(other => other.first <= run.last and run.first <= other.last)
      is some(at) {
    (low, high) = (max(run.first, @pending.runs[at].first), min(run.last, @pending.runs[at].last))
    @grid.unblock(low, high)
    @pending.cut_out(dominoes, at, low, high)
  }

  @scout.start_again(@position)
}

// Picks up as many in a row as it can from a pending run, going by a step of 1 or -1. Returns how
// many, unless that's none.
fn Picker.gather(
  edit self,
  dominoes: Dominoes,
  at: Int,
  from: Id,
  step: Int,
  edit picks: List<Pick>,
) -> Int? {
  run = @pending.runs[at]
  end = if step < 0 { run.first } else { run.last }
  var next = Int(from)
  while run.first <= next <= run.last and @way_to(dominoes, u32(next)) is some((side, corners)) {
    stretch = walk_along(dominoes, Stretch { first: u32(next), last: end, side }, edit @grid)
    picks.push(:pick_up(corners, stretch))
    @position = stand_for(dominoes.at(stretch.last), side)
    @scout.start_again(@position)
    next = stretch.last + step
  }

  if next == from { return none }
  (low, high) = (min(from, u32(next - step)), max(from, u32(next - step)))
  @pending.cut_out(dominoes, at, low, high)
  Int(high) - low + 1
}

// Returns the corners on the way to the nearer of a domino's stands, or else to the other.
fn Picker.way_to(edit self, dominoes: Dominoes, id: Id) -> (Side, List<Point>)? {
  piece = dominoes.at(id)
  sides = if nearer_side(piece, @position) is :left {
    [Side.left, :right]
  } else {
    [Side.right, :left]
  }

  for side in sides {
    way = @scout.find(edit @grid, stand_for(piece, side)) else continue
    return (side, way[1..way.size - 1].list())
  }

  none
}

inline fn nearer_side(piece: Domino, point: Point) -> Side {
  to_left = point.squared_distance(stand_for(piece, :left))
  if to_left <= point.squared_distance(stand_for(piece, :right)) { :left } else { :right }
}

// Takes out the first domino of a stretch, and then each next one for as long as `way_to` would go
// straight to its stand on the same side. Returns the part that it took.
simd fn walk_along(dominoes: Dominoes, whole: Stretch, edit grid: Grid) -> Stretch {
  (step, end) = (whole.step(), whole.last + whole.step())
  var position = stand_for(dominoes.at(whole.first), whole.side), cell = Cell.of(position)
  var next = whole.first + step, first_in_grid = Int(whole.first)
  while next != end {
    piece = dominoes.at(next)
    if nearer_side(piece, position) != whole.side { break }

    // The latest dominoes can stay in the grid until something seems to be in the way.
    stand = stand_for(piece, whole.side)
    next_cell = Cell.of(stand)
    if not grid.is_surely_open(cell, next_cell) {
      grid.unblock(u32(first_in_grid), u32(next - step))
      first_in_grid = next
      if not grid.is_hop_clear(position, stand) { break }
    }

    (position, cell, next) = (stand, next_cell, next + step)
  }

  if first_in_grid != next { grid.unblock(u32(first_in_grid), u32(next - step)) }
  Stretch { ..whole, last: u32(next - step) }
}
