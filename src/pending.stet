// The runs that are still standing, with an index for finding their nearest ends.
import ./dominoes { Dominoes, Id, Run }
import ./geometry { Floor, Point }

// The floor is cut into about as many square buckets as there were runs.
pub type Pending {
  pub readonly runs: List<Run> = [],
  side_bits: Int,
  across: Int,
  down: Int,
  buckets: List<List<End>>,
}

// `at` is a position in the runs.
data End { center: Point, at: u32, id: Id }

pub fn Pending.new(floor: Floor, dominoes: Dominoes, runs: [Run]) -> Pending {
  var bits = 10
  while ((floor.width >> bits) + 1) * ((floor.depth >> bits) + 1) > runs.size + 1 { bits += 1 }
  (across, down) = ((floor.width >> bits) + 1, (floor.depth >> bits) + 1)
  var pending = Pending { side_bits: bits, across, down, buckets: List.filled(across * down, []) }
  for run in runs { pending.push(dominoes, run) }
  pending
}

pub fn Pending.push(edit self, dominoes: Dominoes, run: Run) {
  for id in [run.first, run.last] {
    center = dominoes.center(id)
    @buckets[@bucket_of(center)].push(End { center, at: u32(@runs.size), id })
  }

  @runs.push(run)
}

// Moves the last run into the gap.
pub fn Pending.swap_remove(edit self, dominoes: Dominoes, at: Int) -> ignorable Run {
  (removed, last) = (@runs.swap_remove(at), @runs.size)
  for id in [removed.first, removed.last] {
    edit bucket = @buckets[@bucket_of(dominoes.center(id))]
    bucket.swap_remove(bucket.find_where(end => end.at == at) else panic("each end is indexed"))
  }

  moved = @runs.get(at) else return removed
  for id in [moved.first, moved.last] {
    for edit end in @buckets[@bucket_of(dominoes.center(id))] {
      if end.at == last { end.at = u32(at) }
    }
  }

  removed
}

// Takes the dominoes from `low` to `high` out of a run, and keeps what's on each side of them.
pub fn Pending.cut_out(edit self, dominoes: Dominoes, at: Int, low: Id, high: Id) {
  run = @swap_remove(dominoes, at)
  if run.first < low { @push(dominoes, Run { ..run, last: low - 1 }) }
  if high < run.last { @push(dominoes, Run { ..run, first: high + 1 }) }
}

fn Pending.bucket_of(self, point: Point) -> Int {
  (Int(point.y) >> @side_bits) * @across + (Int(point.x) >> @side_bits)
}

// Lists the ends, nearest first, by looking at wider and wider rings of buckets. Ties go to the
// earlier run. It's only good until the runs change.
pub type Nearest {
  from: Point,
  rings: Int = 0,
  sure_within: Int = 0,  // the squared distance of the nearest bucket that it hasn't looked at
  found: Heap<(Int, u32, Id)> = Heap(),
}

pub fn Nearest.new(from: Point) -> Nearest { Nearest { from } }

// Returns a run's position, and the domino at one of its ends.
pub fn Nearest.next(edit self, pending: Pending) -> (Int, Id)? {
  while @sure_within < Int.max_value() and (@found.peek()?.0 else Int.max_value()) >= @sure_within {
    @look_farther(pending)
  }

  (_, at, id) = try @found.pop((a, b) => a < b)
  (at, id)
}

fn Nearest.look_farther(edit self, pending: Pending) {
  (x, y, bits) = (Int(@from.x), Int(@from.y), pending.side_bits)
  (left, right) = ((x >> bits) - @rings, (x >> bits) + @rings)
  (top, bottom) = ((y >> bits) - @rings, (y >> bits) + @rings)
  for row in max(top, 0)..min(bottom + 1, pending.down) {
    if row == top or row == bottom {
      for column in max(left, 0)..min(right + 1, pending.across) { @look_in(pending, column, row) }
    } else {
      if left >= 0 { @look_in(pending, left, row) }
      if right < pending.across { @look_in(pending, right, row) }
    }
  }

  @rings += 1
  if left <= 0 and top <= 0 and right >= pending.across - 1 and bottom >= pending.down - 1 {
    @sure_within = Int.max_value()
  } else {
    sideways = min(x - left * (1 << bits), ((right + 1) << bits) - x)
    @sure_within = min(sideways, min(y - top * (1 << bits), ((bottom + 1) << bits) - y)).pow(2)
  }
}

inline fn Nearest.look_in(edit self, pending: Pending, column: Int, row: Int) {
  for end in pending.buckets[row * pending.across + column] {
    @found.push((@from.squared_distance(end.center), end.at, end.id), (a, b) => a < b)
  }
}
