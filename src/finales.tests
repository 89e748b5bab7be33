// Checks the rules for finales by when the marks really fall, on generated runs. A run is a list of
// stretches, and each but the last ends in a timer or a branch.
import random { Rng }
import ./comparison { compared_show }
import ./layout { mark_ticks, spread_among }
import ./report

// `joint` comes between the stretch before and this one. A wavy one has that many corners.
data Stretch { joint: Joint, length: Int, corners: Int = 0, mark: Text = "" }
type Joint = plain | timer(least: Int, most: Int) | branch

fn long(edit rng: Rng, length: Int) -> Stretch {
  Stretch { joint: :plain, length, corners: if rng.below(3) == 0 { length / 400 * 2 } else { 0 } }
}

fn short(edit rng: Rng) -> Stretch {
  wait = rng.below(20)
  match rng.below(5) {
    0 | 1 => Stretch { joint: :branch, length: 40 + rng.below(60) }
    2 => Stretch { joint: :timer(wait, wait + rng.below(5)), length: 15 + rng.below(60) }
    else => Stretch { joint: :timer(wait, wait), length: 15 + rng.below(60) }
  }
}

// A long stretch and up to three short ones, with a mark at the end.
fn tailed(edit rng: Rng, length: Int, mark: Str) -> List<Stretch> {
  var run: List<Stretch> = [long(edit rng, length)]
  for _ in 0..rng.below(4) { run.push(short(edit rng)) }
  run[run.size - 1].mark = mark
  run
}

fn lines_of(runs: [List<Stretch>]) -> Text {
  var text = ""
  for lane, run in runs {
    var x = 500, name = "r{lane}"
    y = 500 + 500 * lane
    text.add("start {name} {x},{y}")
    for at, stretch in run {
      match stretch.joint {
        :plain => {}
        :timer(least, most) => text.add(" wait {least}..{most}")
        :branch => {
          text.add("\nbranch r{lane}_{at} from {name}")
          name = "r{lane}_{at}"
        }
      }

      for corner in 1..stretch.corners {
        text.add(" {x + 150 * corner},{y + 100 * Int(corner % 2 == 0)}")
      }

      x += stretch.length
      text.add(" {x},{y} {stretch.mark}")
    }

    text.add("\n")
  }

  text
}

// Returns when the marks of the first finale fall.
fn first_ticks(runs: [List<Stretch>], tolerance: Int) -> List<Int> {
  mark_ticks("floor 30000 4000\ndepot 99,99\ntolerance {tolerance}\n{lines_of(runs)}")[0]
}

fn is_first_together(runs: [List<Stretch>], tolerance: Int) -> Bool {
  spread_among(first_ticks(runs, tolerance)) <= tolerance
}

test "long runs of like lengths are together, whatever they end in and in any order" (seed: u64) {
  set_time_limit(120s)
  var rng = random.new(seed), runs = List<List<Stretch>>()
  for _ in 0..2 + rng.below(4) { runs.push(tailed(edit rng, 1900 + rng.below(200), "*x")) }
  tolerance = each(10, 0)
  expect is_first_together(runs, tolerance) and is_first_together(runs.reversed(), tolerance)
}

// Returns when a run's mark falls if it's hurried or slowed for a run of this length.
fn tick_beside(run: [Stretch], length: Int) -> Int {
  first_ticks([run.list(), [Stretch { joint: :plain, length, mark: "*x" }]], tolerance: 10)[0]
}

test "two runs are together if either can be as late as the other is early" (seed: u64) {
  set_time_limit(120s)
  var rng = random.new(seed)
  near = tailed(edit rng, 100 + rng.below(1500), "*x")
  slowest = tick_beside(near, 20_000)

  // The far run is shortened from beyond the limit to a little within it.
  var far = tailed(edit rng, 0, "*x"), tried = 0
  for length in reverse 20..slowest * 3 / 2 by 7 {
    far[0].length = length
    if tick_beside(far, 14) > slowest + 10 { continue }
    expect is_first_together([near, far], 10) and is_first_together([far, near], 10)
    tried += 1
    if tried == 8 { break }
  }
}

fn without_later_marks(take runs: List<List<Stretch>>) -> List<List<Stretch>> {
  for edit run in runs {
    for edit stretch in run {
      if stretch.mark != "*x" { stretch.mark = "" }
    }
  }

  runs
}

fn expect_first_kept(runs: [List<Stretch>], tolerance: Int) {
  if is_first_together(without_later_marks(runs), tolerance) {
    expect is_first_together(runs, tolerance)
  }
}

// The second needs some of the first's tolerance, or more. The first's runs may be of any length.
test "later finales never part a first one that's together by itself" (seed: u64) {
  set_time_limit(120s)
  var rng = random.new(seed), runs = List<List<Stretch>>()
  length = 20 + rng.below([60, 1500][rng.below(2)])
  for lane in 0..2 + rng.below(2) {
    var run = tailed(edit rng, length + rng.below(length / 2), "*x")
    onward = if lane == 0 { 1275 + rng.below(40) } else { 730 }
    run.push(Stretch { joint: :plain, length: onward, mark: "*y" })
    run.extend(tailed(edit rng, 700 + rng.below(750), "*z"))
    runs.push(run)
  }

  expect_first_kept(runs, each(10, 3, 0))
}

// A mark fixes a domino in place, which can cost a run at its limit 10 ms or so.
test "a later mark on the way doesn't part the first finale, given 1.5 m of run to make up for it" (
  seed: u64,
) {
  set_time_limit(120s)
  var rng = random.new(seed)
  near = [Stretch { joint: :plain, length: 1500 + rng.below(1500), mark: "*x" }]
  (before, after) = (100 + rng.below(800), Stretch { joint: :plain, length: 500, mark: "*y" })
  for more in -20..20 by 4 {
    length = tick_beside(near, 20_000) * 10_000 / 7020 + more
    far = [Stretch { joint: :plain, length, mark: "*x" }]
    for (whole, cut) in [(near, far), (far, near)] {
      rest = Stretch { ..cut[0], length: cut[0].length - before }
      expect_first_kept([[whole[0], after], [Stretch { ..after, length: before }, rest]], 10)
    }
  }
}

test "finales of runs with short ends come out as in the plain version" (seed: u64) {
  set_time_limit(120s)
  var rng = random.new(seed), runs = List<List<Stretch>>()
  length = 20 + rng.below([60, 400][rng.below(2)])
  for _ in 0..2 + rng.below(2) {
    runs.push(["*x", "*y"].flat_map(mark => tailed(edit rng, length + rng.below(length), mark)))
  }

  _ = compared_show("floor 4000 2000\ndepot 99,99\ntolerance {each(10, 0)}\n{lines_of(runs)}")
}

test "a first finale that has to be spaced by itself comes out as in the plain version" {
  text = """
    floor 5000 2000
    depot 99,99
    start a 500,500 {each(4380, 4387, 4394)},500 *x 4880,500 *y
    start b 500,1000 835,1000 *y 2660,1000 *x
    """
  written = report.write(compared_show(text)).join("")
  expect written.count("together") == 1
    and written.lines().any(line => line.starts_with("  *x") and line.contains("together"))
}
