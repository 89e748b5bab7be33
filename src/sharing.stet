// Shares uneven work out among the cores.
import parallel

const max_groups = 64

// A group has to be worth waking a thread for. A unit of work is about what a domino takes.
const least_work = 4096

// Returns where each group of items begins, and where the last ends. They have about equal work.
pub fn groups(count: Int, work: fn(Int) -> Int) -> List<Int> {
  var total = 0, done = 0, bounds: List<Int> = [0]
  for at in 0..count { total += work(at) }
  share = max(total / max_groups, least_work)
  for at in 0..count {
    done += work(at)
    if done >= share or at == count - 1 {
      bounds.push(at + 1)
      done = 0
    }
  }

  bounds
}

// Returns `make(at)` for each item of the groups, in order.
pub inline fn map<T: Owned>(bounds: [Int], make: pure fn(Int) -> T) -> List<T> {
  parts = parallel.filled_by(bounds.size - 1, group => {
    List.filled_by(bounds[group + 1] - bounds[group], at => make(bounds[group] + at))
  })

  var all = List<T>()
  all.reserve_exact(bounds[bounds.size - 1])
  for part in take parts { all.append(part) }
  all
}

test "every item is made once, in order" (works: List<u16>) {
  expect map(groups(works.size, at => works[at]), at => works[at]) == works
}

expect groups(5, at => if at == 1 { 5000 } else { 1 }) == [0, 2, 5]
