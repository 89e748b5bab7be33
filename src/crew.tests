// A test has one thread, so these hand the jobs out as several would.
import random { Rng }
import ./sketches

// Has up to three jobs out at once, which end in any order.
fn work_in_any_order(drawn: Drawing, arranged: Layout, edit rng: Rng) -> (Plan, Toppling) {
  walls = Survey(drawn.floor, arranged.field.dominoes, arranged.runs)
  if walls.has_collision { check_room(arranged, drawn) }

  var agenda = Agenda { batch_size: 1 + rng.below(40) }, out = List<Job>()
  loop {
    while out.size < 3 and agenda.next_job() is some(job) { out.push(job) }
    if out.is_empty() { return agenda.results() }

    // The first job out is often slow, so that the others get far ahead of it.
    at = if rng.below(8) == 0 { 0 } else { min(1 + rng.below(2), out.size - 1) }
    agenda.finish(run(out.remove(at), drawn, arranged, walls) catch e { :refused(e) })
  }
}

type Result = done(Plan, falls: List<Int?>) | refused(Mistake)

fn result_of(arranged: Layout, results: (Plan, Toppling)) -> Result {
  count = arranged.field.dominoes.count()
  :done(
    results.0,
    List.filled_by(count, id => results.1.falls.get(u32(id)).map(fall => Int(fall.tick))),
  )
}

fn expect_same_in_any_order(text: Str, seed: u64) {
  drawn = drawing.parse(text) catch _ { return }
  arranged = layout.arrange(drawn) catch _ { return }
  in_turn = result_of(arranged, work(drawn, arranged)) catch e { :refused(e) }
  var rng = random.new(seed)
  for _ in 0..3 {
    shuffled = result_of(arranged, work_in_any_order(drawn, arranged, edit rng)) catch e {
      :refused(e)
    }

    expect shuffled == in_turn
  }
}

test "small batches that end in any order give the same plan" (seed: u64) {
  set_time_limit(120s)
  expect_same_in_any_order(each(sketches.of_each_kind(seed)), seed)
}

test "of two mistakes, the same one is reported whichever job ends first" (seed: u64) {
  crossing = "floor 2000 1000\ndepot 100,100\nstart a 150,100 900,100\nstart b 700,20 700,700"
  expect_same_in_any_order(crossing, seed)
}
