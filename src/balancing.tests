import ./layout { arranged, finale_ticks, spread_among }

type Reach = Int where 2300 <= it <= 3400

test "branches of different lengths arrive together" (x: Reach) {
  ticks = finale_ticks("""
    start stem 300,1500 1000,1500
    branch left from stem 1500,800 2800,800 *bang
    branch right from stem 1500,2000 {x},2400 *bang
    """)
  expect ticks[0][0] == ticks[0][1]
}

test "marks along the way coincide, from separate starts" {
  ticks = finale_ticks("""
    start a 300,500 1300,500 *first 3000,500 *second 3500,500
    start b 300,900 1700,900 *first 2900,900 *second
    """)
  expect ticks[0][0] == ticks[0][1] and ticks[1][0] == ticks[1][1]
}

test "two short runs of nearly the same length arrive within the default tolerance" {
  ticks = finale_ticks("start a 500,500 528,500 *x\nstart b 500,900 529,900 *x")
  expect spread_among(ticks[0]) <= 10
}

// From 28 mm on, a run has a choice of spacings. Up to a quarter longer is well within balancing.
test "any two short runs of like lengths arrive within the default tolerance" {
  set_time_limit(120s)
  for short in 28..160 {
    for long in short..=short + short / 4 {
      lines = ["start a 500,500 {500 + short},500 *x", "start b 500,900 {500 + long},900 *x"]
      for text in [lines.join("\n"), lines.reversed().join("\n")] {
        expect spread_among(finale_ticks(text)[0]) <= 10
      }
    }
  }
}

test "a timer balances what spacing can't, wherever it is" {
  short = each(
    "500,600 wait 0..5000 1500,600",
    "500,600 900,600 wait 0..5000 1500,600",
    "500,600 1500,600 wait 0..5000",
  )
  expect finale_ticks("start short {short} *end\nstart long 500,1200 3500,1200 *end")
    == [[2110, 2110]]
}

test "timers make up for short stretches that miss their times, if that parts a finale" {
  ticks = finale_ticks("""
    start a 300,900 wait 28 332,900 *x wait 0..5000 406,900 wait 0..5000 460,900 *y wait 0..5000
    start b 300,500 wait 0..5000 333,500 wait 0..5000 357,500 *x wait 0..5000 806,500 *y wait 0..5000
    """)
  expect ticks.map(marks => spread_among(marks)) == [0, 0]
}

test "marks that all have timers with time to spare coincide, however short their runs" (
  lengths: [u8; 3],
) {
  var paths = "tolerance 0\n"
  for at, length in lengths {
    y = 500 + 300 * at
    paths.add("start run{at} 500,{y} {514 + Int(length)},{y} *x wait 0..1000\n")
  }

  expect spread_among(finale_ticks(paths)[0]) == 0
}

test "a timer that no finale needs doesn't make up for a short stretch" {
  for x in 514..700 {
    expect arranged("start a 500,500 {x},500 wait 3..100 900,500").waits.values() == [3]
  }
}
