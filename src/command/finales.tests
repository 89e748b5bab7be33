// What the command reports of the finales.
import server/scenarios { CommandResult, run_command }
import ../main { hall, with_tool }

test "a finale that spacing can't balance is a flaw, unless it's tolerated" with scenarios {
  with_tool(() => {
    uneven = "{hall}start a 500,300 880,300 *x\nstart b 500,700 1900,700 *x\n"
    strict = run_command("", input: uneven)
    lax = run_command("", input: "{uneven}tolerance 520")
    expect strict.exit_code == 1 and strict.stdout.contains("APART by 5")
    expect lax.exit_code == 0 and lax.stdout.contains("together, within 5")
  })
}

test "a finale on a long wavy run is together, whichever run is written first" with scenarios {
  with_tool(() => {
    corners = List.filled_by(41, at => "{500 + 100 * at},{500 + 100 * (at % 2)}")
    (straight, wavy) = ("start a 500,1500 6340,1500 *x\n", "start b {corners.join(" ")} *x\n")
    ended = run_command(
      "--frames 0",
      input: "floor 7000 2000\ndepot 100,100\n{each(straight + wavy, wavy + straight)}",
    )
    expect ended.exit_code == 0 and ended.stdout.contains("together, within 0 ms")
  })
}

test "long runs that end in timers or in short branches are together" with scenarios {
  with_tool(() => {
    timers = """
      start a 500,500 2500,500 wait 100 2549,500 *x
      start b 500,1000 2500,1000 wait 100 2533,1000 wait 100 2555,1000 *x
      """
    branches = """
      start a 500,500 2500,500
      branch a2 from a 2557,500 *x
      start b 500,1000 2500,1000
      branch b2 from b 2562,1000
      branch b3 from b2 2602,1000 *x
      """
    ended =
      run_command("--frames 0", input: "floor 4000 2000\ndepot 100,100\n{each(timers, branches)}")
    expect ended.exit_code == 0 and ended.stdout.contains("together, within 0 ms")
  })
}

test "one finale uses its tolerance if that lets another coincide" with scenarios {
  with_tool(() => {
    ended = run_command("", input: """
      floor 2000 1000
      depot 100,100
      tolerance 100
      start a 200,300 900,300 *x 1300,300 *y
      start b 200,700 900,700 *x 1800,700 *y
      """)
    expect ended.exit_code == 0 and ended.stdout.count("together") == 2
  })
}

test "a finale that can't coincide anyway doesn't spoil one that can" with scenarios {
  with_tool(() => {
    ended = run_command("", input: """
      floor 2000 1000
      depot 100,100
      start a 200,300 300,300 *x 900,300 *y
      start b 200,700 1200,700 *x
      start c 1400,300 1810,300 *y
      """)
    expect ended.stdout.count("APART") == 1 and ended.stdout.count("together, within 0 ms") == 1
  })
}

test "the first finale isn't given up for a later one" with scenarios {
  with_tool(() => {
    drawn = """
      floor 4000 2000
      depot 100,100
      start a 500,500 1470,500 *x 2780,500 *y
      start b 500,1000 1430,1000 wait 0 1460,1000 *x 2190,1000 *y
      """
    report = """
      Laying order
        0:00:02  b  68 dominoes from 500,1000 to 2190,1000
        0:00:29  a  141 dominoes from 2780,500 to 500,500

      Refill stops
        0:00:00  load 9    for b at 500,1000
        0:00:06  load 200  for b at 685,1000

      Timers
        b at 1430,1000  waits 0 ms  lets go at 0.902 s

      Arrival times
        a at 2780,500   1.847 s
        b at 2190,1000  1.837 s

      Finales
        *x                together, within 10 ms
          a at 1470,500   0.927 s
          b at 1460,1000  0.937 s
        *y                together, within 10 ms
          a at 2780,500   1.847 s
          b at 2190,1000  1.837 s

      Took 209 dominoes from the supply, and laid 209.
      The cart drove 8 m in 0:01:05.
      209 fell in 1.938 s, with at most 13 in motion at once.

      """
    expect run_command("--frames 0", input: drawn) == CommandResult { stdout: report }
  })
}

test "the first finale is together though a later mark is on the way to it" with scenarios {
  with_tool(() => {
    drawn = """
      floor 5000 2000
      depot 100,100
      start a 500,500 4387,500 *x 4880,500 *y
      start b 500,1000 835,1000 *y 2660,1000 *x
      """
    report = """
      Laying order
        0:00:05  b  59 dominoes from 500,1000 to 2660,1000
        0:00:24  a  304 dominoes from 4880,500 to 500,500

      Refill stops
        0:00:00  load 163  for b at 500,1000
        0:00:57  load 200  for a at 3386,500

      Arrival times
        a at 4880,500   3.044 s
        b at 2660,1000  2.694 s

      Finales
        *x                together, within 0 ms
          a at 4387,500   2.694 s
          b at 2660,1000  2.694 s
        *y                APART by 2627 ms
          a at 4880,500   3.044 s
          b at 835,1000   0.417 s

      Took 363 dominoes from the supply, and laid 363.
      The cart drove 17 m in 0:01:58.
      363 fell in 3.135 s, with at most 12 in motion at once.

      """
    expect run_command("--frames 0", input: drawn) == CommandResult { exit_code: 1, stdout: report }
  })
}
