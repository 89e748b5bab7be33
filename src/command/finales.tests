// What the command reports of the finales.
import server/scenarios { CommandResult, run_command }
import ../main { hall, with_tool }

test "a finale that spacing can't balance is a flaw, unless it's tolerated" with scenarios {
  with_tool(() => {
    uneven = "{hall}start a 500,300 880,300 *x\nstart b 500,700 1900,700 *x\n"
    strict = run_command("", input: uneven)
    lax = run_command("", input: "{uneven}tolerance 520")
    expect strict.exit_code == 1 and strict.stdout.contains("APART by 5")
    expect lax.exit_code == 0 and lax.stdout.contains("together, within 5")
  })
}

test "a finale on a long wavy run is together, whichever run is written first" with scenarios {
  with_tool(() => {
    corners = List.filled_by(41, at => "{500 + 100 * at},{500 + 100 * (at % 2)}")
    (straight, wavy) = ("start a 500,1500 6340,1500 *x\n", "start b {corners.join(" ")} *x\n")
    ended = run_command(
      "--frames 0",
      input: "floor 7000 2000\ndepot 100,100\n{each(straight + wavy, wavy + straight)}",
    )
    expect ended.exit_code == 0 and ended.stdout.contains("together, within 0 ms")
  })
}

test "long runs that end in timers or in short branches are together" with scenarios {
  with_tool(() => {
    timers = """
      start a 500,500 2500,500 wait 100 2549,500 *x
      start b 500,1000 2500,1000 wait 100 2533,1000 wait 100 2555,1000 *x
      """
    branches = """
      start a 500,500 2500,500
      branch a2 from a 2557,500 *x
      start b 500,1000 2500,1000
      branch b2 from b 2562,1000
      branch b3 from b2 2602,1000 *x
      """
    ended =
      run_command("--frames 0", input: "floor 4000 2000\ndepot 100,100\n{each(timers, branches)}")
    expect ended.exit_code == 0 and ended.stdout.contains("together, within 0 ms")
  })
}

test "one finale uses its tolerance if that lets another coincide" with scenarios {
  with_tool(() => {
    ended = run_command("", input: """
      floor 2000 1000
      depot 100,100
      tolerance 100
      start a 200,300 900,300 *x 1300,300 *y
      start b 200,700 900,700 *x 1800,700 *y
      """)
    expect ended.exit_code == 0 and ended.stdout.count("together") == 2
  })
}

test "a finale that can't coincide anyway doesn't spoil one that can" with scenarios {
  with_tool(() => {
    ended = run_command("", input: """
      floor 2000 1000
      depot 100,100
      start a 200,300 300,300 *x 900,300 *y
      start b 200,700 1200,700 *x
      start c 1400,300 1810,300 *y
      """)
    expect ended.stdout.count("APART") == 1 and ended.stdout.count("together, within 0 ms") == 1
  })
}

test "the first finale isn't given up for a later one" with scenarios {
  with_tool(() => {
    ended = run_command("--frames 0", input: """
      floor 4000 2000
      depot 100,100
      start a 500,500 1470,500 *x 2780,500 *y
      start b 500,1000 1430,1000 wait 0 1460,1000 *x 2190,1000 *y
      """)
    verdicts = ended.stdout.lines().filter(line => line.starts_with("  *"))
    expect verdicts.map(line => line.words().list().join(" "))
      == ["*x together, within 10 ms", "*y together, within 10 ms"]
  })
}
