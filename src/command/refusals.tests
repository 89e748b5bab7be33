// The drawings that the command refuses. Those that it refuses for `park` are in parking.tests.
import server/scenarios { CommandResult, run_command }
import ../main { hall, refusal, with_tool }

test "input that can't be used is refused" with scenarios {
  with_tool(() => {
    expect run_command("x") == refusal(`"x": no such file or folder`)
    expect run_command("", input: "{hall}hopper") == refusal("line 3: expected hopper COUNT")
    scenarios.write_file("binary", [u8(0xff)])
    expect run_command("binary") == refusal("the drawing isn't UTF-8 text")
  })
}

test "an unknown line is refused with every word that a line can begin with" with scenarios {
  with_tool(() => {
    expect run_command(
      "--frames 0",
      input: "floor 4000 2000\ndepot 100,100\nprak 3800,100\nstart a 500,500 1500,500\n",
    ) == refusal("line 3: expected floor, depot, park, hopper, supply, tolerance, start or branch")
  })
}

test "a timer's range that runs backward is refused" with scenarios {
  with_tool(() => {
    drawn = """
      floor 4000 2000
      depot 200,200
      start a 500,600 1500,600
      branch b from a 2000,600 wait 500..100 2500,600
      """
    expect run_command("--frames 0", input: drawn) == refusal("line 4: wait 500..100 runs backward")
  })
}

test "runs that cross are refused" with scenarios {
  with_tool(() => {
    drawn = """
      floor 4000 2000
      depot 100,100
      start a 500,500 1500,500
      start b 1000,200 1000,900
      """
    expect run_command("--frames 0", input: drawn) == refusal("line 4: b runs into a at 1000,488")
  })
}

test "the supply has to cover the drawing" with scenarios {
  with_tool(() => {
    pair = "{hall}start a 500,500 520,500\n"
    expect run_command("", input: "{pair}supply 2").stdout
      .contains("Took 2 dominoes from the supply, and laid 2.")
    expect run_command("", input: "{pair}supply 1")
      == refusal("the drawing needs 2 dominoes, but the supply has 1")
  })
}

test "a supply that's one domino short is refused" with scenarios {
  with_tool(() => {
    drawn = """
      floor 4000 2000
      depot 100,100
      supply 48
      start a 500,600 1500,600
      """
    expect run_command("--frames 0", input: drawn)
      == refusal("the drawing needs 49 dominoes, but the supply has 48")
  })
}

test "of two mistakes, the one in the runs is reported before the depot's" with scenarios {
  with_tool(() => {
    by_the_depot = "floor 2000 1000\ndepot 100,100\nstart a 150,100 900,100\n"
    expect run_command("", input: "{by_the_depot}start b 700,20 700,700").stderr
      .starts_with("dominocart: line 4: b runs into a")
    expect run_command("", input: "{by_the_depot}start b 700,300 700,1000")
      == refusal("line 4: b runs into a wall at 700,1000")
  })
}
