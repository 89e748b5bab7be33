// Where the command has the cart park, and the spots that it refuses.
import server/scenarios { CommandResult, run_command }
import ../main { hall, refusal, with_tool }

test "the cart's line counts the drive to the parking spot, and names it" with scenarios {
  with_tool(() => {
    drawn = """
      floor 6000 2000
      depot 200,200
      park 5900,200
      start a 500,900 1500,900
      """
    report = """
      Laying order
        0:00:04  a  49 dominoes from 1500,900 to 500,900

      Refill stops
        0:00:00  load 49  for a at 1500,900

      Arrival times
        a at 1500,900  0.971 s

      Took 49 dominoes from the supply, and laid 49.
      The cart drove 8 m in 0:00:27, and parked at 5900,200.
      49 fell in 1.062 s, with at most 5 in motion at once.

      """
    expect run_command("--frames 0", input: drawn) == CommandResult { stdout: report }
  })
}

test "the parking spot may be the depot" with scenarios {
  with_tool(() => {
    drawn = """
      floor 6000 2000
      depot 200,200
      park 200,200
      start a 500,900 1500,900
      """
    report = """
      Laying order
        0:00:04  a  49 dominoes from 1500,900 to 500,900

      Refill stops
        0:00:00  load 49  for a at 1500,900

      Arrival times
        a at 1500,900  0.971 s

      Took 49 dominoes from the supply, and laid 49.
      The cart drove 3 m in 0:00:17, and parked at 200,200.
      49 fell in 1.062 s, with at most 5 in motion at once.

      """
    expect run_command("--frames 0", input: drawn) == CommandResult { stdout: report }
  })
}

test "a cart that's going to park still refills at the depot" with scenarios {
  with_tool(() => {
    drawn = """
      floor 9000 2000
      depot 200,200
      hopper 50
      start short 500,900 wait 0..5000 1500,900 *end
      start long 500,1500 3500,1500 *end
      park 8500,200
      """
    report = """
      Laying order
        0:00:07  long   212 dominoes from 3500,1500 to 500,1500
        0:01:43  short  28 dominoes from 1500,900 to 500,900

      Refill stops
        0:00:00  load 40  for long at 3500,1500
        0:00:23  load 50  for long at 2930,1500
        0:00:48  load 50  for long at 2218,1500
        0:01:10  load 50  for long at 1508,1500
        0:01:30  load 50  for long at 798,1500

      Timers
        short at 500,900  waits 868 ms  lets go at 0.868 s

      Arrival times
        short at 1500,900  2.110 s
        long at 3500,1500  2.110 s

      Finales
        *end                 together, within 0 ms
          short at 1500,900  2.110 s
          long at 3500,1500  2.110 s

      Took 240 dominoes from the supply, and laid 240.
      The cart drove 34 m in 0:02:06, and parked at 8500,200.
      240 fell in 2.201 s, with at most 12 in motion at once.

      """
    expect run_command("--frames 0", input: drawn) == CommandResult { stdout: report }
  })
}

test "a cart with nothing to lay drives from the depot to its spot" with scenarios {
  with_tool(() => {
    drawn = """
      floor 4000 200
      depot 100,100
      park 2250,100
      start a 3000,100 3500,100
      """
    report = """
      Arrival times
        a at 3500,100  never

      Out of the cart's reach
        a  25 dominoes from 3000,100 to 3500,100

      Took 0 dominoes from the supply, and laid 0.
      The cart drove 2 m in 0:00:04, and parked at 2250,100.
      0 fell in 0.000 s, with at most 0 in motion at once.

      """
    expect run_command("--frames 0", input: drawn) == CommandResult { exit_code: 1, stdout: report }
  })
}

test "the drive to the parking spot goes around a run that's in the way" with scenarios {
  with_tool(() => {
    // The last domino is laid from 1910,60. The other side is 0.2 m off, but 3.6 m to drive.
    fence = "start fence 2000,60 2000,1700\n"
    expect run_command("--frames 0", input: "{hall}{fence}park 1910,60").stdout
      .contains("drove 4 m in 0:00:25, and")
    expect run_command("--frames 0", input: "{hall}{fence}park 2110,60").stdout
      .contains("drove 8 m in 0:00:33, and")
  })
}

test "a second or a malformed park is refused" with scenarios {
  with_tool(() => {
    lane = "start a 500,900 1500,900\n"
    expect run_command("--frames 0", input: "{hall}park 900,200\n{lane}park 1200,200\n")
      == refusal("line 5: park is given twice")
    expect run_command("--frames 0", input: "{hall}park 900 200\n{lane}")
      == refusal("line 3: expected park X,Y")
  })
}

test "the cart has to fit at the parking spot" with scenarios {
  with_tool(() => {
    lane = "start a 500,900 1500,900\n"
    expect run_command("--frames 0", input: "{hall}park 500,880\n{lane}")
      == refusal("the parking spot is too close to a path")
    expect run_command("--frames 0", input: "{hall}park 7000,200\n{lane}")
      == refusal("the parking spot is too close to a wall, or past it")
  })
}

test "a parking spot that the finished runs shut off is refused" with scenarios {
  with_tool(() => {
    fence = "start fence 2000,60 2000,1940"
    ring = "start ring 3400,1030 3400,1400 2600,1400 2600,600 3400,600 3400,970"
    expect run_command("--frames 0", input: "{hall}park 3000,1000\n{each(fence, ring)}")
      == refusal("the cart can't get to the parking spot once the dominoes are laid")
  })
}

test "a parking spot behind a run from wall to wall is refused" with scenarios {
  with_tool(() => {
    drawn = """
      floor 4000 2000
      depot 100,100
      park 3800,100
      start a 2000,60 2000,1940
      """
    expect run_command("--frames 0", input: drawn)
      == refusal("the cart can't get to the parking spot once the dominoes are laid")
  })
}

test "of two mistakes, the depot's is reported before the parking spot's" with scenarios {
  with_tool(() => {
    expect run_command(
      "",
      input: "floor 2000 1000\ndepot 100,100\npark 0,0\nstart a 150,100 900,100",
    ) == refusal("the depot is too close to a path")
  })
}
