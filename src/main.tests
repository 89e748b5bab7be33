// These tests run the real main on a simulated machine.
import server/scenarios { CommandResult, run_command }

const fork: Str = embed "../examples/fork.txt"
const fork_report: Str = embed "../test/fork.report"
const fork_frames: Str = embed "../test/fork.frames"

// A drawing that needs some other floor spells it out.
const hall = "floor 6000 2000\ndepot 200,200\n"

fn with_tool(scene: fn()) {
  scenarios.run(main, autostart: false, files: [("fork", fork)], scene)
}

fn refusal(message: Str) -> CommandResult {
  CommandResult { exit_code: 2, stderr: "dominocart: {message}\n" }
}

test "a flawless show has its order, refills, arrivals and finales" with scenarios {
  with_tool(() => {
    expect run_command("fork --frames 0") == CommandResult { stdout: fork_report }
  })
}

test "frames of the laying and the toppling come before the report" with scenarios {
  with_tool(() => {
    expect run_command("fork --size 48") == CommandResult { stdout: fork_frames + fork_report }
  })
}

test "frames can be saved as pictures instead" with scenarios {
  with_tool(() => {
    expect run_command("fork --frames 1 --svg film") == CommandResult { stdout: fork_report }
    expect scenarios.read_file("film/frame-0001.svg") is some(svg) and svg.count("Z") == 181
    expect scenarios.read_file("film/frame-0002.svg") is some(last) and last.contains("Toppling")
    expect scenarios.read_file("film/frame-0003.svg") is none
    expect run_command("fork --svg fork").exit_code == 3
  })
}

test "a show in which nothing can be laid still has frames and a report" with scenarios {
  with_tool(() => {
    ended = run_command("--size 1", input: "floor 2000 200\ndepot 100,100\nstart a 500,100 900,100")
    expect ended.exit_code == 1 and ended.stdout.contains("Took 0 dominoes")
    expect ended.stdout.starts_with("Laying, 0:00:00: 0 standing\n###\n#D#\n###\n")
  })
}

test "a branch that's out of reach is reported, with what that leaves standing" with scenarios {
  with_tool(() => {
    ended = run_command("", input: "{hall}start a 1800,20 1800,400 *x\nstart b 900,500 1300,500 *x")
    expect ended.exit_code == 1
    expect ended.stdout.contains("Out of the cart's reach\n  a  2 dominoes from 1800,20 to 1800,4")
    expect ended.stdout.contains("Left standing\n  a  ") and ended.stdout.contains("INCOMPLETE")
    expect ended.stdout.contains("a at 1800,400  never")
  })
}

test "a finale that spacing can't balance is a flaw, unless it's tolerated" with scenarios {
  with_tool(() => {
    uneven = "{hall}start a 500,300 880,300 *x\nstart b 500,700 1900,700 *x\n"
    strict = run_command("", input: uneven)
    lax = run_command("", input: "{uneven}tolerance 520")
    expect strict.exit_code == 1 and strict.stdout.contains("APART by 5")
    expect lax.exit_code == 0 and lax.stdout.contains("together, within 5")
  })
}

test "one finale uses its tolerance if that lets another coincide" with scenarios {
  with_tool(() => {
    ended = run_command("", input: """
      floor 2000 1000
      depot 100,100
      tolerance 100
      start a 200,300 900,300 *x 1300,300 *y
      start b 200,700 900,700 *x 1800,700 *y
      """)
    expect ended.exit_code == 0 and ended.stdout.count("together") == 2
  })
}

test "a finale that can't coincide anyway doesn't spoil one that can" with scenarios {
  with_tool(() => {
    ended = run_command("", input: """
      floor 2000 1000
      depot 100,100
      start a 200,300 300,300 *x 900,300 *y
      start b 200,700 1200,700 *x
      start c 1400,300 1810,300 *y
      """)
    expect ended.stdout.count("APART") == 1 and ended.stdout.count("together, within 0 ms") == 1
  })
}

test "a run that's cut short by another falling into its side is a flaw" with scenarios {
  with_tool(() => {
    ended = run_command("", input: """
      floor 4000 300
      depot 1923,206
      start a 2434,190 2332,77 *f
      branch b from a 1967,112 1645,79 1344,73 1078,250
      start c 757,248 1099,198 *f
      tolerance 100
      """)
    expect ended.exit_code == 1 and ended.stdout.contains("Left standing\n  b  3 dominoes")
  })
}

test "the supply has to cover the drawing" with scenarios {
  with_tool(() => {
    pair = "{hall}start a 500,500 520,500\n"
    expect run_command("", input: "{pair}supply 2").stdout
      .contains("Took 2 dominoes from the supply, and laid 2.")
    expect run_command("", input: "{pair}supply 1")
      == refusal("the drawing needs 2 dominoes, but the supply has 1")
  })
}

test "input that can't be used is refused" with scenarios {
  with_tool(() => {
    expect run_command("x") == refusal(`"x": no such file or folder`)
    expect run_command("", input: "{hall}hopper") == refusal("line 3: expected hopper COUNT")
    scenarios.write_file("binary", [u8(0xff)])
    expect run_command("binary") == refusal("the drawing isn't UTF-8 text")
  })
}

test "of two mistakes, the one in the runs is reported before the depot's" with scenarios {
  with_tool(() => {
    by_the_depot = "floor 2000 1000\ndepot 100,100\nstart a 150,100 900,100\n"
    expect run_command("", input: "{by_the_depot}start b 700,20 700,700").stderr
      .starts_with("dominocart: line 4: b runs into a")
    expect run_command("", input: "{by_the_depot}start b 700,300 700,1000")
      == refusal("line 4: b runs into a wall at 700,1000")
  })
}

test "a fixed wait holds up a start" with scenarios {
  with_tool(() => {
    drawn = """
      floor 4000 2000
      depot 200,200
      start a 500,600 wait 400 1500,600
      """
    report = """
      Laying order
        0:00:03  a  49 dominoes from 1500,600 to 500,600

      Refill stops
        0:00:00  load 49  for a at 1500,600

      Timers
        a at 500,600  waits 400 ms  lets go at 0.400 s

      Arrival times
        a at 1500,600  1.371 s

      Took 49 dominoes from the supply, and laid 49.
      The cart drove 3 m in 0:00:16.
      49 fell in 1.462 s, with at most 5 in motion at once.

      """
    expect run_command("--frames 0", input: drawn) == CommandResult { stdout: report }
  })
}

test "of two timers that could do the work, the first does" with scenarios {
  with_tool(() => {
    drawn = """
      floor 4000 2000
      depot 200,200
      start short 500,600 wait 0..5000 1500,600 wait 0..5000 *end
      start long 500,1200 3500,1200 *end
      """
    report = """
      Laying order
        0:00:07  long   212 dominoes from 3500,1200 to 500,1200
        0:01:19  short  28 dominoes from 1500,600 to 500,600

      Refill stops
        0:00:00  load 40   for long at 3500,1200
        0:00:23  load 200  for long at 2930,1200

      Timers
        short at 500,600   waits 868 ms  lets go at 0.868 s
        short at 1500,600  waits 0 ms    lets go at 2.110 s

      Arrival times
        short at 1500,600  2.110 s
        long at 3500,1200  2.110 s

      Finales
        *end                 together, within 0 ms
          short at 1500,600  2.110 s
          long at 3500,1200  2.110 s

      Took 240 dominoes from the supply, and laid 240.
      The cart drove 15 m in 0:01:27.
      240 fell in 2.201 s, with at most 12 in motion at once.

      """
    expect run_command("--frames 0", input: drawn) == CommandResult { stdout: report }
  })
}

test "a timer can hold the last domino of a branch" with scenarios {
  with_tool(() => {
    drawn = """
      floor 4000 2000
      depot 200,200
      start stem 300,1000 900,1000
      branch near from stem 1200,700 1500,700
        wait 0..3000 *bang
      branch far from stem 1200,1300 3700,1300 *bang
      """
    report = """
      Laying order
        0:00:03  near  19 dominoes from 924,986 to 1500,700
        0:00:12  far   204 dominoes from 3700,1300 to 924,1014
        0:01:22  stem  30 dominoes from 900,1000 to 300,1000

      Refill stops
        0:00:00  load 53   for near at 924,986
        0:00:28  load 200  for far at 3217,1300

      Timers
        near at 1500,700  waits 1169 ms  lets go at 2.607 s

      Arrival times
        stem at 900,1000  0.586 s
        near at 1500,700  2.607 s
        far at 3700,1300  2.607 s

      Finales
        *bang               together, within 0 ms
          near at 1500,700  2.607 s
          far at 3700,1300  2.607 s

      Took 253 dominoes from the supply, and laid 253.
      The cart drove 16 m in 0:01:32.
      253 fell in 2.698 s, with at most 14 in motion at once.

      """
    expect run_command("--frames 0", input: drawn) == CommandResult { stdout: report }
  })
}

test "a timer that spacing makes needless waits for no time" with scenarios {
  with_tool(() => {
    drawn = """
      floor 2400 1200
      depot 150,150
      hopper 60
      start stem 200,600 800,600 wait 300
      branch upper from stem 1100,300 1900,300 *bang wait 0..2000
      branch lower from stem 1100,1000 2000,1000 2200,700 *bang
      """
    report = """
      Laying order
        0:00:01  upper  45 dominoes from 824,586 to 1900,300
        0:00:23  lower  106 dominoes from 2200,700 to 824,614
        0:01:07  stem   30 dominoes from 800,600 to 200,600

      Refill stops
        0:00:00  load 1   for upper at 824,586
        0:00:05  load 60  for upper at 848,578
        0:00:31  load 60  for lower at 2032,919
        0:00:55  load 60  for lower at 1113,941

      Timers
        stem at 800,600    waits 300 ms  lets go at 0.886 s
        upper at 1900,300  waits 0 ms    lets go at 2.194 s

      Arrival times
        stem at 800,600    0.886 s
        upper at 1900,300  2.194 s
        lower at 2200,700  2.194 s

      Finales
        *bang                together, within 0 ms
          upper at 1900,300  2.194 s
          lower at 2200,700  2.194 s

      Took 181 dominoes from the supply, and laid 181.
      The cart drove 16 m in 0:01:16.
      181 fell in 2.285 s, with at most 13 in motion at once.

      """
    expect run_command("--frames 0", input: drawn) == CommandResult { stdout: report }
  })
}

test "a finale is as close as it can be if a range isn't enough" with scenarios {
  with_tool(() => {
    drawn = """
      floor 4000 2000
      depot 200,200
      start short 500,600 wait 100..300 1500,600 *end
      start long 500,1200 3500,1200 *end
      """
    report = """
      Laying order
        0:00:07  long   212 dominoes from 3500,1200 to 500,1200
        0:01:19  short  28 dominoes from 1500,600 to 500,600

      Refill stops
        0:00:00  load 40   for long at 3500,1200
        0:00:23  load 200  for long at 2930,1200

      Timers
        short at 500,600  waits 300 ms  lets go at 0.300 s

      Arrival times
        short at 1500,600  1.542 s
        long at 3500,1200  2.110 s

      Finales
        *end                 APART by 568 ms
          short at 1500,600  1.542 s
          long at 3500,1200  2.110 s

      Took 240 dominoes from the supply, and laid 240.
      The cart drove 15 m in 0:01:27.
      240 fell in 2.201 s, with at most 12 in motion at once.

      """
    expect run_command("--frames 0", input: drawn) == CommandResult { exit_code: 1, stdout: report }
  })
}

test "a marked timer falls when it's let go" with scenarios {
  with_tool(() => {
    drawn = """
      floor 4000 2000
      depot 200,200
      start a 500,600 1100,600 wait 250 *gate 2000,600 *end
      start b 500,1200 1100,1200 *gate wait 250..900 2000,1200 *end
      """
    report = """
      Laying order
        0:00:05  b  73 dominoes from 500,1200 to 2000,1200
        0:00:24  a  73 dominoes from 2000,600 to 500,600

      Refill stops
        0:00:00  load 146  for b at 500,1200

      Timers
        a at 1100,600   waits 250 ms  lets go at 0.836 s
        b at 1100,1200  waits 250 ms  lets go at 0.836 s

      Arrival times
        a at 2000,600   1.715 s
        b at 2000,1200  1.715 s

      Finales
        *gate             together, within 0 ms
          a at 1100,600   0.836 s
          b at 1100,1200  0.836 s
        *end              together, within 0 ms
          a at 2000,600   1.715 s
          b at 2000,1200  1.715 s

      Took 146 dominoes from the supply, and laid 146.
      The cart drove 5 m in 0:00:43.
      146 fell in 1.806 s, with at most 10 in motion at once.

      """
    expect run_command("--frames 0", input: drawn) == CommandResult { stdout: report }
  })
}

test "a timer that's not laid, or not struck, never lets go" with scenarios {
  with_tool(() => {
    drawn = """
      floor 4000 2000
      depot 200,200
      start a 30,1970 wait 100 1000,1970 wait 20..80
      start b 500,600 wait 60000 1000,600
      """
    report = """
      Laying order
        0:00:05  a  46 dominoes from 51,1970 to 1000,1970
        0:00:19  b  25 dominoes from 1000,600 to 500,600

      Refill stops
        0:00:00  load 71  for a at 51,1970

      Timers
        a at 30,1970    waits 100 ms    never lets go
        a at 1000,1970  waits 20 ms     never lets go
        b at 500,600    waits 60000 ms  lets go at 60.000 s

      Arrival times
        a at 1000,1970  never
        b at 1000,600   60.483 s

      Out of the cart's reach
        a  1 domino from 30,1970 to 30,1970

      Left standing
        a  46 dominoes, the first at 51,1970

      Took 71 dominoes from the supply, and laid 71.
      The cart drove 5 m in 0:00:26.
      25 fell in 60.574 s, with at most 5 in motion at once.

      """
    expect run_command("--frames 0", input: drawn) == CommandResult { exit_code: 1, stdout: report }
  })
}

test "a timer's range that runs backward is refused" with scenarios {
  with_tool(() => {
    drawn = """
      floor 4000 2000
      depot 200,200
      start a 500,600 1500,600
      branch b from a 2000,600 wait 500..100 2500,600
      """
    expect run_command("--frames 0", input: drawn) == refusal("line 4: wait 500..100 runs backward")
  })
}

test "the frames include the waits, and show a waiting domino as standing" with scenarios {
  with_tool(() => {
    drawn = """
      floor 2000 1000
      depot 100,100
      start a 500,500 900,500 wait 5000 1300,500
      """
    frames = run_command("--size 20", input: drawn).stdout
    expect frames.contains("Toppling, 2.887 s: 20 standing\n")
      and frames.contains("#     ____|||||      #")
  })
}

test "a second or a malformed park is refused" with scenarios {
  with_tool(() => {
    lane = "start a 500,900 1500,900\n"
    expect run_command("--frames 0", input: "{hall}park 900,200\n{lane}park 1200,200\n")
      == refusal("line 5: park is given twice")
    expect run_command("--frames 0", input: "{hall}park 900 200\n{lane}")
      == refusal("line 3: expected park X,Y")
  })
}

test "the cart has to fit at the parking spot" with scenarios {
  with_tool(() => {
    lane = "start a 500,900 1500,900\n"
    expect run_command("--frames 0", input: "{hall}park 500,880\n{lane}")
      == refusal("the parking spot is too close to a path")
    expect run_command("--frames 0", input: "{hall}park 7000,200\n{lane}")
      == refusal("the parking spot is too close to a wall, or past it")
  })
}

test "of two mistakes, the depot's is reported before the parking spot's" with scenarios {
  with_tool(() => {
    expect run_command(
      "",
      input: "floor 2000 1000\ndepot 100,100\npark 0,0\nstart a 150,100 900,100",
    ) == refusal("the depot is too close to a path")
  })
}

test "the cart's line counts the drive to the parking spot, and names it" with scenarios {
  with_tool(() => {
    drawn = """
      floor 6000 2000
      depot 200,200
      park 5900,200
      start a 500,900 1500,900
      """
    report = """
      Laying order
        0:00:04  a  49 dominoes from 1500,900 to 500,900

      Refill stops
        0:00:00  load 49  for a at 1500,900

      Arrival times
        a at 1500,900  0.971 s

      Took 49 dominoes from the supply, and laid 49.
      The cart drove 8 m in 0:00:27, and parked at 5900,200.
      49 fell in 1.062 s, with at most 5 in motion at once.

      """
    expect run_command("--frames 0", input: drawn) == CommandResult { stdout: report }
  })
}

test "the parking spot may be the depot" with scenarios {
  with_tool(() => {
    drawn = """
      floor 6000 2000
      depot 200,200
      park 200,200
      start a 500,900 1500,900
      """
    report = """
      Laying order
        0:00:04  a  49 dominoes from 1500,900 to 500,900

      Refill stops
        0:00:00  load 49  for a at 1500,900

      Arrival times
        a at 1500,900  0.971 s

      Took 49 dominoes from the supply, and laid 49.
      The cart drove 3 m in 0:00:17, and parked at 200,200.
      49 fell in 1.062 s, with at most 5 in motion at once.

      """
    expect run_command("--frames 0", input: drawn) == CommandResult { stdout: report }
  })
}

test "a cart that's going to park still refills at the depot" with scenarios {
  with_tool(() => {
    drawn = """
      floor 9000 2000
      depot 200,200
      hopper 50
      start short 500,900 wait 0..5000 1500,900 *end
      start long 500,1500 3500,1500 *end
      park 8500,200
      """
    report = """
      Laying order
        0:00:07  long   212 dominoes from 3500,1500 to 500,1500
        0:01:43  short  28 dominoes from 1500,900 to 500,900

      Refill stops
        0:00:00  load 40  for long at 3500,1500
        0:00:23  load 50  for long at 2930,1500
        0:00:48  load 50  for long at 2218,1500
        0:01:10  load 50  for long at 1508,1500
        0:01:30  load 50  for long at 798,1500

      Timers
        short at 500,900  waits 868 ms  lets go at 0.868 s

      Arrival times
        short at 1500,900  2.110 s
        long at 3500,1500  2.110 s

      Finales
        *end                 together, within 0 ms
          short at 1500,900  2.110 s
          long at 3500,1500  2.110 s

      Took 240 dominoes from the supply, and laid 240.
      The cart drove 34 m in 0:02:06, and parked at 8500,200.
      240 fell in 2.201 s, with at most 12 in motion at once.

      """
    expect run_command("--frames 0", input: drawn) == CommandResult { stdout: report }
  })
}

test "a cart with nothing to lay drives from the depot to its spot" with scenarios {
  with_tool(() => {
    drawn = """
      floor 4000 200
      depot 100,100
      park 2250,100
      start a 3000,100 3500,100
      """
    report = """
      Arrival times
        a at 3500,100  never

      Out of the cart's reach
        a  25 dominoes from 3000,100 to 3500,100

      Took 0 dominoes from the supply, and laid 0.
      The cart drove 2 m in 0:00:04, and parked at 2250,100.
      0 fell in 0.000 s, with at most 0 in motion at once.

      """
    expect run_command("--frames 0", input: drawn) == CommandResult { exit_code: 1, stdout: report }
  })
}

test "a parking spot that the finished runs shut off is refused" with scenarios {
  with_tool(() => {
    fence = "start fence 2000,60 2000,1940"
    ring = "start ring 3400,1030 3400,1400 2600,1400 2600,600 3400,600 3400,970"
    expect run_command("--frames 0", input: "{hall}park 3000,1000\n{each(fence, ring)}")
      == refusal("the cart can't get to the parking spot once the dominoes are laid")
  })
}

test "the drive to the parking spot goes around a run that's in the way" with scenarios {
  with_tool(() => {
    // The last domino is laid from 1910,60. The other side is 0.2 m off, but 3.6 m to drive.
    fence = "start fence 2000,60 2000,1700\n"
    expect run_command("--frames 0", input: "{hall}{fence}park 1910,60").stdout
      .contains("drove 4 m in 0:00:25, and")
    expect run_command("--frames 0", input: "{hall}{fence}park 2110,60").stdout
      .contains("drove 8 m in 0:00:33, and")
  })
}

test "a finale on a long wavy run is together, whichever run is written first" with scenarios {
  with_tool(() => {
    corners = List.filled_by(41, at => "{500 + 100 * at},{500 + 100 * (at % 2)}")
    (straight, wavy) = ("start a 500,1500 6340,1500 *x\n", "start b {corners.join(" ")} *x\n")
    ended = run_command(
      "--frames 0",
      input: "floor 7000 2000\ndepot 100,100\n{each(straight + wavy, wavy + straight)}",
    )
    expect ended.exit_code == 0 and ended.stdout.contains("together, within 0 ms")
  })
}

const square_spiral = """
  floor 6000 6000
  start s
  3000,3000 3300,3000 3300,3300 2700,3300 2700,2700 3600,2700 3600,3600 2400,3600 2400,2400
  3900,2400 3900,3900 2100,3900 2100,2100 4200,2100 4200,4200 1800,4200 1800,1800 4500,1800
  4500,4500 1500,4500 1500,1500 4800,1500 4800,4800 1200,4800 1200,1200 5100,1200 5100,5100
  900,5100 900,900 5400,900 5400,5400 600,5400 600,600
  """

test "a spiral is laid from the inside out" with scenarios {
  with_tool(() => {
    report = """
      Laying order
        0:00:10  s  3,722 dominoes from 3000,3000 to 600,600

      Refill stops
        0:00:00  load 122  for s at 3000,3000
        0:00:52  load 200  for s at 3600,2900
        0:02:06  load 200  for s at 3677,2400
        0:03:16  load 200  for s at 2100,3046
        0:04:32  load 200  for s at 4200,3458
        0:05:47  load 200  for s at 1800,2910
        0:07:06  load 200  for s at 4500,2422
        0:08:30  load 200  for s at 2233,4500
        0:09:39  load 200  for s at 2199,1500
        0:10:58  load 200  for s at 4800,3245
        0:12:23  load 200  for s at 2009,4800
        0:13:31  load 200  for s at 1245,1274
        0:14:53  load 200  for s at 5100,1668
        0:16:29  load 200  for s at 4186,5100
        0:17:48  load 200  for s at 900,4040
        0:18:54  load 200  for s at 2106,900
        0:20:19  load 200  for s at 5400,1952
        0:21:59  load 200  for s at 4503,5400
        0:23:21  load 200  for s at 600,4931

      Arrival times
        s at 600,600  76.846 s

      Took 3,722 dominoes from the supply, and laid 3,722.
      The cart drove 309 m in 0:24:26.
      3,722 fell in 76.937 s, with at most 6 in motion at once.

      """
    expect run_command("--frames 0", input: "depot 200,200\n{square_spiral}")
      == CommandResult { stdout: report }
  })
}

test "a spiral is laid from the inside out when the depot is nearer to its inner end"
    with scenarios {
  with_tool(() => {
    ended = run_command("--frames 0", input: "depot 5800,200\n{square_spiral}")
    expect ended.exit_code == 0
    expect ended.stdout.contains("  s  3,722 dominoes from 3000,3000 to 600,600\n\nRefill stops")
  })
}

test "long runs that end in timers or in short branches are together" with scenarios {
  with_tool(() => {
    timers = """
      start a 500,500 2500,500 wait 100 2549,500 *x
      start b 500,1000 2500,1000 wait 100 2533,1000 wait 100 2555,1000 *x
      """
    branches = """
      start a 500,500 2500,500
      branch a2 from a 2557,500 *x
      start b 500,1000 2500,1000
      branch b2 from b 2562,1000
      branch b3 from b2 2602,1000 *x
      """
    ended =
      run_command("--frames 0", input: "floor 4000 2000\ndepot 100,100\n{each(timers, branches)}")
    expect ended.exit_code == 0 and ended.stdout.contains("together, within 0 ms")
  })
}

test "the first finale isn't given up for a later one" with scenarios {
  with_tool(() => {
    ended = run_command("--frames 0", input: """
      floor 4000 2000
      depot 100,100
      start a 500,500 1470,500 *x 2780,500 *y
      start b 500,1000 1430,1000 wait 0 1460,1000 *x 2190,1000 *y
      """)
    verdicts = ended.stdout.lines().filter(line => line.starts_with("  *"))
    expect verdicts.map(line => line.words().list().join(" "))
      == ["*x together, within 10 ms", "*y together, within 10 ms"]
  })
}

test "a run that goes down to the right has its dominoes drawn across it" with scenarios {
  with_tool(() => {
    drawn = """
      floor 4000 2000
      depot 100,100
      start a 500,500 1500,500 2500,1500 2500,1900
      """
    output = """
      Laying, 0:00:42: 134 standing
      ##########################################
      # D                                      #
      #                                        #
      #     @|||||||||/                        #
      #                //                      #
      #                  //                    #
      #                    //                  #
      #                      //                #
      #                       /=               #
      #                        ==              #
      #                         =              #
      ##########################################

      Toppling, 2.680 s: 0 standing
      ##########################################
      # D                                      #
      #                                        #
      #     ___________                        #
      #                __                      #
      #                  __                    #
      #                    __                  #
      #                      __                #
      #                       __               #
      #                        __              #
      #                         *              #
      ##########################################

      Laying order
        0:00:09  a  134 dominoes from 2500,1900 to 500,500

      Refill stops
        0:00:00  load 134  for a at 2500,1900

      Arrival times
        a at 2500,1900  2.680 s

      Took 134 dominoes from the supply, and laid 134.
      The cart drove 6 m in 0:00:43.
      134 fell in 2.771 s, with at most 5 in motion at once.

      """
    expect run_command("--frames 1 --size 40", input: drawn) == CommandResult { stdout: output }
  })
}

test "a run that goes up to the right has its dominoes drawn across it" with scenarios {
  with_tool(() => {
    drawn = """
      floor 4000 2000
      depot 100,100
      start a 500,1500 1500,500 2500,500
      start b 3700,700 2900,1500
      """
    output = """
      Laying, 0:00:55: 170 standing
      ##########################################
      # D                                      #
      #                                        #
      #              \\|||||||||||              #
      #            \\\\                      \\\\  #
      #          \\\\                      \\\\    #
      #        \\\\                      \\\\      #
      #      \\\\                      \\\\        #
      #    @\\                       \\          #
      #                                        #
      #                                        #
      ##########################################

      Toppling, 2.333 s: 0 standing
      ##########################################
      # D                                      #
      #                                        #
      #              __________**              #
      #            __                      __  #
      #          __                      __    #
      #        __                      __      #
      #      __                      __        #
      #     _                       _          #
      #                                        #
      #                                        #
      ##########################################

      Laying order
        0:00:10  b  55 dominoes from 3700,700 to 2900,1500
        0:00:26  a  115 dominoes from 2500,500 to 500,1500

      Refill stops
        0:00:00  load 170  for b at 3700,700

      Arrival times
        a at 2500,500   2.333 s
        b at 2900,1500  1.106 s

      Took 170 dominoes from the supply, and laid 170.
      The cart drove 10 m in 0:00:58.
      170 fell in 2.424 s, with at most 10 in motion at once.

      """
    expect run_command("--frames 1 --size 40", input: drawn) == CommandResult { stdout: output }
  })
}

test "an unknown line is refused with every word that a line can begin with" with scenarios {
  with_tool(() => {
    expect run_command(
      "--frames 0",
      input: "floor 4000 2000\ndepot 100,100\nprak 3800,100\nstart a 500,500 1500,500\n",
    ) == refusal("line 3: expected floor, depot, park, hopper, supply, tolerance, start or branch")
  })
}
