// What the command reports of the timers.
import server/scenarios { CommandResult, run_command }
import ../main { with_tool }

test "a fixed wait holds up a start" with scenarios {
  with_tool(() => {
    drawn = """
      floor 4000 2000
      depot 200,200
      start a 500,600 wait 400 1500,600
      """
    report = """
      Laying order
        0:00:03  a  49 dominoes from 1500,600 to 500,600

      Refill stops
        0:00:00  load 49  for a at 1500,600

      Timers
        a at 500,600  waits 400 ms  lets go at 0.400 s

      Arrival times
        a at 1500,600  1.371 s

      Took 49 dominoes from the supply, and laid 49.
      The cart drove 3 m in 0:00:16.
      49 fell in 1.462 s, with at most 5 in motion at once.

      """
    expect run_command("--frames 0", input: drawn) == CommandResult { stdout: report }
  })
}

test "of two timers that could do the work, the first does" with scenarios {
  with_tool(() => {
    drawn = """
      floor 4000 2000
      depot 200,200
      start short 500,600 wait 0..5000 1500,600 wait 0..5000 *end
      start long 500,1200 3500,1200 *end
      """
    report = """
      Laying order
        0:00:07  long   212 dominoes from 3500,1200 to 500,1200
        0:01:19  short  28 dominoes from 1500,600 to 500,600

      Refill stops
        0:00:00  load 40   for long at 3500,1200
        0:00:23  load 200  for long at 2930,1200

      Timers
        short at 500,600   waits 868 ms  lets go at 0.868 s
        short at 1500,600  waits 0 ms    lets go at 2.110 s

      Arrival times
        short at 1500,600  2.110 s
        long at 3500,1200  2.110 s

      Finales
        *end                 together, within 0 ms
          short at 1500,600  2.110 s
          long at 3500,1200  2.110 s

      Took 240 dominoes from the supply, and laid 240.
      The cart drove 15 m in 0:01:27.
      240 fell in 2.201 s, with at most 12 in motion at once.

      """
    expect run_command("--frames 0", input: drawn) == CommandResult { stdout: report }
  })
}

test "a timer can hold the last domino of a branch" with scenarios {
  with_tool(() => {
    drawn = """
      floor 4000 2000
      depot 200,200
      start stem 300,1000 900,1000
      branch near from stem 1200,700 1500,700
        wait 0..3000 *bang
      branch far from stem 1200,1300 3700,1300 *bang
      """
    report = """
      Laying order
        0:00:03  near  19 dominoes from 924,986 to 1500,700
        0:00:12  far   204 dominoes from 3700,1300 to 924,1014
        0:01:22  stem  30 dominoes from 900,1000 to 300,1000

      Refill stops
        0:00:00  load 53   for near at 924,986
        0:00:28  load 200  for far at 3217,1300

      Timers
        near at 1500,700  waits 1169 ms  lets go at 2.607 s

      Arrival times
        stem at 900,1000  0.586 s
        near at 1500,700  2.607 s
        far at 3700,1300  2.607 s

      Finales
        *bang               together, within 0 ms
          near at 1500,700  2.607 s
          far at 3700,1300  2.607 s

      Took 253 dominoes from the supply, and laid 253.
      The cart drove 16 m in 0:01:32.
      253 fell in 2.698 s, with at most 14 in motion at once.

      """
    expect run_command("--frames 0", input: drawn) == CommandResult { stdout: report }
  })
}

test "a timer that spacing makes needless waits for no time" with scenarios {
  with_tool(() => {
    drawn = """
      floor 2400 1200
      depot 150,150
      hopper 60
      start stem 200,600 800,600 wait 300
      branch upper from stem 1100,300 1900,300 *bang wait 0..2000
      branch lower from stem 1100,1000 2000,1000 2200,700 *bang
      """
    report = """
      Laying order
        0:00:01  upper  45 dominoes from 824,586 to 1900,300
        0:00:23  lower  106 dominoes from 2200,700 to 824,614
        0:01:07  stem   30 dominoes from 800,600 to 200,600

      Refill stops
        0:00:00  load 1   for upper at 824,586
        0:00:05  load 60  for upper at 848,578
        0:00:31  load 60  for lower at 2032,919
        0:00:55  load 60  for lower at 1113,941

      Timers
        stem at 800,600    waits 300 ms  lets go at 0.886 s
        upper at 1900,300  waits 0 ms    lets go at 2.194 s

      Arrival times
        stem at 800,600    0.886 s
        upper at 1900,300  2.194 s
        lower at 2200,700  2.194 s

      Finales
        *bang                together, within 0 ms
          upper at 1900,300  2.194 s
          lower at 2200,700  2.194 s

      Took 181 dominoes from the supply, and laid 181.
      The cart drove 16 m in 0:01:16.
      181 fell in 2.285 s, with at most 13 in motion at once.

      """
    expect run_command("--frames 0", input: drawn) == CommandResult { stdout: report }
  })
}

test "a finale is as close as it can be if a range isn't enough" with scenarios {
  with_tool(() => {
    drawn = """
      floor 4000 2000
      depot 200,200
      start short 500,600 wait 100..300 1500,600 *end
      start long 500,1200 3500,1200 *end
      """
    report = """
      Laying order
        0:00:07  long   212 dominoes from 3500,1200 to 500,1200
        0:01:19  short  28 dominoes from 1500,600 to 500,600

      Refill stops
        0:00:00  load 40   for long at 3500,1200
        0:00:23  load 200  for long at 2930,1200

      Timers
        short at 500,600  waits 300 ms  lets go at 0.300 s

      Arrival times
        short at 1500,600  1.542 s
        long at 3500,1200  2.110 s

      Finales
        *end                 APART by 568 ms
          short at 1500,600  1.542 s
          long at 3500,1200  2.110 s

      Took 240 dominoes from the supply, and laid 240.
      The cart drove 15 m in 0:01:27.
      240 fell in 2.201 s, with at most 12 in motion at once.

      """
    expect run_command("--frames 0", input: drawn) == CommandResult { exit_code: 1, stdout: report }
  })
}

test "a marked timer falls when it's let go" with scenarios {
  with_tool(() => {
    drawn = """
      floor 4000 2000
      depot 200,200
      start a 500,600 1100,600 wait 250 *gate 2000,600 *end
      start b 500,1200 1100,1200 *gate wait 250..900 2000,1200 *end
      """
    report = """
      Laying order
        0:00:05  b  73 dominoes from 500,1200 to 2000,1200
        0:00:24  a  73 dominoes from 2000,600 to 500,600

      Refill stops
        0:00:00  load 146  for b at 500,1200

      Timers
        a at 1100,600   waits 250 ms  lets go at 0.836 s
        b at 1100,1200  waits 250 ms  lets go at 0.836 s

      Arrival times
        a at 2000,600   1.715 s
        b at 2000,1200  1.715 s

      Finales
        *gate             together, within 0 ms
          a at 1100,600   0.836 s
          b at 1100,1200  0.836 s
        *end              together, within 0 ms
          a at 2000,600   1.715 s
          b at 2000,1200  1.715 s

      Took 146 dominoes from the supply, and laid 146.
      The cart drove 5 m in 0:00:43.
      146 fell in 1.806 s, with at most 10 in motion at once.

      """
    expect run_command("--frames 0", input: drawn) == CommandResult { stdout: report }
  })
}

test "a timer that's not laid, or not struck, never lets go" with scenarios {
  with_tool(() => {
    drawn = """
      floor 4000 2000
      depot 200,200
      start a 30,1970 wait 100 1000,1970 wait 20..80
      start b 500,600 wait 60000 1000,600
      """
    report = """
      Laying order
        0:00:05  a  46 dominoes from 51,1970 to 1000,1970
        0:00:19  b  25 dominoes from 1000,600 to 500,600

      Refill stops
        0:00:00  load 71  for a at 51,1970

      Timers
        a at 30,1970    waits 100 ms    never lets go
        a at 1000,1970  waits 20 ms     never lets go
        b at 500,600    waits 60000 ms  lets go at 60.000 s

      Arrival times
        a at 1000,1970  never
        b at 1000,600   60.483 s

      Out of the cart's reach
        a  1 domino from 30,1970 to 30,1970

      Left standing
        a  46 dominoes, the first at 51,1970

      Took 71 dominoes from the supply, and laid 71.
      The cart drove 5 m in 0:00:26.
      25 fell in 60.574 s, with at most 5 in motion at once.

      """
    expect run_command("--frames 0", input: drawn) == CommandResult { exit_code: 1, stdout: report }
  })
}
