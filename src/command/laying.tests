// What the command reports of the laying, and of what couldn't be laid or didn't fall.
import server/scenarios { CommandResult, run_command }
import ../main { hall, with_tool }

const square_spiral = """
  floor 6000 6000
  start s
  3000,3000 3300,3000 3300,3300 2700,3300 2700,2700 3600,2700 3600,3600 2400,3600 2400,2400
  3900,2400 3900,3900 2100,3900 2100,2100 4200,2100 4200,4200 1800,4200 1800,1800 4500,1800
  4500,4500 1500,4500 1500,1500 4800,1500 4800,4800 1200,4800 1200,1200 5100,1200 5100,5100
  900,5100 900,900 5400,900 5400,5400 600,5400 600,600
  """

test "a spiral is laid from the inside out" with scenarios {
  with_tool(() => {
    report = """
      Laying order
        0:00:10  s  3,722 dominoes from 3000,3000 to 600,600

      Refill stops
        0:00:00  load 122  for s at 3000,3000
        0:00:52  load 200  for s at 3600,2900
        0:02:06  load 200  for s at 3677,2400
        0:03:16  load 200  for s at 2100,3046
        0:04:32  load 200  for s at 4200,3458
        0:05:47  load 200  for s at 1800,2910
        0:07:06  load 200  for s at 4500,2422
        0:08:30  load 200  for s at 2233,4500
        0:09:39  load 200  for s at 2199,1500
        0:10:58  load 200  for s at 4800,3245
        0:12:23  load 200  for s at 2009,4800
        0:13:31  load 200  for s at 1245,1274
        0:14:53  load 200  for s at 5100,1668
        0:16:29  load 200  for s at 4186,5100
        0:17:48  load 200  for s at 900,4040
        0:18:54  load 200  for s at 2106,900
        0:20:19  load 200  for s at 5400,1952
        0:21:59  load 200  for s at 4503,5400
        0:23:21  load 200  for s at 600,4931

      Arrival times
        s at 600,600  76.846 s

      Took 3,722 dominoes from the supply, and laid 3,722.
      The cart drove 309 m in 0:24:26.
      3,722 fell in 76.937 s, with at most 6 in motion at once.

      """
    expect run_command("--frames 0", input: "depot 200,200\n{square_spiral}")
      == CommandResult { stdout: report }
  })
}

test "a spiral is laid from the inside out when the depot is nearer to its inner end"
    with scenarios {
  with_tool(() => {
    ended = run_command("--frames 0", input: "depot 5800,200\n{square_spiral}")
    expect ended.exit_code == 0
    expect ended.stdout.contains("  s  3,722 dominoes from 3000,3000 to 600,600\n\nRefill stops")
  })
}

test "a run that stands inside a spiral is laid before it" with scenarios {
  with_tool(() => {
    drawn = """
      floor 6000 4000
      depot 5900,100
      hopper 500
      start s 2400,2000 2400,2400 1600,2400 1600,1600 2800,1600 2800,2800 1200,2800 1200,1200 3200,1200 3200,3200 800,3200 800,800 3600,800 3600,3600
      start inside 1900,2000 2100,2000
      """
    report = """
      Laying order
        0:00:19  inside  11 dominoes from 1900,2000 to 2100,2000
        0:00:22  s       989 dominoes from 2400,2000 to 3600,3600

      Refill stops
        0:00:00  load 500  for inside at 1900,2000
        0:02:32  load 500  for s at 3200,2513

      Arrival times
        s at 3600,3600       20.302 s
        inside at 2100,2000  0.190 s

      Took 1,000 dominoes from the supply, and laid 1,000.
      The cart drove 39 m in 0:05:02.
      1,000 fell in 20.393 s, with at most 10 in motion at once.

      """
    expect run_command("--frames 0", input: drawn) == CommandResult { stdout: report }
  })
}

test "a branch that's out of reach is reported, with what that leaves standing" with scenarios {
  with_tool(() => {
    ended = run_command("", input: "{hall}start a 1800,20 1800,400 *x\nstart b 900,500 1300,500 *x")
    expect ended.exit_code == 1
    expect ended.stdout.contains("Out of the cart's reach\n  a  2 dominoes from 1800,20 to 1800,4")
    expect ended.stdout.contains("Left standing\n  a  ") and ended.stdout.contains("INCOMPLETE")
    expect ended.stdout.contains("a at 1800,400  never")
  })
}

test "a run that blocks another is left out, and its finale is incomplete" with scenarios {
  with_tool(() => {
    drawn = """
      floor 3000 290
      depot 100,100
      start long 500,100 1900,100 *x
      start middling 1000,190 1400,190 *x
      start behind 2500,60 2600,60
      """
    report = """
      Laying order
        0:00:07  behind  6 dominoes from 2600,60 to 2500,60
        0:00:09  long    99 dominoes from 1900,100 to 500,100

      Refill stops
        0:00:00  load 105  for behind at 2600,60

      Arrival times
        long at 1900,100      0.990 s
        middling at 1400,190  never
        behind at 2600,60     0.095 s

      Finales
        *x                      INCOMPLETE
          long at 1900,100      0.990 s
          middling at 1400,190  never

      Out of the cart's reach
        middling  12 dominoes from 1000,190 to 1400,190

      Took 105 dominoes from the supply, and laid 105.
      The cart drove 5 m in 0:00:35.
      105 fell in 1.081 s, with at most 15 in motion at once.

      """
    expect run_command("--frames 0", input: drawn) == CommandResult { exit_code: 1, stdout: report }
  })
}

test "a run that's cut short by another falling into its side is a flaw" with scenarios {
  with_tool(() => {
    ended = run_command("", input: """
      floor 4000 300
      depot 1923,206
      start a 2434,190 2332,77 *f
      branch b from a 1967,112 1645,79 1344,73 1078,250
      start c 757,248 1099,198 *f
      tolerance 100
      """)
    expect ended.exit_code == 1 and ended.stdout.contains("Left standing\n  b  3 dominoes")
  })
}
