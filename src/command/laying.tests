// What the command reports of the laying, and of what couldn't be laid or didn't fall.
import server/scenarios { CommandResult, run_command }
import ../main { hall, with_tool }

const square_spiral = """
  floor 6000 6000
  start s
  3000,3000 3300,3000 3300,3300 2700,3300 2700,2700 3600,2700 3600,3600 2400,3600 2400,2400
  3900,2400 3900,3900 2100,3900 2100,2100 4200,2100 4200,4200 1800,4200 1800,1800 4500,1800
  4500,4500 1500,4500 1500,1500 4800,1500 4800,4800 1200,4800 1200,1200 5100,1200 5100,5100
  900,5100 900,900 5400,900 5400,5400 600,5400 600,600
  """

test "a spiral is laid from the inside out" with scenarios {
  with_tool(() => {
    report = """
      Laying order
        0:00:10  s  3,722 dominoes from 3000,3000 to 600,600

      Refill stops
        0:00:00  load 122  for s at 3000,3000
        0:00:52  load 200  for s at 3600,2900
        0:02:06  load 200  for s at 3677,2400
        0:03:16  load 200  for s at 2100,3046
        0:04:32  load 200  for s at 4200,3458
        0:05:47  load 200  for s at 1800,2910
        0:07:06  load 200  for s at 4500,2422
        0:08:30  load 200  for s at 2233,4500
        0:09:39  load 200  for s at 2199,1500
        0:10:58  load 200  for s at 4800,3245
        0:12:23  load 200  for s at 2009,4800
        0:13:31  load 200  for s at 1245,1274
        0:14:53  load 200  for s at 5100,1668
        0:16:29  load 200  for s at 4186,5100
        0:17:48  load 200  for s at 900,4040
        0:18:54  load 200  for s at 2106,900
        0:20:19  load 200  for s at 5400,1952
        0:21:59  load 200  for s at 4503,5400
        0:23:21  load 200  for s at 600,4931

      Arrival times
        s at 600,600  76.846 s

      Took 3,722 dominoes from the supply, and laid 3,722.
      The cart drove 309 m in 0:24:26.
      3,722 fell in 76.937 s, with at most 6 in motion at once.

      """
    expect run_command("--frames 0", input: "depot 200,200\n{square_spiral}")
      == CommandResult { stdout: report }
  })
}

test "a spiral is laid from the inside out when the depot is nearer to its inner end"
    with scenarios {
  with_tool(() => {
    ended = run_command("--frames 0", input: "depot 5800,200\n{square_spiral}")
    expect ended.exit_code == 0
    expect ended.stdout.contains("  s  3,722 dominoes from 3000,3000 to 600,600\n\nRefill stops")
  })
}

test "a branch that's out of reach is reported, with what that leaves standing" with scenarios {
  with_tool(() => {
    ended = run_command("", input: "{hall}start a 1800,20 1800,400 *x\nstart b 900,500 1300,500 *x")
    expect ended.exit_code == 1
    expect ended.stdout.contains("Out of the cart's reach\n  a  2 dominoes from 1800,20 to 1800,4")
    expect ended.stdout.contains("Left standing\n  a  ") and ended.stdout.contains("INCOMPLETE")
    expect ended.stdout.contains("a at 1800,400  never")
  })
}

test "a run that's cut short by another falling into its side is a flaw" with scenarios {
  with_tool(() => {
    ended = run_command("", input: """
      floor 4000 300
      depot 1923,206
      start a 2434,190 2332,77 *f
      branch b from a 1967,112 1645,79 1344,73 1078,250
      start c 757,248 1099,198 *f
      tolerance 100
      """)
    expect ended.exit_code == 1 and ended.stdout.contains("Left standing\n  b  3 dominoes")
  })
}
