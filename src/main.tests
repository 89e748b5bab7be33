// These tests run the real main on a simulated machine.
import server/scenarios { CommandResult, run_command }

const fork: Str = embed "../examples/fork.txt"
const fork_report: Str = embed "../test/fork.report"
const fork_frames: Str = embed "../test/fork.frames"
const room = "floor 2000 1000\ndepot 100,100\n"

fn with_tool(scene: fn()) {
  scenarios.run(main, autostart: false, files: [("fork", fork)], scene)
}

fn report_on(paths: Str) -> CommandResult { run_command("", input: "{room}{paths}") }

fn refusal(message: Str) -> CommandResult {
  CommandResult { exit_code: 2, stderr: "dominocart: {message}\n" }
}

test "a flawless show has its order, refills, arrivals and finales" with scenarios {
  with_tool(() => {
    expect run_command("fork --frames 0") == CommandResult { stdout: fork_report }
  })
}

test "frames of the laying and the toppling come before the report" with scenarios {
  with_tool(() => {
    expect run_command("fork --size 48") == CommandResult { stdout: fork_frames + fork_report }
  })
}

test "frames can be saved as pictures instead" with scenarios {
  with_tool(() => {
    expect run_command("fork --frames 1 --svg film") == CommandResult { stdout: fork_report }
    expect scenarios.read_file("film/frame-0001.svg") is some(svg) and svg.count("Z") == 181
    expect scenarios.read_file("film/frame-0002.svg") is some(last) and last.contains("Toppling")
    expect scenarios.read_file("film/frame-0003.svg") is none
    expect run_command("fork --svg fork").exit_code == 3
  })
}

test "a show in which nothing can be laid still has frames and a report" with scenarios {
  with_tool(() => {
    ended = run_command("--size 1", input: "floor 2000 200\ndepot 100,100\nstart a 500,100 900,100")
    expect ended.exit_code == 1 and ended.stdout.contains("Took 0 dominoes")
    expect ended.stdout.starts_with("Laying, 0:00:00: 0 standing\n###\n#D#\n###\n")
  })
}

test "a branch that's out of reach is reported, with what that leaves standing" with scenarios {
  with_tool(() => {
    ended = report_on("start a 1800,20 1800,400 *x\nstart b 900,500 1300,500 *x")
    expect ended.exit_code == 1
    expect ended.stdout.contains("Out of the cart's reach\n  a  2 dominoes from 1800,20 to 1800,4")
    expect ended.stdout.contains("Left standing\n  a  ") and ended.stdout.contains("INCOMPLETE")
    expect ended.stdout.contains("a at 1800,400  never")
  })
}

test "a finale that spacing can't balance is a flaw, unless it's tolerated" with scenarios {
  with_tool(() => {
    uneven = "start a 500,300 880,300 *x\nstart b 500,700 1900,700 *x\n"
    (strict, lax) = (report_on(uneven), report_on("{uneven}tolerance 520"))
    expect strict.exit_code == 1 and strict.stdout.contains("APART by 5")
    expect lax.exit_code == 0 and lax.stdout.contains("together, within 5")
  })
}

test "one finale uses its tolerance if that lets another coincide" with scenarios {
  with_tool(() => {
    ended = report_on("""
      tolerance 100
      start a 200,300 900,300 *x 1300,300 *y
      start b 200,700 900,700 *x 1800,700 *y
      """)
    expect ended.exit_code == 0 and ended.stdout.count("together") == 2
  })
}

test "a finale that can't coincide anyway doesn't spoil one that can" with scenarios {
  with_tool(() => {
    ended = report_on("""
      start a 200,300 300,300 *x 900,300 *y
      start b 200,700 1200,700 *x
      start c 1400,300 1810,300 *y
      """)
    expect ended.stdout.count("APART") == 1 and ended.stdout.count("together, within 0 ms") == 1
  })
}

test "a run that's cut short by another falling into its side is a flaw" with scenarios {
  with_tool(() => {
    ended = run_command("", input: """
      floor 4000 300
      depot 1923,206
      start a 2434,190 2332,77 *f
      branch b from a 1967,112 1645,79 1344,73 1078,250
      start c 757,248 1099,198 *f
      tolerance 100
      """)
    expect ended.exit_code == 1 and ended.stdout.contains("Left standing\n  b  3 dominoes")
  })
}

test "the supply has to cover the drawing" with scenarios {
  with_tool(() => {
    pair = "start a 500,500 520,500\n"
    expect report_on("{pair}supply 2").stdout
      .contains("Took 2 dominoes from the supply, and laid 2.")
    expect report_on("{pair}supply 1")
      == refusal("the drawing needs 2 dominoes, but the supply has 1")
  })
}

test "input that can't be used is refused" with scenarios {
  with_tool(() => {
    expect run_command("x") == refusal(`"x": no such file or folder`)
    expect report_on("hopper") == refusal("line 3: expected hopper COUNT")
    scenarios.write_file("binary", [u8(0xff)])
    expect run_command("binary") == refusal("the drawing isn't UTF-8 text")
  })
}

test "of two mistakes, the one in the runs is reported before the depot's" with scenarios {
  with_tool(() => {
    crossing = "start a 150,100 900,100\nstart b 700,20 700,700"
    expect report_on(crossing).stderr.starts_with("dominocart: line 4: b runs into a")
    expect report_on("start a 150,100 900,100\nstart b 700,300 700,1000")
      == refusal("line 4: b runs into a wall at 700,1000")
  })
}
