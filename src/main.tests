// Runs the real main on a simulated machine. The tests in command/ do that for each subject.
import server/scenarios { CommandResult, run_command }

const fork: Str = embed "../examples/fork.txt"
pub const fork_report: Str = embed "../test/fork.report"

// A drawing that needs some other floor spells it out.
pub const hall = "floor 6000 2000\ndepot 200,200\n"

pub fn with_tool(scene: fn()) {
  scenarios.run(main, autostart: false, files: [("fork", fork)], scene)
}

pub fn refusal(message: Str) -> CommandResult {
  CommandResult { exit_code: 2, stderr: "dominocart: {message}\n" }
}

test "a flawless show has its order, refills, arrivals and finales" with scenarios {
  with_tool(() => {
    expect run_command("fork --frames 0") == CommandResult { stdout: fork_report }
  })
}
