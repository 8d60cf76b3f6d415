// What the tests in command/ share. They run the real main on a simulated machine.
import server/scenarios { CommandResult, run_command }

pub fn with_tool(scene: fn()) { scenarios.run(main, autostart: false, scene) }

pub fn refusal(message: Str) -> CommandResult {
  CommandResult { exit_code: 2, stderr: "alloys: {message} (see --help)\n" }
}

// The line on the point of separation. With --compare, that's elsewhere.
pub fn conclusion_in(run: CommandResult) -> Text { run.stdout.lines().last_items(2)[0] }

pub fn conclusion_of(options: Str) -> Text { conclusion_in(run_command(options)) }
