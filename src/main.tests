// Runs the real main on a simulated machine. The tests that do so are in command/, by topic.
import server/scenarios { CommandResult, run_command }

with scenarios

// Runs the command, with `log` as its standard input.
pub fn run(options: Str, log: Str, files: [(Str, [u8])] = []) -> CommandResult {
  var outcome: CommandResult? = none
  scenarios.run(main, autostart: false, files: files, () => {
    outcome = run_command(options, input: log)
  })

  outcome else panic("the scene has run")
}

// The same for a command that has to succeed.
pub fn report_of(options: Str, log: Str) -> Text {
  outcome = run(options, log)
  expect outcome.exit_code == 0 and outcome.stderr == ""
  outcome.stdout
}
