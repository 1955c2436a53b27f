// Runs the real main on a simulated machine. The tests that use this are in the main_*.tests files,
// one for each subject.
import server/scenarios { CommandResult, run_command }
import ./audit

// Runs the command on a new machine.
pub fn settle(arguments: Str) -> CommandResult {
  var result = CommandResult {}
  scenarios.run(main, autostart: false, () => { result = run_command(arguments) })
  result
}

// What a run gives if it prints this text, and recommends a candidate or is a trace.
pub fn success(stdout: Str) -> CommandResult { CommandResult { stdout } }

// What a run gives if it prints this report, and can't recommend any candidate.
pub fn no_winner(stdout: Str) -> CommandResult { CommandResult { exit_code: 1, stdout } }

// Runs the command with --trace, and reads back what its first candidate showed.
pub fn traced(number: Int, options: Str) -> audit.Trace {
  audit.read_trace(settle("--trace {number} {options}").stdout)
}
