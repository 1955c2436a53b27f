// The command: reads the options, runs the study and prints the report or a trace.
import cli
import io
import ./options { Options }
import ./report
import ./trace

// Returns `exit_code`, unless the text couldn't be written.
fn finish(text: Str, exit_code: u8) -> u8 {
  io.with_stdout(print => print(text)) catch e {
    return io.report(3, "settle: the output is incomplete: {e}")
  }

  exit_code
}

fn main() -> u8 {
  chosen = cli.read<Options>("settle") catch e { return cli.report(e) }
  study = chosen.study()
  if chosen.trace is some(number) { return finish(trace.trace_text(study, number), 0) }

  comparison = study.compare()
  finish(
    report.comparison_text(study, comparison),
    if comparison.recommended is none { 1 } else { 0 },
  )
}
