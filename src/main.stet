// The command: reads the options, runs the study and prints the report.
import cli
import io
import ./options { Options }
import ./report

fn main() -> u8 {
  chosen = cli.read<Options>("settle") catch e { return cli.report(e) }
  study = chosen.study()
  comparison = study.compare()
  io.with_stdout(print => print(report.comparison_text(study, comparison))) catch e {
    return io.report(3, "settle: the output is incomplete: {e}")
  }

  if comparison.recommended is none { 1 } else { 0 }
}
