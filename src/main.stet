// The command: reads the options, runs the survey and prints the report or a trace.
import cli
import io
import ./options { Options }
import ./report
import ./trace

// Returns `exit_code`, unless the text couldn't be written.
fn finish(text: Str, exit_code: u8) -> u8 {
  claim if io.with_stdout failed _ {
    result == 3
  } else {
    result == exit_code and io.printed() == text.bytes
  }

  io.with_stdout(print => print(text)) catch e {
    return io.report(3, "settle: the output is incomplete: {e}")
  }

  exit_code
}

fn main() -> u8 {
  // What's printed is the report on the survey that the options describe, or the trace of it.
  claim before finish(text, exit_code) {
    any cli.read<Options>(_, _, _, _, _) returned asked {
      if asked.trace is some(number) {
        text == trace.trace_text(asked.survey(), number) and exit_code == 0
      } else {
        compared = asked.survey().compare()
        text == report.comparison_text(asked.survey(), compared)
          and exit_code == if compared.recommended is none { 1 } else { 0 }
      }
    }
  }

  chosen = cli.read<Options>("settle") catch e { return cli.report(e) }
  survey = chosen.survey()
  if chosen.trace is some(number) { return finish(trace.trace_text(survey, number), 0) }

  outcome = survey.compare()
  finish(report.comparison_text(survey, outcome), if outcome.recommended is none { 1 } else { 0 })
}
