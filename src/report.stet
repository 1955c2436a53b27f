// Words a comparison for the terminal. The summary comes last, so that it stays on the screen.
import decimal
import unicode { Align }
import ./display { Candidate, grams }
import ./study { Comparison, Score, Study }
import ./units { exact_grams, seconds }
import ./weighing { Bench }

pub fn comparison_text(study: Study, comparison: Comparison) -> Text {
  sections = [
    settings(study),
    false_approvals(study, comparison),
    waiting_times(study, comparison),
    recommendation(study, comparison),
  ]

  sections.join("\n")
}

fn settings(study: Study) -> Text {
  Bench { design, room, duration, seed } = study.bench
  """
    Balance: {design.capacity} in steps of {study.step}, servo {design.servo_hz} Hz, damping {design.servo_damping}
    Room:    vibration {room.vibration} um/s^2, draft {room.draft}, noise {room.noise}, evaporation up to {room.evaporation}/s
    Trials:  {study.weighings.with_noun("weighing", "weighings")} of {duration} from seed {seed}, with a tolerance of {study.tolerance}

    """
}

fn false_approvals(study: Study, comparison: Comparison) -> Text {
  var rows = List<List<Text>>()
  for at, candidate in study.candidates {
    for index, trial in comparison.trials {
      for approval in trial.verdicts[at].false_approvals {
        rows.push([
          "{candidate.filter}",
          "{candidate.stability}",
          "{index + 1}",
          trial.sample.kind.name,
          seconds(approval.first_tick + 1),
          seconds(approval.last_tick + 1),
          grams(approval.worst.shown, study.step),
          exact_grams(approval.worst.true_load),
          error_milligrams(approval.worst.error()),
        ])
      }
    }
  }

  if rows.is_empty() { return "False approvals: none\n" }
  heading: List<Text> = [
    "filter", "test", "weighing", "sample", "from s", "to s", "shown g", "true g", "error mg",
  ]
  alignments: List<Align> = [:left, :left, :right, :left, :right, :right, :right, :right, :right]
  "False approvals, each with its worst reading:\n"
    + unicode.format_table([heading] + rows, alignments)
}

fn error_milligrams(nanograms: Int) -> Text {
  "{if nanograms > 0 { "+" } else { "" }}{decimal.text(nanograms, 6)}"
}

fn waiting_times(study: Study, comparison: Comparison) -> Text {
  var rows: List<List<Text>> = [
    ["filter", "test", "mean", "median", "95%", "longest", "no mark", "false"],
  ]
  for at, candidate in study.candidates {
    score = comparison.scores[at]
    rows.push([
      "{candidate.filter}",
      "{candidate.stability}",
      mean_wait(score),
      percentile_wait(study, score, 50),
      percentile_wait(study, score, 95),
      percentile_wait(study, score, 100),
      "{score.unsettled}",
      "{score.false_approvals}",
    ])
  }

  alignments: List<Align> = [:left, :left, :right, :right, :right, :right, :right, :right]
  "Seconds until the stable mark, leaving out overloads:\n" + unicode.format_table(rows, alignments)
}

// The first weighing is never an overload, so this is at least 1.
fn timed_weighings(score: Score) -> Int { score.waits.size + score.unsettled }

// If a weighing ended without a mark, the real mean is longer than this, which ">" shows.
fn mean_wait(score: Score) -> Text {
  mean = F64(score.total_wait) * units.tick_seconds / F64(timed_weighings(score))
  "{if score.unsettled > 0 { ">" } else { "" }}{mean.to_fixed(2)}"
}

// The shortest wait within which this percentage of the weighings got their mark.
fn percentile_wait(study: Study, score: Score, percent: Int) -> Text {
  rank = (timed_weighings(score) * percent).ceil_div(100)
  if rank > score.waits.size {
    ">{seconds(study.bench.duration.ticks)}"
  } else {
    seconds(score.waits[rank - 1])
  }
}

fn recommendation(study: Study, comparison: Comparison) -> Text {
  best = comparison.recommended
    else return "Recommended: none. Every candidate approved a wrong reading or never showed the mark.\n"

  candidate = study.candidates[best]
  score = comparison.scores[best]
  """
    Recommended: --filter {candidate.filter} --test {candidate.stability}
    It marked {score.waits.size} of {timed_weighings(score)} weighings, with a mean wait of {mean_wait(score)} s and no false approval.
    It could still be wrong in up to {unseen_percent(study, score).to_fixed(2)}% of weighings (95% confidence). More --weighings narrow that.

    """
}

// The highest rate of wrong weighings that could have gone unseen. The 5% risk is shared among the
// candidates, since with enough of them one would have a clean record by luck.
fn unseen_percent(study: Study, score: Score) -> F64 {
  risk = 0.05 / F64(study.candidates.size)
  100.0 * (1.0 - risk.pow(1.0 / F64(timed_weighings(score))))
}
