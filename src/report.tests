import ./benches { bench_in, careful, mass, still_room, study_in }
import ./stability { Limit }
import ./study { Comparison, Hold }
import ./units { Span }

fn study_of(candidates: Int) -> Study {
  candidate = Candidate {
    filter: :mean(Span { ticks: 1 }, 1),
    stability: :band(Span { ticks: 1 }, Limit { digits: 0 }),
  }

  Study {
    bench: bench_in(still_room()),
    weighings: 1,
    step: mass("0.1mg"),
    tolerance: mass("0.2mg"),
    candidates: List.filled(candidates, candidate),
  }
}

// The outcome of a plain run whose first candidate was recommended with this score.
fn won_with(score: Score) -> Outcome {
  site = Site { name: "", share: 1, room: still_room() }
  findings: List<Finding> = [
    Finding { site, comparison: Comparison { trials: [], scores: [score] } },
  ]
  Outcome { findings, standings: [survey.standing(findings, 0)], recommended: 0 }
}

test "a wait that may be longer than it was watched for says so" {
  score = Score { waits: [10, 20, 30], unsettled: 1, total_wait: 180, false_approvals: 0 }
  expect mean_wait(score) == ">2.25"
  expect [50, 75, 76, 100].map(percent => percentile_wait(study_of(1), score, percent))
    == ["1.00", "1.50", ">6.00", ">6.00"]
}

type Wait = Int where 1 <= it <= 120

test "a printed mean holds, however soon the missing marks would have come" (
  waits: List<Wait>,
  unsettled: u8,
) {
  count = waits.size + unsettled
  if count == 0 { return }
  marked = waits.map(wait => Int(wait)).sorted()
  total_wait = marked.sum() + 120 * Int(unsettled)
  text = mean_wait(Score { waits: marked, unsettled, total_wait, false_approvals: 0 })

  // These totals are in hundredths of a second, of which a tick has five.
  printed = count * (decimal.read(text.trim_prefix(">"), 2) else panic("not a time"))
  watched = 5 * total_wait
  expect text.starts_with(">") == (unsettled > 0)
  if unsettled > 0 {
    expect watched - count < printed <= watched
  } else {
    expect 2 * (printed - watched).abs() <= count
  }
}

test "the summary gives the median, the 95th percentile and the longest wait" {
  waits = List.filled_by(200, index => index + 1)
  score = Score {
    waits,
    unsettled: 0,
    total_wait: waits.sum(),
    false_approvals: 1234,
    hold: Hold { readings: 1000, lapses: 1 },
  }

  text = waiting_times(Survey.plain(study_of(1)), won_with(score).findings)
  expect text.lines()[2].words().list()[3..] == ["5.00", "9.50", "10.00", "0", "1234", "99%"]
}

test "the recommendation gives the number of weighings, the mean wait and the risk" {
  plain = Survey.plain(Study { ..study_in(still_room(), [careful()]), weighings: 4 })
  outcome = plain.compare()
  expect outcome.findings[0].comparison.scores[0].waits == [67, 68, 68, 69]
  expect recommendation(plain, outcome).lines()[1..] == [
    "It marked 4 of 4 weighings, with a mean wait of 3.40 s and no false approval.",
    "It could still be wrong in up to 52.72% of weighings that last 6s (95% confidence). More --weighings narrow that.",
    "That is for a mix of samples. The bound is 63.16% for solids alone, and 95.00% for evaporating samples alone.",
  ]
}

expect [250_000, -1].map(error => error_milligrams(error)) == ["+0.250000", "-0.000001"]
