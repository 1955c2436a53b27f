import ./benches { bench_in, mass, still_room }
import ./stability { Limit }
import ./study { Comparison, Hold }
import ./units { Span }

fn study_of(candidates: Int) -> Study {
  candidate = Candidate {
    filter: :mean(Span { ticks: 1 }, 1),
    stability: :band(Span { ticks: 1 }, Limit { digits: 0 }),
  }

  Study {
    bench: bench_in(still_room()),
    weighings: 1,
    step: mass("0.1mg"),
    tolerance: mass("0.2mg"),
    candidates: List.filled(candidates, candidate),
  }
}

// The outcome of a plain run whose first candidate was recommended with this score.
fn won_with(score: Score, trials: [Trial] = []) -> Outcome {
  site = Site { name: "", share: 1, room: still_room() }
  findings: List<Finding> = [Finding { site, comparison: Comparison { trials, scores: [score] } }]
  Outcome { findings, standings: [survey.standing(findings, 0)], recommended: 0 }
}

test "a wait that may be longer than it was watched for says so" {
  score = Score { waits: [10, 20, 30], unsettled: 1, total_wait: 180, false_approvals: 0 }
  expect mean_wait(score) == ">2.25"
  expect [50, 75, 76, 100].map(percent => percentile_wait(study_of(1), score, percent))
    == ["1.00", "1.50", ">6.00", ">6.00"]
}

type Wait = Int where 1 <= it <= 120

test "a printed mean holds, however soon the missing marks would have come" (
  waits: List<Wait>,
  unsettled: u8,
) {
  count = waits.size + unsettled
  if count == 0 { return }
  marked = waits.map(wait => Int(wait)).sorted()
  total_wait = marked.sum() + 120 * Int(unsettled)
  text = mean_wait(Score { waits: marked, unsettled, total_wait, false_approvals: 0 })

  // These totals are in hundredths of a second, of which a tick has five.
  printed = count * (decimal.read(text.trim_prefix(">"), 2) else panic("not a time"))
  watched = 5 * total_wait
  expect text.starts_with(">") == (unsettled > 0)
  if unsettled > 0 {
    expect watched - count < printed <= watched
  } else {
    expect 2 * (printed - watched).abs() <= count
  }
}

test "the summary gives the median, the 95th percentile and the longest wait" {
  waits = List.filled_by(200, index => index + 1)
  score = Score {
    waits,
    unsettled: 0,
    total_wait: waits.sum(),
    false_approvals: 1234,
    hold: Hold { readings: 1000, lapses: 1 },
  }

  text = waiting_times(Survey.plain(study_of(1)), won_with(score).findings)
  expect text.lines()[2].words().list()[3..] == ["5.00", "9.50", "10.00", "0", "1234", "99%"]
}

test "the recommendation gives the number of weighings, the mean wait and the risk" {
  score = Score { waits: [10, 20, 30, 120], unsettled: 0, total_wait: 180, false_approvals: 0 }
  trials = Study { ..study_of(1), weighings: 4 }.compare().trials
  text = recommendation(Survey.plain(study_of(1)), won_with(score, trials))
  expect text.lines()[1..] == [
    "It marked 4 of 4 weighings, with a mean wait of 2.25 s and no false approval.",
    "It could still be wrong in up to 52.72% of weighings that last 6s (95% confidence). More --weighings narrow that.",
    "That is for a mix of samples. The bound is 63.16% for solids alone, and 95.00% for evaporating samples alone.",
  ]
}

test "a clean record means less when there were more candidates" {
  expect unseen_percent(study_of(1), 300).is_near(1.0, 0.01)  // the rule of three
  expect unseen_percent(study_of(20), 300).is_near(2.0, 0.03)
}

test "a long clean record doesn't promise that the candidate is never wrong" {
  (count, percent) = each((63_000, "0.0048"), (20_700, "0.015"))
  score = Score {
    waits: List.filled(count, 1),
    unsettled: 0,
    total_wait: count,
    false_approvals: 0,
  }

  text = recommendation(Survey.plain(study_of(1)), won_with(score))
  expect text.contains("It could still be wrong in up to {percent}% of weighings")
}

test "a bound that's just above a printed figure is rounded up to the next" {
  // To more digits, it's 0.00000550000000215%.
  expect upper_bound_text(unseen_percent(study_of(1), 54_467_858)) == "0.0000056"
}

type Weighings = Int where 1 <= it <= 1_000_000_000
type Candidates = Int where 1 <= it <= 1000

test "the printed risk is one that the clean record supports" (
  weighings: Weighings,
  candidates: Candidates,
) {
  // The risk needs only the number of weighings, and `unsettled` gives that without a huge list.
  score = Score { waits: [1], unsettled: weighings - 1, total_wait: weighings, false_approvals: 0 }
  text = recommendation(Survey.plain(study_of(candidates)), won_with(score))
  rate = printed_percent(text) / 100.0

  // If every candidate were wrong that often, at most 5% of studies would find a clean one.
  expect rate <= 1.0
  expect F64(candidates) * chance_of_no_mistake(rate, weighings) <= 0.05 + 1.0e-12

  // That isn't so of a rate that's a tenth lower.
  expect F64(candidates) * chance_of_no_mistake(0.9 * rate, weighings) > 0.05
}

test "a figure isn't printed until there are enough weighings to support it" {
  candidates = each(1, 2, 3, 16, 250, 1000)
  study = study_of(candidates)

  // These are all the figures from 0.99% down to 0.00000010%, which takes billions of weighings.
  for places in 2..=8 {
    for digits in 10..100 {
      percent = F64.from_decimal(digits, -places)
      needed = (0.05 / F64(candidates)).ln() / (-percent / 100.0).log1p()
      too_few = needed.floor().to_int() else panic("too many weighings")
      text = upper_bound_text(unseen_percent(study, too_few))
      expect text.to_float() is some(printed) and printed > percent
      expect upper_bound_text(unseen_percent(study, too_few + 1)).to_float() == percent
    }
  }
}

fn chance_of_no_mistake(rate: F64, weighings: Int) -> F64 {
  (F64(weighings) * (-rate).log1p()).exp()
}

fn printed_percent(text: Str) -> F64 {
  rest = text.cut_text("wrong in up to ").1 else panic("no risk is given")
  rest.cut('%').0.to_float() else panic("the risk isn't a number")
}

expect [250_000, -1].map(error => error_milligrams(error)) == ["+0.250000", "-0.000001"]
