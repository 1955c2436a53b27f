import ./benches { careful, still_room, study_of, usual_bench }
import ./study { Hold, Score }
import ./units { Span }

test "the table of waits gives the median, the 95th percentile and the longest wait" {
  // Of 222 weighings, 200 aren't overloads. Each of those waits a tick longer than the last.
  bench = Bench { ..usual_bench(), duration: Span { ticks: 240 } }
  study = Study { ..study_of([careful()]), bench, weighings: 222 }
  ticks = List.filled_by(200, index => index + 1)
  score = Score {
    waits: ticks,
    unmarked: 0,
    total_wait: ticks.sum(),
    false_approvals: 1234,
    hold: Hold { readings: ticks.sum(wait => 241 - wait), lapses: 1 },
  }

  text = waiting_times(plain_layout.wait_columns, study, [survey.found(none, 1, [score])])
  expect text.lines()[2].words().list()[3..] == ["5.00", "9.50", "10.00", "0", "1234", "99%"]
}

test "the recommendation gives the number of weighings, the mean wait and the risk" {
  plain = Survey.plain(Study { ..study_of([careful()]), weighings: 4 }, still_room())
  outcome = plain.compare()
  expect outcome.findings[0].comparison.scores[0].waits == [67, 68, 68, 69]
  expect recommendation(plain_layout, plain.study, outcome).lines()[1..] == [
    "It marked 4 of 4 weighings, with a mean wait of 3.40 s and no false approval.",
    "It could still be wrong in up to 52.72% of weighings that last 6s (95% confidence). More --weighings narrow that.",
    "That is for a mix of samples. The bound is 63.16% for solids alone, and 95.00% for evaporating samples alone.",
  ]
}
