import ./benches { brisk, candidate, careful, endless, lively_room, reckless, still_room, study_in }
import ./survey { Finding, Site, Survey }
import ./units { Span }

fn recommended(study: Study) -> Int? { Survey.plain(study).compare().recommended }

test "the quickest candidate loses if it's ever wrong" {
  study = study_in(still_room(), [reckless(), careful(), brisk()])
  comparison = study.compare()
  expect comparison.scores[0].total_wait < comparison.scores[1].total_wait
  expect comparison.scores.map(each_score => each_score.false_approvals > 0) == [true, false, false]
  expect recommended(study) == 2
}

test "a candidate that never shows the mark isn't recommended" {
  study = study_in(still_room(), [endless(), reckless()])
  expect study.compare().scores[0]
    == Score { waits: [], unsettled: 9, total_wait: 9 * 120, false_approvals: 0 }
  expect recommended(study) is none
}

test "a tie goes to the earlier candidate" {
  expect recommended(study_in(still_room(), [careful(), brisk(), brisk()])) == 1
}

test "of the candidates that qualify, the quickest wins wherever it's listed" {
  var candidates: List<Candidate> = [careful(), endless(), reckless()]
  at = each(0..=3)
  candidates.insert(at, brisk())
  expect recommended(study_in(still_room(), candidates)) == at
}

test "giving up on weighings doesn't make a candidate look quick" {
  quitter = Trial {
    sample: Sample { kind: :solid, nanograms: 1 },
    verdicts: [settled(none), settled(29)],
  }

  easy = Trial { ..quitter, verdicts: [settled(9), settled(19)] }
  scores = [score([quitter, easy], 0, 100), score([quitter, easy], 1, 100)]
  expect scores[0] == Score {
    waits: [10],
    unsettled: 1,
    total_wait: 110,
    false_approvals: 0,
    hold: Hold { readings: 91 },
  }

  expect scores[1] == Score {
    waits: [20, 30],
    unsettled: 0,
    total_wait: 50,
    false_approvals: 0,
    hold: Hold { readings: 71 + 81 },
  }

  site = Site { name: "", share: 1, room: still_room() }
  findings = [Finding { site, comparison: Comparison { trials: [], scores } }]
  expect survey.recommend([0, 1].map(at => survey.standing(findings, at))) == 1
}

fn settled(first_stable_tick: Int?) -> Verdict {
  Verdict { first_stable_tick, false_approvals: [] }
}

// Most watches of these lengths end while some of the weighings are still waiting for the mark.
type ShortWatch = Int where 10 <= it <= 80

test "the recommended candidate's waits are the ones that a longer watch finds" (
  seed: Int,
  ticks: ShortWatch,
) {
  room = each(still_room(), lively_room())
  long = study_in(room, [brisk(), careful()], seed)
  short = Study { ..long, bench: Bench { ..long.bench, duration: Span { ticks } } }
  outcome = Survey.plain(short).compare()
  best = outcome.recommended else return
  comparison = outcome.findings[0].comparison
  longer = long.compare().scores[best]
  expect comparison.scores[best].waits == longer.waits
  expect comparison.scores[best].total_wait == longer.total_wait
}

test "a candidate's score doesn't depend on its rivals" {
  seed = each(1, 2)
  alone = study_in(lively_room(), [brisk()], seed).compare()
  crowded = study_in(lively_room(), [reckless(), careful(), brisk()], seed).compare()
  expect alone.scores[0] == crowded.scores[2]
}

test "even a test that passes anything never marks an overload" {
  study = Study {
    ..study_in(lively_room(), [candidate("mean:50ms:1", "band:50ms:99999999")]),
    weighings: 50,
  }

  for trial in study.compare().trials {
    expect (trial.verdicts[0].first_stable_tick is none) == (trial.sample.kind is :overload)
  }
}
