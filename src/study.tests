import ./benches { brisk, candidate, careful, endless, lively_room, reckless, still_room, study_of }

test "a weighing with no mark counts as its whole duration, and an overload doesn't count" {
  expect study_of([endless(), reckless()]).compare(still_room()).scores[0]
    == Score { waits: [], unmarked: 9, total_wait: 9 * 120, false_approvals: 0 }
}

test "giving up on weighings doesn't make a candidate look quick" {
  quitter = Trial {
    sample: Sample { kind: :solid, nanograms: 1 },
    verdicts: [marked_at(none), marked_at(29)],
  }

  easy = Trial { ..quitter, verdicts: [marked_at(9), marked_at(19)] }
  scores = [score([quitter, easy], 0, 100), score([quitter, easy], 1, 100)]
  expect scores[0] == Score {
    waits: [10],
    unmarked: 1,
    total_wait: 110,
    false_approvals: 0,
    hold: Hold { readings: 91 },
  }

  expect scores[1] == Score {
    waits: [20, 30],
    unmarked: 0,
    total_wait: 50,
    false_approvals: 0,
    hold: Hold { readings: 71 + 81 },
  }
}

fn marked_at(first_stable_tick: Int?) -> Verdict {
  Verdict { first_stable_tick, false_approvals: [] }
}

test "a candidate's score doesn't depend on its rivals" {
  seed = each(1, 2)
  alone = study_of([brisk()], seed).compare(lively_room())
  crowded = study_of([reckless(), careful(), brisk()], seed).compare(lively_room())
  expect alone.scores[0] == crowded.scores[2]
}

test "even a test that passes anything never marks an overload" {
  study = Study { ..study_of([candidate("mean:50ms:1", "band:50ms:99999999")]), weighings: 50 }

  for trial in study.compare(lively_room()).trials {
    expect (trial.verdicts[0].first_stable_tick is none) == (trial.sample.kind is :overload)
  }
}
