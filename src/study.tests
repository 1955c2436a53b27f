import ./benches { bench_in, lively_room, mass, still_room }
import ./filter { Filter }
import ./stability { Test }
import ./units { Span }
import ./weighing { Room }

fn candidate(filter_text: Str, test_text: Str) -> Candidate {
  Candidate {
    filter: Filter.read(filter_text) else panic("not a filter"),
    stability: Test.read(test_text) else panic("not a test"),
  }
}

fn study_in(room: Room, candidates: [Candidate], seed: Int = 1) -> Study {
  Study {
    bench: bench_in(room, seed),
    weighings: 10,
    step: mass("0.1mg"),
    tolerance: mass("0.2mg"),
    candidates,
  }
}

fn reckless() -> Candidate { candidate("lowpass:250ms:1", "band:50ms:1000") }
fn brisk() -> Candidate { candidate("mean:250ms:2", "band:500ms:1") }
fn careful() -> Candidate { candidate("mean:1s:2", "band:1s:1") }
fn endless() -> Candidate { candidate("mean:1s:2", "band:10s:1") }

test "the quickest candidate loses if it's ever wrong" {
  comparison = study_in(still_room(), [reckless(), careful(), brisk()]).compare()
  expect comparison.scores[0].total_wait < comparison.scores[1].total_wait
  expect comparison.scores.map(each_score => each_score.false_approvals > 0) == [true, false, false]
  expect comparison.recommended == 2
}

test "a candidate that never shows the mark isn't recommended" {
  comparison = study_in(still_room(), [endless(), reckless()]).compare()
  expect comparison.scores[0]
    == Score { waits: [], unsettled: 9, total_wait: 9 * 120, false_approvals: 0 }
  expect comparison.recommended is none
}

test "a tie goes to the earlier candidate" {
  expect study_in(still_room(), [careful(), brisk(), brisk()]).compare().recommended == 1
}

test "of the candidates that qualify, the quickest wins wherever it's listed" {
  var candidates: List<Candidate> = [careful(), endless(), reckless()]
  at = each(0..=3)
  candidates.insert(at, brisk())
  expect study_in(still_room(), candidates).compare().recommended == at
}

test "giving up on weighings doesn't make a candidate look quick" {
  quitter = Trial {
    sample: Sample { kind: :solid, nanograms: 1 },
    verdicts: [settled(none), settled(29)],
  }

  easy = Trial { ..quitter, verdicts: [settled(9), settled(19)] }
  scores = [score([quitter, easy], 0, 100), score([quitter, easy], 1, 100)]
  expect scores[0] == Score { waits: [10], unsettled: 1, total_wait: 110, false_approvals: 0 }
  expect scores[1] == Score { waits: [20, 30], unsettled: 0, total_wait: 50, false_approvals: 0 }
  expect recommend(scores) == 1
}

fn settled(first_stable_tick: Int?) -> Verdict {
  Verdict { first_stable_tick, false_approvals: [] }
}

// Most watches of these lengths end while some of the weighings are still waiting for the mark.
type ShortWatch = Int where 10 <= it <= 80

test "the recommended candidate's waits are the ones that a longer watch finds" (
  seed: Int,
  ticks: ShortWatch,
) {
  room = each(still_room(), lively_room())
  long = study_in(room, [brisk(), careful()], seed)
  short = Study { ..long, bench: Bench { ..long.bench, duration: Span { ticks } } }
  comparison = short.compare()
  best = comparison.recommended else return
  longer = long.compare().scores[best]
  expect comparison.scores[best].waits == longer.waits
  expect comparison.scores[best].total_wait == longer.total_wait
}

test "a candidate's score doesn't depend on its rivals" {
  seed = each(1, 2)
  alone = study_in(lively_room(), [brisk()], seed).compare()
  crowded = study_in(lively_room(), [reckless(), careful(), brisk()], seed).compare()
  expect alone.scores[0] == crowded.scores[2]
}

test "even a test that passes anything never marks an overload" {
  study = Study {
    ..study_in(lively_room(), [candidate("mean:50ms:1", "band:50ms:99999999")]),
    weighings: 50,
  }

  for trial in study.compare().trials {
    expect (trial.verdicts[0].first_stable_tick is none) == (trial.sample.kind is :overload)
  }
}
