import ./benches { brisk, careful, lively_room, reckless, still_room, study_in }

// A score with two weighings.
fn waited(ticks: Int, unsettled: Int = 0, false_approvals: Int = 0) -> Score {
  Score {
    waits: List.filled(2 - unsettled, ticks),
    unsettled,
    total_wait: 2 * ticks,
    false_approvals,
  }
}

// What a room found, for tests that need only its scores.
pub fn found(name: Str, share: Share, scores: [Score]) -> Finding {
  Finding {
    site: Site { name, share, room: still_room() },
    comparison: Comparison { trials: [], scores },
  }
}

fn winner_of_two(findings: [Finding]) -> Int? {
  recommend([0, 1].map(at => standing(findings, at)))
}

test "any room rules out by a false approval, and only a working one by a missing mark" {
  findings = [
    found("wrong-idle", 0, [waited(10, false_approvals: 1)]),
    found("slow-idle", 0, [waited(10, unsettled: 2)]),
    found("clean", 2, [waited(20)]),
    found("slow", 3, [waited(30, unsettled: 1)]),
    found("wrong", 1, [waited(40, false_approvals: 1)]),
  ]
  expect standing(findings, 0) == Standing {
    marked: 5,
    unsettled: 1,
    weighted_wait: 2 * 40 + 3 * 60 + 80,
    weighted_count: 12,
    ruled_out_in: ["wrong-idle", "slow", "wrong"],
  }
}

test "the shares decide between candidates that are quick in different rooms" {
  (share, winner) = each((0, 1), (2, 1), (3, 0), (4, 0))  // 3 is a tie
  lab = found("lab", share, [waited(10), waited(11)])
  bench = found("bench", 1, [waited(23), waited(20)])
  expect winner_of_two([lab, bench]) == winner
  expect winner_of_two([bench, lab]) == winner
}

test "a lead that's too small to print still wins" {
  lab = found("lab", 1000, [waited(10), waited(10)])
  expect winner_of_two([lab, found("bench", 1, [waited(21), waited(20)])]) == 1
}

test "none is recommended if each candidate is ruled out somewhere" {
  lab = found("lab", 1, [waited(10, unsettled: 1), waited(10)])
  floor = found("floor", 0, [waited(10), waited(10, false_approvals: 1)])
  expect winner_of_two([lab, floor]) is none
}

test "each room is compared as it would be alone, in whatever order" {
  candidates = [reckless(), brisk(), careful()]
  still = Site { name: "still", share: 2, room: still_room() }
  lively = Site { name: "lively", share: 0, room: lively_room() }
  sites: List<Site> = if each(true, false) { [still, lively] } else { [lively, still] }
  outcome = Survey { base: study_in(still_room(), candidates), sites }.compare()
  expect outcome.findings
    == sites.map(site => Finding { site, comparison: study_in(site.room, candidates).compare() })
}
