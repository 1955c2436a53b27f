import ./benches { brisk, careful, endless, lively_room, reckless, still_room, study_of }
import ./room { Share }
import ./units { Span }
import ./weighing { Bench }

// A score with two weighings.
fn waited(ticks: Int, unmarked: Int = 0, false_approvals: Int = 0) -> Score {
  Score {
    waits: List.filled(2 - unmarked, ticks),
    unmarked,
    total_wait: 2 * ticks,
    false_approvals,
  }
}

// What a room found, for tests that need only its scores.
pub fn found(name: Str?, share: Share, scores: [Score]) -> Finding {
  Finding {
    room: Room { name, share, conditions: still_room() },
    comparison: Comparison { trials: [], scores },
  }
}

fn winner_of_two(findings: [Finding]) -> Int? {
  recommend([0, 1].map(at => standing(findings, at)))
}

fn winner_in_still_room(candidates: [Candidate]) -> Int? {
  Survey.plain(study_of(candidates), still_room()).compare().recommended
}

test "the quickest candidate loses if it's ever wrong" {
  candidates = [reckless(), careful(), brisk()]
  comparison = study_of(candidates).compare(still_room())
  expect comparison.scores[0].total_wait < comparison.scores[1].total_wait
  expect comparison.scores.map(each_score => each_score.false_approvals > 0) == [true, false, false]
  expect winner_in_still_room(candidates) == 2
}

test "a tie goes to the earlier candidate" {
  expect winner_in_still_room([careful(), brisk(), brisk()]) == 1
}

test "of the candidates that qualify, the quickest wins wherever it's listed" {
  var candidates: List<Candidate> = [careful(), endless(), reckless()]
  at = each(0..=3)
  candidates.insert(at, brisk())
  expect winner_in_still_room(candidates) == at
}

test "a candidate that never shows the mark isn't recommended" {
  expect winner_in_still_room([endless(), reckless()]) is none
}

test "a candidate that gives up on a weighing loses, however quick it is in the others" {
  quitter = Score { waits: [10], unmarked: 1, total_wait: 110, false_approvals: 0 }
  steady = Score { waits: [20, 30], unmarked: 0, total_wait: 50, false_approvals: 0 }
  expect winner_of_two([found("lab", 1, [quitter, steady])]) == 1
}

// Most watches of these lengths end while some of the weighings are still waiting for the mark.
type ShortWatch = Int where 10 <= it <= 80

test "the recommended candidate's waits are the ones that a longer watch finds" (
  seed: Int,
  ticks: ShortWatch,
) {
  conditions = each(still_room(), lively_room())
  long = study_of([brisk(), careful()], seed)
  short = Study { ..long, bench: Bench { ..long.bench, duration: Span { ticks } } }
  outcome = Survey.plain(short, conditions).compare()
  best = outcome.recommended else return
  comparison = outcome.findings[0].comparison
  longer = long.compare(conditions).scores[best]
  expect comparison.scores[best].waits == longer.waits
  expect comparison.scores[best].total_wait == longer.total_wait
}

test "any room rules out by a false approval, and only a working one by a missing mark" {
  findings = [
    found("wrong-idle", 0, [waited(10, false_approvals: 1)]),
    found("slow-idle", 0, [waited(10, unmarked: 2)]),
    found("clean", 2, [waited(20)]),
    found("slow", 3, [waited(30, unmarked: 1)]),
    found("wrong", 1, [waited(40, false_approvals: 1)]),
  ]
  total = standing(findings, 0)
  expect total.ruled_out_in.filter_map(room => room.name) == ["wrong-idle", "slow", "wrong"]
  expect Standing { ..total, ruled_out_in: [] }
    == Standing { marked: 5, unmarked: 1, weighted_wait: 2 * 40 + 3 * 60 + 80, weighted_count: 12 }
}

test "the shares decide between candidates that are quick in different rooms" {
  (share, winner) = each((0, 1), (2, 1), (3, 0), (4, 0))  // 3 is a tie
  lab = found("lab", share, [waited(10), waited(11)])
  bench = found("bench", 1, [waited(23), waited(20)])
  expect winner_of_two([lab, bench]) == winner
  expect winner_of_two([bench, lab]) == winner
}

test "a lead that's too small to print still wins" {
  lab = found("lab", 1000, [waited(10), waited(10)])
  expect winner_of_two([lab, found("bench", 1, [waited(21), waited(20)])]) == 1
}

test "none is recommended if each candidate is ruled out somewhere" {
  lab = found("lab", 1, [waited(10, unmarked: 1), waited(10)])
  floor = found("floor", 0, [waited(10), waited(10, false_approvals: 1)])
  expect winner_of_two([lab, floor]) is none
}

test "each room is compared as it would be alone, in whatever order" {
  candidates = [reckless(), brisk(), careful()]
  still = Room { name: "still", share: 2, conditions: still_room() }
  lively = Room { name: "lively", share: 0, conditions: lively_room() }
  rooms: List<Room> = if each(true, false) { [still, lively] } else { [lively, still] }
  outcome = Survey { study: study_of(candidates), rooms }.compare()
  expect outcome.findings.map(finding => finding.room) == rooms
  expect outcome.findings.map(finding => finding.comparison)
    == rooms.map(room => study_of(candidates).compare(room.conditions))
}
