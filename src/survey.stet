// Runs the same study in each room, and recommends one candidate for all of them.
import ./display { Candidate }
import ./room { Room }
import ./study {
  Comparison, Score, Study, is_always_right, leaves_nobody_waiting, marks_every_weighing,
}
import ./weighing { Conditions }

pub data Survey { study: Study, rooms: List<Room> }

pub data Finding { room: Room, comparison: Comparison }

// How a candidate did over all the rooms. Its overall mean is weighted_wait / weighted_count.
pub data Standing {
  marked: Int = 0,          // weighings in working rooms that got the mark
  unmarked: Int = 0,        // and those that didn't, leaving out overloads
  weighted_wait: Int = 0,   // each room's total wait, times its share
  weighted_count: Int = 0,  // each room's number of timed weighings, times its share
  ruled_out_in: List<Room> = [],
}

// The findings are in the order of the rooms. The standings are in the order of the candidates, and
// `recommended` is a position in that order.
pub data Outcome { findings: List<Finding>, standings: List<Standing>, recommended: Int? }

// A plain run has just one room, which needs no name, and where all of the work is done.
pub fn Survey.plain(take study: Study, conditions: Conditions) -> Survey {
  Survey { study, rooms: [Room { name: none, share: 1, conditions }] }
}

pub fn Survey.is_plain(self) -> Bool { @rooms.any(room => room.name is none) }

// The trials can't say how long a missing mark would have taken, or whether it would have been
// right. But where no work is done, a balance may fairly hold the mark back.
fn rules_out(room: Room, score: Score) -> Bool {
  score.false_approvals != 0 or (room.is_working() and score.unmarked != 0)
}

spec fn Finding.score(self, at: Int) -> Score {
  @comparison.scores.get(at)
    else Score { waits: [], unmarked: 0, total_wait: 0, false_approvals: 0 }
}

spec fn weighted_wait(findings: [Finding], at: Int) -> Int {
  findings.sum(finding => finding.room.share * finding.score(at).total_wait)
}

// Adds up the scores of the candidate at this position.
pub fn standing(findings: [Finding], at: Int) -> Standing {
  claim result.weighted_wait == weighted_wait(findings, at)
  claim result.ruled_out_in.is_empty() == every finding in findings {
    finding.score(at).false_approvals == 0
      and (finding.room.share == 0 or finding.score(at).unmarked == 0)
  }

  var total = Standing {}
  for finding in findings {
    room = finding.room
    score = finding.comparison.scores[at]
    if rules_out(room, score) { total.ruled_out_in.push(room) }
    if not room.is_working() { continue }
    total.marked += score.waits.size
    total.unmarked += score.unmarked
    total.weighted_wait += room.share * score.total_wait
    total.weighted_count += room.share * (score.waits.size + score.unmarked)
  }

  total
}

// Returns the position of the candidate that waits least, of those that no room ruled out. A tie
// goes to the earlier one.
pub fn recommend(standings: [Standing]) -> Int? {
  claim (result is none) == every other in standings { not other.ruled_out_in.is_empty() }
  claim if result is some(best) {
    0 <= best < standings.size and standings[best].ruled_out_in.is_empty()
  }

  claim if result is some(best) {
    every other in standings {
      if other.ruled_out_in.is_empty() { standings[best].weighted_wait <= other.weighted_wait }
    }
  }

  claim if result is some(best) {
    every earlier in standings[..best] {
      if earlier.ruled_out_in.is_empty() { standings[best].weighted_wait < earlier.weighted_wait }
    }
  }

  var best: Int? = none
  for at, contender in standings {
    if not contender.ruled_out_in.is_empty() { continue }
    if best is some(leader) and standings[leader].weighted_wait <= contender.weighted_wait {
      continue
    }

    best = at
  }

  best
}

// The candidate never marked a wrong weight in any room, and marked every weighing in a working
// room that wasn't an overload.
spec fn qualifies(survey: Survey, candidate: Candidate) -> Bool {
  every room in survey.rooms {
    is_always_right(survey.study, room.conditions, candidate)
      and (room.share == 0 or marks_every_weighing(survey.study, room.conditions, candidate))
  }
}

pub fn Survey.compare(self) -> Outcome uses nothing {
  // Each room is compared just as it would be alone.
  claim result.findings.size == @rooms.size
  claim every index, room in @rooms {
    identical(result.findings[index].room, room)
      and result.findings[index].comparison == @study.compare(room.conditions)
  }

  // Every mean has the same divisor, so the least weighted wait is the least overall mean.
  claim every finding in result.findings {
    every score in finding.comparison.scores {
      score.waits.size + score.unmarked == study.timed_count(@study.weighings)
    }
  }

  claim result.standings.size == @study.candidates.size
  claim every at, each_standing in result.standings {
    each_standing.weighted_wait == weighted_wait(result.findings, at)
  }

  // The recommended candidate was never wrong anywhere, and left nobody waiting where work is done.
  claim if result.recommended is some(best) {
    every room in @rooms {
      is_always_right(@study, room.conditions, @study.candidates[best])
    }
  }

  claim if result.recommended is some(best) {
    every room in @rooms {
      if room.share > 0 {
        leaves_nobody_waiting(@study, room.conditions, @study.candidates[best])
      }
    }
  }

  // If any candidate qualifies, the quickest of them is recommended, and the first in a tie.
  claim if result.recommended is some(best) { qualifies(self, @study.candidates[best]) }
  claim every at, rival in @study.candidates {
    if qualifies(self, rival) {
      result.recommended is some(best)
        and (result.standings[best].weighted_wait, best) <= (result.standings[at].weighted_wait, at)
    }
  }

  findings = @rooms.map(room => Finding { room, comparison: @study.compare(room.conditions) })
  standings = List.filled_by(@study.candidates.size, at => standing(findings, at))
  recommended = recommend(standings)
  Outcome { findings, standings, recommended }
}
