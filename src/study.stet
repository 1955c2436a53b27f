// Runs every candidate on the same weighings, scores them and recommends one.
import parallel
import ./display { Candidate, Display, Step }
import ./judge { Verdict, approves_wrongly }
import ./units { Mass }
import ./weighing { Bench, Sample, Weighing }

pub type Count = Int where 1 <= it, "must be at least 1"

pub data Study {
  bench: Bench,
  weighings: Count,
  step: Step,
  tolerance: Mass,
  candidates: List<Candidate>,
}

// One weighing, with a verdict for each candidate.
pub data Trial { sample: Sample, verdicts: List<Verdict> }

// Overloads have no waiting time, so they count as neither settled nor unsettled.
pub data Score {
  waits: List<Int>,  // ticks until the first mark, in each weighing that got one, shortest first
  unsettled: Int,
  total_wait: Int,  // where an unsettled weighing counts as its whole duration
  false_approvals: Int,
}

// The trials are in order from weighing 1. The scores are in the order of the candidates, and
// `recommended` is a position in that order.
pub data Comparison { trials: List<Trial>, scores: List<Score>, recommended: Int? }

pub fn Study.record(self, number: Int) -> Weighing { weighing.simulate(@bench, number) }

// This is where a weighing reaches a candidate, and only its sensors are passed on.
pub fn Study.displays(self, candidate: Candidate, recorded: Weighing) -> List<Display> {
  display.show(candidate, @step, recorded.signal, recorded.overload_switch)
}

// Whatever the true load is, it makes no difference to a candidate except through the sensors.
pub proof fn true_load_is_unseen(study: Study, candidate: Candidate, a: Weighing, b: Weighing) {
  require a.overload_switch.size == a.signal.size
  require identical(a.signal, b.signal), a.overload_switch == b.overload_switch
  claim study.displays(candidate, a) == study.displays(candidate, b)
}

pub proof fn overload_is_never_stable(study: Study, candidate: Candidate, number: Int) {
  claim if weighing.simulate(study.bench, number) returns recorded {
    if study.displays(candidate, recorded) returns displays {
      every tick, shown in displays {
        if recorded.true_loads[tick] > study.bench.design.capacity.nanograms {
          shown is not :stable(_)
        }
      }
    }
  }
}

fn Study.verdict(self, candidate: Candidate, recorded: Weighing) -> Verdict {
  judge.judge(@displays(candidate, recorded), recorded.true_loads, @tolerance)
}

fn Study.run_trial(self, number: Int) -> Trial {
  claim result.verdicts.size == @candidates.size
  claim every at, candidate in @candidates {
    result.verdicts[at] == @verdict(candidate, weighing.simulate(@bench, number))
  }

  recorded = @record(number)
  Trial {
    sample: recorded.sample,
    verdicts: @candidates.map(candidate => @verdict(candidate, recorded)),
  }
}

fn score(trials: [Trial], at: Int, duration_ticks: Int) -> Score {
  claim (result.false_approvals == 0)
    == every trial in trials { trial.verdicts[at].false_approvals.is_empty() }

  var waits = List<Int>(), unsettled = 0, false_approvals = 0
  for trial in trials {
    verdict = trial.verdicts[at]
    false_approvals += verdict.false_approvals.size
    if verdict.first_stable_tick is some(tick) {
      waits.push(tick + 1)
    } else if trial.sample.kind is not :overload {
      unsettled += 1
    }
  }

  waits.sort()
  total_wait = waits.sum() + unsettled * duration_ticks
  Score { waits, unsettled, total_wait, false_approvals }
}

// A candidate that never shows the mark is never wrong, but it's of no use either.
fn Score.is_eligible(self) -> Bool { @false_approvals == 0 and not @waits.is_empty() }

// Returns the position of the eligible candidate that waits least. A tie goes to the earlier one.
fn recommend(scores: [Score]) -> Int? {
  claim (result is none) == every each_score in scores {
    each_score.false_approvals != 0 or each_score.waits.is_empty()
  }

  claim if result is some(best) {
    0 <= best < scores.size and scores[best].false_approvals == 0 and scores[best].waits.size > 0
  }

  claim if result is some(best) {
    every other in scores {
      if other.false_approvals == 0 and other.waits.size > 0 {
        scores[best].total_wait <= other.total_wait
      }
    }
  }

  var best: Int? = none
  for at, contender in scores {
    if not contender.is_eligible() { continue }
    if best is some(leader) and scores[leader].total_wait <= contender.total_wait { continue }
    best = at
  }

  best
}

spec fn is_never_wrong(study: Study, candidate: Candidate, recorded: Weighing) -> Bool {
  every tick, shown in study.displays(candidate, recorded) {
    not approves_wrongly(shown, recorded.true_loads[tick], study.tolerance)
  }
}

pub fn Study.compare(self) -> Comparison uses nothing {
  // Every candidate is judged on every weighing, and no candidate has a say in the weighings.
  claim result.trials.size == @weighings
  claim every index, trial in result.trials {
    every at, candidate in @candidates {
      trial.verdicts[at] == @verdict(candidate, weighing.simulate(@bench, index + 1))
    }
  }

  // The recommended candidate didn't mark a wrong weight at any moment of any weighing.
  claim if result.recommended is some(best) {
    every index in 0..@weighings {
      is_never_wrong(self, @candidates[best], weighing.simulate(@bench, index + 1))
    }
  }

  trials = parallel.filled_by(@weighings, index => @run_trial(index + 1))
  scores = List.filled_by(@candidates.size, at => score(trials, at, @bench.duration.ticks))
  recommended = recommend(scores)
  Comparison { trials, scores, recommended }
}
