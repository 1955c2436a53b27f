// Runs every candidate on the same weighings in one room, and scores them.
//
// The claims in this file are promises about what a user sees, except for those under the last
// heading, which are steps in their proof.
import parallel
import ./display { Candidate, Display }
import ./judge { Verdict, approves_wrongly, stays_on }
import ./stability
import ./units { Mass, PositiveMass }
import ./weighing { Bench, Conditions, Kind, Sample, Weighing }

pub type Count = Int where 1 <= it, "must be at least 1"

// What's tried, and how it's judged. It's the same in every room.
pub data Study {
  bench: Bench,
  weighings: Count,
  step: PositiveMass,
  tolerance: Mass,
  candidates: List<Candidate>,
}

// One weighing, with a verdict for each candidate.
pub data Trial { sample: Sample, verdicts: List<Verdict> }

// The readings from each weighing's first mark to its end, and how many of those had no mark.
pub data Hold { readings: Size = 0, lapses: Size = 0 }

// The percentage of the readings that had the mark, rounded down. It's none if no mark ever came.
pub fn Hold.percent(self) -> Int? {
  claim (result is none) == (@readings == 0)
  claim if result is some(percent) and @lapses <= @readings {
    percent * @readings <= 100 * (@readings - @lapses) < (percent + 1) * @readings
  }

  claim if result == 100 { @lapses == 0 }

  if @readings == 0 { none } else { 100 * (@readings - @lapses) / @readings }
}

// Overloads have no waiting time, so they count as neither marked nor unmarked.
pub data Score {
  waits: List<Int>,  // ticks until the first mark, in each weighing that got one, shortest first
  unmarked: Int,     // weighings that ended without one, which the report calls "no mark"
  total_wait: Int,   // where an unmarked weighing counts as its whole duration
  false_approvals: Int,
  hold: Hold = Hold {},
}

// The trials are in order from weighing 1. The scores are in the order of the candidates.
pub data Comparison { trials: List<Trial>, scores: List<Score> }

// ---- What a candidate displays

pub fn Study.record(self, conditions: Conditions, number: Int) -> Weighing {
  weighing.simulate(@bench, conditions, number)
}

// This is where a weighing reaches a candidate, and only its sensors are passed on.
pub fn Study.displays(self, candidate: Candidate, recorded: Weighing) -> List<Display> {
  claim result.size == recorded.signal.size

  // The weight and the mark are this candidate's, in the study's own step.
  spec digits = display.read_digits(candidate.filter, @step, recorded.signal)
  claim every tick, shown in result {
    match shown {
      :moving(weight) => weight == digits[tick] * @step.nanograms
        and not candidate.stability.passes(digits[..tick + 1], @step)
      :stable(weight) => weight == digits[tick] * @step.nanograms
        and candidate.stability.passes(digits[..tick + 1], @step)
      :overload => recorded.overload_switch[tick]
    }
  }

  display.show(candidate, @step, recorded.signal, recorded.overload_switch)
}

// Whatever the true load is, it makes no difference to a candidate except through the sensors.
pub proof fn true_load_is_unseen(study: Study, candidate: Candidate, a: Weighing, b: Weighing) {
  require a.overload_switch.size == a.signal.size
  require identical(a.signal, b.signal), a.overload_switch == b.overload_switch
  claim study.displays(candidate, a) == study.displays(candidate, b)
}

// A test with a MASS marks every reading that the same test without it marks.
pub proof fn mass_loses_no_mark(study: Study, candidate: Candidate, recorded: Weighing) {
  require recorded.overload_switch.size == recorded.signal.size

  spec plain = Candidate { ..candidate, stability: candidate.stability.without_mass() }
  claim if study.displays(plain, recorded) returns without_mass {
    if study.displays(candidate, recorded) returns with_mass {
      every tick, shown in without_mass {
        if shown is :stable(_) { with_mass[tick] == shown }
      }
    }
  }

  // The rest is the proof, which applies the stability test's own lemma to each reading.
  spec digits = display.read_digits(candidate.filter, study.step, recorded.signal)
  prove every tick in 0..digits.size {
    if plain.stability.passes(digits[..tick + 1], study.step) {
      candidate.stability.passes(digits[..tick + 1], study.step)
    }
  } by {
    stability.mass_only_loosens(candidate.stability, digits[..tick + 1], study.step)
  }
}

// A pan whose true load is above the capacity never shows the mark.
pub proof fn overload_is_never_stable(
  study: Study,
  conditions: Conditions,
  candidate: Candidate,
  number: Int,
) {
  claim if weighing.simulate(study.bench, conditions, number) returns recorded {
    if study.displays(candidate, recorded) returns displays {
      every tick, shown in displays {
        if recorded.true_loads[tick] > study.bench.design.capacity.nanograms {
          shown is not :stable(_)
        }
      }
    }
  }
}

// ---- How the candidates are compared

pub fn Study.compare(self, conditions: Conditions) -> Comparison uses nothing {
  // Every candidate is judged on every weighing, and no candidate has a say in the weighings.
  claim result.trials.size == @weighings
  claim every index, trial in result.trials {
    every at, candidate in @candidates {
      trial.verdicts[at] == @verdict(candidate, weighing.simulate(@bench, conditions, index + 1))
    }
  }

  // A trial names the right sample, and each wait ends at the first mark on the display.
  claim every index, trial in result.trials {
    every at in 0..@candidates.size { matches_displays(trial, self, conditions, at, index + 1) }
  }

  // Each candidate is scored on all of the trials, so the claims of `score` hold for it.
  claim result.scores.size == @candidates.size
  claim every at, each_score in result.scores {
    each_score == score(result.trials, at, @bench.duration.ticks)
  }

  // All are timed on the same number of weighings, in any room, so the least total wait is the
  // least mean wait.
  claim every each_score in result.scores {
    each_score.waits.size + each_score.unmarked == timed_count(@weighings)
  }

  // A score is clean exactly when the displays were. The recommendation rests on this.
  claim every at, each_score in result.scores {
    (each_score.false_approvals == 0) == is_always_right(self, conditions, @candidates[at])
      and (each_score.unmarked == 0) == marks_every_weighing(self, conditions, @candidates[at])
  }

  // A "no mark" of 0 means that nobody with a load within the capacity was left waiting.
  claim every at, each_score in result.scores {
    if each_score.unmarked == 0 { leaves_nobody_waiting(self, conditions, @candidates[at]) }
  }

  // A mark that ever went off again can't pass for one that always held.
  claim every at, each_score in result.scores {
    if each_score.hold.percent() == 100 { never_flickers(self, conditions, @candidates[at]) }
  }

  trials = parallel.filled_by(@weighings, index => @run_trial(conditions, index + 1))
  proof count_timed(trials)
  scores = List.filled_by(@candidates.size, at => @score_candidate(conditions, trials, at))
  Comparison { trials, scores }
}

fn Study.verdict(self, candidate: Candidate, recorded: Weighing) -> Verdict {
  // It's what this candidate showed that's judged, against the true load and the study's tolerance.
  claim result == judge.judge(@displays(candidate, recorded), recorded.true_loads, @tolerance)

  // So the verdict is true to the displays.
  claim result.false_approvals.is_empty() == is_never_wrong(self, candidate, recorded)
  claim result.first_stable_tick == first_mark(self, candidate, recorded)
  claim (result.lapses == 0) == keeps_its_mark(self, candidate, recorded)

  judge.judge(@displays(candidate, recorded), recorded.true_loads, @tolerance)
}

// Scores the candidate at this position.
fn score(trials: [Trial], at: Int, duration_ticks: Int) -> Score {
  // Every false approval is counted.
  claim result.false_approvals == trials.sum(trial => trial.verdicts[at].false_approvals.size)
  claim (result.false_approvals == 0)
    == every trial in trials { trial.verdicts[at].false_approvals.is_empty() }

  // There's a wait for each weighing that got the mark, up to the end of that reading.
  claim result.waits.is_sorted()
  claim is_permutation(
    result.waits,
    trials
      .filter(trial => trial.mark(at) is not none)
      .map(trial => wait(trial.mark(at), trial.sample.kind, duration_ticks)),
  )
  claim result.waits.is_empty() == every trial in trials { trial.mark(at) is none }

  // A weighing with no mark is counted too, as its whole duration, unless it's an overload.
  claim result.unmarked
    == trials.count(trial => trial.mark(at) is none and trial.sample.kind is not :overload)
  claim result.total_wait == sum_of_waits(trials, at, duration_ticks)
  claim if every trial in trials {
    if trial.sample.kind is :overload { trial.mark(at) is none }
  } {
    result.waits.size + result.unmarked == trials.count(trial => trial.sample.kind is not :overload)
  }

  // The hold pools the readings from each first mark on, that one included.
  claim result.hold.readings
    == trials.sum(trial => if trial.mark(at) is some(tick) { duration_ticks - tick } else { 0 })
  claim result.hold.lapses == trials.sum(trial => trial.verdicts[at].lapses)
  claim (result.hold.lapses == 0) == every trial in trials { trial.verdicts[at].lapses == 0 }

  var waits = List<Int>(), unmarked = 0, false_approvals = 0, hold = Hold {}
  for trial in trials {
    verdict = trial.verdicts[at]
    false_approvals += verdict.false_approvals.size
    hold.lapses += verdict.lapses
    if verdict.first_stable_tick is some(tick) {
      waits.push(tick + 1)
      hold.readings += duration_ticks - tick
    } else if trial.sample.kind is not :overload {
      unmarked += 1
    }
  }

  waits.sort()
  Score {
    waits,
    unmarked,
    total_wait: waits.sum() + unmarked * duration_ticks,
    false_approvals,
    hold,
  }
}

// ---- The terms that the promises use

// In this one weighing, the candidate didn't mark a wrong weight.
spec fn is_never_wrong(study: Study, candidate: Candidate, recorded: Weighing) -> Bool {
  every tick, shown in study.displays(candidate, recorded) {
    not approves_wrongly(shown, recorded.true_loads[tick], study.tolerance)
  }
}

spec fn first_mark(study: Study, candidate: Candidate, recorded: Weighing) -> Int? {
  study.displays(candidate, recorded).find_where(shown => shown is :stable(_))
}

spec fn keeps_its_mark(study: Study, candidate: Candidate, recorded: Weighing) -> Bool {
  stays_on(study.displays(candidate, recorded))
}

// The trial has this weighing's sample, and its verdict is true to what this candidate displayed.
spec fn matches_displays(
  trial: Trial,
  study: Study,
  conditions: Conditions,
  at: Int,
  number: Int,
) -> Bool {
  recorded = weighing.simulate(study.bench, conditions, number)
  0 <= at < study.candidates.size
    and trial.verdicts.size == study.candidates.size
    and trial.sample == recorded.sample
    and trial.verdicts[at].first_stable_tick == first_mark(study, study.candidates[at], recorded)
    and trial.verdicts[at].false_approvals.is_empty()
      == is_never_wrong(study, study.candidates[at], recorded)
    and (trial.verdicts[at].lapses == 0) == keeps_its_mark(study, study.candidates[at], recorded)
}

// The candidate didn't mark a wrong weight at any moment of any weighing.
pub spec fn is_always_right(study: Study, conditions: Conditions, candidate: Candidate) -> Bool {
  every index in 0..study.weighings {
    is_never_wrong(study, candidate, weighing.simulate(study.bench, conditions, index + 1))
  }
}

// The candidate showed the mark in every weighing that isn't an overload. This is the rule by which
// it qualifies, and like the code, it knows an overload by the sample's kind.
pub spec fn marks_every_weighing(
  study: Study,
  conditions: Conditions,
  candidate: Candidate,
) -> Bool {
  every index in 0..study.weighings {
    recorded = weighing.simulate(study.bench, conditions, index + 1)
    recorded.sample.kind is :overload or first_mark(study, candidate, recorded) is not none
  }
}

// The candidate showed the mark unless the true load was above the capacity throughout. This rules
// out the harm that marks_every_weighing is meant to prevent, without trusting the sample's kind.
// If a lighter sample were taken for an overload, that rule would still hold, and this wouldn't.
pub spec fn leaves_nobody_waiting(
  study: Study,
  conditions: Conditions,
  candidate: Candidate,
) -> Bool {
  every index in 0..study.weighings {
    recorded = weighing.simulate(study.bench, conditions, index + 1)
    first_mark(study, candidate, recorded) is not none
      or every load in recorded.true_loads { load > study.bench.design.capacity.nanograms }
  }
}

// In no weighing did the candidate's mark go off again once it had come.
spec fn never_flickers(study: Study, conditions: Conditions, candidate: Candidate) -> Bool {
  every index in 0..study.weighings {
    keeps_its_mark(study, candidate, weighing.simulate(study.bench, conditions, index + 1))
  }
}

// Every tenth weighing is an overload, which isn't timed.
pub spec fn timed_count(weighings: Int) -> Int { weighings - weighings / 10 }

// How many ticks a weighing counts for. One that never got the mark counts as its whole duration,
// unless it's an overload, which shouldn't get one.
spec fn wait(mark: Int?, kind: Kind, duration_ticks: Int) -> Int {
  if mark is some(tick) { tick + 1 } else if kind is :overload { 0 } else { duration_ticks }
}

spec fn Trial.mark(self, at: Int) -> Int? { (try @verdicts.get(at)).first_stable_tick }

spec fn sum_of_waits(trials: [Trial], at: Int, duration_ticks: Int) -> Int {
  trials.sum(trial => wait(trial.mark(at), trial.sample.kind, duration_ticks))
}

// ---- Steps in the proof of Study.compare

// The claims are those of Study.compare, for one weighing. The last lets `score` count how many
// weighings were timed.
fn Study.run_trial(self, conditions: Conditions, number: Int) -> Trial {
  claim result.verdicts.size == @candidates.size
  claim every at, candidate in @candidates {
    result.verdicts[at] == @verdict(candidate, weighing.simulate(@bench, conditions, number))
  }

  claim result.sample == weighing.simulate(@bench, conditions, number).sample
  claim every at in 0..@candidates.size { matches_displays(result, self, conditions, at, number) }
  claim if result.sample.kind is :overload {
    every verdict in result.verdicts { verdict.first_stable_tick is none }
  }

  recorded = @record(conditions, number)
  Trial {
    sample: recorded.sample,
    verdicts: @candidates.map(candidate => @verdict(candidate, recorded)),
  }
}

// Scores the candidate at this position, from a trial for each of the study's weighings. The
// claims turn what `score` says of the trials into what Study.compare says of the displays.
fn Study.score_candidate(self, conditions: Conditions, trials: [Trial], at: Int) -> Score {
  proved require 0 <= at < @candidates.size, trials.size == @weighings
  proved require every index, trial in trials {
    matches_displays(trial, self, conditions, at, index + 1)
  }

  claim result == score(trials, at, @bench.duration.ticks)
  claim (result.false_approvals == 0) == is_always_right(self, conditions, @candidates[at])
  claim (result.unmarked == 0) == marks_every_weighing(self, conditions, @candidates[at])
  claim (result.hold.lapses == 0) == never_flickers(self, conditions, @candidates[at])

  score(trials, at, @bench.duration.ticks)
}

// Shows by induction that timed_count is the number of trials that aren't overloads.
proof fn count_timed(trials: [Trial]) {
  require every index, trial in trials {
    (trial.sample.kind is :overload) == ((index + 1) % 10 == 0)
  }

  claim trials.count(trial => trial.sample.kind is not :overload) == timed_count(trials.size)

  if not trials.is_empty() { count_timed(trials[..trials.size - 1]) }
}
