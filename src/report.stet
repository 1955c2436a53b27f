// Words a comparison for the terminal. The summary comes last, so that it stays on the screen.
import decimal
import unicode { Align }
import ./confidence { Bounds }
import ./display { Candidate, grams }
import ./judge { FalseApproval }
import ./room { Room }
import ./study { Score, Study, Trial }
import ./survey { Finding, Outcome, Standing, Survey }
import ./units { exact_grams, seconds }
import ./waits
import ./weighing { Bench }

pub fn comparison_text(survey: Survey, outcome: Outcome) -> Text {
  claim result.contains(false_approvals(survey, outcome.findings))
  claim result.ends_with(recommendation(survey, outcome))

  lay_out(
    settings(survey),
    false_approvals(survey, outcome.findings),
    summary(survey, outcome),
    recommendation(survey, outcome),
  )
}

// Puts a blank line between the report's sections.
fn lay_out(heading: Str, approvals: Str, waits: Str, advice: Str) -> Text {
  claim result.contains(approvals) and result.ends_with(advice)

  "{heading}\n{approvals}\n{waits}\n{advice}"
}

fn settings(survey: Survey) -> Text {
  study = survey.study
  Bench { design, duration, seed, .. } = study.bench
  """
    Balance: {design.capacity} in steps of {study.step}, servo {design.servo_hz} Hz, damping {design.servo_damping}
    {survey.rooms.map(room => room.line()).join("\n")}
    Trials:  {study.weighings.with_noun("weighing", "weighings")} of {duration} from seed {seed}, with a tolerance of {study.tolerance}

    """
}

fn name_of(room: Room) -> Text { room.name else "" }

// Puts the room's column before the others, except in a plain run.
fn room_first<T>(survey: Survey, take room: T, take others: List<T>) -> List<T> {
  if not survey.is_plain() { others.insert(0, room) }
  others
}

// A false approval, with the positions of its candidate and its trial.
data Occasion { at: Int, index: Int, approval: FalseApproval }

// Returns the false approvals to list, by candidate and then by weighing.
fn occasions(study: Study, trials: [Trial]) -> List<Occasion> {
  // None is left out, none is made up, and there are as many as the trials have.
  claim every at in 0..study.candidates.size {
    every index, trial in trials {
      every approval in trial.verdicts[at].false_approvals {
        result.has(Occasion { at, index, approval })
      }
    }
  }

  claim every found in result {
    0 <= found.at < study.candidates.size
      and 0 <= found.index < trials.size
      and trials[found.index].verdicts[found.at].false_approvals.has(found.approval)
  }

  claim result.size == range_list(0, study.candidates.size)
    .sum(at => trials.sum(trial => approval_count(trial, at)))

  var found = List<Occasion>()
  for at in 0..study.candidates.size {
    for index, trial in trials {
      for approval in trial.verdicts[at].false_approvals {
        found.push(Occasion { at, index, approval })
      }
    }
  }

  found
}

spec fn approval_count(trial: Trial, at: Int) -> Int {
  if trial.verdicts.get(at) is some(verdict) { verdict.false_approvals.size } else { 0 }
}

fn approval_row(study: Study, trials: [Trial], occasion: Occasion) -> List<Text> {
  Occasion { at, index, approval } = occasion
  [
    "{study.candidates[at].filter}",
    "{study.candidates[at].stability}",
    "{index + 1}",
    trials[index].sample.kind.name,
    seconds(approval.first_tick + 1),
    seconds(approval.last_tick + 1),
    grams(approval.worst.shown, study.step),
    exact_grams(approval.worst.true_load),
    error_milligrams(approval.worst.error()),
  ]
}

// Returns one room's rows of the table of false approvals.
fn approval_rows(survey: Survey, finding: Finding) -> List<List<Text>> {
  // There's a row for each occasion, and no other.
  spec listed = occasions(survey.study, finding.comparison.trials)
  claim result.size == listed.size
  claim every row, occasion in listed {
    result[row] == room_first(
      survey,
      name_of(finding.room),
      approval_row(survey.study, finding.comparison.trials, occasion),
    )
  }

  trials = finding.comparison.trials
  occasions(survey.study, trials).map(
    occasion => room_first(
      survey,
      name_of(finding.room),
      approval_row(survey.study, trials, occasion),
    )
  )
}

fn false_approvals(survey: Survey, findings: [Finding]) -> Text {
  // The section ends with a table that has a heading, and then the rows of each room in turn.
  spec listed = findings.flat_map(finding => approval_rows(survey, finding))
  claim if listed.is_empty() {
    result == "False approvals: none\n"
  } else {
    any unicode.format_table(cells, _) returned table {
      result.ends_with(table)
        and cells.size == 1 + listed.size
        and every at, row in listed { cells[1 + at] == row }
    }
  }

  rows = findings.flat_map(finding => approval_rows(survey, finding))
  if rows.is_empty() { return "False approvals: none\n" }
  heading: List<Text> = [
    "filter", "test", "weighing", "sample", "from s", "to s", "shown g", "true g", "error mg",
  ]
  alignments: List<Align> = [:left, :left, :right, :left, :right, :right, :right, :right, :right]
  "False approvals, each with its worst reading:\n" + unicode.format_table(
    [room_first(survey, "room", heading)] + rows,
    room_first(survey, Align.left, alignments),
  )
}

fn error_milligrams(nanograms: Int) -> Text {
  "{if nanograms > 0 { "+" } else { "" }}{decimal.text(nanograms, 6)}"
}

// Gives each room's waits and then, except in a plain run, the means over all of the rooms.
fn summary(survey: Survey, outcome: Outcome) -> Text {
  waits = waiting_times(survey, outcome.findings)
  if survey.is_plain() { waits } else { "{waits}\n{overall(survey.study, outcome.standings)}" }
}

fn waiting_times(survey: Survey, findings: [Finding]) -> Text {
  study = survey.study
  heading: List<Text> = [
    "filter", "test", "mean", "median", "95%", "longest", "no mark", "false", "held",
  ]
  var rows: List<List<Text>> = [room_first(survey, "room", heading)]
  for finding in findings {
    for at, candidate in study.candidates {
      score = finding.comparison.scores[at]
      cells: List<Text> = [
        "{candidate.filter}",
        "{candidate.stability}",
        "{waits.mean(score)}",
        "{waits.percentile(score, 50, study.bench.duration)}",
        "{waits.percentile(score, 95, study.bench.duration)}",
        "{waits.percentile(score, 100, study.bench.duration)}",
        "{score.unsettled}",
        "{score.false_approvals}",
        if score.hold.percent() is some(percent) { "{percent}%" } else { "-" },
      ]
      rows.push(room_first(survey, name_of(finding.room), cells))
    }
  }

  alignments: List<Align> = [:left, :left, :right, :right, :right, :right, :right, :right, :right]
  "Seconds until the stable mark, leaving out overloads:\n"
    + unicode.format_table(rows, room_first(survey, Align.left, alignments))
}

fn overall(study: Study, standings: [Standing]) -> Text {
  var rows: List<List<Text>> = [["filter", "test", "mean", "ruled out in"]]
  for at, candidate in study.candidates {
    standing = standings[at]
    rooms = if standing.ruled_out_in.is_empty() {
      "-"
    } else {
      standing.ruled_out_in.map(room => name_of(room)).join(",")
    }

    rows.push([
      "{candidate.filter}",
      "{candidate.stability}",
      "{waits.overall_mean(standing)}",
      rooms,
    ])
  }

  "Over all rooms, weighted by share:\n" + unicode.format_table(rows, [:left, :left, :right, :left])
}

fn recommendation(survey: Survey, outcome: Outcome) -> Text {
  claim if outcome.recommended is some(at) {
    chosen = survey.study.candidates[at]
    result.starts_with("Recommended: --filter {chosen.filter} --test {chosen.stability}\n")
  } else {
    result.starts_with("Recommended: none.")
  }

  best = outcome.recommended
    else return "Recommended: none. Every candidate approved a wrong reading or left a weighing without the mark.\n"

  study = survey.study
  candidate = study.candidates[best]
  standing = outcome.standings[best]
  (marked_in, right_in) = if survey.is_plain() {
    ("", "")
  } else {
    (" in working rooms", " in any room")
  }

  // The rooms share their weighings, so the bounds count those of just one.
  bounds = confidence.bounds(outcome.findings[0].comparison.trials, study.candidates.size)
  """
    Recommended: --filter {candidate.filter} --test {candidate.stability}
    It marked {standing.marked} of {standing.marked + standing.unsettled} weighings{marked_in}, with a mean wait of {waits.overall_mean(standing)} s and no false approval{right_in}.
    It could still be wrong in up to {bounds.mix} of weighings that last {study.bench.duration} (95% confidence). More --weighings narrow that.
    {bounds_by_kind(bounds)}

    """
}

fn bounds_by_kind(bounds: Bounds) -> Text {
  evaporating = bounds.evaporating
    else return "That is for solids alone, since no evaporating sample was tried."
  "That is for a mix of samples. The bound is {bounds.solids} for solids alone, and {evaporating} for evaporating samples alone."
}
