// Words a comparison for the terminal. The recommendation comes last, so that it stays on the
// screen.
import unicode { Align }
import ./confidence { Bounds }
import ./display { Candidate }
import ./judge { FalseApproval }
import ./room { Room }
import ./study { Study, Trial }
import ./survey { Finding, Outcome, Standing, Survey }
import ./units { exact_grams, grams, seconds, signed_milligrams }
import ./waits
import ./weighing { Bench }

table ApprovalColumn | heading: Text | align: Align {
  room               | "room"        | :left
  filter             | "filter"      | :left
  stability          | "test"        | :left
  weighing           | "weighing"    | :right
  sample             | "sample"      | :left
  start              | "from s"      | :right
  end                | "to s"        | :right
  shown              | "shown g"     | :right
  true_load          | "true g"      | :right
  error              | "error mg"    | :right
}

table WaitColumn  | heading: Text | align: Align {
  room            | "room"        | :left
  filter          | "filter"      | :left
  stability       | "test"        | :left
  mean            | "mean"        | :right
  median          | "median"      | :right
  percentile_95   | "95%"         | :right
  longest         | "longest"     | :right
  unmarked        | "no mark"     | :right
  false_approvals | "false"       | :right
  held            | "held"        | :right
}

table OverallColumn | heading: Text  | align: Align {
  filter            | "filter"       | :left
  stability         | "test"         | :left
  mean              | "mean"         | :right
  ruled_out_in      | "ruled out in" | :left
}

// What differs between the report of a plain run and that of a run with --room.
data Layout {
  approval_columns: List<ApprovalColumn>,
  wait_columns: List<WaitColumn>,
  has_overall_table: Bool,
  marked_in: Text,  // where the recommended candidate marked every weighing
  right_in: Text,   // and where it had no false approval
}

const plain_layout = Layout {
  approval_columns: ApprovalColumn.all.filter(column => column is not :room),
  wait_columns: WaitColumn.all.filter(column => column is not :room),
  has_overall_table: false,
  marked_in: "",
  right_in: "",
}

const rooms_layout = Layout {
  approval_columns: ApprovalColumn.all,
  wait_columns: WaitColumn.all,
  has_overall_table: true,
  marked_in: " in working rooms",
  right_in: " in any room",
}

fn layout_for(survey: Survey) -> Layout {
  if survey.is_plain() { plain_layout } else { rooms_layout }
}

pub fn comparison_text(survey: Survey, outcome: Outcome) -> Text {
  claim result.contains(
    false_approvals(layout_for(survey).approval_columns, survey.study, outcome.findings)
  )
  claim result.ends_with(recommendation(layout_for(survey), survey.study, outcome))

  layout = layout_for(survey)
  join_sections(
    settings(survey),
    false_approvals(layout.approval_columns, survey.study, outcome.findings),
    wait_tables(layout, survey.study, outcome),
    recommendation(layout, survey.study, outcome),
  )
}

// Puts a blank line between the report's sections. It's a function of its own for the prover's
// sake, which proves this of any four texts, but gives up if it's inline among the code that makes
// them.
fn join_sections(heading: Str, approvals: Str, tables: Str, advice: Str) -> Text {
  claim result.contains(approvals) and result.ends_with(advice)

  "{heading}\n{approvals}\n{tables}\n{advice}"
}

fn settings(survey: Survey) -> Text {
  study = survey.study
  Bench { design, duration, seed, .. } = study.bench
  """
    Balance: {design.capacity} in steps of {study.step}, servo {design.servo_hz} Hz, damping {design.servo_damping}
    {survey.rooms.map(room => room.line()).join("\n")}
    Trials:  {study.weighings.with_noun("weighing", "weighings")} of {duration} from seed {seed}, with a tolerance of {study.tolerance}

    """
}

fn name_of(room: Room) -> Text { room.name else panic("a plain run's report names no room") }

// A false approval, with the positions of its candidate and its trial.
data Occasion { at: Int, index: Int, approval: FalseApproval }

// Returns the false approvals to list, by candidate and then by weighing.
fn occasions(study: Study, trials: [Trial]) -> List<Occasion> {
  // None is left out, none is made up, and there are as many as the trials have.
  claim every at in 0..study.candidates.size {
    every index, trial in trials {
      every approval in trial.verdicts[at].false_approvals {
        result.has(Occasion { at, index, approval })
      }
    }
  }

  claim every found in result {
    0 <= found.at < study.candidates.size
      and 0 <= found.index < trials.size
      and trials[found.index].verdicts[found.at].false_approvals.has(found.approval)
  }

  claim result.size == range_list(0, study.candidates.size)
    .sum(at => trials.sum(trial => approval_count(trial, at)))

  var found = List<Occasion>()
  for at in 0..study.candidates.size {
    for index, trial in trials {
      for approval in trial.verdicts[at].false_approvals {
        found.push(Occasion { at, index, approval })
      }
    }
  }

  found
}

spec fn approval_count(trial: Trial, at: Int) -> Int {
  if trial.verdicts.get(at) is some(verdict) { verdict.false_approvals.size } else { 0 }
}

fn approval_row(
  columns: [ApprovalColumn],
  study: Study,
  finding: Finding,
  occasion: Occasion,
) -> List<Text> {
  Occasion { at, index, approval } = occasion
  columns.map(column => match column {
    :room => name_of(finding.room)
    :filter => "{study.candidates[at].filter}"
    :stability => "{study.candidates[at].stability}"
    :weighing => "{index + 1}"
    :sample => finding.comparison.trials[index].sample.kind.name
    :start => seconds(approval.first_tick + 1)
    :end => seconds(approval.last_tick + 1)
    :shown => grams(approval.worst.shown, study.step)
    :true_load => exact_grams(approval.worst.true_load)
    :error => signed_milligrams(approval.worst.error())
  })
}

// Returns one room's rows of the table of false approvals.
fn approval_rows(columns: [ApprovalColumn], study: Study, finding: Finding) -> List<List<Text>> {
  // There's a row for each occasion, and no other.
  spec listed = occasions(study, finding.comparison.trials)
  claim result.size == listed.size
  claim every row, occasion in listed {
    result[row] == approval_row(columns, study, finding, occasion)
  }

  occasions(study, finding.comparison.trials)
    .map(occasion => approval_row(columns, study, finding, occasion))
}

fn false_approvals(columns: [ApprovalColumn], study: Study, findings: [Finding]) -> Text {
  // The section ends with a table that has a heading, and then the rows of each room in turn.
  spec listed = findings.flat_map(finding => approval_rows(columns, study, finding))
  claim if listed.is_empty() {
    result == "False approvals: none\n"
  } else {
    any unicode.format_table(cells, _) returned table {
      result.ends_with(table)
        and cells.size == 1 + listed.size
        and every at, row in listed { cells[1 + at] == row }
    }
  }

  rows = findings.flat_map(finding => approval_rows(columns, study, finding))
  if rows.is_empty() { return "False approvals: none\n" }
  heading = columns.map(column => column.heading)
  "False approvals, each with its worst reading:\n"
    + unicode.format_table([heading] + rows, columns.map(column => column.align))
}

fn wait_tables(layout: Layout, study: Study, outcome: Outcome) -> Text {
  by_room = waiting_times(layout.wait_columns, study, outcome.findings)
  if layout.has_overall_table { "{by_room}\n{overall(study, outcome.standings)}" } else { by_room }
}

fn wait_row(columns: [WaitColumn], study: Study, finding: Finding, at: Int) -> List<Text> {
  score = finding.comparison.scores[at]
  duration = study.bench.duration
  columns.map(column => match column {
    :room => name_of(finding.room)
    :filter => "{study.candidates[at].filter}"
    :stability => "{study.candidates[at].stability}"
    :mean => "{waits.mean(score)}"
    :median => "{waits.percentile(score, 50, duration)}"
    :percentile_95 => "{waits.percentile(score, 95, duration)}"
    :longest => "{waits.percentile(score, 100, duration)}"
    :unmarked => "{score.unmarked}"
    :false_approvals => "{score.false_approvals}"
    :held => if score.hold.percent() is some(percent) { "{percent}%" } else { "-" }
  })
}

fn waiting_times(columns: [WaitColumn], study: Study, findings: [Finding]) -> Text {
  var rows: List<List<Text>> = [columns.map(column => column.heading)]
  for finding in findings {
    for at in 0..study.candidates.size { rows.push(wait_row(columns, study, finding, at)) }
  }

  "Seconds until the stable mark, leaving out overloads:\n"
    + unicode.format_table(rows, columns.map(column => column.align))
}

fn overall_row(candidate: Candidate, standing: Standing) -> List<Text> {
  names = standing.ruled_out_in.map(room => name_of(room))
  OverallColumn.all.map(column => match column {
    :filter => "{candidate.filter}"
    :stability => "{candidate.stability}"
    :mean => "{waits.overall_mean(standing)}"
    :ruled_out_in => if names.is_empty() { "-" } else { names.join(",") }
  })
}

fn overall(study: Study, standings: [Standing]) -> Text {
  var rows: List<List<Text>> = [OverallColumn.all.map(column => column.heading)]
  for at, candidate in study.candidates { rows.push(overall_row(candidate, standings[at])) }

  "Over all rooms, weighted by share:\n"
    + unicode.format_table(rows, OverallColumn.all.map(column => column.align))
}

fn recommendation(layout: Layout, study: Study, outcome: Outcome) -> Text {
  claim if outcome.recommended is some(at) {
    chosen = study.candidates[at]
    result.starts_with("Recommended: --filter {chosen.filter} --test {chosen.stability}\n")
  } else {
    result.starts_with("Recommended: none.")
  }

  best = outcome.recommended
    else return "Recommended: none. Every candidate approved a wrong reading or left a weighing without the mark.\n"

  candidate = study.candidates[best]
  standing = outcome.standings[best]

  // The rooms share their weighings, so the bounds count those of just one.
  bounds = confidence.bounds(outcome.findings[0].comparison.trials, study.candidates.size)
  """
    Recommended: --filter {candidate.filter} --test {candidate.stability}
    It marked {standing.marked} of {standing.marked + standing.unmarked} weighings{layout.marked_in}, with a mean wait of {waits.overall_mean(standing)} s and no false approval{layout.right_in}.
    It could still be wrong in up to {bounds.mix} of weighings that last {study.bench.duration} (95% confidence). More --weighings narrow that.
    {bounds_by_kind(bounds)}

    """
}

fn bounds_by_kind(bounds: Bounds) -> Text {
  evaporating = bounds.evaporating
    else return "That is for solids alone, since no evaporating sample was tried."
  "That is for a mix of samples. The bound is {bounds.solids} for solids alone, and {evaporating} for evaporating samples alone."
}
