// Shows one weighing reading by reading, to see why a candidate waited or went wrong.
import unicode { Align }
import ./display { Display }
import ./judge
import ./study { Study }
import ./survey { Survey }
import ./units { exact_grams, force_grams, grams, seconds }
import ./weighing { Conditions }

// Traces the weighing in each room, under that room's line. A room with no name needs none.
pub fn trace_text(survey: Survey, number: Int) -> Text {
  traces = survey.rooms.map(room => {
    readings = readings_text(survey.study, room.conditions, number)
    if room.name is none { readings } else { "{room.line()}\n{readings}" }
  })

  traces.join("\n")
}

// Has a row for each reading, and a column for each candidate.
fn readings_text(study: Study, conditions: Conditions, number: Int) -> Text {
  recorded = study.record(conditions, number)
  var rows: List<List<Text>> = [["", "", ""], ["s", "true g", "coil g"]]
  for tick, load in recorded.true_loads {
    rows.push([seconds(tick + 1), exact_grams(load), force_grams(recorded.signal[tick])])
  }

  for candidate in study.candidates {
    rows[0].push("{candidate.filter}")
    rows[1].push("{candidate.stability}")
    for tick, shown in study.displays(candidate, recorded) {
      rows[tick + 2].push(cell(study, shown, recorded.true_loads[tick]))
    }
  }

  alignments = List.filled(rows[0].size, Align.right)
  "Weighing {number} ({recorded.sample.kind.name}). * is the stable mark, and ! is the mark on a wrong reading.\n\n"
    + unicode.format_table(rows, alignments)
}

fn cell(study: Study, shown: Display, true_load: Int) -> Text {
  match shown {
    :overload => "overload"
    :moving(weight) => grams(weight, study.step)
    :stable(weight) => {
      mark = if judge.wrong_reading(shown, true_load, study.tolerance) is none { "*" } else { "!" }
      "{mark} {grams(weight, study.step)}"
    }
  }
}
