// Works a report out again from the weights and marks that --trace prints, by the rules in
// README.md. It reads only the command's output, and shares no code with the judge or the scores.
import decimal

// One row of a trace, as a single candidate's column has it. The weight is none in an overload.
pub data Reading { time: Text, true_grams: Text, coil_grams: Text, shown_grams: Text?, mark: Text }

pub data Trace { number: Int, kind: Text, readings: List<Reading> }

// Reads the trace of a plain run, for the candidate at this position.
pub fn read_trace(text: Str, candidate: Int = 0) -> Trace {
  lines = text.lines()
  ["Weighing", number, kind, ..] = lines[0].words().list() else panic("not a trace")
  Trace {
    number: number.to_int() else panic("not a weighing's number"),
    kind: kind.trim_prefix("(").trim_suffix(")."),
    readings: lines[4..].map(line => read_row(line, candidate)),
  }
}

// There are at least two spaces between cells, and just one between a mark and its weight.
fn read_row(line: Str, candidate: Int) -> Reading {
  cells = line.split_text("  ").map(cell => cell.trim()).filter(cell => not cell.is_empty())
  [time, true_grams, coil_grams, ..] = cells else panic("not a row of a trace")
  unmarked = Reading { time, true_grams, coil_grams, shown_grams: none, mark: "" }
  match cells[3 + candidate].words().list() {
    ["overload"] => unmarked
    [shown] => Reading { ..unmarked, shown_grams: shown }
    [mark, shown] => Reading { ..unmarked, shown_grams: shown, mark }
    else => panic("not a cell of a trace")
  }
}

// Returns the rows of the table that has this title, with one space between their cells.
pub fn table_rows(text: Str, title: Str) -> List<Text> {
  section = text.cut_text(title).1 else return []
  section.cut_text("\n\n").0.lines()[2..].map(line => line.words().list().join(" "))
}

pub fn nanograms(grams: Str) -> Int { decimal.read(grams, 9) else panic("not a mass") }

fn Reading.error(self) -> Int {
  nanograms(@shown_grams else panic("an overload has the mark")) - nanograms(@true_grams)
}

pub fn Reading.is_wrong(self, tolerance: Int) -> Bool { @mark != "" and @error().abs() > tolerance }

// Returns the rows that the report should have for this weighing, without the candidate's name.
pub fn Trace.false_approvals(self, tolerance: Int) -> List<Text> {
  var rows = List<Text>()
  for run in @readings.chunks_by(reading => reading.is_wrong(tolerance)) {
    if not run[0].is_wrong(tolerance) { continue }
    worst = run.min_by(reading => -reading.error().abs()) else never
    times = "{run[0].time} {run[run.size - 1].time}"
    error = "{if worst.error() > 0 { "+" } else { "-" }}{decimal.text(worst.error().abs(), 6)}"
    rows.push("{@number} {@kind} {times} {worst.shown_grams else ""} {worst.true_grams} {error}")
  }

  rows
}

// In hundredths of a second. A wait is as long as the trace if there was no mark.
pub data Wait { length: Int, has_mark: Bool }

// Returns the waits, shortest first.
pub fn waits(traces: [Trace]) -> List<Wait> {
  unsorted = traces.filter(trace => trace.kind != "overload").map(trace => {
    end = trace.readings.find_where(reading => reading.mark != "")
    time = trace.readings[end else (trace.readings.size - 1)].time
    Wait { length: decimal.read(time, 2) else panic("not a time"), has_mark: end is not none }
  })

  unsorted.sorted_by(wait => (wait.length, not wait.has_mark))
}

// Returns the summary's cells for the median, 95%, the longest wait and the count with no mark.
pub fn wait_cells(sorted: [Wait]) -> List<Text> {
  percentiles = [50, 95, 100].map(percent => {
    var count = 1
    while 100 * count < percent * sorted.size { count += 1 }
    wait = sorted[count - 1]
    "{if wait.has_mark { "" } else { ">" }}{decimal.text(wait.length, 2)}"
  })

  percentiles + ["{sorted.count(wait => not wait.has_mark)}"]
}

// Says whether each reading had the mark, from each weighing's first mark to its end.
pub fn marks_once_shown(traces: [Trace]) -> List<Bool> {
  var marks = List<Bool>()
  for trace in traces {
    var has_come = false
    for reading in trace.readings {
      if reading.mark != "" { has_come = true }
      if has_come { marks.push(reading.mark != "") }
    }
  }

  marks
}

// Returns the summary's cell for held.
pub fn held_cell(traces: [Trace]) -> Text {
  marks = marks_once_shown(traces)
  if marks.is_empty() { "-" } else { "{100 * marks.count(is_on => is_on) / marks.size}%" }
}

pub fn read_percent(figure: Str) -> F64 {
  figure.strip_suffix("%")?.to_float() else panic("not a percentage")
}

// The chance that any of these candidates gets through the weighings, if each is wrong this often.
pub fn chance_of_luck(percent: F64, weighings: Int, candidates: Int) -> F64 {
  F64(candidates) * (F64(weighings) * (-percent / 100.0).log1p()).exp()
}

// Says whether this is the least figure with two decimal places that leaves at most a 5% chance of
// a clean record by luck. The margin is for a figure that's exact, such as 97.50%.
pub fn is_bound_for(figure: Str, weighings: Int, candidates: Int) -> Bool {
  percent = read_percent(figure)
  chance_of_luck(percent, weighings, candidates) <= 0.05 + 1.0e-12
    and chance_of_luck(percent - 0.01, weighings, candidates) > 0.05
}
