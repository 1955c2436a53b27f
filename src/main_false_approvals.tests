// The report's list of false approvals, and an audit of the whole report against the traces.
import decimal
import server/scenarios
import ./audit { table_rows }
import ./main { settle, success, traced }

with scenarios

test "the report lists false approvals, then waits, then the recommendation" {
  expect settle("-n 3 -f mean:0.5s:2 -t band:50ms:100 -t band:1s:1 -t band:20s:1") == success("""
    Balance: 220g in steps of 0.1mg, servo 6 Hz, damping 0.8
    Room:    vibration 60 um/s^2, draft 0.02mg, noise 0.1mg, evaporation up to 0.1mg/s
    Trials:  3 weighings of 12s from seed 1, with a tolerance of 0.2mg

    False approvals, each with its worst reading:
    filter       test            weighing  sample       from s  to s  shown g        true g   error mg
    mean:0.5s:2  band:0.05s:100         1  solid          1.30  1.40  16.2368  16.240286381  -3.486381
    mean:0.5s:2  band:0.05s:100         2  solid          1.30  1.40  38.8847  38.890948306  -6.248306
    mean:0.5s:2  band:0.05s:100         3  evaporating    1.25  1.35  14.3048  14.308330994  -3.530994

    Seconds until the stable mark, leaving out overloads:
    filter       test              mean  median     95%  longest  no mark  false  held
    mean:0.5s:2  band:0.05s:100    1.28    1.30    1.30     1.30        0      3  100%
    mean:0.5s:2  band:1s:1         2.45    2.45    2.50     2.50        0      0   92%
    mean:0.5s:2  band:20s:1      >12.00  >12.00  >12.00   >12.00        3      0     -

    Recommended: --filter mean:0.5s:2 --test band:1s:1
    It marked 3 of 3 weighings, with a mean wait of 2.45 s and no false approval.
    It could still be wrong in up to 74.46% of weighings that last 12s (95% confidence). More --weighings narrow that.
    That is for a mix of samples. The bound is 87.10% for solids alone, and 98.34% for evaporating samples alone.

    """)
}

test "a false approval is listed however long it lasts" {
  room = "--vibration 0 --draft 0g --noise 0g"
  result = settle("{room} -n 1 --step 1g --tolerance 0.1g -f mean:50ms:1 -t band:1s:0")
  expect result.exit_code == 1
  expect result.stdout.lines()[6].words().list().join(" ")
    == "mean:0.05s:1 band:1s:0 1 solid 1.40 12.00 16 16.240286381 -240.286381"
}

test "a false approval late in a long study can be traced by its number" {
  options = "--duration 0.1s -f mean:50ms:1 -t band:50ms:99999999"
  report = settle("{options} -n 1203").stdout
  listed = table_rows(report, "False approvals,").map(row => row.words().list())
  expect listed.size == 1203 - 120  // all but the overloads
  expect traced(1203, options).false_approvals(200_000) == [listed[listed.size - 1][2..].join(" ")]
}

data Setup { options: Str, step: Int, tolerance: Int, capacity: Int }

// Between them, these have brief and long false approvals, and weighings that never get the mark.
const setups: List<Setup> = [
  Setup { options: "", step: 100_000, tolerance: 200_000, capacity: 220_000_000_000 },
  Setup {
    options: "--step 7mg --tolerance 5mg --capacity 50g --evaporation 4mg --noise 9mg",
    step: 7_000_000,
    tolerance: 5_000_000,
    capacity: 50_000_000_000,
  },
  Setup {
    options: "--step 1g --tolerance 0.2g --capacity 3kg --servo 3",
    step: 1_000_000_000,
    tolerance: 200_000_000,
    capacity: 3_000_000_000_000,
  },
]

const audited_filters: List<Text> = ["mean:0.5s:2", "adaptive:1s:50"]

const audited_tests: List<Text> = ["trend:0.1s:99", "band:1s:1"]

// Traces ten weighings, and checks each reading against the rules for a display.
fn checked_traces(options: Str, setup: Setup) -> List<audit.Trace> {
  List.filled_by(10, index => {
    trace = traced(index + 1, options)
    for reading in trace.readings {
      is_overloaded = audit.nanograms(reading.true_grams) > setup.capacity
      expect (reading.shown_grams is none) == is_overloaded
      if reading.shown_grams is some(weight) { expect audit.nanograms(weight) % setup.step == 0 }
      expect (reading.mark == "!") == reading.is_wrong(setup.tolerance)
    }

    trace
  })
}

test "the report agrees with an audit of each candidate's traces" {
  set_time_limit(120s)
  setup = each(setups)
  options = "{setup.options} --duration 6s --seed {each(1, 2)}"
  choices = audited_filters.map(name => "-f {name}") + audited_tests.map(name => "-t {name}")
  result = settle("{options} -n 10 {choices.join(" ")}")
  summaries = table_rows(result.stdout, "Seconds until")
  expect summaries.size == 4

  var approvals = List<Text>(), qualified = List<(Int, Text)>()
  for at, summary in summaries {
    filter = audited_filters[at / 2]
    stability = audited_tests[at % 2]
    traces = checked_traces("{options} -f {filter} -t {stability}", setup)
    wrong = traces.flat_map(trace => trace.false_approvals(setup.tolerance))
    approvals.append(wrong.map(row => "{filter} {stability} {row}"))

    waits = audit.waits(traces)
    total = waits.sum(wait => wait.length)
    mean = if waits.all(wait => wait.has_mark) {
      decimal.text(total.mul_div(1, waits.size, :half_even) else never, 2)
    } else {
      ">{decimal.text(total / waits.size, 2)}"
    }

    cells = "{audit.wait_cells(waits).join(" ")} {wrong.size} {audit.held_cell(traces)}"
    expect summary == "{filter} {stability} {mean} {cells}"
    if wrong.is_empty() and waits.all(wait => wait.has_mark) {
      qualified.push((total, "Recommended: --filter {filter} --test {stability}\n"))
    }
  }

  expect table_rows(result.stdout, "False approvals,") == approvals
  expect not approvals.is_empty()

  best = qualified.min_by(((total, _)) => total)
  expect result.stdout.contains(best?.1 else "Recommended: none.")
  expect result.exit_code == if best is none { 1 } else { 0 }
}
