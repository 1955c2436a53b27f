// Runs the real main on a simulated machine. The tests that use this are in command/, which has a
// file for each subject.
import server/scenarios { CommandResult, run_command }
import ./audit { table_rows }

with scenarios

// Runs the command on a new machine.
pub fn settle(arguments: Str) -> CommandResult {
  var result = CommandResult {}
  scenarios.run(main, autostart: false, () => { result = run_command(arguments) })
  result
}

// What a run gives if it prints this text, and recommends a candidate or is a trace.
pub fn success(stdout: Str) -> CommandResult { CommandResult { stdout } }

// What a run gives if it prints this report, and can't recommend any candidate.
pub fn no_winner(stdout: Str) -> CommandResult { CommandResult { exit_code: 1, stdout } }

// Runs the command with --trace, and reads back what its first candidate showed.
pub fn traced(number: Int, options: Str) -> audit.Trace {
  audit.read_trace(settle("--trace {number} {options}").stdout)
}

test "every option reaches the study" {
  balance = "--capacity 3kg --step 10mg --servo 4.5 --damping 1"
  room = "--vibration 5 --draft 1mg --noise 2mg --evaporation 3mg"
  expect settle("{balance} {room} -n 1 --seed -4 --duration 5s").stdout.lines()[..3] == [
    "Balance: 3000g in steps of 10mg, servo 4.5 Hz, damping 1",
    "Room:    vibration 5 um/s^2, draft 1mg, noise 2mg, evaporation up to 3mg/s",
    "Trials:  1 weighing of 5s from seed -4, with a tolerance of 20mg",
  ]
  expect settle("-n 1 --tolerance 7mg").stdout.contains("with a tolerance of 7mg\n")
}

test "each option of the balance and the room changes the coil's signal" {
  option = each(
    "--capacity 200g",
    "--servo 5",
    "--damping 1",
    "--vibration 50",
    "--draft 1mg",
    "--noise 1mg",
    "--evaporation 1mg",
    "--seed 2",
  )
  signals = ["", option].map(options => {
    trace = traced(3, "{options} --duration 1s -f mean:1s:1 -t band:1s:1")
    trace.readings.map(reading => reading.coil_grams)
  })

  expect signals[0].size == 20 and signals[1].size == 20
  expect signals[0] != signals[1]
}

test "the built-in filters or tests stand in for whichever weren't given" {
  (options, count) = each(("", 16), ("-f mean:1s:1", 4), ("-t band:3s:1", 4))
  lines = settle("{options} -n 1 --duration 50ms").stdout.lines()
  rows = lines.filter(line => line.contains(">0.05"))
  expect rows.size == count and Set.of(rows.map(row => "{row}")).size == count
  if options.cut(' ').1 is some(name) { expect rows.all(row => row.contains(name)) }
}

test "held tells a mark that flickers from one that stays on" {
  expect settle("-f mean:0.5s:3 -t band:0.5s:1 -t band:1s:1 -t band:2s:3 -t trend:2s:1")
    == success("""
      Balance: 220g in steps of 0.1mg, servo 6 Hz, damping 0.8
      Room:    vibration 60 um/s^2, draft 0.02mg, noise 0.1mg, evaporation up to 0.1mg/s
      Trials:  100 weighings of 12s from seed 1, with a tolerance of 0.2mg

      False approvals, each with its worst reading:
      filter       test         weighing  sample       from s  to s  shown g       true g   error mg
      mean:0.5s:3  band:0.5s:1        26  evaporating    2.25  2.45   3.9598  3.959577194  +0.222806

      Seconds until the stable mark, leaving out overloads:
      filter       test          mean  median   95%  longest  no mark  false  held
      mean:0.5s:3  band:0.5s:1   2.30    2.30  2.45     2.50        0      1   99%
      mean:0.5s:3  band:1s:1     2.81    2.80  3.00     3.25        0      0   98%
      mean:0.5s:3  band:2s:3     3.76    3.80  3.90     3.95        0      0   99%
      mean:0.5s:3  trend:2s:1   >3.94    3.80  4.95   >12.00        1      0   71%

      Recommended: --filter mean:0.5s:3 --test band:1s:1
      It marked 90 of 90 weighings, with a mean wait of 2.81 s and no false approval.
      It could still be wrong in up to 4.76% of weighings that last 12s (95% confidence). More --weighings narrow that.
      That is for a mix of samples. The bound is 7.05% for solids alone, and 13.60% for evaporating samples alone.

      """)
}

test "held leaves out the weighings with no mark, and is a dash if none had one" {
  expect settle("-n 10 --duration 2.8s -f mean:0.5s:3 -t band:1s:1 -t band:2s:1") == no_winner("""
    Balance: 220g in steps of 0.1mg, servo 6 Hz, damping 0.8
    Room:    vibration 60 um/s^2, draft 0.02mg, noise 0.1mg, evaporation up to 0.1mg/s
    Trials:  10 weighings of 2.8s from seed 1, with a tolerance of 0.2mg

    False approvals: none

    Seconds until the stable mark, leaving out overloads:
    filter       test        mean  median    95%  longest  no mark  false  held
    mean:0.5s:3  band:1s:1  >2.77   >2.80  >2.80    >2.80        6      0  100%
    mean:0.5s:3  band:2s:1  >2.80   >2.80  >2.80    >2.80        9      0     -

    Recommended: none. Every candidate approved a wrong reading or left a weighing without the mark.

    """)
}

// Between them, these give marks that stay, that flicker, that are wrong and that come late.
table Steadiness | test_text: Str {
  steady         | "band:0.5s:2"
  flickering     | "trend:0.75s:0"
  hasty          | "band:50ms:100"
  late           | "band:2s:1"
}

type FewWeighings = Int where 1 <= it <= 11
type ShortWatch = Int where 30 <= it <= 100

test "held agrees with the traces, and is 100% only if no mark went off again" (
  seed: u8,
  steadiness: Steadiness,
  weighings: FewWeighings,
  ticks: ShortWatch,
) {
  set_time_limit(120s)
  options = "--seed {seed} --duration {50 * ticks}ms -f mean:0.4s:3 -t {steadiness.test_text}"
  traces = List.filled_by(weighings, index => traced(index + 1, options))

  row = table_rows(settle("{options} -n {weighings}").stdout, "Seconds until")[0]
  held = row.words().list().last() else panic("an empty row")
  expect held == audit.held_cell(traces)
  if held == "100%" { expect audit.marks_once_shown(traces).all(is_on => is_on) }
}

test "evaporating samples get a bound of their own" {
  expect settle("--evaporation 0.16mg --seed 5 -f mean:0.5s:3 -t band:1s:1") == success("""
    Balance: 220g in steps of 0.1mg, servo 6 Hz, damping 0.8
    Room:    vibration 60 um/s^2, draft 0.02mg, noise 0.1mg, evaporation up to 0.16mg/s
    Trials:  100 weighings of 12s from seed 5, with a tolerance of 0.2mg

    False approvals: none

    Seconds until the stable mark, leaving out overloads:
    filter       test       mean  median   95%  longest  no mark  false  held
    mean:0.5s:3  band:1s:1  2.84    2.85  3.05     3.45        0      0   95%

    Recommended: --filter mean:0.5s:3 --test band:1s:1
    It marked 90 of 90 weighings, with a mean wait of 2.84 s and no false approval.
    It could still be wrong in up to 3.28% of weighings that last 12s (95% confidence). More --weighings narrow that.
    That is for a mix of samples. The bound is 4.88% for solids alone, and 9.51% for evaporating samples alone.

    """)
}

test "a bound says so if no evaporating sample was tried" {
  expect settle("-n 2 -f mean:0.5s:3 -t band:1s:1") == success("""
    Balance: 220g in steps of 0.1mg, servo 6 Hz, damping 0.8
    Room:    vibration 60 um/s^2, draft 0.02mg, noise 0.1mg, evaporation up to 0.1mg/s
    Trials:  2 weighings of 12s from seed 1, with a tolerance of 0.2mg

    False approvals: none

    Seconds until the stable mark, leaving out overloads:
    filter       test       mean  median   95%  longest  no mark  false  held
    mean:0.5s:3  band:1s:1  2.88    2.85  2.90     2.90        0      0  100%

    Recommended: --filter mean:0.5s:3 --test band:1s:1
    It marked 2 of 2 weighings, with a mean wait of 2.88 s and no false approval.
    It could still be wrong in up to 77.64% of weighings that last 12s (95% confidence). More --weighings narrow that.
    That is for solids alone, since no evaporating sample was tried.

    """)
}

test "one evaporating sample is enough for a bound" {
  expect settle("-n 3 -f mean:0.5s:2 -t band:50ms:100 -t band:1s:1") == success("""
    Balance: 220g in steps of 0.1mg, servo 6 Hz, damping 0.8
    Room:    vibration 60 um/s^2, draft 0.02mg, noise 0.1mg, evaporation up to 0.1mg/s
    Trials:  3 weighings of 12s from seed 1, with a tolerance of 0.2mg

    False approvals, each with its worst reading:
    filter       test            weighing  sample       from s  to s  shown g        true g   error mg
    mean:0.5s:2  band:0.05s:100         1  solid          1.30  1.40  16.2368  16.240286381  -3.486381
    mean:0.5s:2  band:0.05s:100         2  solid          1.30  1.40  38.8847  38.890948306  -6.248306
    mean:0.5s:2  band:0.05s:100         3  evaporating    1.25  1.35  14.3048  14.308330994  -3.530994

    Seconds until the stable mark, leaving out overloads:
    filter       test            mean  median   95%  longest  no mark  false  held
    mean:0.5s:2  band:0.05s:100  1.28    1.30  1.30     1.30        0      3  100%
    mean:0.5s:2  band:1s:1       2.45    2.45  2.50     2.50        0      0   92%

    Recommended: --filter mean:0.5s:2 --test band:1s:1
    It marked 3 of 3 weighings, with a mean wait of 2.45 s and no false approval.
    It could still be wrong in up to 70.76% of weighings that last 12s (95% confidence). More --weighings narrow that.
    That is for a mix of samples. The bound is 84.19% for solids alone, and 97.50% for evaporating samples alone.

    """)
}

test "more rooms don't narrow the bound for either kind" {
  options = "-n 16 -f mean:0.5s:3 -t band:2s:1 -t trend:2s:1"
  rooms = "--room lab:vibration=20,share=3 --room floor:vibration=400,share=0"
  expect settle("{options} {rooms}") == success("""
    Balance: 220g in steps of 0.1mg, servo 6 Hz, damping 0.8
    Room:    lab, share 3: vibration 20 um/s^2, draft 0.02mg, noise 0.1mg, evaporation up to 0.1mg/s
    Room:    floor, share 0: vibration 400 um/s^2, draft 0.02mg, noise 0.1mg, evaporation up to 0.1mg/s
    Trials:  16 weighings of 12s from seed 1, with a tolerance of 0.2mg

    False approvals, each with its worst reading:
    room   filter       test        weighing  sample       from s   to s   shown g         true g   error mg
    floor  mean:0.5s:3  trend:2s:1         5  solid         10.85  10.85  197.8845  197.884709293  -0.209293
    floor  mean:0.5s:3  trend:2s:1         6  evaporating    4.15   4.20  182.5077  182.507451308  +0.248692
    floor  mean:0.5s:3  trend:2s:1         6  evaporating    4.50   4.50  182.5077  182.507430410  +0.269590
    floor  mean:0.5s:3  trend:2s:1         6  evaporating    7.90   7.90  182.5074  182.507193563  +0.206437
    floor  mean:0.5s:3  trend:2s:1         6  evaporating    9.25   9.30  182.5073  182.507096037  +0.203963
    floor  mean:0.5s:3  trend:2s:1         6  evaporating    9.50   9.60  182.5073  182.507075139  +0.224861

    Seconds until the stable mark, leaving out overloads:
    room   filter       test         mean  median     95%  longest  no mark  false  held
    lab    mean:0.5s:3  band:2s:1    3.84    3.85    4.10     4.10        0      0   96%
    lab    mean:0.5s:3  trend:2s:1   3.78    3.80    3.90     3.90        0      0   75%
    floor  mean:0.5s:3  band:2s:1   >5.08    3.85  >12.00   >12.00        2      0   95%
    floor  mean:0.5s:3  trend:2s:1   3.78    3.80    3.90     3.90        0      6   82%

    Over all rooms, weighted by share:
    filter       test        mean  ruled out in
    mean:0.5s:3  band:2s:1   3.84  -
    mean:0.5s:3  trend:2s:1  3.78  floor

    Recommended: --filter mean:0.5s:3 --test band:2s:1
    It marked 15 of 15 weighings in working rooms, with a mean wait of 3.84 s and no false approval in any room.
    It could still be wrong in up to 21.81% of weighings that last 12s (95% confidence). More --weighings narrow that.
    That is for a mix of samples. The bound is 30.85% for solids alone, and 52.19% for evaporating samples alone.

    """)
}

type SomeWeighings = Int where 1 <= it <= 200
type SomeCandidates = Int where 1 <= it <= 20

test "each bound is the one that the weighings of its own kind support" (
  weighings: SomeWeighings,
  candidates: SomeCandidates,
  has_rooms: Bool,
) {
  numbers = List.filled_by(weighings, index => index + 1)
  evaporating = numbers.count(number => number % 10 is 3 | 6 | 9)
  solids = numbers.count(number => number % 10 is 1 | 2 | 4 | 5 | 7 | 8)

  // Every candidate marks every weighing, and no reading is wrong.
  options = "-n {weighings} --duration 0.1s --tolerance 1kg -f mean:50ms:1"
  tests = " -t band:50ms:99999999".repeat(candidates)
  rooms = if has_rooms { " --room idle:share=0 --room lab:share=3 --room bench" } else { "" }
  lines = settle("{options}{tests}{rooms}").stdout.lines()
  last = lines[lines.size - 1]
  if evaporating == 0 {
    expect last == "That is for solids alone, since no evaporating sample was tried."
  } else {
    expect last.starts_with("That is for a mix of samples. ")
    figures = last.words().filter(word => word.ends_with("%"))
    expect audit.is_bound_for(figures[0], solids, candidates)
    expect audit.is_bound_for(figures[1], evaporating, candidates)
  }

  overall = lines[lines.size - 2].words().filter(word => word.ends_with("%"))[0]
  expect audit.is_bound_for(overall, solids + evaporating, candidates)
}

// Returns the help on one line, so that a test needn't know where its lines break.
fn help_text() -> Text { settle("--help").stdout.words().list().join(" ") }

test "the help says that a default run is a first look, and how to confirm a winner" {
  expect help_text().contains("A default run is only a first look")
  expect help_text().contains("running it alone, on another seed, with a larger -n")
}

test "the help says what --servo and --damping set, and what they leave out" {
  help = help_text()
  expect not help.contains("the feedback loop's {each("natural frequency", "damping ratio")}")
  expect help.contains("--servo and --damping set the controller's gains")
  expect help.contains("leave out the pan's own 2 Hz spring")
  expect help.contains("a slow servo settles later than its value suggests")
}

// Returns the number that follows these words in the help.
fn help_figure(words: Str) -> F64 {
  rest = help_text().cut_text("{words} ").1 else panic("the help doesn't say: {words}")
  rest.cut(' ').0.to_float() else panic("the help has no number after: {words}")
}

// Returns the coil's error at each reading of a weighing, in grams, with no vibration or noise.
fn coil_errors(number: Int, options: Str) -> List<F64> {
  trace = traced(number, "{options} --vibration 0 --noise 0g -f mean:50ms:1 -t band:50ms:0")
  trace.readings.map(reading => {
    coil = reading.coil_grams.to_float() else panic("not a force")
    coil - (reading.true_grams.to_float() else panic("not a mass"))
  })
}

test "a slow servo settles as slowly as the help says, whatever the load" {
  (number, is_heavy) = each((1, false), (2, false), (5, true), (7, false))
  errors = coil_errors(number, "--servo 1 --draft 0g --duration 90s")
  last_off = errors.find_last_where(error => error.abs() > 0.0001) else panic("it's never off")
  expect (last_off > 60 * 20) == is_heavy

  // The time constant is measured over the 2 s after that.
  seconds = 2.0 / (errors[last_off] / errors[last_off + 40]).ln()
  expect seconds.is_near(help_figure("the coil's error dies away with a time constant of"), 0.01)
  expect help_text().contains("a load near the capacity takes over a minute")
}

test "the help says that --draft also sets the door's gust" {
  expect help_text().contains("--draft also sets the gust from the door")
}

test "the air pushes on the pan as hard as the help says, as the gust fades" {
  set_time_limit(120s)
  gust_ratio = help_figure("Its RMS starts at")
  gust_seconds = help_figure("fades with a time constant of")

  // A fast servo follows the air closely. These weighings are solids, and the draft is a gram.
  errors = List.filled_by(400, index => {
    coil_errors(10 * index + 1, "--servo 20 --draft 1g --duration 4s")
  })

  for tick in [10, 20, 40, 79] {
    measured = (errors.sum(weighing => weighing[tick].powi(2)) / 400.0).sqrt()
    gust = gust_ratio * (-0.05 * F64(tick) / gust_seconds).exp()
    expect (measured / gust.hypot(1.0)).is_near(1.0, 0.1)
  }
}
