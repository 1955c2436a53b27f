// Runs the real main on a simulated machine. The tests that use this are in command/, which has a
// file for each subject.
import server/scenarios { CommandResult, run_command }
import ./audit { table_rows }

with scenarios

// Runs the command on a new machine.
pub fn settle(arguments: Str) -> CommandResult {
  var result = CommandResult {}
  scenarios.run(main, autostart: false, () => { result = run_command(arguments) })
  result
}

// What a run gives if it prints this text, and recommends a candidate or is a trace.
pub fn success(stdout: Str) -> CommandResult { CommandResult { stdout } }

// What a run gives if it prints this report, and can't recommend any candidate.
pub fn no_winner(stdout: Str) -> CommandResult { CommandResult { exit_code: 1, stdout } }

// Runs the command with --trace, and reads back what its first candidate showed.
pub fn traced(number: Int, options: Str) -> audit.Trace {
  audit.read_trace(settle("--trace {number} {options}").stdout)
}

test "every option reaches the study" {
  balance = "--capacity 3kg --step 10mg --servo 4.5 --damping 1"
  room = "--vibration 5 --draft 1mg --noise 2mg --evaporation 3mg"
  expect settle("{balance} {room} -n 1 --seed -4 --duration 5s").stdout.lines()[..3] == [
    "Balance: 3000g in steps of 10mg, servo 4.5 Hz, damping 1",
    "Room:    vibration 5 um/s^2, draft 1mg, noise 2mg, evaporation up to 3mg/s",
    "Trials:  1 weighing of 5s from seed -4, with a tolerance of 20mg",
  ]
  expect settle("-n 1 --tolerance 7mg").stdout.contains("with a tolerance of 7mg\n")
}

test "each option of the balance and the room changes the coil's signal" {
  option = each(
    "--capacity 200g",
    "--servo 5",
    "--damping 1",
    "--vibration 50",
    "--draft 1mg",
    "--noise 1mg",
    "--evaporation 1mg",
    "--seed 2",
  )
  signals = ["", option].map(options => {
    trace = traced(3, "{options} --duration 1s -f mean:1s:1 -t band:1s:1")
    trace.readings.map(reading => reading.coil_grams)
  })

  expect signals[0].size == 20 and signals[1].size == 20
  expect signals[0] != signals[1]
}

test "the built-in filters or tests stand in for whichever weren't given" {
  (options, count) = each(("", 16), ("-f mean:1s:1", 4), ("-t band:3s:1", 4))
  lines = settle("{options} -n 1 --duration 50ms").stdout.lines()
  rows = lines.filter(line => line.contains(">0.05"))
  expect rows.size == count and Set.of(rows.map(row => "{row}")).size == count
  if options.cut(' ').1 is some(name) { expect rows.all(row => row.contains(name)) }
}

// Returns the help on one line, so that a test needn't know where its lines break.
fn help_text() -> Text { settle("--help").stdout.words().list().join(" ") }

test "the help says that a default run is a first look, and how to confirm a winner" {
  expect help_text().contains("A default run is only a first look")
  expect help_text().contains("running it alone, on another seed, with a larger -n")
}

test "the help says what --servo and --damping set, and what they leave out" {
  help = help_text()
  expect not help.contains("the feedback loop's {each("natural frequency", "damping ratio")}")
  expect help.contains("--servo and --damping set the controller's gains")
  expect help.contains("leave out the pan's own 2 Hz spring")
  expect help.contains("a slow servo settles later than its value suggests")
}

// Returns the number that follows these words in the help.
fn help_figure(words: Str) -> F64 {
  rest = help_text().cut_text("{words} ").1 else panic("the help doesn't say: {words}")
  rest.cut(' ').0.to_float() else panic("the help has no number after: {words}")
}

// Returns the coil's error at each reading of a weighing, in grams, with no vibration or noise.
fn coil_errors(number: Int, options: Str) -> List<F64> {
  trace = traced(number, "{options} --vibration 0 --noise 0g -f mean:50ms:1 -t band:50ms:0")
  trace.readings.map(reading => {
    coil = reading.coil_grams.to_float() else panic("not a force")
    coil - (reading.true_grams.to_float() else panic("not a mass"))
  })
}

test "a slow servo settles as slowly as the help says, whatever the load" {
  (number, is_heavy) = each((1, false), (2, false), (5, true), (7, false))
  errors = coil_errors(number, "--servo 1 --draft 0g --duration 90s")
  last_off = errors.find_last_where(error => error.abs() > 0.0001) else panic("it's never off")
  expect (last_off > 60 * 20) == is_heavy

  // The time constant is measured over the 2 s after that.
  seconds = 2.0 / (errors[last_off] / errors[last_off + 40]).ln()
  expect seconds.is_near(help_figure("the coil's error dies away with a time constant of"), 0.01)
  expect help_text().contains("a load near the capacity takes over a minute")
}

test "the help says that --draft also sets the door's gust" {
  expect help_text().contains("--draft also sets the gust from the door")
}

test "the air pushes on the pan as hard as the help says, as the gust fades" {
  set_time_limit(120s)
  gust_ratio = help_figure("Its RMS starts at")
  gust_seconds = help_figure("fades with a time constant of")

  // A fast servo follows the air closely. These weighings are solids, and the draft is a gram.
  errors = List.filled_by(400, index => {
    coil_errors(10 * index + 1, "--servo 20 --draft 1g --duration 4s")
  })

  for tick in [10, 20, 40, 79] {
    measured = (errors.sum(weighing => weighing[tick].powi(2)) / 400.0).sqrt()
    gust = gust_ratio * (-0.05 * F64(tick) / gust_seconds).exp()
    expect (measured / gust.hypot(1.0)).is_near(1.0, 0.1)
  }
}
