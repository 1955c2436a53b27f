// What --help says, with its figures measured in the simulation.
import server/scenarios
import ./main { settle, traced }

with scenarios

// Returns the help on one line, so that a test needn't know where its lines break.
fn help_text() -> Text { settle("--help").stdout.words().list().join(" ") }

// Returns the number that follows these words in the help.
fn help_figure(words: Str) -> F64 {
  rest = help_text().cut_text("{words} ").1 else panic("the help doesn't say: {words}")
  rest.cut(' ').0.to_float() else panic("the help has no number after: {words}")
}

// Returns the coil's error at each reading of a weighing, in grams, with no vibration or noise.
fn coil_errors(number: Int, options: Str) -> List<F64> {
  trace = traced(number, "{options} --vibration 0 --noise 0g -f mean:50ms:1 -t band:50ms:0")
  trace.readings.map(reading => {
    coil = reading.coil_grams.to_float() else panic("not a force")
    coil - (reading.true_grams.to_float() else panic("not a mass"))
  })
}

test "the help says that a default run is a first look, and how to confirm a winner" {
  expect help_text().contains("A default run is only a first look")
  expect help_text().contains("running it alone, on another seed, with a larger -n")
}

test "the help says what --servo and --damping set, and what they leave out" {
  help = help_text()
  expect not help.contains("the feedback loop's {each("natural frequency", "damping ratio")}")
  expect help.contains("--servo and --damping set the controller's gains")
  expect help.contains("leave out the pan's own 2 Hz spring")
  expect help.contains("a slow servo settles later than its value suggests")
}

test "a slow servo settles as slowly as the help says, whatever the load" {
  (number, is_heavy) = each((1, false), (2, false), (5, true), (7, false))
  errors = coil_errors(number, "--servo 1 --draft 0g --duration 90s")
  last_off = errors.find_last_where(error => error.abs() > 0.0001) else panic("it's never off")
  expect (last_off > 60 * 20) == is_heavy

  // The time constant is measured over the 2 s after that.
  seconds = 2.0 / (errors[last_off] / errors[last_off + 40]).ln()
  expect seconds.is_near(help_figure("the coil's error dies away with a time constant of"), 0.01)
  expect help_text().contains("a load near the capacity takes over a minute")
}

test "the help says that --draft also sets the door's gust" {
  expect help_text().contains("--draft also sets the gust from the door")
}

test "the air pushes on the pan as hard as the help says, as the gust fades" {
  set_time_limit(120s)
  gust_ratio = help_figure("Its RMS starts at")
  gust_seconds = help_figure("fades with a time constant of")

  // A fast servo follows the air closely. These weighings are solids, and the draft is a gram.
  errors = List.filled_by(400, index => {
    coil_errors(10 * index + 1, "--servo 20 --draft 1g --duration 4s")
  })

  for tick in [10, 20, 40, 79] {
    measured = (errors.sum(weighing => weighing[tick].powi(2)) / 400.0).sqrt()
    gust = gust_ratio * (-0.05 * F64(tick) / gust_seconds).exp()
    expect (measured / gust.hypot(1.0)).is_near(1.0, 0.1)
  }
}
