// What --trace prints for a run without --room.
import decimal
import server/scenarios
import ../audit
import ../main { settle, traced }

with scenarios

test "in a still room, a trace's coil column ends at the true load" {
  last = traced(1, "--vibration 0 --draft 0g --noise 0g").readings[239]
  expect [last.time, last.true_grams, last.coil_grams] == ["12.00", "16.240286381", "16.240286381"]
}

test "a trace of an overload shows no weight and no mark" {
  readings = traced(10, "-f mean:50ms:1 -t band:50ms:99999999").readings
  expect readings.size == 240
  expect readings.all(reading => reading.shown_grams is none and reading.mark == "")
}

test "every weight in a trace is a multiple of an odd step" {
  readings = traced(3, "--step 0.7mg -f lowpass:0.1s:4 -t band:1s:1").readings
  expect readings.size == 240
  for reading in readings {
    weight = reading.shown_grams else panic("no weight is shown")
    expect decimal.read(weight, 4) is some(tenths) and tenths % 7 == 0
  }
}

test "a trace shows the same false approval as the report" {
  text = settle("--trace 2 -f mean:0.5s:2 -t band:50ms:100 -t band:1s:1").stdout
  expect text.lines()[2..4].map(line => line.words().list().join(" "))
    == ["mean:0.5s:2 mean:0.5s:2", "s true g coil g band:0.05s:100 band:1s:1"]

  hasty = audit.read_trace(text, candidate: 0).readings
  patient = audit.read_trace(text, candidate: 1).readings
  expect hasty.size == 240
  wrong = hasty.filter(reading => reading.mark == "!")
  expect wrong.map(reading => reading.time) == ["1.30", "1.35", "1.40"]
  expect wrong[0].true_grams == "38.890948306" and wrong[0].shown_grams == "38.8847"
  expect patient.all(reading => reading.mark != "!")
  expect patient[25] == audit.Reading { ..wrong[0], mark: "" }
  for last in [hasty[239], patient[239]] {
    expect last.mark == "*" and last.shown_grams == "38.8910"
  }
}
