import ./benches

test "a mass is read in each unit" {
  expect Mass.read("1.5kg") == Mass { nanograms: 1_500_000_000_000 }
  expect Mass.read("220g") == Mass { nanograms: 220_000_000_000 }
  expect Mass.read("0.1mg") == Mass { nanograms: 100_000 }
  expect Mass.read("0.001ug") == Mass { nanograms: 1 }
}

test "a mass is refused, and never rounded" {
  expect Mass.read(each("", "g", "5", "5 g", "-1g", "5lb", "5gg", "0.0001ug", "1000.1kg")) is none
}

test "a time is read in seconds or milliseconds" {
  expect Span.read("1.5s") == Span { ticks: 30 }
  expect Span.read("50ms") == Span { ticks: 1 }
  expect Span.read("3600s") == Span { ticks: 72_000 }
}

test "a time has to be a whole number of readings" {
  expect Span.read(each("", "s", "1", "0s", "-1s", "75ms", "0.01s", "3600.05s", "1m")) is none
}

test "masses and times read back as they print" (mass: Mass, span: Span) {
  expect Mass.read("{mass}") == mass
  expect Span.read("{span}") == span
}

test "a weight prints with the step's decimal places" {
  expect grams(12_000_000_000, benches.mass("0.1mg")) == "12.0000"
  expect grams(-100_000, benches.mass("0.1mg")) == "-0.0001"
  expect grams(0, benches.mass("5mg")) == "0.000"
  expect grams(20_000_000_000, benches.mass("10g")) == "20"
  expect grams(7, benches.mass("0.001ug")) == "0.000000007"
}

test "printing a mass loses nothing" (nanograms: Int, step: PositiveMass) {
  expect decimal.read(grams(nanograms, step), 9) == nanograms
}

expect [250_000, -1].map(error => signed_milligrams(error)) == ["+0.250000", "-0.000001"]
expect "{Mass { nanograms: 0 }} {Mass { nanograms: 220_000_000_000 }}" == "0mg 220g"
expect "{Span { ticks: 200 }} {seconds(21)}" == "10s 1.05"
