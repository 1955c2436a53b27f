test "a mass is read in each unit" {
  expect Mass.read("1.5kg") == Mass { nanograms: 1_500_000_000_000 }
  expect Mass.read("220g") == Mass { nanograms: 220_000_000_000 }
  expect Mass.read("0.1mg") == Mass { nanograms: 100_000 }
  expect Mass.read("0.001ug") == Mass { nanograms: 1 }
}

test "a mass is refused, and never rounded" {
  expect Mass.read(each("", "g", "5", "5 g", "-1g", "5lb", "5gg", "0.0001ug", "1000.1kg")) is none
}

test "a time is read in seconds or milliseconds" {
  expect Span.read("1.5s") == Span { ticks: 30 }
  expect Span.read("50ms") == Span { ticks: 1 }
  expect Span.read("3600s") == Span { ticks: 72_000 }
}

test "a time has to be a whole number of readings" {
  expect Span.read(each("", "s", "1", "0s", "-1s", "75ms", "0.01s", "3600.05s", "1m")) is none
}

test "masses and times read back as they print" (mass: Mass, span: Span) {
  expect Mass.read("{mass}") == mass
  expect Span.read("{span}") == span
}

expect "{Mass { nanograms: 0 }} {Mass { nanograms: 220_000_000_000 }}" == "0mg 220g"
expect "{Span { ticks: 200 }} {seconds(21)}" == "10s 1.05"
