import ./benches { mass }

fn passes(test_text: Str, history: [Int], step: Str = "1g") -> Bool {
  (Test.read(test_text) else panic("not a test")).passes(history, mass(step))
}

test "a test reads back as it prints" (stability: Test) {
  expect Test.read("{stability}") == stability
}

test "a malformed test is refused" {
  expect Test.read(each("", "band:1s", "band:0s:1", "band:1s:-1", "trend:1s:0.5", "mean:1s:1"))
    is none
}

test "a MASS is spelled as other masses are" {
  name = each("band", "trend")
  (given, printed) = each(("0.1kg", "100g"), ("750005mg", "750.005g"), ("5ug", "0.005mg"))
  expect Test.read("{name}:2s:1:{given}").map(stability => "{stability}") == "{name}:2s:1:{printed}"
}

test "a MASS that's zero, empty or not a mass is refused, and so is a fifth part" {
  ending = each("0g", "0.0mg", "", "100", "-1g", "0.0001ug", "1001kg", "100g:", ":100g", "1g:1g")
  expect Test.read("{each("band", "trend")}:2s:1:{ending}") is none
}

test "a MASS doesn't stand in for another part" {
  expect Test.read(each("band:2s:100g", "band:2s::100g", "band::1:100g", "mean:2s:1:100g")) is none
}

test "nothing is stable until the whole window has been seen" {
  name = each("band", "trend")
  expect not passes("{name}:100ms:9", [5, 5])
  expect passes("{name}:100ms:0", [5, 5, 5])
  expect passes("{name}:100ms:0", [900, 5, 5, 5])
}

test "a band allows its limit and no more" {
  expect passes("band:100ms:2", [-1, 1, 0])
  expect not passes("band:100ms:2", [-1, 2, 0])
}

test "a trend allows a ramp up to its limit, in either direction" {
  expect passes("trend:150ms:3", each([0, 1, 2, 3], [3, 2, 1, 0]))
  expect not passes("trend:150ms:2", each([0, 1, 2, 3], [3, 2, 1, 0]))
}

test "a test allows one more digit for each whole MASS on the display" {
  stability = "{each("band", "trend")}:50ms:1:100g"
  (grams, allowed) = each((0, 1), (40, 1), (99, 1), (100, 2), (130, 2), (199, 2), (210, 3))
  direction = each(-1, 1)
  expect passes(stability, [grams + direction * allowed, grams])
  expect not passes(stability, [grams + direction * (allowed + 1), grams])
}

test "a MASS needn't be a multiple of the step, and may be less than one" {
  name = each("band", "trend")
  expect passes("{name}:50ms:0:25g", [7, 5], step: "10g")
  expect not passes("{name}:50ms:0:25g", [6, 4], step: "10g")
  expect passes("{name}:50ms:0:3g", [8, 2], step: "10g")
  expect not passes("{name}:50ms:0:3g", [9, 2], step: "10g")
}

test "a weight below zero adds no digit, and takes none away" {
  stability = "{each("band", "trend")}:50ms:1:100g"
  expect passes(stability, [-251, -250])
  expect not passes(stability, [-252, -250])
}

test "a MASS doesn't change the window" {
  stability = "{each("band", "trend")}:100ms:0:1g"
  expect not passes(stability, [])
  expect not passes(stability, [5, 5])
  expect passes(stability, [900, 5, 5, 5])
  expect not passes(stability, [900, 5, 5])
}

test "the largest DIGITS can still grow" {
  stability = "{each("band", "trend")}:50ms:{Int.max_value()}:0.001ug"
  expect passes(stability, [-Int.max_value(), 1], step: "0.001ug")
  expect not passes(stability, [Int.min_value(), 1], step: "0.001ug")
}

test "a trend is fooled by a hump, and a band isn't" {
  expect passes("trend:100ms:0", [0, 50, 0])
  expect not passes("band:100ms:49", [0, 50, 0])
}

test "a trend matches the textbook's line" (first: i8, second: i8, rest: List<i8>, limit: u8) {
  readings = concat_readings(first, second, rest)
  n = F64(readings.size)
  mean = F64(readings.sum()) / n
  var covariance = 0.0, variance = 0.0
  for at, reading in readings {
    offset = F64(at) - (n - 1.0) / 2.0
    covariance += offset * (F64(reading) - mean)
    variance += offset * offset
  }

  rise = (covariance / variance * (n - 1.0)).abs()
  expect is_level(readings, limit) == (rise <= F64(limit) + 1.0e-9)
}

fn concat_readings(first: i8, second: i8, rest: [i8]) -> List<Int> {
  [Int(first), Int(second)] + rest.map(reading => Int(reading))
}

test "a test with a MASS answers as one without it whose DIGITS have grown" (
  earlier: List<i8>,
  latest: i8,
  digits: u8,
  step_grams: u8,
  mass_grams: u8,
) {
  step = Int(step_grams) + 1
  per_digit = Int(mass_grams) + 1
  var grown = Int(digits), left = Int(latest) * step
  while left >= per_digit {
    left -= per_digit
    grown += 1
  }

  history = earlier.map(reading => Int(reading)) + [Int(latest)]
  start = "{each("band", "trend")}:{each("50ms", "200ms")}"
  expect passes("{start}:{digits}:{per_digit}g", history, "{step}g")
    == passes("{start}:{grown}", history, "{step}g")
}
