fn passes(test_text: Str, history: [Int]) -> Bool {
  (Test.read(test_text) else panic("not a test")).passes(history)
}

test "a test reads back as it prints" (stability: Test) {
  expect Test.read("{stability}") == stability
}

test "a malformed test is refused" {
  expect Test.read(each("", "band:1s", "band:0s:1", "band:1s:-1", "trend:1s:0.5", "mean:1s:1"))
    is none
}

test "nothing is stable until the whole window has been seen" {
  name = each("band", "trend")
  expect not passes("{name}:100ms:9", [5, 5])
  expect passes("{name}:100ms:0", [5, 5, 5])
  expect passes("{name}:100ms:0", [900, 5, 5, 5])
}

test "a band allows its limit and no more" {
  expect passes("band:100ms:2", [-1, 1, 0])
  expect not passes("band:100ms:2", [-1, 2, 0])
}

test "a trend allows a ramp up to its limit, in either direction" {
  expect passes("trend:150ms:3", each([0, 1, 2, 3], [3, 2, 1, 0]))
  expect not passes("trend:150ms:2", each([0, 1, 2, 3], [3, 2, 1, 0]))
}

test "a trend is fooled by a hump, and a band isn't" {
  expect passes("trend:100ms:0", [0, 50, 0])
  expect not passes("band:100ms:49", [0, 50, 0])
}

test "a trend matches the textbook's line" (first: i8, second: i8, rest: List<i8>, limit: u8) {
  readings = concat_readings(first, second, rest)
  n = F64(readings.size)
  mean = F64(readings.sum()) / n
  var covariance = 0.0, variance = 0.0
  for at, reading in readings {
    offset = F64(at) - (n - 1.0) / 2.0
    covariance += offset * (F64(reading) - mean)
    variance += offset * offset
  }

  rise = (covariance / variance * (n - 1.0)).abs()
  expect is_level(readings, limit) == (rise <= F64(limit) + 1.0e-9)
}

fn concat_readings(first: i8, second: i8, rest: [i8]) -> List<Int> {
  [Int(first), Int(second)] + rest.map(reading => Int(reading))
}
