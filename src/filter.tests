fn filtered(filter: Str, signal: [F64]) -> List<F64> {
  (Filter.read(filter) else panic("not a filter")).apply(signal, 10.0)
}

fn floats(numbers: [i16]) -> List<F64> { numbers.map(number => F64(number)) }

test "a filter reads back as it prints" (filter: Filter) {
  expect Filter.read("{filter}") == filter
}

test "a malformed filter is refused" {
  text = each(
    "",
    "mean",
    "mean:1s",
    "mean:1s:0",
    "mean:1s:17",
    "mean:1:1",
    "mean:1s:1:1",
    "median:1s:1",
    "adaptive:1s:-1",
  )
  expect Filter.read(text) is none
}

test "a mean ramps up over its window, and a second pass rounds the ramp" {
  expect filtered("mean:200ms:1", [8.0; 5]) == [2.0, 4.0, 6.0, 8.0, 8.0]
  expect filtered("mean:100ms:2", [8.0; 4]) == [2.0, 6.0, 8.0, 8.0]
}

test "a lowpass covers 63% of a step in one time constant, and two in a row lag more" {
  expect filtered("lowpass:1s:1", [1.0; 20])[19].is_near(0.63212, 0.00001)
  expect filtered("lowpass:1s:2", [1.0; 20])[19].is_near(0.27, 0.01)
}

test "an adaptive mean restarts on a jump, and averages anything smaller" {
  expect filtered("adaptive:150ms:2", [6.0, 100.0, 110.0, 120.0, 130.0, 10.0])
    == [2.0, 100.0, 105.0, 110.0, 120.0, 10.0]
}

type Window = Int where 1 <= it <= 6

test "the running means match a sum of the window" (numbers: List<i16>, window: Window) {
  signal = floats(numbers)
  expected =
    List.filled_by(signal.size, tick => signal[..tick + 1].last_items(window).sum() / F64(window))
  expect Filter.mean(Span { ticks: window }, 1).apply(signal, 1.0) == expected
  expect Filter.adaptive(Span { ticks: window }, 100_000).apply(signal, 1.0) == expected
}

test "each pass runs the filter again on the last one's output" {
  name = each("mean", "lowpass")
  signal = [0.0, 90.0, 100.0, -20.0, 70.0, 70.0, 70.0, 70.0]
  var expected: List<F64> = signal
  for passes in 1..=16 {
    expected = filtered("{name}:150ms:1", expected)
    expect filtered("{name}:150ms:{passes}", signal) == expected
  }
}

test "a lowpass closes in on a step exponentially, whatever its time constant" (constant: Span) {
  for tick, level in Filter.lowpass(constant, 1).apply([1.0; 30], 1.0) {
    expect level.is_near(1.0 - (-F64(tick + 1) / F64(constant.ticks)).exp(), 1.0e-12)
  }
}

test "an adaptive mean matches a list of the readings since it restarted" (
  numbers: List<i8>,
  window: Window,
  jump: u8,
) {
  var kept = List.filled(window, 0.0), expected = List<F64>()
  for input in numbers.map(number => F64(number)) {
    if (input - kept.sum() / F64(kept.size)).abs() > F64(jump) * 0.5 { kept.clear() }
    kept.push(input)
    if kept.size > window { kept.remove(0) }
    expected.push(kept.sum() / F64(kept.size))
  }

  filter = Filter.adaptive(Span { ticks: window }, jump)
  expect filter.apply(numbers.map(number => F64(number)), 0.5) == expected
}

test "no filter looks ahead" (filter: Filter, past: List<i16>, future: List<i16>) {
  expect filter.apply(floats(past + future), 1.0)[..past.size] == filter.apply(floats(past), 1.0)
}
