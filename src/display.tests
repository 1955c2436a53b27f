import ./benches { mass }
import ./units { Span }

// It doesn't smooth, and is stable when two readings in a row are the same.
const hasty = Candidate {
  filter: :mean(Span { ticks: 1 }, 1),
  stability: :band(Span { ticks: 1 }, 0),
}

test "readings round to the nearest step, and the test sees the rounded ones" {
  shown = show(hasty, Mass { nanograms: 5 }, [7.4, 7.6, 12.4, -2.4, -2.6], [false; 5])
  expect shown == [:moving(5), :moving(10), :stable(10), :moving(0), :moving(-5)]
}

test "an overload hides the weight and the mark, however steady the signal is" {
  shown = show(hasty, Mass { nanograms: 5 }, [10.0; 4], [false, false, true, false])
  expect shown == [:moving(10), :stable(10), :overload, :stable(10)]
}

test "a weight prints with the step's decimal places" {
  expect grams(12_000_000_000, mass("0.1mg")) == "12.0000"
  expect grams(-100_000, mass("0.1mg")) == "-0.0001"
  expect grams(0, mass("5mg")) == "0.000"
  expect grams(20_000_000_000, mass("10g")) == "20"
  expect grams(7, mass("0.001ug")) == "0.000000007"
}

test "printing a mass loses nothing" (nanograms: Int, step: Step) {
  expect decimal.read(grams(nanograms, step), 9) == nanograms
}
