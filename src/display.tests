import ./benches { mass }
import ./stability { Limit }
import ./units { Mass, Span }

// It doesn't smooth, and is stable when two readings in a row are the same.
const hasty = Candidate {
  filter: :mean(Span { ticks: 1 }, 1),
  stability: :band(Span { ticks: 1 }, Limit { digits: 0 }),
}

test "readings round to the nearest step, and the test sees the rounded ones" {
  shown = show(hasty, Mass { nanograms: 5 }, [7.4, 7.6, 12.4, -2.4, -2.6], [false; 5])
  expect shown == [:moving(5), :moving(10), :stable(10), :moving(0), :moving(-5)]
}

test "a reading halfway between two steps rounds away from zero" {
  shown = show(hasty, Mass { nanograms: 4 }, [2.0, -2.0, 6.0, -6.0, 10.0, -10.0], [false; 6])
  expect shown == [:moving(4), :moving(-4), :moving(8), :moving(-8), :moving(12), :moving(-12)]
}

test "rounding matches whole-number arithmetic" (level: i32, step: PositiveMass) {
  size = (2 * Int(level).abs() + step.nanograms) / (2 * step.nanograms)
  expect nearest_digit(F64(level), step) == Int(level).sign() * size
}

test "an adaptive filter's jump is counted in the display's own digits" {
  step = mass(each("0.001ug", "0.1mg", "10mg", "1g"))
  filter = Filter.adaptive(Span { ticks: 4 }, 8)
  expect read_digits(filter, step, [8.0 * F64(step.nanograms)]) == [2]  // averaged in
  expect read_digits(filter, step, [9.0 * F64(step.nanograms)]) == [9]  // followed at once
}

test "an overload hides the weight and the mark, however steady the signal is" {
  shown = show(hasty, Mass { nanograms: 5 }, [10.0; 4], [false, false, true, false])
  expect shown == [:moving(10), :stable(10), :overload, :stable(10)]
}
