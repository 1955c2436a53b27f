// What the balance shows: the filtered signal in whole digits, with or without the stable mark.
// This is the balance's firmware, so it's given the sensors and never the true load.
import ./filter { Filter }
import ./stability { Test }
import ./units { PositiveMass }

pub data Candidate { filter: Filter, stability: Test }

// The weights are in nanograms.
pub type Display = moving(Int) | stable(Int) | overload

// Returns the whole number of steps that's nearest to this level, which is in nanograms.
fn nearest_digit(level: F64, step: PositiveMass) -> Int {
  // The display is never off by more than half a step. The extra thousandth is for float error.
  claim if level.abs() <= 1.0e12 * F64(step.nanograms) {
    (F64(result) - level / F64(step.nanograms)).abs() <= 0.501
  }

  (level / F64(step.nanograms)).round().to_int() else panic("a reading is out of range")
}

// Returns the filter's output, rounded to the nearest digit.
pub fn read_digits(filter: Filter, step: PositiveMass, signal: [F64]) -> List<Int> {
  claim result.size == signal.size
  claim every tick, digit in result {
    digit == nearest_digit(filter.apply(signal, F64(step.nanograms))[tick], step)
  }

  filter.apply(signal, F64(step.nanograms)).map(level => nearest_digit(level, step))
}

// Returns the display at each tick. The overload switch overrides the stability test's answer, and
// has no way to influence it.
pub fn show(
  candidate: Candidate,
  step: PositiveMass,
  signal: [F64],
  overload_switch: [Bool],
) -> List<Display> uses nothing {
  require overload_switch.size == signal.size
  claim result.size == signal.size
  claim every shown in result {
    if shown is :moving(weight) | :stable(weight) { weight % step.nanograms == 0 }
  }

  claim every tick, shown in result { (shown is :overload) == overload_switch[tick] }
  claim every tick, shown in result {
    if not overload_switch[tick] {
      (shown is :stable(_))
        == candidate.stability.passes(read_digits(candidate.filter, step, signal)[..tick + 1], step)
    }
  }

  // The weight, with or without the mark, is the last of the readings that the test was given.
  claim every tick, shown in result {
    if shown is :moving(weight) | :stable(weight) {
      weight == read_digits(candidate.filter, step, signal)[tick] * step.nanograms
    }
  }

  digits = read_digits(candidate.filter, step, signal)
  List.filled_by(signal.size, tick => {
    weight = digits[tick] * step.nanograms
    if overload_switch[tick] {
      Display.overload
    } else if candidate.stability.passes(digits[..tick + 1], step) {
      Display.stable(weight)
    } else {
      Display.moving(weight)
    }
  })
}
