// The display filters. Each starts from an empty pan, so all of its earlier input was zero.
import ./units { Digits, Span }

// A long cascade is so close to a Gaussian that further passes only add lag.
pub type Passes = Int where 1 <= it <= 16

pub type Filter =
  | mean(window: Span, passes: Passes)
  | lowpass(time_constant: Span, passes: Passes)
  | adaptive(window: Span, jump: Digits)

pub Filter is Shown {
  fn text(self) -> Text {
    match self {
      :mean(window, passes) => "mean:{window}:{passes}"
      :lowpass(time_constant, passes) => "lowpass:{time_constant}:{passes}"
      :adaptive(window, jump) => "adaptive:{window}:{jump}"
    }
  }
}

pub Filter is FromText {
  misfit = "must be mean:TIME:PASSES, lowpass:TIME:PASSES or adaptive:TIME:DIGITS, with a time in steps of 50ms and 1 to 16 passes"

  fn read(text: Str) -> Filter? {
    [name, time, number] = text.split(':').list() else return none
    span = try Span.read(time)
    count = try number.parse_digits(10)
    match name {
      "mean" => :mean(span, try Passes.of(count))
      "lowpass" => :lowpass(span, try Passes.of(count))
      "adaptive" => :adaptive(span, try Digits.of(count))
      else => none
    }
  }
}

// Returns an output for each input. `step` is the size of a digit.
pub fn Filter.apply(self, signal: [F64], step: F64) -> List<F64> {
  claim result.size == signal.size

  match self {
    :mean(window, passes) => cascade(signal, passes, input => moving_mean(input, window))
    :lowpass(time_constant, passes) =>
      cascade(signal, passes, input => lowpass(input, time_constant))
    :adaptive(window, jump) => adaptive_mean(signal, window, F64(jump) * step)
  }
}

fn cascade(signal: [F64], passes: Passes, stage: fn([F64]) -> List<F64>) -> List<F64> {
  var output = copy signal
  for _ in 0..passes { output = stage(output) }
  output
}

fn moving_mean(signal: [F64], window: Span) -> List<F64> {
  var output = List<F64>(), total = 0.0
  for tick, input in signal {
    total += if tick >= window.ticks { input - signal[tick - window.ticks] } else { input }
    output.push(total / F64(window.ticks))
  }

  output
}

fn lowpass(signal: [F64], time_constant: Span) -> List<F64> {
  gain = 1.0 - (-1.0 / F64(time_constant.ticks)).exp()
  var output = List<F64>(), level = 0.0
  for input in signal {
    level += gain * (input - level)
    output.push(level)
  }

  output
}

// A moving mean that forgets its past whenever an input is more than `jump` from it. So it follows
// a new load at once, and smooths more the longer that the load stays.
fn adaptive_mean(signal: [F64], window: Span, jump: F64) -> List<F64> {
  var output = List<F64>(), total = 0.0, count = Int(window.ticks)
  for tick, input in signal {
    if (input - total / F64(count)).abs() > jump {
      total = input
      count = 1
    } else if count < window.ticks {
      total += input
      count += 1
    } else {
      total += if tick >= count { input - signal[tick - count] } else { input }
    }

    output.push(total / F64(count))
  }

  output
}
