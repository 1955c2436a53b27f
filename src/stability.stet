// The stability tests. All that one is given is the display's digits so far, and its step.
import ./units { Digits, Mass, PositiveMass, Span }

pub type Test = band(window: Span, limit: Limit) | trend(window: Span, limit: Limit)

// A test allows `digits`, and one more for each whole `mass` on the display.
pub data Limit { digits: Digits, mass: PositiveMass? = none }

pub Limit is Shown {
  fn text(self) -> Text {
    if @mass is some(mass) { "{@digits}:{mass}" } else { "{@digits}" }
  }
}

// Reads DIGITS or DIGITS:MASS.
fn Limit.read(text: Str) -> Limit? {
  (number, rest) = text.cut(':')
  digits = try Digits.of(try number.parse_digits(10))
  mass = rest else return Limit { digits }
  Limit { digits, mass: try PositiveMass.of(try Mass.read(mass)) }
}

pub Test is Shown {
  fn text(self) -> Text {
    match self {
      :band(window, limit) => "band:{window}:{limit}"
      :trend(window, limit) => "trend:{window}:{limit}"
    }
  }
}

pub Test is FromText {
  misfit = "must be band:TIME:DIGITS or trend:TIME:DIGITS, with a time in steps of 50ms, and may end in :MASS, a mass above zero such as 100g"

  fn read(text: Str) -> Test? {
    (name, some(settings)) = text.cut(':') else return none
    (time, some(rest)) = settings.cut(':') else return none
    window = try Span.read(time)
    limit = try Limit.read(rest)
    match name {
      "band" => :band(window, limit)
      "trend" => :trend(window, limit)
      else => none
    }
  }
}

spec fn differ_by_at_most(readings: [Int], limit: Int) -> Bool {
  every a in readings {
    every b in readings { a - b <= limit }
  }
}

// Returns how many digits are allowed while the display shows this reading. The true load is
// unknown here, so the displayed weight stands for it. The sum may not fit in an Int.
fn Limit.at(self, reading: Int, step: Mass) -> i128 {
  claim if @mass is some(mass) and reading >= 0 {
    extra = result - @digits
    extra * mass.nanograms <= reading * step.nanograms < (extra + 1) * mass.nanograms
  } else {
    result == @digits
  }

  mass = @mass else return @digits
  weight = max(reading * step.nanograms, 0)  // A weight below zero mustn't tighten the test.
  i128(@digits) + weight / mass.nanograms
}

// Says whether the last of these readings may be marked as stable.
pub fn Test.passes(self, history: [Int], step: Mass) -> Bool uses nothing {
  // Nothing passes until the whole window has been seen, and nothing before the window counts.
  claim if self is :band(window, limit) {
    start = history.size - 1 - window.ticks
    result
      == (start >= 0
        and differ_by_at_most(history[start..], limit.at(history[history.size - 1], step)))
  }

  claim if self is :trend(window, limit) {
    start = history.size - 1 - window.ticks
    result == (start >= 0 and is_level(history[start..], limit.at(history[history.size - 1], step)))
  }

  latest = history.last() else return false
  match self {
    :band(window, limit) => history.size > window.ticks
      and is_within_band(recent(history, window), limit.at(latest, step))
    :trend(window, limit) =>
      history.size > window.ticks and is_level(recent(history, window), limit.at(latest, step))
  }
}

pub spec fn Test.without_mass(self) -> Test {
  match self {
    :band(window, limit) => :band(window, Limit { digits: limit.digits })
    :trend(window, limit) => :trend(window, Limit { digits: limit.digits })
  }
}

pub proof fn mass_only_loosens(stability: Test, history: [Int], step: Mass) {
  claim if stability.without_mass().passes(history, step) { stability.passes(history, step) }
}

// A window has a reading at each end, so it holds one more than its ticks.
fn recent(history: [Int], window: Span) -> [Int] { history.last_items(window.ticks + 1) }

// Says whether the highest reading is at most `limit` above the lowest.
fn is_within_band(readings: [Int], limit: i128) -> Bool {
  require not readings.is_empty()
  claim result == differ_by_at_most(readings, limit)

  highest = readings.max() else never
  lowest = readings.min() else never
  i128(highest) - lowest <= limit
}

// Says whether the least-squares line rises or falls by at most `limit` from the first reading to
// the last. For n readings that rise is 6·moment / (n·(n + 1)), which is compared without dividing.
fn is_level(readings: [Int], limit: i128) -> Bool {
  n = i128(readings.size)
  var moment: i128 = 0
  for at, reading in readings { moment += (2 * at - (n - 1)) * reading }
  6 * moment.abs() <= limit * n * (n + 1)
}
