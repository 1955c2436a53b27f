// The stability tests. All that one is given is the display's digits so far.
import ./units { Digits, Span }

pub type Test = band(window: Span, limit: Digits) | trend(window: Span, limit: Digits)

pub Test is Shown {
  fn text(self) -> Text {
    match self {
      :band(window, limit) => "band:{window}:{limit}"
      :trend(window, limit) => "trend:{window}:{limit}"
    }
  }
}

pub Test is FromText {
  misfit = "must be band:TIME:DIGITS or trend:TIME:DIGITS, with a time in steps of 50ms"

  fn read(text: Str) -> Test? {
    (name, window, limit) = try units.read_setting(text)
    match name {
      "band" => :band(window, limit)
      "trend" => :trend(window, limit)
      else => none
    }
  }
}

spec fn differ_by_at_most(readings: [Int], limit: Int) -> Bool {
  every a in readings {
    every b in readings { a - b <= limit }
  }
}

// Says whether the last of these readings may be marked as stable.
pub fn Test.passes(self, history: [Int]) -> Bool uses nothing {
  // Nothing passes until the whole window has been seen, and nothing before the window counts.
  claim if self is :band(window, limit) {
    start = history.size - 1 - window.ticks
    result == (start >= 0 and differ_by_at_most(history[start..], limit))
  }

  claim if self is :trend(window, limit) {
    start = history.size - 1 - window.ticks
    result == (start >= 0 and is_level(history[start..], limit))
  }

  match self {
    :band(window, limit) =>
      history.size > window.ticks and is_within_band(recent(history, window), limit)
    :trend(window, limit) =>
      history.size > window.ticks and is_level(recent(history, window), limit)
  }
}

// A window has a reading at each end, so it holds one more than its ticks.
fn recent(history: [Int], window: Span) -> [Int] { history.last_items(window.ticks + 1) }

// Says whether the highest reading is at most `limit` above the lowest.
fn is_within_band(readings: [Int], limit: Digits) -> Bool {
  require not readings.is_empty()
  claim result == differ_by_at_most(readings, limit)

  highest = readings.max() else never
  lowest = readings.min() else never
  i128(highest) - lowest <= limit
}

// Says whether the least-squares line rises or falls by at most `limit` from the first reading to
// the last. For n readings that rise is 6·moment / (n·(n + 1)), which is compared without dividing.
fn is_level(readings: [Int], limit: Digits) -> Bool {
  n = i128(readings.size)
  var moment: i128 = 0
  for at, reading in readings { moment += (2 * at - (n - 1)) * reading }
  6 * moment.abs() <= limit * n * (n + 1)
}
