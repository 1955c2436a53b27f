// Masses and lengths of time, as the user writes them, as the simulation counts them, and as a
// report or a trace prints them.
import decimal

// A tonne. Every whole number of nanograms up to here is exact in the simulation's floats.
pub const max_nanograms = 1_000_000_000_000_000
pub type Nanograms = Int where 0 <= it <= max_nanograms

// The balance takes one reading in each tick.
pub const tick_ms = 50
pub const tick_seconds: F64 = F64(tick_ms) / 1000.0
pub const max_ticks = 3_600_000 / tick_ms
pub type Ticks = Int where 1 <= it <= max_ticks

// A number of display steps.
pub type Digits = Int where 0 <= it

pub data Mass { nanograms: Nanograms }
pub type PositiveMass = Mass where it.nanograms >= 1, "must be more than zero"

pub data Span { ticks: Ticks }

// A longer suffix comes before any that it ends with.
table MassUnit | suffix: Str | places: decimal.Places {
  kilogram     | "kg"        | 12
  milligram    | "mg"        | 6
  microgram    | "ug"        | 3
  gram         | "g"         | 9
}

pub Mass is Shown {
  fn text(self) -> Text {
    unit: MassUnit = if @nanograms >= 1_000_000_000 { :gram } else { :milligram }
    "{decimal.text(@nanograms, unit.places).without_trailing_zeros()}{unit.suffix}"
  }
}

pub Mass is FromText {
  misfit = "must be a mass such as 220g, 0.1mg or 5ug, in whole nanograms up to 1000kg"

  fn read(text: Str) -> Mass? {
    unit = try MassUnit.all.first_where(unit => text.ends_with(unit.suffix))
    Mass {
      nanograms: try Nanograms.of(try decimal.read(text.trim_suffix(unit.suffix), unit.places)),
    }
  }
}

pub Span is Shown {
  fn text(self) -> Text { "{seconds(@ticks).without_trailing_zeros()}s" }
}

pub Span is FromText {
  misfit = "must be a time such as 1.5s or 250ms, in steps of 50ms up to 3600s"

  fn read(text: Str) -> Span? {
    ms = if text.strip_suffix("ms") is some(number) {
      try decimal.read(number, 0)
    } else {
      try decimal.read(try text.strip_suffix("s"), 3)
    }

    if ms % tick_ms != 0 { return none }
    Span { ticks: try Ticks.of(ms / tick_ms) }
  }
}

// Writes a number of ticks in seconds, with two decimal places.
pub fn seconds(ticks: Int) -> Text { decimal.text(ticks * tick_ms / 10, 2) }

// Writes a mass in grams, to the nanogram.
pub fn exact_grams(nanograms: Int) -> Text { decimal.text(nanograms, 9) }

// Writes a mass in grams, with as many decimal places as the step needs. It never rounds, so a
// mass that isn't a multiple of the step would get more.
pub fn grams(nanograms: Int, step: PositiveMass) -> Text {
  var places: decimal.Places = 9, count = nanograms, step_count = Int(step.nanograms)
  while places > 0 and step_count % 10 == 0 and count % 10 == 0 {
    places -= 1
    count /= 10
    step_count /= 10
  }

  decimal.text(count, places)
}

// Writes a difference of masses in milligrams, to the nanogram, with its sign unless it's zero.
pub fn signed_milligrams(nanograms: Int) -> Text {
  "{if nanograms > 0 { "+" } else { "" }}{decimal.text(nanograms, 6)}"
}

// Writes a force as the grams that would weigh as much, rounded to the nanogram.
pub fn force_grams(nanograms: F64) -> Text { (nanograms / 1.0e9).to_fixed(9) }
