// Means and percentiles of the time until the stable mark.
import decimal
import ./study { Score }
import ./survey { Standing }
import ./units { Span, tick_ms }

// In hundredths of a second. A weighing that ends with no mark is cut short, and makes the real
// figure longer than this one, which ">" shows.
pub data Wait { hundredths: Int, is_cut_short: Bool }

pub Wait is Shown {
  fn text(self) -> Text {
    "{if @is_cut_short { ">" } else { "" }}{decimal.text(@hundredths, 2)}"
  }
}

// One that's cut short is rounded down, so that it still holds as it's printed.
fn Wait.new(ticks: Int, is_cut_short: Bool, divided_by: Int = 1) -> Wait {
  rounding: Round = if is_cut_short { :floor } else { :half_even }
  hundredths = ticks.mul_div(tick_ms, 10 * divided_by, rounding) else panic("no weighing was timed")
  Wait { hundredths, is_cut_short }
}

// The first weighing is never an overload, so this is at least 1.
fn timed_weighings(score: Score) -> Int { score.waits.size + score.unmarked }

pub fn mean(score: Score) -> Wait {
  Wait(score.total_wait, is_cut_short: score.unmarked > 0, divided_by: timed_weighings(score))
}

pub fn overall_mean(standing: Standing) -> Wait {
  Wait(
    standing.weighted_wait,
    is_cut_short: standing.unmarked > 0,
    divided_by: standing.weighted_count,
  )
}

// The shortest wait within which this percentage of the weighings got their mark.
pub fn percentile(score: Score, percent: Int, duration: Span) -> Wait {
  rank = (timed_weighings(score) * percent).ceil_div(100)
  if rank > score.waits.size {
    Wait(duration.ticks, is_cut_short: true)
  } else {
    Wait(score.waits[rank - 1], is_cut_short: false)
  }
}
