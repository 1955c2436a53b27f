// How often a candidate could still be wrong, when it had no false approval in the trials.
import ./study { Trial }

// The highest rate of wrong weighings that could have gone unseen, with 95% confidence.
pub data Bound { percent: F64 }

// One kind of sample may go wrong far more often than the mix does, so each gets its own bound. The
// first weighing is a solid, but a short run may have no evaporating sample.
pub data Bounds { mix: Bound, solids: Bound, evaporating: Bound? }

// Returns the bounds for one of this many candidates, if it was never wrong in these trials.
pub fn bounds(trials: [Trial], candidates: Int) -> Bounds {
  solids = trials.count(trial => trial.sample.kind is :solid)
  evaporating = trials.count(trial => trial.sample.kind is :evaporating)
  Bounds {
    mix: bound(solids + evaporating, candidates),
    solids: bound(solids, candidates),
    evaporating: if evaporating == 0 { none } else { bound(evaporating, candidates) },
  }
}

// The 5% risk is shared among the candidates, since with enough of them one would have a clean
// record by luck.
fn bound(weighings: Int, candidates: Int) -> Bound {
  risk = 0.05 / F64(candidates)

  // This is 1 - risk^(1 / weighings), without the subtraction that would lose a small rate's
  // digits.
  Bound { percent: -100.0 * (risk.ln() / F64(weighings)).expm1() }
}

pub Bound is Shown {
  fn text(self) -> Text { "{rounded_up(@percent)}%" }
}

// Rounds up, so that the bound still holds as it's printed. It has two decimal places, or as many
// more as two significant digits need.
fn rounded_up(percent: F64) -> Text {
  require percent > 0.0

  var places = 2
  while percent * 10.0.powi(places) < 10.0 { places += 1 }
  scale = 10.0.powi(places)
  ((percent * scale).ceil() / scale).to_fixed(places)
}
