// Decides what to do about an experiment's outcome, and how far that can be trusted.
import ./normal
import ./outcome { Outcome }
import ./precision { Rate }
import ./study { Variant, current }

pub data Conclusion {
  switch: Switch?,  // It's none if the current checkout is the best.
  fits_poorly: Bool,
}

// The case for changing to another variant. The gain and its margin are in percentage points.
pub data Switch {
  variant: Variant,
  was_tested: Bool,
  gain: F64,
  margin: F64,
  rests_on_too_few: Bool,
  strength: Strength,
}

pub type Strength =
  | could_be_chance  // The gain is within its margin.
  | in_doubt         // It exceeds its margin, but the fit or the margin can't be trusted.
  | clear

// `rate` is the overall rate of the `tested` variants.
pub fn Conclusion.of(outcome: Outcome, tested: [Variant], rate: Rate) -> Conclusion {
  claim result.switch?.variant == if outcome.best == current { none } else { outcome.best }

  // Neither doubt is lost.
  claim result.fits_poorly == is_poor_fit(outcome, rate)
  claim if result.switch is some(switch) {
    switch.rests_on_too_few == is_too_wide(gain_margin(outcome, rate), rate)
  }

  // A gain is never clear if the tested rates don't fit, or if it rests on too few visitors.
  claim if result.switch is some(switch) and (result.fits_poorly or switch.rests_on_too_few) {
    switch.strength != :clear
  }

  fits_poorly = is_poor_fit(outcome, rate)
  if outcome.best == current { return Conclusion { switch: none, fits_poorly } }

  margin = gain_margin(outcome, rate)
  rests_on_too_few = is_too_wide(margin, rate)
  switch = Switch {
    variant: outcome.best,
    was_tested: tested.has(outcome.best),
    gain: outcome.gain,
    margin,
    rests_on_too_few,
    strength: strength_of(outcome.gain, margin, has_doubt: fits_poorly or rests_on_too_few),
  }

  Conclusion { switch, fits_poorly }
}

fn strength_of(gain: F64, margin: F64, has_doubt: Bool) -> Strength {
  if gain <= margin { return :could_be_chance }
  if has_doubt { :in_doubt } else { :clear }
}

// The best of many flatters itself, so the margin allows for every variant that could have won.
fn gain_margin(outcome: Outcome, rate: Rate) -> F64 {
  rivals = outcome.predicted_count - 1
  normal.upper_quantile(0.025 / F64(rivals)) * rate.error(outcome.gain_variance)
}

// Whether a gain's margin is too wide for the normal approximation that it comes from.
fn is_too_wide(margin: F64, rate: Rate) -> Bool { margin >= rate.room() }

// Whether the tested rates are further from their fit than chance would usually put them. With no
// variant to spare, any rates fit.
fn is_poor_fit(outcome: Outcome, rate: Rate) -> Bool {
  // Round counts can land exactly on the limit, and the floats' last digits mustn't tip them over.
  limit = (F64(outcome.spare_count).sqrt() + 2.0).powi(2) * (1.0 + 1e-9)
  outcome.spare_count > 0 and outcome.squared_misses / (rate.buying * rate.leaving) > limit
}
