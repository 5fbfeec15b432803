// Picks the variant with the highest fitted rate.
import ./effects { Effect, are_for }
import ./study { Study, Variant }
import ./totals { total_for }

// Rates are compared in whole steps, so that the order of a sum can't decide a tie.
const steps_per_point = 1e12

const tie = 1_000_000  // 0.000001 points.

// Converts from percentage points. Returns none if a change is too large to count in steps.
pub fn in_steps(changes: [F64]) -> List<Int>? {
  var steps = List<Int>()
  for change in changes { steps.push(try (change * steps_per_point).round().to_int()) }
  steps
}

// `steps` has each effect's change.
pub fn among(study: Study, effects: [Effect], steps: [Int], candidates: [Variant]) -> Variant {
  proved require are_for(study, effects) and steps.size == effects.size
  claim candidates.has(result)
  claim every other in candidates {
    total_for(study, effects, steps, other) <= total_for(study, effects, steps, result) + 1_000_000
  }

  gains = totals.by_variant(study, effects, steps)
  top = candidates.max_by(variant => gains[u32(variant)]) else panic("no candidates")
  tied = candidates.filter(variant => gains[u32(variant)] >= gains[u32(top)] - tie)
  tied.min_by(variant => tie_order(study, variant)) else panic("the top ties with itself")
}

// The fewest switches come first, and then the earlier option at the first choice that differs.
fn tie_order(study: Study, variant: Variant) -> (Int, List<u32>) {
  options = study.options_in(variant)
  (options.count(option => option != 0), options)
}
