// What an experiment's results show.
import ./best
import ./effects { Effect, are_for, row }
import ./least_squares
import ./model { Finding, Model, is_hidden, total }
import ./pool { Pool }
import ./prediction { predicts }
import ./refusals { Unusable }
import ./results { Results }
import ./span { Shift, prime }
import ./study { Study, Variant }
import ./totals { total_for }

pub data Outcome {
  findings: List<Finding>,  // For each effect, including the baseline.
  // For each, in percentage points. It's 0 for the baseline and the unmeasured.
  changes: List<F64>,
  // The sum of each tested variant's visitors times the square of its rate minus its fitted rate.
  squared_misses: F64,
  spare_count: Size,  // The tested variants beyond those that it takes to fit the measured effects.
  allowed_count: Size,
  predicted_count: Size,  // This includes the current checkout.
  best: Variant,
  gain: F64,           // The best one's, over the current checkout, in percentage points.
  gain_variance: F64,  // For a visitor's outcome with a variance of 1.
}

pub fn Outcome.of(study: Study, effects: [Effect], results: Results) -> Outcome {
  proved require are_for(study, effects)

  // The best is allowed, and the results predict it.
  claim if succeeds {
    study.offers(u32(result.best)) and predicts(study, effects, results.variants(), result.best)
  }

  // By the fitted changes, no other such variant beats it by more than 0.000001 points.
  claim if succeeds {
    best.in_steps(result.changes) is some(steps) and every number in 0..study.combination_count() {
      if study.offers(number)
          and predicts(study, effects, results.variants(), Variant(u32(number))) {
        total_for(study, effects, steps, Variant(u32(number)))
          <= total_for(study, effects, steps, result.best) + 1_000_000
      }
    }
  }

  // If the effects' sizes could be shifted without any tested variant showing it, then none of
  // those that moved is called separate.
  claim if succeeds {
    result.findings.size == effects.size and every shift: Shift {
      if is_hidden(shift, study, effects, results.variants()) {
        every column, finding in result.findings {
          if finding.is_separate() { shift.at(column) % prime == 0 }
        }
      }
    }
  }

  claim if succeeds { result.allowed_count == study.allowed_count() }

  tested = results.variants()
  model = Model.of(study, effects, tested)
  visitors = results.tested.map(tally => F64(tally.visitors))
  information = model.information(visitors) else fail Unusable.unstable
  fitted = least_squares.changes(model.rows, results, information) else fail Unusable.unstable

  var changes = List.filled(effects.size, 0.0)
  for at in 1..fitted.size { changes[model.pivots[at]] = fitted[at] }

  pool = Pool.of(study)
  predicted = prediction.predicted(study, effects, tested, model.span, pool)
  steps = best.in_steps(changes) else fail Unusable.unstable
  winner = best.among(study, effects, steps, predicted)

  // That list is only almost sure to be right, so the winner's own row is reduced.
  var ones = row(study, effects, winner)
  if not model.span.has(ones) { fail Unusable.unstable }

  ones[0] = false  // The current checkout has just the baseline, so the other effects are the gain.
  gain_variance = model.variance_of_sum(ones, visitors, information) else fail Unusable.unstable

  Outcome {
    findings: model.findings(information),
    changes,
    squared_misses: least_squares.squared_misses(model.rows, results, fitted),
    spare_count: tested.size - model.pivots.size,
    allowed_count: pool.count,
    predicted_count: predicted.size,
    best: winner,
    gain: total(ones, changes),
    gain_variance,
  }
}
