// What an experiment's results show.
import ./effects { Effect }
import ./least_squares
import ./model { Finding, Model }
import ./plan { Refusal }
import ./results { Results }
import ./study { Study }

pub data Outcome {
  findings: List<Finding>,  // For each effect, including the baseline.
  // For each, in percentage points. It's 0 for the baseline and the unmeasured.
  changes: List<F64>,
}

pub fn Outcome.of(study: Study, effects: [Effect], results: Results) -> Outcome {
  model = Model.of(study, effects, results.tested.map(tally => tally.variant))
  visitors = results.tested.map(tally => F64(tally.visitors))
  information = model.information(visitors) else fail Refusal.unstable
  fitted = least_squares.changes(model.rows, results, information) else fail Refusal.unstable

  var changes = List.filled(effects.size, 0.0)
  for at in 1..fitted.size { changes[model.pivots[at]] = fitted[at] }

  Outcome { findings: model.findings(information), changes }
}
