// Fits effects to the tested variants' conversion rates, weighted by their visitors.
import math { ExactSum }
import ./information { Information }
import ./model { total }
import ./results { Results, Tally }

// A fit has settled once a round moves no variant's rate by more than this many percentage points,
// which is a hundredth of what counts as a tie.
const settled = 1e-8

// The worst inverse that information.stet accepts gains about four digits in a round.
const most_rounds = 10

// Returns each column's effect in percentage points, or none if floats can't settle them. `rows`
// has one for each tested variant. Column 0 is the baseline, which may come out 100 too low.
//
// One product with the inverse can be off by more than a tie, so what's left over is fitted again.
pub fn changes(rows: [List<Bool>], results: Results, information: Information) -> List<F64>? {
  var sizes = List.filled(information.width, 0.0)
  for _ in 0..most_rounds {
    // Large variants' misses mostly cancel, and rounding their sum would drown the small ones'.
    var misses = List.filled(information.width, ExactSum.new())
    for at, tally in results.tested {
      miss = weighted_miss(results, tally, rows[at], sizes)
      for column, is_one in rows[at] {
        if is_one { misses[column].add(miss) }
      }
    }

    steps = information.times(misses.map(miss => miss.value()))
    for column, step in steps { sizes[column] += step }
    if math.sum_of(steps, step => step.abs()) <= settled { return sizes }
  }

  none
}

// Adds up each tested variant's visitors times the square of its rate minus its fitted rate.
// `sizes` has to come from `changes`.
pub fn squared_misses(rows: [List<Bool>], results: Results, sizes: [F64]) -> F64 {
  math.sum_of_pairs(results.tested, rows, (tally, ones) => {
    weighted_miss(results, tally, ones, sizes).powi(2) / F64(tally.visitors)
  })
}

// A variant's rate minus its fitted rate, times its visitors.
fn weighted_miss(results: Results, tally: Tally, ones: [Bool], sizes: [F64]) -> F64 {
  // Floats are finest near 0, so if most visitors buy, rates are measured down from 100%.
  is_high = 2 * results.orders > results.visitors
  orders = if is_high { tally.orders - tally.visitors } else { tally.orders }
  100.0 * F64(orders) - F64(tally.visitors) * total(ones, sizes)
}
