// Fits effects to the tested variants' conversion rates, weighted by their visitors.
import math { ExactSum }
import ./information { Information }
import ./model { total }
import ./results { Results }

// A fit has settled once a round moves no variant's rate by more than this many percentage points,
// which is a hundredth of what counts as a tie.
const settled = 1e-8

// The worst inverse that information.stet accepts gains about four digits in a round.
const most_rounds = 10

// Returns each column's effect in percentage points, or none if floats can't settle them. `rows`
// has one for each tested variant. Column 0 is the baseline, which may come out 100 too low.
//
// One product with the inverse can be off by more than a tie, so what's left over is fitted again.
pub fn changes(rows: [List<Bool>], results: Results, information: Information) -> List<F64>? {
  // Floats are finest near 0, so if most visitors buy, rates are measured down from 100%.
  is_high = 2 * results.orders > results.visitors
  var sizes = List.filled(information.width, 0.0)
  for _ in 0..most_rounds {
    // Large variants' misses mostly cancel, and rounding their sum would drown the small ones'.
    var misses = List.filled(information.width, ExactSum.new())
    for at, tally in results.tested {
      orders = if is_high { tally.orders - tally.visitors } else { tally.orders }
      miss = 100.0 * F64(orders) - F64(tally.visitors) * total(rows[at], sizes)
      for column, is_one in rows[at] {
        if is_one { misses[column].add(miss) }
      }
    }

    steps = information.times(misses.map(miss => miss.value()))
    for column, step in steps { sizes[column] += step }
    if math.sum_of(steps, step => step.abs()) <= settled { return sizes }
  }

  none
}
