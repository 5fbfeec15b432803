// Checks row reduction's findings in floats. Counting modulo a prime takes a multiple of that prime
// for 0, so it could miss part of a mixture, or find one that isn't there.
import math
import ./information { Information }

// This is for a variant's mark, which is 0 or 1. It's about the rounding of the worst inverse that
// information.stet accepts.
const tolerance = 1e-4

pub type MixtureCheck {
  rows: [List<Bool>],

  // For each variant, how much of its result goes into each measured effect.
  influences: List<List<F64>>,
}

// `information` has to be that of these rows and weights.
pub fn MixtureCheck.new(
  rows: [List<Bool>],
  weights: [F64],
  information: Information,
) -> MixtureCheck {
  influences = List.filled_by(rows.size, at => {
    information.solve(rows[at]).map(value => value * weights[at])
  })

  MixtureCheck { rows, influences }
}

// Whether an effect is a combination of just these columns. `marks` says which variants have it.
pub fn MixtureCheck.is_mixture(self, marks: [Bool], columns: [Size]) -> Bool {
  require marks.size == @rows.size

  var amounts = List.filled(columns.size, 0.0)
  for at, influence in @influences {
    if not marks[at] { continue }

    for k, column in columns { amounts[k] += influence[column] }
  }

  for at, row in @rows {
    var total = 0.0
    for k, column in columns { total += amounts[k] * F64(Int(row[column])) }
    if not total.is_near(F64(Int(marks[at])), tolerance) { return false }
  }

  true
}

// Whether adding up this much of each of the rows gives `ones`, in these columns.
pub fn is_blend(ones: [Bool], rows: [List<Bool>], parts: [F64], columns: [Size]) -> Bool {
  columns.all(column => {
    total = math.sum_of_pairs(rows, parts, (row, part) => part * F64(Int(row[column])))
    total.is_near(F64(Int(ones[column])), tolerance)
  })
}
