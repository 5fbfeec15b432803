import random
import /test/plain

test "an A/B test has the textbook variance" {
  information = Information.of([[true, false], [true, true]], [100.0, 400.0]) else panic("singular")
  expect information.variance(1).is_near(1.0 / 100.0 + 1.0 / 400.0, 1e-15)
}

type Width = Int where 1 <= it <= 10
type Spare = Int where 0 <= it <= 6

test "the determinant and the variances agree with plain determinants" (
  seed: Int,
  width: Width,
  spare: Spare,
) {
  rows = plain.random_rows(seed, width + spare, width, 0.5)
  even = Information.of(rows, List.filled(rows.size, 1.0))
  expect (even is none) == (plain.rank(rows) < width)

  information = even else return
  expect information.log_determinant.is_near(plain.volume(rows).ln(), 1e-9)

  var rng = random.new(seed)
  weights = List.filled_by(rows.size, _ => F64(rng.between(1, 100)))
  weighted = Information.of(rows, weights) else panic("singular")
  for column in 0..width {
    expect (weighted.variance(column) / plain.variance(rows, weights, column)).is_near(1.0, 1e-9)
  }
}

// Gauss-Jordan elimination, a number at a time. Returns the inverse and the determinant's
// logarithm.
fn plain_inverse(rows: [List<Bool>], weights: [F64]) -> (List<List<F64>>, F64) {
  width = rows[0].size
  var matrix = plain.information(rows, weights), log_determinant = 0.0
  for k in 0..width {
    pivot = replace(edit matrix[k][k], 1.0)
    log_determinant += pivot.ln()
    for edit value in matrix[k] { value /= pivot }
    for at in 0..width {
      if at == k { continue }

      factor = -replace(edit matrix[at][k], 0.0)
      for column in 0..width { matrix[at][column] += factor * matrix[k][column] }
    }
  }

  (matrix, log_determinant)
}

type Wider = Int where 1 <= it <= 20

test "the inverse rounds exactly as plain elimination does" (
  seed: Int,
  width: Wider,
  spare: Spare,
) {
  rows = plain.random_rows(seed, width + spare, width, 0.5)
  var rng = random.new(seed)
  weights = List.filled_by(rows.size, _ => 1.0 + rng.float())
  information = Information.of(rows, weights) else return
  (inverse, log_determinant) = plain_inverse(rows, weights)
  expect information.log_determinant == log_determinant
  for a in 0..width {
    expect List.filled_by(width, b => information.covariance(a, b)) == inverse[a]
  }
}
