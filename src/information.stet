// What a set of variants can tell about the effects. The information matrix M adds up each
// variant's row times its own transpose, weighted by its traffic. The larger its determinant, the
// more is known, and its inverse holds the variances of the measured effects.

// A pivot that has shrunk to this fraction of its size is mostly rounding error.
const smallest_pivot = 1e-11

pub type Information { inverse: List<List<F64>>, pub readonly log_determinant: F64 }

// Returns none if M has no inverse, or is too close to that for floats.
pub fn Information.of(rows: [List<Bool>], weights: [F64]) -> Information? {
  require rows.size > 0, weights.size == rows.size

  width = rows[0].size
  var matrix = List.filled(width, List.filled(width, 0.0))
  for at, row in rows {
    weighted = row.map(is_one => F64(Int(is_one)) * weights[at])
    for column, is_one in row {
      if is_one { add_multiple(edit matrix[column], 1.0, weighted) }
    }
  }

  invert(matrix)
}

// Gauss-Jordan elimination in place. M is positive definite, so its rows needn't be reordered.
simd fn invert(take matrix: List<List<F64>>) -> Information? {
  diagonal = List.filled_by(matrix.size, k => matrix[k][k])
  var log_determinant = 0.0, pivot_row = copy diagonal
  for k in 0..matrix.size {
    pivot = matrix[k][k]
    if pivot <= smallest_pivot * diagonal[k] { return none }

    log_determinant += pivot.ln()
    matrix[k][k] = 1.0
    for edit value in matrix[k] { value /= pivot }
    pivot_row.copy_from(matrix[k])
    for at, edit row in matrix {
      if at != k {
        add_multiple(edit row, -replace(edit row[k], 0.0), pivot_row)
      }
    }
  }

  Information { inverse: matrix, log_determinant }
}

inline fn add_multiple(edit total: [F64], factor: F64, row: [F64]) {
  require total.size == row.size

  for k in 0..row.size { total[k] += factor * row[k] }
}

pub fn Information.width(self) -> Size { @inverse.size }

// The variance of one effect, if a visitor's outcome has a variance of 1 and weights are visitors.
pub fn Information.variance(self, column: Size) -> F64 { @inverse[column][column] }

pub fn Information.covariance(self, a: Size, b: Size) -> F64 { @inverse[a][b] }

// Multiplies a variant's row by the inverse of M.
pub simd fn Information.solve(self, row: [Bool]) -> List<F64> {
  require row.size == @inverse.size

  var product = List.filled(row.size, 0.0)
  for column, is_one in row {
    if is_one { add_multiple(edit product, 1.0, @inverse[column]) }
  }

  product
}
