// What a set of variants can tell about the effects. The information matrix M adds up each
// variant's row times its own transpose, weighted by its traffic. The larger its determinant, the
// more is known, and its inverse holds the variances of the measured effects.

// A pivot that has shrunk to this fraction of its size is mostly rounding error.
const smallest_pivot = 1e-11

// A row of a matrix is kept in whole vectors, and filled out with 0s. Their size has nothing to do
// with layout.stet's.
const vector_size = 8

type Vector = [F64; vector_size]

pub type Information {
  pub readonly width: Size,
  inverse: List<Vector>,
  pub readonly log_determinant: F64,
}

// Returns none if M has no inverse, or is too close to that for floats.
pub simd fn Information.of(rows: [List<Bool>], weights: [F64]) -> Information? {
  require rows.size > 0, weights.size == rows.size

  width = rows[0].size
  stride = width.ceil_div(vector_size)
  var matrix = List.filled(width * stride, [0.0; vector_size])
  var weighted = List.filled(stride, [0.0; vector_size])
  var ones = List.filled(width, u32(0))
  for at, row in rows {
    var count: Size = 0
    for column, is_one in row {
      weighted[column / vector_size][column % vector_size] = F64(Int(is_one)) * weights[at]
      ones[count] = u32(column)
      count += Int(is_one)
    }

    for column in ones[..count] { add(edit matrix.chunk(column, stride), weighted) }
  }

  log_determinant = try invert(edit matrix, width)
  Information { width, inverse: matrix, log_determinant }
}

// Gauss-Jordan elimination in place. M is positive definite, so its rows needn't be reordered.
// Returns the logarithm of its determinant.
//
// Ties between swaps and between designs turn on the last bits of the results. So fusing or
// reordering this arithmetic would change some reports.
inline fn invert(edit matrix: [Vector], width: Size) -> F64? {
  stride = width.ceil_div(vector_size)
  diagonal = List.filled_by(width, k => matrix[k * stride + k / vector_size][k % vector_size])
  var log_determinant = 0.0, pivot_row = List.filled(stride, [0.0; vector_size])
  for k in 0..width {
    (home, lane) = (k / vector_size, k % vector_size)
    pivot = matrix[k * stride + home][lane]
    if pivot <= smallest_pivot * diagonal[k] { return none }

    log_determinant += pivot.ln()
    for at, values in matrix.chunk(k, stride) {
      var scaled = [0.0; vector_size]
      for i in 0..vector_size { scaled[i] = values[i] / pivot }
      pivot_row[at] = scaled
    }

    // Column k is replaced by the inverse's, after each row's vectors have been stored.
    reciprocal = 1.0 / pivot
    for at in 0..width {
      edit row = matrix.chunk(at, stride)
      factor = -row[home][lane]
      add_multiple(edit row, factor, pivot_row)
      row[home][lane] = factor * reciprocal
    }

    edit own = matrix.chunk(k, stride)
    for at, values in pivot_row { own[at] = values }
    own[home][lane] = reciprocal
  }

  // Every pivot can be large and M still be nearly singular. So this also tests the pivot that each
  // column would have had if it came last, which is its smallest.
  for k, size in diagonal {
    if 1.0 / matrix[k * stride + k / vector_size][k % vector_size] <= smallest_pivot * size {
      return none
    }
  }

  log_determinant
}

inline fn add(edit total: [Vector], row: [Vector]) {
  require total.size == row.size

  for at, values in row {
    for i in 0..vector_size { total[at][i] += values[i] }
  }
}

inline fn add_multiple(edit total: [Vector], factor: F64, row: [Vector]) {
  require total.size == row.size

  for at, values in row {
    for i in 0..vector_size { total[at][i] += factor * values[i] }
  }
}

// The variance of one effect, if a visitor's outcome has a variance of 1 and weights are visitors.
pub fn Information.variance(self, column: Size) -> F64 { @covariance(column, column) }

pub fn Information.covariance(self, a: Size, b: Size) -> F64 {
  require a < @width, b < @width

  @inverse[a * @width.ceil_div(vector_size) + b / vector_size][b % vector_size]
}

// Multiplies a variant's row by the inverse of M.
pub simd fn Information.solve(self, row: [Bool]) -> List<F64> {
  require row.size == @width

  var product = List.filled(@width.ceil_div(vector_size), [0.0; vector_size])
  for column, is_one in row {
    if is_one { add(edit product, @inverse.chunk(column, product.size)) }
  }

  List.filled_by(@width, column => product[column / vector_size][column % vector_size])
}

// Multiplies any column of numbers by the inverse of M.
pub fn Information.times(self, values: [F64]) -> List<F64> {
  require values.size == @width

  List.filled_by(@width, a => {
    var total = 0.0
    for b, value in values { total += @covariance(a, b) * value }
    total
  })
}
