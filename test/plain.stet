// Slow, obvious linear algebra for tests to compare with. It shares nothing with the program.
import math
import random

pub fn random_rows(seed: Int, count: Size, width: Size, density: F64) -> List<List<Bool>> {
  var rng = random.new(seed)
  List.filled_by(count, _ => List.filled_by(width, _ => rng.chance(density)))
}

pub fn numbers(rows: [List<Bool>]) -> List<List<F64>> {
  rows.map(row => row.map(is_one => F64(Int(is_one))))
}

// Gaussian elimination. Returns the column and the size of each pivot that it finds.
fn pivots(matrix: [List<F64>]) -> List<(Int, F64)> {
  var rows = copy matrix, found = List<(Int, F64)>()
  for column in 0..(rows.first()?.size else 0) {
    best = rows.find_max_by(row => row[column].abs()) else break
    if rows[best][column].abs() < 1e-9 { continue }

    pivot = rows.remove(best)
    found.push((column, pivot[column].abs()))
    for edit row in rows {
      factor = row[column] / pivot[column]
      for k in column..row.size { row[k] -= factor * pivot[k] }
    }
  }

  found
}

pub fn rank(rows: [List<Bool>]) -> Int { pivots(numbers(rows)).size }

// The columns that aren't combinations of earlier ones.
pub fn independent_columns(rows: [List<Bool>]) -> List<Int> {
  pivots(numbers(rows)).map(pivot => pivot.0)
}

// An effect can be measured if a row with it alone is a combination of the variants' rows.
pub fn is_measurable(rows: [List<Bool>], column: Int) -> Bool {
  alone = List.filled_by(rows[0].size, k => k == column)
  rank(rows + [alone]) == rank(rows)
}

// The matrix that sums each row's products with itself, times that row's weight.
pub fn information(rows: [List<Bool>], weights: [F64]) -> List<List<F64>> {
  width = rows[0].size
  List.filled_by(width, a => List.filled_by(width, b => {
    var total = 0.0
    for at, row in rows {
      if row[a] and row[b] { total += weights[at] }
    }

    total
  }))
}

fn determinant(matrix: [List<F64>]) -> F64 {
  sizes = pivots(matrix).map(pivot => pivot.1)
  if sizes.size < matrix.size { return 0.0 }

  var product = 1.0
  for size in sizes { product *= size }
  product
}

// The determinant of the information matrix, where every row has a weight of 1.
pub fn volume(rows: [List<Bool>]) -> F64 {
  determinant(information(rows, List.filled(rows.size, 1.0)))
}

// The variance of one column's estimate, by Cramer's rule.
pub fn variance(rows: [List<Bool>], weights: [F64], column: Int) -> F64 {
  others = rows.map(row => row[..column] + row[column + 1..])
  determinant(information(others, weights)) / determinant(information(rows, weights))
}

// The weighted least squares fit of independent columns to the outcomes, by Gram-Schmidt. Returns
// each column's coefficient.
pub fn fit(rows: [List<Bool>], weights: [F64], outcomes: [F64]) -> List<F64> {
  width = rows[0].size
  var columns = List.filled_by(width + 1, column => List.filled_by(rows.size, at => {
    weights[at].sqrt() * if column < width { F64(Int(rows[at][column])) } else { outcomes[at] }
  }))

  var shares = List.filled(width, List.filled(width + 1, 0.0))
  for a in 0..width {
    for b in a + 1..=width {
      shares[a][b] = math.dot(columns[a], columns[b]) / math.dot(columns[a], columns[a])
      for at in 0..rows.size { columns[b][at] -= shares[a][b] * columns[a][at] }
    }
  }

  var sizes = shares.map(row => row[width])
  for a in reverse 0..width {
    for b in a + 1..width { sizes[a] -= shares[a][b] * sizes[b] }
  }

  sizes
}
