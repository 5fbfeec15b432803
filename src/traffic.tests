import ./plain

expect apportion(100, [1, 1, 1]) == [33, 34, 33]
expect apportion(200_000, [350, 9650]) == [7000, 193_000]
expect apportion(1 << 56, [5000, 5000]) == [1 << 55, 1 << 55]

expect shares([[true]]) == [10_000]
expect shares([[true, false], [true, true]]) == [5000, 5000]

test "a control for four other arms gets twice their traffic, by the square root rule" {
  rows = List.filled_by(5, arm => List.filled_by(5, column => column == 0 or column == arm))
  parts = shares(rows) else panic("singular")
  expect (parts[0] - 3333).abs() <= 3
  for part in parts[1..] { expect (part - 1667).abs() <= 3 }
}

fn plain_total_variance(rows: [List<Bool>], weights: [F64]) -> F64 {
  var total = 0.0
  for column in 1..rows[0].size { total += plain.variance(rows, weights, column) }
  total
}

type Width = Int where 1 <= it <= 7
type Spare = Int where 0 <= it <= 12

test "the split starves nobody, and is no worse than an even one" (
  seed: Int,
  width: Width,
  spare: Spare,
) {
  var rows = plain.random_rows(seed, width + spare, width, 0.5)
  for edit row in rows { row[0] = true }
  found = shares(rows)
  expect (found is none) == (plain.rank(rows) < width)

  parts = found else return
  expect parts.all(part => 2 * part * rows.size >= all_traffic)

  // Rounding the shares may cost a little.
  even = plain_total_variance(rows, List.filled(rows.size, F64(all_traffic) / F64(rows.size)))
  expect plain_total_variance(rows, parts.map(part => F64(part))) <= even * 1.001
}
