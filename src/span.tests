import /test/plain

fn span_of(rows: [List<Bool>], width: Size) -> Span {
  var span = Span.new(width)
  for row in rows { _ = span.add(row) }
  span
}

fn bits(rows: [Str]) -> List<List<Bool>> { rows.map(row => row.bytes.map(digit => digit == '1')) }

test "a column may copy another, add up two, or be empty" {
  span = span_of(bits(["110100", "001100", "000001"]), 6)
  expect span.pivots() == [0, 2, 5]
  expect span.free == [1, 3, 4]
  expect span.free.map(column => span.pivots_behind(column)) == [[0], [0, 2], []]
}

test "rows that would cancel modulo 2 are independent" {
  expect span_of(bits(["110", "011", "101"]), 3).is_full()
}

test "a product is the remainder that division leaves" (a: Residue, b: Residue) {
  expect multiply(a, b) == Int(i128(a) * b % prime)
  expect multiply(a, prime - 1) == subtract(0, a)
}

test "a residue times its reciprocal is 1" (a: Residue) {
  if a != 0 { expect multiply(a, reciprocal(a)) == 1 }
}

type Side = Int where 1 <= it <= 12

test "row reduction agrees with plain elimination" (
  seed: Int,
  count: Side,
  width: Side,
  is_sparse: Bool,
) {
  rows = plain.random_rows(seed, count, width, if is_sparse { 0.2 } else { 0.5 })
  var span = Span.new(width)
  for at, row in rows {
    expect span.add(row) == (plain.rank(rows[..=at]) > plain.rank(rows[..at]))
  }

  for column in 0..width {
    is_alone = not span.free.any(free => free == column or span.pivots_behind(free).has(column))
    expect is_alone == plain.is_measurable(rows, column)
  }
}
