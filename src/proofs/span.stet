// Why a shift that no added row can detect is also missed by the reduced rows.
part of span

spec fn is_among(column: Int, columns: [Size]) -> Bool {
  any listed in columns { listed == column }
}

// What the shift adds to a row in the free columns, among the first `count`.
spec fn free_total(free: [Size], row: [Residue], shift: Shift, count: Int) -> Int {
  if count <= 0 { return 0 }
  term = if is_among(count - 1, free) {
    (row.get(count - 1) else 0) * shift.at(count - 1)
  } else {
    0
  }

  free_total(free, row, shift, count - 1) + term
}

// The same for a row of 0s and 1s, in the other columns.
spec fn pivot_total(free: [Size], ones: [Bool], shift: Shift, count: Int) -> Int {
  if count <= 0 { return 0 }
  term = if not is_among(count - 1, free) and ones.get(count - 1) == true {
    shift.at(count - 1)
  } else {
    0
  }

  pivot_total(free, ones, shift, count - 1) + term
}

// In these columns, `row` is `from` less `factor` times `other`.
spec fn is_difference(
  columns: [Size],
  row: [Residue],
  from: [Residue],
  factor: Int,
  other: [Residue],
) -> Bool {
  every column in columns {
    column < row.size
      and column < from.size
      and column < other.size
      and (row[column] - from[column] + factor * other[column]) % prime == 0
  }
}

// `rest` is what's left of `ones` once the pivots before `end` have been subtracted.
spec fn is_remainder(free: [Size], rest: [Residue], ones: [Bool], shift: Shift, end: Int) -> Bool {
  opaque

  pending = pivot_total(free, ones, shift, ones.size) - pivot_total(free, ones, shift, end)
  (free_total(free, rest, shift, ones.size) + pending - shift.total(ones, ones.size)) % prime == 0
}

spec fn is_eliminated(
  free: [Size],
  slot: List<Residue>?,
  before: List<Residue>?,
  pivot: Int,
  scaled: [Residue],
) -> Bool {
  from = before else return slot is none
  slot is some(row)
    and row.size == from.size
    and is_difference(free, row, from, from.get(pivot) else 0, scaled)
}

proof fn linear(
  free: [Size],
  row: [Residue],
  from: [Residue],
  factor: Int,
  other: [Residue],
  shift: Shift,
  count: Int,
) {
  require is_difference(free, row, from, factor, other), count >= 0

  spec taken = free_total(free, other, shift, count)
  claim (
    free_total(free, row, shift, count) - free_total(free, from, shift, count) + factor * taken
  ) % prime == 0
  claim if taken % prime == 0 {
    (free_total(free, row, shift, count) - free_total(free, from, shift, count)) % prime == 0
  }

  if count > 0 {
    last = count - 1
    linear(free, row, from, factor, other, shift, last)
  }
}

proof fn splits_total(free: [Size], rest: [Residue], ones: [Bool], shift: Shift, count: Int) {
  require rest.size == ones.size,
    every column in free { column < ones.size and rest[column] == Int(ones[column]) }
  claim free_total(free, rest, shift, count) + pivot_total(free, ones, shift, count)
    == shift.total(ones, count)

  if count > 0 { splits_total(free, rest, ones, shift, count - 1) }
}

proof fn one_more_pivot(
  span: Span,
  rest: [Residue],
  before: [Residue],
  ones: [Bool],
  shift: Shift,
  pivot: Int,
) {
  require ones.size == span.rows.size, 0 <= pivot < ones.size
  require span.misses(shift), is_remainder(span.free, before, ones, shift, pivot)
  require if ones[pivot] and span.rows[pivot] is some(row) {
    is_difference(span.free, rest, before, 1, row)
  } else {
    rest == before
  }

  claim is_remainder(span.free, rest, ones, shift, pivot + 1)

  if ones[pivot] and span.rows[pivot] is some(row) {
    linear(span.free, rest, before, 1, row, shift, ones.size)
  }
}

proof fn without_column(
  free: [Size],
  fewer: [Size],
  pivot: Int,
  row: [Residue],
  shift: Shift,
  count: Int,
) {
  require 0 <= pivot < row.size, is_among(pivot, free), count >= 0
  require every column in 0..count {
    is_among(column, fewer) == (is_among(column, free) and column != pivot)
  }

  claim free_total(free, row, shift, count)
    == free_total(fewer, row, shift, count)
      + if pivot < count { row[pivot] * shift.at(pivot) } else { 0 }

  if count > 0 { without_column(free, fewer, pivot, row, shift, count - 1) }
}

// `reduced` is the rows of `before`, with the new pivot's column eliminated by `scaled`.
proof fn stays_missed(
  before: Span,
  span: Span,
  reduced: [List<Residue>?],
  pivot: Int,
  scaled: [Residue],
  shift: Shift,
) {
  spec width = before.rows.size

  require 0 <= pivot < width, is_among(pivot, before.free), scaled.size == width, scaled[pivot] == 1
  require reduced.size == width, span.rows.size == width, span.rows[pivot] == scaled
  require every k in 0..width {
    is_eliminated(before.free, reduced[k], before.rows[k], pivot, scaled)
      and (k == pivot or span.rows[k] == reduced[k])
  }

  require before.misses(shift), free_total(before.free, scaled, shift, width) % prime == 0

  claim span.misses(shift)

  prove every k in 0..width {
    if span.rows[k] is some(row) {
      (shift.at(k) + free_total(span.free, row, shift, width)) % prime == 0
    }
  } by {
    if span.rows[k] is some(row) {
      without_column(before.free, span.free, pivot, row, shift, width)
      if before.rows[k] is some(from) {
        linear(before.free, row, from, from[pivot], scaled, shift, width)
        prove row[pivot] == 0
      }
    }
  }
}
