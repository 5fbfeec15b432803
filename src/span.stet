// Works out which columns of a matrix of 0s and 1s can be told apart, by row reduction.
//
// Floats would need a threshold for "nearly 0", so this counts modulo the prime 2^61 - 1. It agrees
// with exact fractions unless that prime happens to divide one of the matrix's determinants. Up to
// 36 rows or columns, none is large enough for that. Beyond that, mixture.stet checks its findings.
part proofs/span

import random { Rng }

pub const prime = (1 << 61) - 1

type Residue = Int where 0 <= it < prime

fn subtract(a: Residue, b: Residue) -> Residue {
  if a >= b { a - b } else { a - b + prime }
}

// Since 2^61 leaves a remainder of 1, the product's high bits can be added to its low ones.
fn multiply(a: Residue, b: Residue) -> Residue {
  claim result == a * b % prime

  product = i128(a) * b
  sum = Int(product >> 61) + Int(product & prime)
  if sum >= prime { sum - prime } else { sum }
}

// Raises a to the power of 2^times, and multiplies that by b.
fn square_and_multiply(a: Residue, times: Int, b: Residue) -> Residue {
  var power = a
  for _ in 0..times { power = multiply(power, power) }
  multiply(power, b)
}

// By Fermat's little theorem, this is a to the power of prime - 2, whose bits are 59 ones and 01.
fn reciprocal(a: Residue) -> Residue {
  if a == 1 or a == prime - 1 { return a }

  // Each of these is a to a power whose bits are that many ones.
  two = square_and_multiply(a, 1, a)
  three = square_and_multiply(two, 1, a)
  seven = square_and_multiply(square_and_multiply(three, 3, three), 1, a)
  fourteen = square_and_multiply(seven, 7, seven)
  twenty_eight = square_and_multiply(fourteen, 14, fourteen)
  fifty_six = square_and_multiply(twenty_eight, 28, twenty_eight)
  square_and_multiply(square_and_multiply(fifty_six, 3, three), 2, a)
}

// The rows that have been added, in reduced row echelon form. A column is a pivot if it isn't a
// combination of the columns before it, and is free otherwise.
pub type Span {
  rows: List<List<Residue>?>,  // Each pivot has the row that starts with a 1 in that column.
  pub readonly free: List<Size>,
}
  claim @free.all_distinct(column => column) and every column in @free { column < @rows.size }
  claim every column, slot in @rows {
    if slot is some(row) {
      row.size == @rows.size and not @free.has(column)
    } else {
      @free.has(column)
    }
  }

// A change to the size of each column's effect.
pub spec data Shift { amounts: List<Int> }

pub spec fn Shift.at(self, column: Int) -> Int { @amounts.get(column) else 0 }

// What the shift adds to a variant with this row, over the first `count` columns.
pub spec fn Shift.total(self, ones: [Bool], count: Int) -> Int {
  if count <= 0 { return 0 }
  @total(ones, count - 1) + if ones.get(count - 1) == true { @at(count - 1) } else { 0 }
}

// The shift changes nothing for a variant with this row, so that variant can't detect it.
pub spec fn Shift.is_hidden_from(self, ones: [Bool]) -> Bool {
  opaque

  @total(ones, ones.size) % prime == 0
}

// None of the span's rows can detect the shift.
pub spec fn Span.misses(self, shift: Shift) -> Bool {
  opaque

  every pivot, slot in @rows {
    if slot is some(row) {
      (shift.at(pivot) + free_total(@free, row, shift, @rows.size)) % prime == 0
    }
  }
}

pub fn Span.width(self) -> Size { @rows.size }

pub fn Span.new(column_count: Size) -> Span {
  claim result.width() == column_count and result.free.size == column_count
  claim every shift: Shift { result.misses(shift) }

  Span { rows: List.filled(column_count, none), free: List.filled_by(column_count, at => at) }
}

pub fn Span.is_full(self) -> Bool { @free.is_empty() }

pub fn Span.pivots(self) -> List<Size> {
  claim every at, pivot in result { pivot >= at }

  var pivots = List<Size>()
  for column, row in @rows {
    if row is not none { pivots.push(column) }
  }

  pivots
}

// Lists the pivots that a free column is a combination of. There are none if it's all 0s.
pub fn Span.pivots_behind(self, free_column: Size) -> List<Size> {
  @pivots().filter(pivot => @rows[pivot] is some(row) and row[free_column] != 0)
}

// Lists the free columns that this pivot is behind.
pub fn Span.free_columns_using(self, pivot: Size) -> List<Size> {
  // If there are none, then no change to this pivot's effect can go unnoticed.
  claim every shift: Shift {
    if result.is_empty() and @misses(shift) { shift.at(pivot) % prime == 0 }
  }

  row = @rows[pivot] else panic("only a pivot has a row")
  prove every shift: Shift {
    if (every column in @free { row[column] == 0 }) {
      free_total(@free, row, shift, @rows.size) == 0
    }
  }

  @free.filter(column => row[column] != 0)
}

// Whether the row is a combination of those that have been added.
pub fn Span.has(self, ones: [Bool]) -> Bool {
  require ones.size == @rows.size
  claim every shift: Shift {
    if result and @misses(shift) { shift.is_hidden_from(ones) }
  }

  rest = @remainder(ones)
  prove every shift: Shift {
    if (every column in @free { rest[column] == 0 }) {
      free_total(@free, rest, shift, @rows.size) == 0
    }
  }

  @free.all(column => rest[column] == 0)
}

// Draws one of the shifts that no row can detect, each as likely as any other.
pub fn Span.missed_shift(self, edit rng: Rng) -> List<Residue> {
  claim result.size == @width()

  var amounts = List<Residue>.filled(@rows.size, 0)
  for column in @free { amounts[column] = rng.below(prime) }
  for pivot, slot in @rows {
    row = slot else continue
    for column in @free {
      amounts[pivot] = subtract(amounts[pivot], multiply(row[column], amounts[column]))
    }
  }

  amounts
}

// Returns false, and changes nothing, if the row is a combination of those already added.
pub fn Span.add(edit self, ones: [Bool]) -> Bool {
  require ones.size == @rows.size
  claim @width() == (old self).width() and @free.size == old @free.size - Int(result)
  claim every shift: Shift {
    if (old self).misses(shift) and shift.is_hidden_from(ones) { @misses(shift) }
  }

  var rest = @remainder(ones)
  spec unscaled = rest
  at = @free.find_where(column => rest[column] != 0) else return false
  pivot = @free[at]
  scale = reciprocal(rest[pivot])
  scale_columns(edit rest, scale, @free)

  // The proofs don't cover Fermat's theorem.
  if rest[pivot] != 1 { panic("a number times its reciprocal isn't 1") }

  for done, edit slot in @rows {
    // Each row loses the multiple of the new one that clears its entry in the new pivot's column.
    invariant every k in 0..done { is_eliminated(@free, @rows[k], (old @rows)[k], pivot, rest) }
    invariant every k in done..@rows.size { @rows[k] == (old @rows)[k] }

    if edit slot is some(row) and row[pivot] != 0 {
      subtract_multiple(edit row, row[pivot], rest, @free)
    }
  }

  spec (reduced, scaled) = (@rows, rest)
  @rows[pivot] = rest
  _ = @free.remove(at)
  prove every shift: Shift {
    if (old self).misses(shift) and shift.is_hidden_from(ones) { @misses(shift) }
  } by {
    linear(old @free, scaled, unscaled, 1 - scale, unscaled, shift, @rows.size)
    stays_missed(old self, self, reduced, pivot, scaled, shift)
  }

  true
}

// What's left of a row after the rows of its pivots are subtracted. Only free columns can be left.
fn Span.remainder(self, ones: [Bool]) -> List<Residue> {
  proved require ones.size == @rows.size
  claim result.size == ones.size
  claim every shift: Shift {
    if @misses(shift) {
      shift.is_hidden_from(ones) == (free_total(@free, result, shift, ones.size) % prime == 0)
    }
  }

  var rest = List<Residue>.filled(ones.size, 0)
  for column in @free { rest[column] = Int(ones[column]) }
  prove every shift: Shift { is_remainder(@free, rest, ones, shift, 0) } by {
    splits_total(@free, rest, ones, shift, ones.size)
  }

  for pivot, is_one in ones {
    invariant every shift: Shift {
      if @misses(shift) { is_remainder(@free, rest, ones, shift, pivot) }
    }

    spec before = rest
    if is_one and @rows[pivot] is some(row) { subtract_columns(edit rest, row, @free) }
    prove every shift: Shift {
      if @misses(shift) { is_remainder(@free, rest, ones, shift, pivot + 1) }
    } by {
      one_more_pivot(self, rest, before, ones, shift, pivot)
    }
  }

  rest
}

inline fn scale_columns(edit row: [Residue], scale: Residue, columns: [Size]) {
  proved require columns.all_distinct(column => column)
  claim is_difference(columns, row, old row, 1 - scale, old row)

  for at, column in columns {
    invariant every k in 0..row.size { columns[..at].has(k) or row[k] == (old row)[k] }

    row[column] = multiply(row[column], scale)
  }
}

inline fn subtract_columns(edit row: [Residue], other: [Residue], columns: [Size]) {
  proved require columns.all_distinct(column => column)
  claim is_difference(columns, row, old row, 1, other)

  for column in columns { row[column] = subtract(row[column], other[column]) }
}

inline fn subtract_multiple(
  edit row: [Residue],
  factor: Residue,
  other: [Residue],
  columns: [Size],
) {
  proved require columns.all_distinct(column => column)
  claim is_difference(columns, row, old row, factor, other)

  for at, column in columns {
    invariant every k in 0..row.size { columns[..at].has(k) or row[k] == (old row)[k] }

    row[column] = subtract(row[column], multiply(factor, other[column]))
  }
}
