// Works out which columns of a matrix of 0s and 1s can be told apart, by row reduction.
//
// Floats would need a threshold for "nearly 0", so this counts modulo the prime 2^61 - 1. It agrees
// with exact fractions unless that prime happens to divide one of the matrix's determinants. Up to
// 36 rows or columns, none is large enough for that.

const prime = (1 << 61) - 1

type Residue = Int where 0 <= it < prime

fn subtract(a: Residue, b: Residue) -> Residue {
  if a >= b { a - b } else { a - b + prime }
}

// Since 2^61 leaves a remainder of 1, the product's high bits can be added to its low ones.
fn multiply(a: Residue, b: Residue) -> Residue {
  product = i128(a) * b
  sum = Int(product >> 61) + Int(product & prime)
  if sum >= prime { sum - prime } else { sum }
}

// Raises a to the power of 2^times, and multiplies that by b.
fn square_and_multiply(a: Residue, times: Int, b: Residue) -> Residue {
  var power = a
  for _ in 0..times { power = multiply(power, power) }
  multiply(power, b)
}

// By Fermat's little theorem, this is a to the power of prime - 2, whose bits are 59 ones and 01.
fn reciprocal(a: Residue) -> Residue {
  if a == 1 or a == prime - 1 { return a }

  // Each of these is a to a power whose bits are that many ones.
  two = square_and_multiply(a, 1, a)
  three = square_and_multiply(two, 1, a)
  seven = square_and_multiply(square_and_multiply(three, 3, three), 1, a)
  fourteen = square_and_multiply(seven, 7, seven)
  twenty_eight = square_and_multiply(fourteen, 14, fourteen)
  fifty_six = square_and_multiply(twenty_eight, 28, twenty_eight)
  square_and_multiply(square_and_multiply(fifty_six, 3, three), 2, a)
}

// The rows that have been added, in reduced row echelon form. A column is a pivot if it isn't a
// combination of the columns before it, and is free otherwise.
pub type Span {
  rows: List<List<Residue>?>,  // Each pivot has the row that starts with a 1 in that column.
  pub readonly free: List<Size>,
}

pub fn Span.new(column_count: Size) -> Span {
  Span { rows: List.filled(column_count, none), free: List.filled_by(column_count, at => at) }
}

pub fn Span.is_full(self) -> Bool { @free.is_empty() }

pub fn Span.pivots(self) -> List<Size> {
  claim every at, pivot in result { pivot >= at }

  var pivots = List<Size>()
  for column, row in @rows {
    if row is not none { pivots.push(column) }
  }

  pivots
}

// Lists the pivots that a free column is a combination of. There are none if it's all 0s.
pub fn Span.pivots_behind(self, free_column: Size) -> List<Size> {
  @pivots().filter(pivot => @rows[pivot] is some(row) and row[free_column] != 0)
}

// Lists the free columns that this pivot is behind.
pub fn Span.free_columns_using(self, pivot: Size) -> List<Size> {
  row = @rows[pivot] else panic("only a pivot has a row")
  @free.filter(column => row[column] != 0)
}

// Returns false, and changes nothing, if the row is a combination of those already added.
pub fn Span.add(edit self, ones: [Bool]) -> Bool {
  require ones.size == @rows.size

  var rest = @remainder(ones)
  at = @free.find_where(column => rest[column] != 0) else return false
  pivot = @free[at]
  scale = reciprocal(rest[pivot])
  for column in @free { rest[column] = multiply(rest[column], scale) }

  for edit slot in @rows {
    if edit slot is some(row) and row[pivot] != 0 {
      factor = row[pivot]
      for column in @free {
        row[column] = subtract(row[column], multiply(factor, rest[column]))
      }
    }
  }

  @rows[pivot] = rest
  _ = @free.remove(at)
  true
}

// What's left of a row after the rows of its pivots are subtracted. Only free columns can be left.
fn Span.remainder(self, ones: [Bool]) -> List<Residue> {
  var rest = List<Residue>.filled(ones.size, 0)
  for column in @free { rest[column] = Int(ones[column]) }
  for pivot, is_one in ones {
    if is_one and @rows[pivot] is some(row) {
      for column in @free { rest[column] = subtract(rest[column], row[column]) }
    }
  }

  rest
}
