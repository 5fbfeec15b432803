// Works out the terms that every swap's score is made of, with small matrix products.
//
// scores.stet has the formula. A candidate j is three members a, b and c of the grid's sides, and
// its row is the sum of theirs. So with slack(i) for 1 - d(i, i), swapping i for j scores
//
//     slack(i) * (1 + d(j, j)) + (d(i, a) + d(i, b) + d(i, c))^2
//
// where d(j, j) is d(a, a) + d(b, b) + d(c, c) + 2 * (d(a, b) + d(a, c) + d(b, c)).
import ./grid { Grid, Lanes, Side }
import ./grouping { chunk }
import ./tracker { Tracker }

// The lists for slots have each chunk in turn, and in it each member, in whole quads.
pub data SideTerms {
  own: List<Lanes>,       // d(a, a) for each panel.
  products: List<Lanes>,  // d(i, a).
  squares: List<Lanes>,   // slack(i) * d(a, a) + d(i, a)^2.

  // For each chunk, the largest size of those two over the members.
  largest_products: List<Lanes>,
  largest_squares: List<Lanes>,
}

pub data FaceTerms {
  products: List<Lanes>,  // d(a, b) for each panel across, and then for each member down.
  largest: F32 = 0.0,
}

pub type Terms {
  pub readonly slacks: List<Lanes>,  // For each chunk.
  pub readonly sides: List<SideTerms>,
  pub readonly faces: List<FaceTerms>,

  // The tracker's numbers, as F32s.
  inverse: List<Lanes>,
  solved: List<Lanes>,

  solved_panel: List<Lanes>,  // Scratch space for the inverse times one panel of members.
}

const zeros = [F32(0); 16]

pub fn Terms.new(grid: Grid, chunks: Size) -> Terms {
  width = grid.columns.size
  Terms {
    slacks: List.filled(chunks, zeros),
    sides: grid.sides.map(side => SideTerms {
      own: List.filled(side.panel_count(), zeros),
      products: List.filled(chunks * side.padded_count(), zeros),
      squares: List.filled(chunks * side.padded_count(), zeros),
      largest_products: List.filled(chunks, zeros),
      largest_squares: List.filled(chunks, zeros),
    }),
    faces: grid.faces.map(face => {
      count = grid.sides[face.across].panel_count() * grid.sides[face.down].padded_count()
      FaceTerms { products: List.filled(count, zeros) }
    }),
    inverse: List.filled(width.ceil_div(16) * width, zeros),
    solved: List.filled(chunks * width, zeros),
    solved_panel: List.filled(width.round_up(4), zeros),
  }
}

pub simd fn Terms.update(edit self, grid: Grid, tracker: Tracker) {
  for at, wide in tracker.inverse() {
    var values = zeros
    for k in 0..16 { values[k] = F32(wide[k]) }
    @inverse[at] = values
  }

  for at, wide in tracker.solved() {
    var values = zeros
    for k in 0..chunk { values[k] = F32(wide[k]) }
    @solved[at] = values
  }

  for at, wide in tracker.leverages {
    var values = zeros
    for k in 0..chunk { values[k] = F32(1.0 - wide[k]) }
    @slacks[at] = values
  }

  for edit face in @faces { face.largest = 0.0 }
  for at, side in grid.sides {
    for panel in 0..side.panel_count() { @pair_members(grid, at, panel) }
    for slots in 0..@slacks.size {
      solved = @solved.chunk(slots, tracker.width)[side.first_column..side.end_column()]
      @sides[at].pair_with_slots(side, slots, solved, @slacks[slots])
    }
  }
}

// Finds d(a, a) for one panel of a side, and d(a, b) for it and each member of a later side.
inline fn Terms.pair_members(edit self, grid: Grid, across: Size, panel: Size) {
  (side, width) = (grid.sides[across], grid.columns.size)
  members = side.panels.chunk(panel, side.width)
  for quad in side.first_column / 4..width.ceil_div(4) {
    factors = @inverse.chunk(quad / 4, width)[side.first_column..side.end_column()]
    part = quad & 3
    sums = multiply(members, (column, r) => factors[column][4 * part + r])
    store(sums, edit @solved_panel.chunk(quad, 4))
  }

  var own = zeros
  for column, values in @solved_panel[side.first_column..side.end_column()] {
    for k in 0..16 { own[k] = members[column][k].mul_add(values[k], own[k]) }
  }

  @sides[across].own[panel] = own

  for at, face in grid.faces {
    if face.across != across { continue }

    down = grid.sides[face.down]
    solved = @solved_panel[down.first_column..down.end_column()]
    edit terms = @faces[at]
    edit products = terms.products.chunk(panel, down.padded_count())
    var largest = [terms.largest; 16]
    for quad in 0..down.quad_count() {
      factors = down.quads.chunk(quad, down.width)
      sums = multiply(solved, (column, r) => factors[column][r])
      store(sums, edit products.chunk(quad, 4))
      largest = larger(largest, largest_size(sums))
    }

    terms.largest = highest_lane(largest)
  }
}

// `solved` has the side's columns of the inverse times the rows of one chunk of slots.
inline fn SideTerms.pair_with_slots(
  edit self,
  side: Side,
  slots: Size,
  solved: [Lanes],
  slack: Lanes,
) {
  edit products = @products.chunk(slots, side.padded_count())
  edit squares = @squares.chunk(slots, side.padded_count())
  var largest_product = zeros, largest_square = zeros
  for quad in 0..side.quad_count() {
    factors = side.quads.chunk(quad, side.width)
    sums = multiply(solved, (column, r) => factors[column][r])
    store(sums, edit products.chunk(quad, 4))
    largest_product = larger(largest_product, largest_size(sums))

    var squared = [zeros; 4]
    for r in 0..4 {
      own = @own[quad / 4][4 * (quad & 3) + r]
      for k in 0..chunk {
        squared[r][k] = sums[r][k].mul_add(sums[r][k], slack[k] * own)
      }
    }

    store(squared, edit squares.chunk(quad, 4))
    largest_square = larger(larger(largest_square, squared[0]), squared[1])
    largest_square = larger(larger(largest_square, squared[2]), squared[3])
  }

  @largest_products[slots] = largest_product
  @largest_squares[slots] = largest_square
}

// Multiplies four rows, whose entries are `factor(column, row)`, by sixteen.
inline fn multiply(panel: [Lanes], factor: fn(Int, Int) -> F32) -> [Lanes; 4] {
  var sums = [zeros; 4]
  for column in 0..panel.size {
    values = panel[column]
    for r in 0..4 {
      entry = factor(column, r)
      for k in 0..16 { sums[r][k] = entry.mul_add(values[k], sums[r][k]) }
    }
  }

  sums
}

inline fn store(rows: [Lanes; 4], edit to: [Lanes]) {
  require to.size == 4

  for r in 0..4 { to[r] = rows[r] }
}

pub inline fn larger(a: Lanes, b: Lanes) -> Lanes {
  var result = zeros
  for k in 0..16 {
    result[k] = if a[k] > b[k] { a[k] } else { b[k] }
  }

  result
}

inline fn largest_size(rows: [Lanes; 4]) -> Lanes {
  var sizes = [zeros; 4]
  for r in 0..4 {
    for k in 0..16 { sizes[r][k] = rows[r][k].abs() }
  }

  larger(larger(sizes[0], sizes[1]), larger(sizes[2], sizes[3]))
}

pub inline fn highest_lane(lanes: Lanes) -> F32 {
  var eight = [F32(0); 8], four = [F32(0); 4]
  for k in 0..8 {
    eight[k] = if lanes[k] > lanes[k + 8] { lanes[k] } else { lanes[k + 8] }
  }

  for k in 0..4 {
    four[k] = if eight[k] > eight[k + 4] { eight[k] } else { eight[k + 4] }
  }

  low = if four[0] > four[1] { four[0] } else { four[1] }
  high = if four[2] > four[3] { four[2] } else { four[3] }
  if low > high { low } else { high }
}

// Passes on the scores of one chunk of slots, for each candidate that has the members a and b.
pub inline fn Terms.score_line(
  self,
  grid: Grid,
  slots: Size,
  a: Size,
  b: Size,
  visit: fn(Int, Lanes),
) {
  (size_a, size_b) = (grid.sides[0].padded_count(), grid.sides[1].padded_count())
  (size_c, count) = (grid.sides[2].padded_count(), grid.sides[2].members.size)
  (lane_a, lane_b) = (a & 15, b & 15)
  with_a = @faces[1].products.chunk(a / 16, size_c)[..count]
  with_b = @faces[2].products.chunk(b / 16, size_c)[..count]
  products = @sides[2].products.chunk(slots, size_c)[..count]
  squares = @sides[2].squares.chunk(slots, size_c)[..count]

  // These are the parts that c has no share in.
  leverage = 1.0
    + @sides[0].own[a / 16][lane_a]
    + @sides[1].own[b / 16][lane_b]
    + 2.0 * @faces[0].products[a / 16 * size_b + b][lane_a]
  (of_a, of_b) = (@sides[0].products[slots * size_a + a], @sides[1].products[slots * size_b + b])
  var slack = @slacks[slots], product = zeros, base = zeros
  for k in 0..chunk { product[k] = of_a[k] + of_b[k] }
  for k in 0..chunk {
    base[k] = product[k].mul_add(product[k], slack[k] * leverage)
  }

  for k in 0..chunk { (product[k], slack[k]) = (2.0 * product[k], 2.0 * slack[k]) }

  for c in 0..count {
    crossed = with_a[c][lane_a] + with_b[c][lane_b]
    var scores = zeros
    for k in 0..chunk {
      partial = product[k].mul_add(products[c][k], base[k] + squares[c][k])
      scores[k] = slack[k].mul_add(crossed, partial)
    }

    visit(c, scores)
  }
}
