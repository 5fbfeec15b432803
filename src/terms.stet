// Works out the terms that every swap's score is made of, with small matrix products.
//
// scores.stet has the formula. A candidate j is three members a, b and c of the grid's sides, and
// its row is the sum of theirs. So with slack(i) for 1 - d(i, i), swapping i for j scores
//
//     slack(i) * (1 + d(j, j)) + (d(i, a) + d(i, b) + d(i, c))^2
//
// where d(j, j) is d(a, a) + d(b, b) + d(c, c) + 2 * (d(a, b) + d(a, c) + d(b, c)).
import ./grid { Grid, Side }
import ./layout { Lanes, highest_lane, lanes, larger, quads_per_panel }
import ./tracker { Tracker }

// The lists for slots have each chunk in turn, and in it each member, in whole quads.
pub data SideTerms {
  own: List<Lanes>,       // d(a, a) for each panel.
  products: List<Lanes>,  // d(i, a).
  squares: List<Lanes>,   // slack(i) * d(a, a) + d(i, a)^2.

  // For each chunk, the largest size of those two over the members.
  largest_products: List<Lanes>,
  largest_squares: List<Lanes>,
}

pub data FaceTerms {
  products: List<Lanes>,  // d(a, b) for each panel across, and then for each member down.
  largest: F32 = 0.0,
}

pub type Terms {
  pub readonly slacks: List<Lanes>,  // For each chunk.
  pub readonly sides: List<SideTerms>,
  pub readonly faces: List<FaceTerms>,

  // The tracker's numbers, as F32s.
  inverse: List<Lanes>,
  solved: List<Lanes>,

  solved_panel: List<Lanes>,  // Scratch space for the inverse times one panel of members.
}

const zeros = [F32(0); lanes]

pub fn Terms.new(grid: Grid, chunks: Size) -> Terms {
  width = grid.columns.size
  Terms {
    slacks: List.filled(chunks, zeros),
    sides: grid.sides.map(side => SideTerms {
      own: List.filled(side.panel_count(), zeros),
      products: List.filled(chunks * side.padded_count(), zeros),
      squares: List.filled(chunks * side.padded_count(), zeros),
      largest_products: List.filled(chunks, zeros),
      largest_squares: List.filled(chunks, zeros),
    }),
    faces: grid.faces.map(face => {
      count = grid.sides[face.across].panel_count() * grid.sides[face.down].padded_count()
      FaceTerms { products: List.filled(count, zeros) }
    }),
    inverse: List.filled(width.ceil_div(lanes) * width, zeros),
    solved: List.filled(chunks * width, zeros),
    solved_panel: List.filled(width.round_up(4), zeros),
  }
}

pub simd fn Terms.update(edit self, grid: Grid, tracker: Tracker) {
  for at, wide in tracker.inverse() {
    var values = zeros
    for k in 0..lanes { values[k] = F32(wide[k]) }
    @inverse[at] = values
  }

  for at, wide in tracker.solved() {
    var values = zeros
    for k in 0..lanes { values[k] = F32(wide[k]) }
    @solved[at] = values
  }

  for at, wide in tracker.leverages {
    var values = zeros
    for k in 0..lanes { values[k] = F32(1.0 - wide[k]) }
    @slacks[at] = values
  }

  for edit face in @faces { face.largest = 0.0 }
  for at, side in grid.sides {
    for panel in 0..side.panel_count() { @pair_members(grid, at, panel) }
    for chunk in 0..@slacks.size {
      solved = @solved.chunk(chunk, tracker.width)[side.first_column..side.end_column()]
      @sides[at].pair_with_chunk(side, chunk, solved, @slacks[chunk])
    }
  }
}

// Finds d(a, a) for one panel of a side, and d(a, b) for it and each member of a later side.
inline fn Terms.pair_members(edit self, grid: Grid, across: Size, panel: Size) {
  (side, width) = (grid.sides[across], grid.columns.size)
  members = side.panels.chunk(panel, side.width)
  for quad in side.first_column / 4..width.ceil_div(4) {
    factors = @inverse.chunk(quad / quads_per_panel, width)[side.first_column..side.end_column()]
    part = quad % quads_per_panel
    sums = multiply(members, (column, r) => factors[column][4 * part + r])
    store(sums, edit @solved_panel.chunk(quad, 4))
  }

  var own = zeros
  for column, values in @solved_panel[side.first_column..side.end_column()] {
    for k in 0..lanes { own[k] = members[column][k].mul_add(values[k], own[k]) }
  }

  @sides[across].own[panel] = own

  for at, face in grid.faces {
    if face.across != across { continue }

    down = grid.sides[face.down]
    solved = @solved_panel[down.first_column..down.end_column()]
    edit terms = @faces[at]
    edit products = terms.products.chunk(panel, down.padded_count())
    var largest = [terms.largest; lanes]
    for quad in 0..down.quad_count() {
      factors = down.quads.chunk(quad, down.width)
      sums = multiply(solved, (column, r) => factors[column][r])
      store(sums, edit products.chunk(quad, 4))
      largest = larger(largest, largest_size(sums))
    }

    terms.largest = highest_lane(largest)
  }
}

// `solved` has the side's columns of the inverse times the rows of one chunk of slots.
inline fn SideTerms.pair_with_chunk(
  edit self,
  side: Side,
  chunk: Size,
  solved: [Lanes],
  slack: Lanes,
) {
  edit products = @products.chunk(chunk, side.padded_count())
  edit squares = @squares.chunk(chunk, side.padded_count())
  var largest_product = zeros, largest_square = zeros
  for quad in 0..side.quad_count() {
    factors = side.quads.chunk(quad, side.width)
    sums = multiply(solved, (column, r) => factors[column][r])
    store(sums, edit products.chunk(quad, 4))
    largest_product = larger(largest_product, largest_size(sums))

    var squared = [zeros; 4]
    for r in 0..4 {
      own = @own[quad / quads_per_panel][4 * (quad % quads_per_panel) + r]
      for k in 0..lanes {
        squared[r][k] = sums[r][k].mul_add(sums[r][k], slack[k] * own)
      }
    }

    store(squared, edit squares.chunk(quad, 4))
    largest_square = larger(larger(largest_square, squared[0]), squared[1])
    largest_square = larger(larger(largest_square, squared[2]), squared[3])
  }

  @largest_products[chunk] = largest_product
  @largest_squares[chunk] = largest_square
}

// Multiplies four rows, whose entries are `factor(column, row)`, by a vector of rows.
inline fn multiply(panel: [Lanes], factor: fn(Int, Int) -> F32) -> [Lanes; 4] {
  var sums = [zeros; 4]
  for column in 0..panel.size {
    values = panel[column]
    for r in 0..4 {
      entry = factor(column, r)
      for k in 0..lanes { sums[r][k] = entry.mul_add(values[k], sums[r][k]) }
    }
  }

  sums
}

inline fn store(rows: [Lanes; 4], edit to: [Lanes]) {
  require to.size == 4

  for r in 0..4 { to[r] = rows[r] }
}

inline fn largest_size(rows: [Lanes; 4]) -> Lanes {
  var sizes = [zeros; 4]
  for r in 0..4 {
    for k in 0..lanes { sizes[r][k] = rows[r][k].abs() }
  }

  larger(larger(sizes[0], sizes[1]), larger(sizes[2], sizes[3]))
}

// Passes on the scores of one chunk of slots, for each candidate that has the members a and b.
pub inline fn Terms.score_line(
  self,
  grid: Grid,
  chunk: Size,
  a: Size,
  b: Size,
  visit: fn(Int, Lanes),
) {
  (size_a, size_b) = (grid.sides[0].padded_count(), grid.sides[1].padded_count())
  (size_c, count) = (grid.sides[2].padded_count(), grid.sides[2].members.size)
  (lane_a, lane_b) = (a % lanes, b % lanes)
  with_a = @faces[1].products.chunk(a / lanes, size_c)[..count]
  with_b = @faces[2].products.chunk(b / lanes, size_c)[..count]
  products = @sides[2].products.chunk(chunk, size_c)[..count]
  squares = @sides[2].squares.chunk(chunk, size_c)[..count]

  // These are the parts that c has no share in.
  leverage = 1.0
    + @sides[0].own[a / lanes][lane_a]
    + @sides[1].own[b / lanes][lane_b]
    + 2.0 * @faces[0].products[a / lanes * size_b + b][lane_a]
  (of_a, of_b) = (@sides[0].products[chunk * size_a + a], @sides[1].products[chunk * size_b + b])
  var slack = @slacks[chunk], product = zeros, base = zeros
  for k in 0..lanes { product[k] = of_a[k] + of_b[k] }
  for k in 0..lanes {
    base[k] = product[k].mul_add(product[k], slack[k] * leverage)
  }

  for k in 0..lanes { (product[k], slack[k]) = (2.0 * product[k], 2.0 * slack[k]) }

  for c in 0..count {
    crossed = with_a[c][lane_a] + with_b[c][lane_b]
    var scores = zeros
    for k in 0..lanes {
      partial = product[k].mul_add(products[c][k], base[k] + squares[c][k])
      scores[k] = slack[k].mul_add(crossed, partial)
    }

    visit(c, scores)
  }
}
