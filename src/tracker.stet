// Follows a design's inverse information matrix from swap to swap, in the grid's columns. A swap
// changes it by a product of two rows, which is far less work than inverting it again.
import ./grid { Grid }
import ./information { Information }
import ./layout { WideLanes, chunk_count, lanes }

// Updates keep an inverse's rounding errors, which grow with its size. So one whose diagonal adds
// up to more than this has to be worked out afresh after its next swap.
const largest_to_update = 1e4

// The design's first variant never leaves, so lane 0 is for slot 1, and so on. Copies of the last
// slot fill out the last chunk.
pub type Tracker {
  pub readonly width: Size,
  pub readonly size: Size,

  // `width` rows for each panel of the inverse's columns. Then as many for each chunk of slots,
  // with the inverse times each of their variants' rows.
  products: List<WideLanes>,
  rows: List<WideLanes>,                    // For each chunk, and then for each column.
  pub readonly leverages: List<WideLanes>,  // d(i, i) for each chunk.

  // Scratch space for a swap.
  incoming: List<F64>,
  outgoing: List<F64>,
  of_incoming: List<WideLanes>,
  of_outgoing: List<WideLanes>,
}

pub fn Tracker.panel_count(self) -> Size { @width.ceil_div(lanes) }

pub fn Tracker.inverse(self) -> [WideLanes] { @products[..@panel_count() * @width] }

pub fn Tracker.solved(self) -> [WideLanes] { @products[@panel_count() * @width..] }

// `information` has to be that of `rows`, each with a weight of 1.
pub simd fn Tracker.new(grid: Grid, rows: [List<Bool>], information: Information) -> Tracker {
  require rows.size >= 2

  width = grid.columns.size
  (panels, chunks) = (width.ceil_div(lanes), chunk_count(rows.size))
  var products = List.filled((panels + chunks) * width, [0.0; lanes])
  center_inverse(grid, information, edit products[..panels * width])

  var chosen = List.filled(chunks * width, [0.0; lanes]), centered = List.filled(width, 0.0)
  for lane in 0..chunks * lanes {
    grid.center(rows[min(lane + 1, rows.size - 1)], edit centered)
    for column, value in centered { chosen[lane / lanes * width + column][lane % lanes] = value }
  }

  var leverages = List.filled(chunks, [0.0; lanes])
  for at in 0..chunks {
    own = chosen.chunk(at, width)
    var leverage = [0.0; lanes]
    for column in 0..width {
      var sum = [0.0; lanes]
      for other, values in own {
        factor = products[column / lanes * width + other][column % lanes]
        for k in 0..lanes { sum[k] = factor.mul_add(values[k], sum[k]) }
      }

      for k in 0..lanes { leverage[k] = own[column][k].mul_add(sum[k], leverage[k]) }
      products[(panels + at) * width + column] = sum
    }

    leverages[at] = leverage
  }

  Tracker {
    width,
    size: rows.size,
    products,
    rows: chosen,
    leverages,
    incoming: centered,
    outgoing: List.filled(width, 0.0),
    of_incoming: List.filled(panels + chunks, [0.0; lanes]),
    of_outgoing: List.filled(panels + chunks, [0.0; lanes]),
  }
}

// Taking the means off the columns only changes the inverse's row and column for the baseline.
fn center_inverse(grid: Grid, information: Information, edit inverse: [WideLanes]) {
  width = grid.columns.size
  var corner = 0.0
  for row, effect in grid.columns {
    var edge = information.covariance(effect, 0)
    for column in 1..width {
      value = information.covariance(effect, grid.columns[column])
      inverse[column / lanes * width + row][column % lanes] = value
      edge += value * grid.means[column]
    }

    inverse[row][0] = edge
    inverse[row / lanes * width][row % lanes] = edge
    corner += if row == 0 { edge } else { edge * grid.means[row] }
  }

  inverse[0][0] = corner
}

// The sum of the inverse's diagonal.
pub fn Tracker.trace(self) -> F64 {
  var total = 0.0
  for column in 0..@width {
    total += @products[column / lanes * @width + column][column % lanes]
  }

  total
}

pub fn Tracker.can_update(self) -> Bool { @trace() <= largest_to_update }

// Puts a variant with this row in the slot, by Woodbury's formula. Returns the factor by which that
// multiplies the determinant.
pub simd fn Tracker.swap(edit self, grid: Grid, slot: Size, row: [Bool]) -> F64 {
  require 1 <= slot < @size

  (width, panels) = (@width, @panel_count())
  (home, lane) = ((slot - 1) / lanes, (slot - 1) % lanes)
  grid.center(row, edit @incoming)
  for column, values in @rows.chunk(home, width) { @outgoing[column] = values[lane] }

  for at in 0..@of_incoming.size {
    (@of_incoming[at], @of_outgoing[at]) =
      multiply_both(@incoming, @outgoing, @products.chunk(at, width))
  }

  var own = 0.0
  for column, value in @incoming { own += value * @of_incoming[column / lanes][column % lanes] }
  between = @of_incoming[panels + home][lane]
  leaving = @leverages[home][lane]
  gain = (1.0 + own) * (1.0 - leaving) + between * between

  // The slot's lanes take on the incoming variant first, and are then updated like the rest.
  for k in lane..(if slot == @size - 1 { lanes } else { lane + 1 }) {
    for column, value in @incoming {
      @rows[home * width + column][k] = value
      @products[(panels + home) * width + column][k] = @of_incoming[column / lanes][column % lanes]
    }

    @of_incoming[panels + home][k] = own
    @of_outgoing[panels + home][k] = between
    @leverages[home][k] = own
  }

  for column in 0..width {
    @incoming[column] = @of_incoming[column / lanes][column % lanes]
    @outgoing[column] = @of_outgoing[column / lanes][column % lanes]
  }

  (a, b, c) = ((leaving - 1.0) / gain, -between / gain, (1.0 + own) / gain)
  for at in 0..@of_incoming.size {
    var x = @of_incoming[at], z = @of_outgoing[at], first = [0.0; lanes], second = [0.0; lanes]
    for k in 0..lanes { first[k] = a.mul_add(x[k], b * z[k]) }
    for k in 0..lanes { second[k] = b.mul_add(x[k], c * z[k]) }
    add_both(@incoming, first, @outgoing, second, edit @products.chunk(at, width))
    if at >= panels {
      edit leverage = @leverages[at - panels]
      for k in 0..lanes { leverage[k] += x[k].mul_add(first[k], z[k] * second[k]) }
    }
  }

  gain
}

inline fn multiply_both(xs: [F64], zs: [F64], matrix: [WideLanes]) -> (WideLanes, WideLanes) {
  require xs.size == matrix.size, zs.size == matrix.size

  var first = [0.0; lanes], second = [0.0; lanes]
  for at in 0..matrix.size {
    (x, z, values) = (xs[at], zs[at], matrix[at])
    for k in 0..lanes { first[k] = x.mul_add(values[k], first[k]) }
    for k in 0..lanes { second[k] = z.mul_add(values[k], second[k]) }
  }

  (first, second)
}

inline fn add_both(
  xs: [F64],
  first: WideLanes,
  zs: [F64],
  second: WideLanes,
  edit matrix: [WideLanes],
) {
  require xs.size == matrix.size, zs.size == matrix.size

  for at in 0..matrix.size {
    (x, z) = (xs[at], zs[at])
    var values = matrix[at]
    for k in 0..lanes {
      values[k] = x.mul_add(first[k], z.mul_add(second[k], values[k]))
    }

    matrix[at] = values
  }
}
