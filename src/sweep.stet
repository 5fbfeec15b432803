// Scores every swap roughly, in bytes, at 64 swaps to an instruction.
//
// A score is the sum of three parts, one for each face of the grid. Each part is kept as a deficit:
// how many whole units it's below the most that it could be. So the lowest deficit among the
// candidates with members a and b is their face's, plus a min-plus matrix product of the other two.
// Deficits are rounded down, so a rough score is never too low.
import ./grid { Grid }
import ./layout { Lanes, highest_lane, lanes, larger, quads_per_panel }
import ./terms { Terms }

const half_lanes = lanes / 2
const quad_words = 4 * half_lanes
const quad_bytes = 4 * lanes

// Deficits for a quad and one chunk of slots. Each member has `lanes` bytes in a row. Within those,
// the chunk's two halves take turns, so its lanes come in the order 0, 8, 1, 9 and so on to 7, 15.
// Lane k of member m is at `lanes * m + 2 * (k % half_lanes) + k / half_lanes`.
pub type Bytes = [u8; quad_bytes]

// Deficits are worked out in 256ths of a unit. One of these has half of the chunk for each member
// of a quad in turn, so the high bytes of two are interleaved to make one Bytes.
type Words = [i16; quad_words]

// Lanes, in fixed point.
type FixedLanes = [i16; lanes]

// Rounding moves a deficit by under 8 of those 256ths, so adding this keeps it above 0.
const headroom = 16

// The three deficits of a swap may be too large by under this part of a unit, with their headroom.
const overshoot = 0.3

pub type Sweep {
  // The lowest deficit over the third side. For each chunk, then for each quad of the first side,
  // which makes a strip, and then for each member of the second, in whole quads. Bytes has the
  // order within each entry.
  pub readonly totals: List<Bytes>,
  pub readonly lowest: List<u8>,  // For each strip.
  scale: Scale = Scale {},

  // The terms in fixed point. The sides' are for one chunk at a time.
  crossed: List<List<FixedLanes>>,
  products: List<List<i16>>,
  squares: List<List<i16>>,

  // Each face's deficits. The first two are for two strips at a time. These lists and the sides'
  // are flat, since a part of a vector is then repeated as it's loaded, and not by a shuffle.
  first_second: List<u8>,
  first_third: List<u8>,
  second_third: List<u8>,
}

data Scale {
  unit: F32 = 1.0,
  tops: [F32; 3] = [0.0; 3],  // The most that each face's part could be.
  banned: [u8; 3] = [0; 3],   // Each face's largest deficit, which its banned pairs get.
  slack: F32 = 1.0,           // The size of the largest.
}

pub fn Sweep.new(grid: Grid, terms: Terms) -> Sweep {
  strips = terms.slacks.size * grid.sides[0].quad_count()
  (second, third) = (grid.sides[1], grid.sides[2].members.size)
  Sweep {
    totals: List.filled(strips * second.padded_count(), [u8(0); quad_bytes]),
    lowest: List.filled(strips, u8(0)),
    crossed: terms.faces.map(face => List.filled(face.products.size, [i16(0); lanes])),
    products: grid.sides.map(side => List.filled(side.padded_count() * lanes, i16(0))),
    squares: grid.sides.map(side => List.filled(side.padded_count() * lanes, i16(0))),
    first_second: List.filled(2 * quad_bytes * second.padded_count(), u8(0)),
    first_third: List.filled(2 * quad_bytes * third, u8(0)),
    second_third: List.filled(quad_bytes * second.quad_count() * third, u8(0)),
  }
}

// No swap scores more than this.
pub fn Sweep.ceiling(self) -> F32 { @scale.tops[0] + @scale.tops[1] + @scale.tops[2] }

// The largest deficit that a swap with at least this score could have. Totals stop at 255.
pub fn Sweep.deficit_for(self, score: F32) -> Int {
  ((@ceiling() - score) / @scale.unit + overshoot).floor().to_int_clamped(-1, 255)
}

// Picks the smallest unit for which nothing overflows. The first face has the slack and the first
// two sides' squares, and the last face has the third side's.
inline fn scale_for(terms: Terms) -> Scale {
  crossed = [terms.faces[0].largest, terms.faces[1].largest, terms.faces[2].largest]
  lowest = [F32.min_value(); lanes]
  var highs = [lowest; 3], depths = [lowest; 3], products = lowest, slacks = [F32(1e-9); lanes]
  for at, slack in terms.slacks {
    (a, b) = (terms.sides[0].largest_products[at], terms.sides[1].largest_products[at])
    c = terms.sides[2].largest_products[at]
    var size = [F32(0); lanes], high = [[F32(0); lanes]; 3], depth = [[F32(0); lanes]; 3]
    for k in 0..lanes { size[k] = slack[k].abs() }
    for k in 0..lanes {
      depth[0][k] = 2.0 * (a[k] * b[k] + size[k] * crossed[0])
      depth[1][k] = 2.0 * (a[k] * c[k] + size[k] * crossed[1])
      depth[2][k] = 2.0 * (b[k] * c[k] + size[k] * crossed[2])
    }

    (of_a, of_b) = (terms.sides[0].largest_squares[at], terms.sides[1].largest_squares[at])
    of_c = terms.sides[2].largest_squares[at]
    for k in 0..lanes {
      high[0][k] = depth[0][k] + slack[k] + of_a[k] + of_b[k]
      high[1][k] = depth[1][k]
      high[2][k] = depth[2][k] + of_c[k]
      depth[0][k] -= slack[k]
    }

    for face in 0..3 {
      highs[face] = larger(highs[face], high[face])
      depths[face] = larger(depths[face], depth[face])
    }

    products = larger(larger(products, a), larger(b, c))
    slacks = larger(slacks, size)
  }

  var tops = [F32(0); 3], ranges = [F32(0); 3]
  for face in 0..3 {
    tops[face] = highest_lane(highs[face])
    ranges[face] = tops[face] + highest_lane(depths[face])
  }

  (product, slack) = (highest_lane(products), highest_lane(slacks))
  ceiling = tops[0] + tops[1] + tops[2]

  // In turn: the deficits fit in bytes, the factors fit in i16s, a total can reach down to a score
  // of 1, and a 256th of a unit is well above an F32's rounding.
  var unit = max(ranges[0], ranges[1] + ranges[2]) / 254.0
  unit =
    max(unit, max(product * product, slack * max(crossed[0], max(crossed[1], crossed[2]))) / 63.0)
  unit = max(unit, (ceiling - 1.0) / 254.0)
  unit = max(unit, max(ceiling, 1.0) / 4096.0)

  banned = [255, whole_units(ranges[1] / unit), whole_units(ranges[2] / unit)]
  Scale { unit, tops, banned, slack }
}

inline fn whole_units(range: F32) -> u8 {
  u8((range + 0.25).to_int(0, 255) else panic("a face's range is over 254 units"))
}

pub simd fn Sweep.run(edit self, grid: Grid, terms: Terms) {
  @scale = scale_for(terms)
  fine = 256.0 / @scale.unit

  // Each pair of factors is scaled so that `high_product` gives twice their product, in 256ths.
  for at, face in terms.faces {
    factor = 2.0 * fine * @scale.slack
    for row, edit words in @crossed[at] { words = fixed(face.products[row], factor) }
  }

  for chunk, slack in terms.slacks {
    for at, side in terms.sides {
      count = grid.sides[at].padded_count()
      fix_all(side.products.chunk(chunk, count), 256.0 * fine.sqrt(), edit @products[at])
      fix_all(side.squares.chunk(chunk, count), fine, edit @squares[at])
    }

    var tops = [[F32(0); lanes]; 3]
    for face in 0..3 {
      for k in 0..lanes {
        tops[face][k] = @scale.tops[face] - (if face == 0 { slack[k] } else { 0.0 })
      }
    }

    var bases = [[i16(0); lanes]; 3]
    for face in 0..3 { bases[face] = with_headroom(fixed(tops[face], fine)) }
    @run_chunk(grid, chunk, fixed(slack, 32767.0 / @scale.slack), bases)
  }
}

// `bases` has what each face's deficits would be if their terms were 0.
inline fn Sweep.run_chunk(
  edit self,
  grid: Grid,
  chunk: Size,
  slack: FixedLanes,
  bases: [FixedLanes; 3],
) {
  (quads, seconds) = (grid.sides[0].quad_count(), grid.sides[1].padded_count())
  (thirds, padded) = (grid.sides[2].members.size, grid.sides[2].padded_count())
  slacks = repeated(slack, 0)
  for quad in 0..seconds / 4 {
    edit deficits = @second_third.chunk(quad, quad_bytes * thirds)
    across = Across { products: gathered(@products[1], quad), base: repeated(bases[2], 0), slacks }
    crossed = @crossed[2].chunk(quad / quads_per_panel, padded)[..thirds]
    across.fill(@products[2], @squares[2], true, crossed, quad, edit deficits)
    ban(grid.faces[2].bans[quad], @scale.banned[2], edit deficits)
  }

  // Strips go in pairs, which share their loads of the last face.
  for first in 0..quads by 2 {
    count = min(2, quads - first)
    for at in 0..count { @fill_strip(grid, first + at, at, slacks, bases) }

    strip = chunk * quads + first
    edit totals = @totals[strip * seconds..(strip + count) * seconds]
    edit lowest = @lowest[strip..strip + count]
    if count == 2 {
      add_strips<2>(@first_second, @first_third, @second_third, edit totals, edit lowest)
    } else {
      add_strips<1>(@first_second, @first_third, @second_third, edit totals, edit lowest)
    }
  }
}

// Works out the first two faces' deficits for a quad, as the first or the second of a pair.
inline fn Sweep.fill_strip(
  edit self,
  grid: Grid,
  quad: Size,
  at: Size,
  slacks: [Words; 2],
  bases: [FixedLanes; 3],
) {
  (seconds, thirds) = (grid.sides[1].padded_count(), grid.sides[2].members.size)
  products = gathered(@products[0], quad)
  var across = Across { products, base: repeated(bases[1], 0), slacks }
  edit with_third = @first_third.chunk(at, quad_bytes * thirds)
  crossed = @crossed[1].chunk(quad / quads_per_panel, grid.sides[2].padded_count())[..thirds]
  across.fill(@products[2], @squares[2], false, crossed, quad, edit with_third)
  ban(grid.faces[1].bans[quad], @scale.banned[1], edit with_third)

  across.base = less(repeated(bases[0], 0), gathered(@squares[0], quad))
  edit with_second = @first_second.chunk(at, quad_bytes * seconds)
  across.fill(
    @products[1],
    @squares[1],
    true,
    @crossed[0].chunk(quad / quads_per_panel, seconds),
    quad,
    edit with_second,
  )
  ban(grid.faces[0].bans[quad], @scale.banned[0], edit with_second)
}

// A deficit is a number from 0 to 65,535, and its terms have signs. So they're all added modulo
// 2^16, which gives the right sum.
inline fn fixed(values: Lanes, factor: F32) -> FixedLanes {
  var words = [i16(0); lanes]
  for k in 0..lanes {
    words[k] = i16.wrap((values[k] * factor).to_int_clamped(-(1 << 24), 1 << 24))
  }

  words
}

inline fn fix_all(values: [Lanes], factor: F32, edit words: [i16]) {
  require words.size == lanes * values.size

  for at in 0..values.size {
    member = fixed(values[at], factor)
    for k in 0..lanes { words[lanes * at + k] = member[k] }
  }
}

inline fn with_headroom(words: FixedLanes) -> FixedLanes {
  var raised = [i16(0); lanes]
  for k in 0..lanes { raised[k] = words[k] +% headroom }
  raised
}

// One member's numbers, four times over.
inline fn repeated(members: [i16], member: Size) -> [Words; 2] {
  require lanes * member + lanes <= members.size

  var words = [[i16(0); quad_words]; 2]
  for half in 0..2 {
    for k in 0..quad_words {
      words[half][k] = members[lanes * member + half_lanes * half + k % half_lanes]
    }
  }

  words
}

inline fn gathered(members: [i16], quad: Size) -> [Words; 2] {
  four = members.chunk(quad, 4 * lanes)
  var words = [[i16(0); quad_words]; 2]
  for half in 0..2 {
    for k in 0..quad_words {
      words[half][k] = four[lanes * (k / half_lanes) + half_lanes * half + k % half_lanes]
    }
  }

  words
}

inline fn less(a: [Words; 2], b: [Words; 2]) -> [Words; 2] {
  var words = a
  for half in 0..2 {
    for k in 0..quad_words { words[half][k] = a[half][k] -% b[half][k] }
  }

  words
}

// a * b / 32,768, rounded.
inline fn high_product(a: i16, b: i16) -> i16 { i16.wrap((i32(a) * i32(b) + 16384) >> 15) }

// What a face's deficits need from one quad of its members across.
data Across { products: [Words; 2], base: [Words; 2], slacks: [Words; 2] }

// Works out that quad's deficits for each member down.
inline fn Across.fill(
  self,
  products: [i16],
  squares: [i16],
  has_squares: Bool,
  crossed: [FixedLanes],
  quad: Size,
  edit deficits: [u8],
) {
  require lanes * crossed.size <= products.size, lanes * crossed.size <= squares.size
  require deficits.size == quad_bytes * crossed.size

  part = quad % quads_per_panel
  for row in 0..crossed.size {
    var four = [i16(0); 4], shared = [i16(0); quad_words], words = @base
    for k in 0..4 { four[k] = crossed[row][4 * part + k] }
    for k in 0..quad_words { shared[k] = four[k / half_lanes] }
    if has_squares { words = less(words, repeated(squares, row)) }

    down = repeated(products, row)
    for half in 0..2 {
      for k in 0..quad_words {
        words[half][k] -%= high_product(@products[half][k], down[half][k])
        words[half][k] -%= high_product(@slacks[half][k], shared[k])
      }
    }

    var bytes = [u8(0); quad_bytes]
    for k in 0..quad_words {
      bytes[2 * k] = u8.wrap(words[0][k] >> 8)
      bytes[2 * k + 1] = u8.wrap(words[1][k] >> 8)
    }

    for k in 0..quad_bytes { deficits[quad_bytes * row + k] = bytes[k] }
  }
}

inline fn ban(bans: [u32], deficit: u8, edit deficits: [u8]) {
  for pair in bans {
    edit bytes = deficits.chunk(pair, lanes)
    for k in 0..lanes { bytes[k] = deficit }
  }
}

// Fills in the totals of n strips, and the lowest of each.
simd fn add_strips<n>(
  first_second: [u8],
  first_third: [u8],
  second_third: [u8],
  edit totals: [Bytes],
  edit lowest: [u8],
) {
  (seconds, size) = (totals.size / n, first_third.size / 2)
  var lows = [[u8(255); quad_bytes]; n]
  for quad in 0..seconds / 4 {
    least = least_sums<n>(
      first_third[..size],
      first_third[size..2 * size],
      second_third.chunk(quad, size),
    )
    for strip in 0..n {
      at = strip * seconds + 4 * quad
      own = first_second[quad_bytes * at..quad_bytes * (at + 4)]
      edit four = totals[at..at + 4]
      for r in 0..4 {
        var total = [u8(0); quad_bytes]
        for k in 0..quad_bytes {
          total[k] = least[strip][r][k].saturating_add(own[quad_bytes * r + k])
        }

        for k in 0..quad_bytes { lows[strip][k] = min(lows[strip][k], total[k]) }
        four[r] = total
      }
    }
  }

  for strip in 0..n {
    var least: u8 = 255
    for k in 0..quad_bytes { least = min(least, lows[strip][k]) }
    lowest[strip] = least
  }
}

// The min-plus product, over the third side, of one or two quads of the first side and a quad of
// the second. The two faces' ranges add up to under 256 units, so no sum wraps.
inline fn least_sums<n>(first: [u8], next: [u8], second: [u8]) -> [[Bytes; 4]; n] {
  require first.size == second.size, next.size == second.size

  var least = [[[u8(255); quad_bytes]; 4]; n]
  for at in 0..second.size - (quad_bytes - 1) by quad_bytes {
    var quads = [[u8(0); quad_bytes]; 2]
    for k in 0..quad_bytes { quads[0][k] = first[at + k] }
    for k in 0..quad_bytes { quads[1][k] = next[at + k] }
    for r in 0..4 {
      var member = [u8(0); quad_bytes]
      for k in 0..quad_bytes { member[k] = second[at + lanes * r + k % lanes] }
      for strip in 0..n {
        for k in 0..quad_bytes {
          least[strip][r][k] = min(least[strip][r][k], quads[strip][k] +% member[k])
        }
      }
    }
  }

  least
}
