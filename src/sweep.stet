// Scores every swap roughly, in bytes, at 64 swaps to an instruction.
//
// A score is the sum of three parts, one for each face of the grid. Each part is kept as a deficit:
// how many whole units it's below the most that it could be. So the lowest deficit among the
// candidates with members a and b is their face's, plus a min-plus matrix product of the other two.
// Deficits are rounded down, so a rough score is never too low.
import arrays
import ./grid { Ban, Grid, Lanes }
import ./split { chunk }
import ./terms { Terms, highest_lane, larger }

// Deficits for four members and one chunk of slots. Each member has 16 bytes.
pub type Bytes = [u8; 64]

// Deficits are worked out in 256ths of a unit. Each member has 8 of these lanes, so it takes two
// vectors to make one of Bytes.
type Words = [i16; 32]

// One member's numbers for a chunk of slots.
type Slots = [i16; chunk]

// Rounding moves a deficit by under 8 of those 256ths, so adding this keeps it above 0.
const headroom = 16

// The three deficits of a swap may be too large by under this part of a unit, with their headroom.
const overshoot = 0.3

pub type Sweep {
  // The lowest deficit over the third side. For each chunk, then for each quad of the first side,
  // which makes a strip, and then for each member of the second, in whole quads.
  pub readonly totals: List<Bytes>,
  pub readonly lowest: List<u8>,  // For each strip.
  scale: Scale = Scale {},

  // The terms in fixed point. The sides' are for one chunk at a time.
  crossed: List<List<[[i16; 4]; 4]>>,
  products: List<List<Slots>>,
  squares: List<List<Slots>>,

  // Each face's deficits. The first two are for one strip at a time.
  first_second: List<Bytes>,
  first_third: List<Bytes>,
  second_third: List<Bytes>,
}

data Scale {
  unit: F32 = 1.0,
  tops: [F32; 3] = [0.0; 3],  // The most that each face's part could be.
  banned: [u8; 3] = [0; 3],   // Each face's largest deficit, which its banned pairs get.
  slack: F32 = 1.0,           // The size of the largest.
}

pub fn Sweep.new(grid: Grid, terms: Terms) -> Sweep {
  strips = terms.slacks.size * grid.sides[0].quad_count()
  (second, third) = (grid.sides[1], grid.sides[2].members.size)
  Sweep {
    totals: List.filled(strips * second.padded_count(), [u8(0); 64]),
    lowest: List.filled(strips, u8(0)),
    crossed: terms.faces.map(face => List.filled(face.products.size, [[i16(0); 4]; 4])),
    products: grid.sides.map(side => List.filled(side.padded_count(), [i16(0); chunk])),
    squares: grid.sides.map(side => List.filled(side.padded_count(), [i16(0); chunk])),
    first_second: List.filled(second.padded_count(), [u8(0); 64]),
    first_third: List.filled(third, [u8(0); 64]),
    second_third: List.filled(second.quad_count() * third, [u8(0); 64]),
  }
}

// No swap scores more than this.
pub fn Sweep.ceiling(self) -> F32 { @scale.tops[0] + @scale.tops[1] + @scale.tops[2] }

// The largest deficit that a swap with at least this score could have. Totals stop at 255.
pub fn Sweep.deficit_for(self, score: F32) -> Int {
  ((@ceiling() - score) / @scale.unit + overshoot).floor().to_int_clamped(-1, 255)
}

// Picks the smallest unit for which nothing overflows. The first face has the slack and the first
// two sides' squares, and the last face has the third side's.
inline fn scale_for(terms: Terms) -> Scale {
  lowest = [F32.min_value(); 16]
  var highs = [lowest; 3], depths = [lowest; 3], products = lowest, slacks = [F32(1e-9); 16]
  for at, slack in terms.slacks {
    (a, b) = (terms.sides[0].largest_products[at], terms.sides[1].largest_products[at])
    c = terms.sides[2].largest_products[at]
    var size = [F32(0); chunk], high = [lowest; 3], depth = [lowest; 3]
    for k in 0..chunk { size[k] = slack[k].abs() }
    for k in 0..chunk {
      depth[0][k] = 2.0 * (a[k] * b[k] + size[k] * terms.faces[0].largest)
      depth[1][k] = 2.0 * (a[k] * c[k] + size[k] * terms.faces[1].largest)
      depth[2][k] = 2.0 * (b[k] * c[k] + size[k] * terms.faces[2].largest)
    }

    (of_a, of_b) = (terms.sides[0].largest_squares[at], terms.sides[1].largest_squares[at])
    of_c = terms.sides[2].largest_squares[at]
    for k in 0..chunk {
      high[0][k] = depth[0][k] + slack[k] + of_a[k] + of_b[k]
      high[1][k] = depth[1][k]
      high[2][k] = depth[2][k] + of_c[k]
      depth[0][k] -= slack[k]
    }

    for face in 0..3 {
      highs[face] = larger(highs[face], high[face])
      depths[face] = larger(depths[face], depth[face])
    }

    products = larger(larger(products, a), larger(b, c))
    slacks = larger(slacks, size)
  }

  var tops = [F32(0); 3], ranges = [F32(0); 3]
  for face in 0..3 {
    tops[face] = highest_lane(highs[face])
    ranges[face] = tops[face] + highest_lane(depths[face])
  }

  (product, slack) = (highest_lane(products), highest_lane(slacks))
  crossed = max(terms.faces[0].largest, max(terms.faces[1].largest, terms.faces[2].largest))
  ceiling = tops[0] + tops[1] + tops[2]

  // In turn: the deficits fit in bytes, the factors fit in i16s, a total can reach down to a score
  // of 1, and a 256th of a unit is well above an F32's rounding.
  var unit = max(ranges[0], ranges[1] + ranges[2]) / 254.0
  unit = max(unit, max(product * product, slack * crossed) / 63.0)
  unit = max(unit, (ceiling - 1.0) / 254.0)
  unit = max(unit, max(ceiling, 1.0) / 4096.0)

  banned = [255, whole_units(ranges[1] / unit), whole_units(ranges[2] / unit)]
  Scale { unit, tops, banned, slack }
}

inline fn whole_units(range: F32) -> u8 {
  u8((range + 0.25).to_int(0, 255) else panic("a face's range is over 254 units"))
}

pub simd fn Sweep.run(edit self, grid: Grid, terms: Terms) {
  @scale = scale_for(terms)
  fine = 256.0 / @scale.unit

  // Each pair of factors is scaled so that `high_product` gives twice their product, in 256ths.
  for at, face in terms.faces {
    factor = 2.0 * fine * @scale.slack
    for row, edit quads in @crossed[at] {
      words = fixed(face.products[row], factor)
      for k in 0..16 { quads[k / 4][k % 4] = words[k] }
    }
  }

  for slots, slack in terms.slacks {
    for at, side in terms.sides {
      count = grid.sides[at].padded_count()
      fix_all(side.products.chunk(slots, count), 256.0 * fine.sqrt(), edit @products[at])
      fix_all(side.squares.chunk(slots, count), fine, edit @squares[at])
    }

    var tops = [[F32(0); chunk]; 3]
    for face in 0..3 {
      for k in 0..chunk {
        tops[face][k] = @scale.tops[face] - (if face == 0 { slack[k] } else { 0.0 })
      }
    }

    bases = arrays.map(tops, top => with_headroom(fixed(top, fine)))
    @run_chunk(grid, slots, fixed(slack, 32767.0 / @scale.slack), bases)
  }
}

// `bases` has what each face's deficits would be if their terms were 0.
inline fn Sweep.run_chunk(edit self, grid: Grid, slots: Size, slack: Slots, bases: [Slots; 3]) {
  (quads, seconds) = (grid.sides[0].quad_count(), grid.sides[1].padded_count())
  (thirds, padded) = (grid.sides[2].members.size, grid.sides[2].padded_count())
  slacks = repeated(slack)
  for quad in 0..seconds / 4 {
    edit deficits = @second_third.chunk(quad, thirds)
    across = Across { products: gathered(@products[1], quad), base: repeated(bases[2]), slacks }
    crossed = @crossed[2].chunk(quad / 4, padded)[..thirds]
    across.fill(@products[2][..thirds], @squares[2][..thirds], crossed, quad, edit deficits)
    ban(grid.faces[2].bans[quad], @scale.banned[2], edit deficits)
  }

  for quad in 0..quads {
    products = gathered(@products[0], quad)
    var across = Across { products, base: repeated(bases[1]), slacks }
    crossed = @crossed[1].chunk(quad / 4, padded)[..thirds]
    across.fill(@products[2][..thirds], none, crossed, quad, edit @first_third)
    ban(grid.faces[1].bans[quad], @scale.banned[1], edit @first_third)

    across.base = less(repeated(bases[0]), gathered(@squares[0], quad))
    with_second = @crossed[0].chunk(quad / 4, seconds)
    across.fill(@products[1], @squares[1], with_second, quad, edit @first_second)
    ban(grid.faces[0].bans[quad], @scale.banned[0], edit @first_second)
    ban_filling(grid, quad, edit @first_second)

    strip = slots * quads + quad
    edit totals = @totals.chunk(strip, seconds)
    @lowest[strip] = add_strip(@first_second, @first_third, @second_third, edit totals)
  }
}

// A deficit is a number from 0 to 65,535, and its terms have signs. So they're all added modulo
// 2^16, which gives the right sum.
inline fn fixed(values: Lanes, factor: F32) -> Slots {
  var words = [i16(0); 16]
  for k in 0..16 {
    words[k] = i16.wrap((values[k] * factor).to_int_clamped(-(1 << 24), 1 << 24))
  }

  words
}

inline fn fix_all(values: [Lanes], factor: F32, edit words: [Slots]) {
  require words.size == values.size

  for at in 0..values.size { words[at] = fixed(values[at], factor) }
}

inline fn with_headroom(words: Slots) -> Slots { arrays.map(words, word => word +% headroom) }

// The same numbers for each of four members.
inline fn repeated(slots: Slots) -> [Words; 2] {
  var words = [[i16(0); 32]; 2]
  for half in 0..2 {
    for k in 0..32 { words[half][k] = slots[8 * half + k % 8] }
  }

  words
}

inline fn gathered(members: [Slots], quad: Size) -> [Words; 2] {
  four = members.chunk(quad, 4)
  var words = [[i16(0); 32]; 2]
  for half in 0..2 {
    for k in 0..32 { words[half][k] = four[k / 8][8 * half + k % 8] }
  }

  words
}

inline fn less(a: [Words; 2], b: [Words; 2]) -> [Words; 2] {
  var words = a
  for half in 0..2 {
    for k in 0..32 { words[half][k] = a[half][k] -% b[half][k] }
  }

  words
}

// a * b / 32,768, rounded.
inline fn high_product(a: i16, b: i16) -> i16 { i16.wrap((i32(a) * i32(b) + 16384) >> 15) }

// What a face's deficits need from one quad of its members across.
data Across { products: [Words; 2], base: [Words; 2], slacks: [Words; 2] }

// Works out that quad's deficits for each member down.
inline fn Across.fill(
  self,
  products: [Slots],
  squares: [Slots]?,
  crossed: [[[i16; 4]; 4]],
  quad: Size,
  edit deficits: [Bytes],
) {
  require products.size == deficits.size, crossed.size == deficits.size

  part = quad & 3
  for row in 0..deficits.size {
    var shared = [i16(0); 32], words = @base
    for k in 0..32 { shared[k] = crossed[row][part][k / 8] }
    if squares is some(down) { words = less(words, repeated(down[row])) }

    down = repeated(products[row])
    for half in 0..2 {
      for k in 0..32 {
        words[half][k] = words[half][k]
          -% high_product(@products[half][k], down[half][k])
          -% high_product(@slacks[half][k], shared[k])
      }
    }

    var bytes = [u8(0); 64]
    for k in 0..32 {
      bytes[2 * k] = u8.wrap(words[0][k] >> 8)
      bytes[2 * k + 1] = u8.wrap(words[1][k] >> 8)
    }

    deficits[row] = bytes
  }
}

inline fn ban(bans: [Ban], deficit: u8, edit deficits: [Bytes]) {
  for pair in bans {
    edit bytes = deficits[pair.row]
    for k in 0..16 { bytes[16 * Int(pair.lane) + k] = deficit }
  }
}

// Keeps the copies that fill out the last quads from having a strip's lowest total.
inline fn ban_filling(grid: Grid, quad: Size, edit first_second: [Bytes]) {
  first_second[grid.sides[1].members.size..].fill([u8(255); 64])
  count = grid.sides[0].members.size - 4 * quad
  if count >= 4 { return }

  var filling = [u8(0); 64]
  filling[16 * count..].fill(255)
  for edit bytes in first_second {
    for k in 0..64 { bytes[k] |= filling[k] }
  }
}

// Fills in one strip's totals, and returns the lowest.
inline fn add_strip(
  first_second: [Bytes],
  first_third: [Bytes],
  second_third: [Bytes],
  edit totals: [Bytes],
) -> u8 {
  var lowest = [u8(255); 64]
  for quad in 0..totals.size / 4 {
    least = least_sums(first_third, second_third.chunk(quad, first_third.size))
    own = first_second.chunk(quad, 4)
    edit four = totals.chunk(quad, 4)
    for r in 0..4 {
      var total = least[r]
      for k in 0..64 { total[k] = total[k].saturating_add(own[r][k]) }
      for k in 0..64 { lowest[k] = min(lowest[k], total[k]) }
      four[r] = total
    }
  }

  var least: u8 = 255
  for k in 0..64 { least = min(least, lowest[k]) }
  least
}

// The min-plus product of a quad of the first side and one of the second, over the third. The two
// faces' ranges add up to under 256 units, so no sum wraps.
inline fn least_sums(firsts: [Bytes], seconds: [Bytes]) -> [Bytes; 4] {
  require firsts.size == seconds.size

  var least = [[u8(255); 64]; 4]
  for third in 0..firsts.size {
    first = firsts[third]
    for r in 0..4 {
      var second = [u8(0); 64]
      for k in 0..64 { second[k] = seconds[third][16 * r + k % 16] }
      for k in 0..64 { least[r][k] = min(least[r][k], first[k] +% second[k]) }
    }
  }

  least
}
