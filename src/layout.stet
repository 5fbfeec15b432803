// A guide to how the search lays out its numbers, and the vectors that its modules share.
//
// exchange.stet runs the search, and has two ways to score every swap. On a list, scores.stet
// multiplies the rows in candidates.stet. On a grid, which is much quicker, there are five steps:
//
// 1. grid.stet lays out the candidates, by the three groups of choices from grouping.stet.
// 2. tracker.stet keeps the design's inverse information matrix up to date, in F64s.
// 3. terms.stet works out the terms that every score is a sum of, in F32s.
// 4. sweep.stet adds those up roughly for every swap, in bytes.
// 5. shortlist.stet scores the few that are near the top again, from the terms.
//
// They use these words:
//
// - A slot is a position in the design. Slot 0 has the current checkout, and is never swapped.
// - A side of the grid is one group of choices, and a member is one way to set them.
// - A candidate is a member of each side: a, b and c. A line is all those with the same a and b.
// - A face is a pair of sides. Its first runs across, and its second runs down.
// - A quad is four members of a side.
// - A panel is one vector of members, of the inverse's columns or, on a list, of candidates.
// - A chunk is one vector of slots. Lane k of chunk n is slot 1 + n * lanes + k.
// - A strip is the lines that have one quad of the first side, for one chunk.
//
// A list "for each x, and then for each y" has all of the first x's entries before the second's.

// The size of both a panel and a chunk. Those have to be equal, since tracker.stet and terms.stet
// pass both through the same products. It can't be changed here alone: a panel of candidates is a
// u16, `highest_lane` starts from two halves of eight, and shortlist.stet's masks are for 16 lanes
// and for a quad's 64.
pub const lanes = 16

pub const quads_per_panel = lanes / 4

pub type Lanes = [F32; lanes]
pub type WideLanes = [F64; lanes]

// How many chunks a design of this size has.
pub fn chunk_count(size: Size) -> Size { (size - 1).ceil_div(lanes) }

pub inline fn larger(a: Lanes, b: Lanes) -> Lanes {
  var result = [F32(0); lanes]
  for k in 0..lanes {
    result[k] = if a[k] > b[k] { a[k] } else { b[k] }
  }

  result
}

pub inline fn highest_lane(values: Lanes) -> F32 {
  var eight = [F32(0); 8], four = [F32(0); 4]
  for k in 0..8 {
    eight[k] = if values[k] > values[k + 8] { values[k] } else { values[k + 8] }
  }

  for k in 0..4 {
    four[k] = if eight[k] > eight[k + 4] { eight[k] } else { eight[k + 4] }
  }

  low = if four[0] > four[1] { four[0] } else { four[1] }
  high = if four[2] > four[3] { four[2] } else { four[3] }
  if low > high { low } else { high }
}
