// Scores every swap of a chosen variant for a candidate, with one matrix product.
//
// A swap's score is the factor by which it would multiply the determinant of the information matrix
// M. With d(a, b) for the rows' product a' M^-1 b, Fedorov's formula for swapping i for j is
//
//     (1 - d(i, i)) * (1 + d(j, j)) + d(i, j)^2
//
// All the d(i, j) come from multiplying the chosen rows, solved by M, by the candidates' rows. And
// since M is made of the chosen rows, d(j, j) is just the sum of d(i, j)^2 over i. So nothing is
// carried from one swap to the next, and errors can't build up, which lets the product use F32.
import ./candidates { Candidates }
import ./information { Information }
import ./layout { Lanes, lanes }

// This many chosen rows are multiplied at once. Their sums take 12 of AVX2's 16 registers.
const block = 6

// `slot` is the position in the design of the variant that would leave.
pub data Swap { slot: Size, candidate: Size, score: F32 }

// The design's first variant stays, and the candidate isn't one of those that are taken.
pub spec fn Swap.is_open(self, taken: [Size]) -> Bool { @slot >= 1 and not taken.has(@candidate) }

type Scorer {
  solved: List<[F32; block]>,  // For each block of chosen rows, and then for each column.
  slack: List<F32>,            // 1 - d(i, i) for each chosen row.
  columns: List<Lanes>,        // The latest panel's bits, as floats.
  scores: List<Lanes>,         // The latest panel's scores for each chosen row, in whole blocks.
}

// `information` has to be that of `rows`, each with a weight of 1.
fn Scorer.new(rows: [List<Bool>], information: Information) -> Scorer {
  width = rows[0].size
  blocks = rows.size.ceil_div(block)
  var solved = List.filled(blocks * width, [F32(0); block]), slack = List<F32>()
  for slot, row in rows {
    var leverage = 0.0
    for column, value in information.solve(row) {
      solved[slot / block * width + column][slot % block] = F32(value)
      leverage += value * F64(Int(row[column]))
    }

    slack.push(F32(1.0 - leverage))
  }

  Scorer {
    solved,
    slack,
    columns: List.filled(width, [F32(0); lanes]),
    scores: List.filled(blocks * block, [F32(0); lanes]),
  }
}

// Finds the swap with the highest score, if any is above `to_beat`. The design's first variant
// always stays. `rows` are the design's, and `taken` lists the candidates that are in it.
pub fn best_swap(
  candidates: Candidates,
  taken: [Size],
  rows: [List<Bool>],
  information: Information,
  to_beat: F32,
) -> Swap? {
  claim if result is some(swap) { swap.is_open(taken) }

  var scorer = Scorer.new(rows, information)
  var best: Swap? = none, best_score = to_beat
  for panel in 0..candidates.panel_count() {
    highest = scorer.score_panel(candidates.panel(panel))
    for lane, score in highest {
      if score <= best_score { continue }

      candidate = panel * lanes + lane
      if candidate >= candidates.count or taken.has(candidate) { continue }

      for slot in 1..rows.size {
        if scorer.scores[slot][lane] == score { best = Swap { slot, candidate, score } }
      }

      best_score = score
    }
  }

  best
}

// Fills in `scores` for one panel. Returns each candidate's highest, leaving out the first slot's.
simd fn Scorer.score_panel(edit self, masks: [u16]) -> Lanes {
  width = masks.size
  unpack(masks, edit @columns)

  var leverage = [F32(1); lanes]  // This becomes 1 + d(j, j).
  for at in 0..@scores.size / block {
    products = multiply(@solved[at * width..(at + 1) * width], @columns)
    edit squares = @scores[at * block..(at + 1) * block]
    for r in 0..block {
      var square = [F32(0); lanes]
      for k in 0..lanes { square[k] = products[r][k] * products[r][k] }
      for k in 0..lanes { leverage[k] += square[k] }
      squares[r] = square
    }
  }

  var highest = [F32(0); lanes]
  for slot, slack in @slack {
    var score = @scores[slot]
    for k in 0..lanes { score[k] = slack.mul_add(leverage[k], score[k]) }
    @scores[slot] = score
    if slot > 0 {
      for k in 0..lanes {
        highest[k] = if score[k] > highest[k] { score[k] } else { highest[k] }
      }
    }
  }

  highest
}

inline fn unpack(masks: [u16], edit columns: [Lanes]) {
  require columns.size == masks.size

  for column, mask in masks {
    bits = u32(mask)
    var values = [F32(0); lanes]
    for k in 0..lanes {
      values[k] = if (bits & (u32(1) << k)) != 0 { 1.0 } else { 0.0 }
    }

    columns[column] = values
  }
}

// Returns d(i, j) for one block of chosen rows and one panel of candidates.
inline fn multiply(solved: [[F32; block]], columns: [Lanes]) -> [Lanes; block] {
  require solved.size == columns.size

  var sums = [[F32(0); lanes]; block]
  for column in 0..columns.size {
    values = columns[column]
    for r in 0..block {
      factor = solved[column][r]
      for k in 0..lanes { sums[r][k] = factor.mul_add(values[k], sums[r][k]) }
    }
  }

  sums
}
