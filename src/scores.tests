import random
import /test/plain

// A score may be off by this much, times the candidate's highest score if that's above 1.
const tolerance = 1e-4

// Makes the swap, and divides the new determinant by the old one.
fn plain_scores(chosen: [List<Bool>], incoming: [Bool]) -> List<F64> {
  before = plain.volume(chosen)
  List.filled_by(chosen.size, slot => {
    var after = copy chosen
    after[slot] = copy incoming
    plain.volume(after) / before
  })
}

// Compares every score, and the best swap, for a random design. Returns false if it was singular.
fn check_scores(seed: Int, width: Size, size: Size, count: Size) -> Bool {
  rows = plain.random_rows(seed, count, width, 0.5)
  candidates = Candidates.new(count, width, at => rows[at])
  var rng = random.new(seed)
  design = rng.sample(List<Size>.filled_by(count, at => at), size)
  chosen = design.map(at => rows[at])
  information = Information.of(chosen, List.filled(size, 1.0)) else return false

  var scorer = Scorer.new(chosen, information), best_open = 0.0
  for candidate, row in rows {
    expect candidates.row(candidate) == row
    if candidate % lanes == 0 { _ = scorer.score_panel(candidates.panel(candidate / lanes)) }

    expected = plain_scores(chosen, row)
    allowance = tolerance * max(1.0, expected.max() else panic("no slots"))
    for slot, score in expected {
      expect F64(scorer.scores[slot][candidate % lanes]).is_near(score, allowance)
      if slot > 0 and not design.has(candidate) { best_open = max(best_open, score) }
    }
  }

  if best_swap(candidates, design, chosen, information, 0.0) is some(swap) {
    expect swap.slot > 0 and not design.has(swap.candidate)
    score = plain_scores(chosen, rows[swap.candidate])[swap.slot]
    expect score.is_near(best_open, tolerance * max(1.0, best_open))
    expect best_swap(candidates, design, chosen, information, swap.score) is none
  } else {
    expect best_open < tolerance
  }

  true
}

type Width = Int where 1 <= it <= 7
type Spare = Int where 0 <= it <= 7
type Others = Int where 0 <= it <= 24

test "scores match the ratio of determinants" (
  seed: Int,
  width: Width,
  spare: Spare,
  others: Others,
) {
  _ = check_scores(seed, width, width + spare, width + spare + others)
}

test "scores match the ratio of determinants for thirty variants, with some to spare and none" {
  set_time_limit(120s)
  expect check_scores(1, each(20, 30), 30, 40)
}

test "the filling of the last panel is never swapped in" {
  rows: List<List<Bool>> = [[true], [false]]
  candidates = Candidates.new(2, 1, at => rows[at])
  information = Information.of(rows, [1.0, 1.0]) else panic("singular")
  expect best_swap(candidates, [0, 1], rows, information, 0.0) is none
}
