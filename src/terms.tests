import /test/designs { Setting }
import /test/plain
import /test/samples

// A score may be off by this much, times the candidate's highest score if that's above 1.
const tolerance = 1e-4

// Returns each slot's score, from slot 1 on, for each variant in the pool.
fn scores_from_terms(setting: Setting) -> List<List<F32>> {
  (grid, slot_count) = (setting.grid, setting.design.size - 1)
  tracker = setting.tracker()
  var terms = Terms.new(grid, tracker.leverages.size)
  terms.update(grid, tracker)

  var found = List.filled(setting.pool.count, List<F32>())
  for chunk in 0..slot_count.ceil_div(lanes) {
    for a in 0..grid.sides[0].members.size {
      for b in 0..grid.sides[1].members.size {
        terms.score_line(grid, chunk, a, b, (c, scores) => {
          variant = grid.variant(a, b, c)
          if setting.pool.has(variant) {
            found[setting.pool.rank_of(variant)].extend(
              scores.first_items(slot_count - chunk * lanes)
            )
          }
        })
      }
    }
  }

  found
}

type Spare = Int where 0 <= it <= 12

test "the terms add up to the ratio of determinants" (seed: Int, spare: Spare) {
  setting = designs.random_setting(samples.random_sample(seed, 4).source(), spare, seed)
  if setting.design.size < 2 { return }

  chosen = setting.chosen()
  before = plain.volume(chosen)
  for rank, scores in scores_from_terms(setting) {
    expected = List.filled_by(chosen.size - 1, lane => {
      var after = copy chosen
      after[lane + 1] = setting.rows[rank]
      plain.volume(after) / before
    })

    allowance = tolerance * max(1.0, expected.max() else panic("no slots"))
    for lane, score in expected { expect F64(scores[lane]).is_near(score, allowance) }
  }
}

test "the terms give the plain search's scores for the example, with variants to spare and without" {
  set_time_limit(120s)
  setting = designs.random_setting(samples.example.utf8_lossy(), each(0, 9), 1)
  plain_scores = setting.plain_scores()
  for rank, scores in scores_from_terms(setting) {
    expected = plain_scores[rank][1..]
    allowance = F32(tolerance) * max(1.0, expected.max() else panic("no slots"))
    for lane, score in expected { expect scores[lane].is_near(score, allowance) }
  }
}
