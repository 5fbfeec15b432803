import random
import ./effects { requested }
import /test/plain_selection
import /test/samples { Sample }
import ./study_file

fn check_pool(study: Study, pool: Pool, expected: [Variant]) {
  expect List.filled_by(pool.count, rank => pool.variant_at(rank)) == expected
  for rank, variant in expected { expect pool.has(variant) and pool.rank_of(variant) == rank }

  effects = requested(study)
  (span, basis) = plain_selection.survey(plain_selection.rows_of(study, effects, expected))
  survey = pool.survey(study, effects)
  expect survey.basis == basis and survey.span.pivots() == span.pivots()
}

test "a pool holds the allowed variants, and its survey is that of trying them all" (seed: Int) {
  check_study(study_file.parse(samples.random_sample(seed, most_choices: 7).source()))
}

test "a pool and its survey match plain ones with many options and forbid lines" (seed: Int) {
  set_time_limit(120s)
  check_study(study_file.parse(samples.wide_sample(seed).source()))
}

// Many or all of the pairs of choices interact.
fn tangled(take sample: Sample, seed: Int) -> Study {
  var rng = random.new(seed)
  (count, density) = (sample.option_counts.size, [0.5, 0.8, 1.0][rng.below(3)])
  pairs = List.filled_by(count * count, at => (at / count, at % count))
  sample.interactions = pairs.filter(((a, b)) => a < b and rng.chance(density))
  study_file.parse(sample.source())
}

test "a pool and its survey match plain ones when most choices interact" (seed: Int) {
  set_time_limit(120s)
  check_study(tangled(samples.random_sample(seed, most_choices: 6), seed))
}

// This is held to a test's usual limits, which leave no time to try each of millions of variants.
test "a survey of twelve choices is quick, however they interact" (seed: Int) {
  var rng = random.new(seed), option_counts: List<Int> = [2, 2, 2, 2, 2, 3, 4, 5, 5, 6, 8, 9]
  rng.shuffle(edit option_counts)
  forbidden = List<List<(Int, Int)>>.filled_by(rng.between(1, 3), _ => {
    rng.sample(List<Int>.filled_by(12, at => at), 2).map(choice => (choice, 1))
  })

  study = tangled(Sample { option_counts, forbidden, interactions: [] }, seed)
  effects = requested(study)

  // Only the forbidden pairs are out of reach.
  expect Pool.of(study).survey(study, effects).span.free.map(column => effects[column])
    == effects.filter(
      effect => study.forbidden.any(picks => picks.all(pick => effect.picks.has(pick)))
    )
}

fn check_study(study: Study) {
  allowed = plain_selection.allowed_variants(study)
  pool = Pool.of(study)
  check_pool(study, pool, allowed)

  picks = (requested(study).last() else panic("no effects")).picks
  fewer = allowed.filter(variant => not study.has_all(variant, picks))
  check_pool(study, pool.without(study, picks), fewer)
}

test "a pool and its survey match plain ones for the example, whose bits fill whole words" {
  study = study_file.parse(samples.example.utf8_lossy())
  check_pool(study, Pool.of(study), plain_selection.allowed_variants(study))
}
