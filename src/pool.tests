import ./effects { requested }
import /test/plain_selection
import /test/samples
import ./study_file

fn check_pool(study: Study, pool: Pool, expected: [Variant]) {
  expect List.filled_by(pool.count, rank => pool.variant_at(rank)) == expected
  for rank, variant in expected { expect pool.has(variant) and pool.rank_of(variant) == rank }

  effects = requested(study)
  (span, basis) = plain_selection.survey(plain_selection.rows_of(study, effects, expected))
  survey = pool.survey(study, effects)
  expect survey.basis == basis and survey.span.pivots() == span.pivots()
}

test "it holds the allowed variants, and its survey is that of trying them all" (seed: Int) {
  check_study(study_file.parse(samples.random_sample(seed, most_choices: 7).source()))
}

test "so it does with many options and forbid lines" (seed: Int) {
  set_time_limit(120s)
  check_study(study_file.parse(samples.wide_sample(seed).source()))
}

fn check_study(study: Study) {
  allowed = plain_selection.allowed_variants(study)
  pool = Pool.of(study)
  check_pool(study, pool, allowed)

  picks = (requested(study).last() else panic("no effects")).picks
  fewer = allowed.filter(variant => not study.has_all(variant, picks))
  check_pool(study, pool.without(study, picks), fewer)
}

test "so it does for the example, whose bits fill a whole number of words" {
  study = study_file.parse(samples.example.utf8_lossy())
  check_pool(study, Pool.of(study), plain_selection.allowed_variants(study))
}
