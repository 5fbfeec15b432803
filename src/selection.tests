import ./effects { requested, row }
import /test/plain
import /test/plain_selection
import /test/samples
import ./study_file

type Wanted = Int where 2 <= it <= 24

test "the variants are different and allowed, and separate as much as that many can" (
  seed: Int,
  wanted: Wanted,
) {
  sample = samples.random_sample(seed)
  study = study_file.parse(sample.source())
  effects = requested(study)
  selection = select(study, effects, Pool.of(study), wanted, Effort { starts: 1, seed })
    else panic("unstable")

  chosen = selection.variants.map(variant => {
    List<Int>.filled_by(study.choices.size, at => study.choices[at].option_in(variant))
  })

  expect chosen[0].all(option => option == 0)
  expect not chosen.any(options => sample.is_forbidden(options))
  expect selection.allowed_count == sample.allowed().size
  expect chosen.size == min(wanted, selection.allowed_count) and Set.of(chosen).size == chosen.size

  allowed = plain_selection.allowed_variants(study)
  most = plain.rank(allowed.map(variant => row(study, effects, variant)))
  expect selection.reach.pivots().size == most
  expect plain.rank(selection.variants.map(variant => row(study, effects, variant)))
    == min(wanted, most)
}

test "an effect that isn't measured is only in the variants if the measured ones need it" (
  seed: Int,
) {
  set_time_limit(120s)
  study = study_file.parse(samples.dependent_sample(seed).source())
  effects = requested(study)
  allowed = plain_selection.rows_of(study, effects, plain_selection.allowed_variants(study))
  for wanted in 2..=effects.size {
    selection = select(study, effects, Pool.of(study), wanted, Effort { starts: 1, seed })
      else panic("unstable")
    rows = plain_selection.rows_of(study, effects, selection.variants)
    measured = plain.independent_columns(rows)
    absent = List.filled_by(effects.size, at => at).filter(at => not rows.any(marks => marks[at]))
    for column in 0..effects.size {
      if measured.has(column) or absent.has(column) { continue }

      without = allowed.filter(marks => not marks[column] and not absent.any(at => marks[at]))
      expect plain.rank(without.map(marks => measured.map(at => marks[at]))) < measured.size
    }
  }
}

fn check_against_plain(text: Str, wanted: VariantCount, starts: StartCount, seed: Int) {
  study = study_file.parse(text)
  effects = requested(study)
  selection =
    select(study, effects, Pool.of(study), wanted, Effort { starts, seed }) else panic("unstable")
  expect selection.variants == plain_selection.select(study, effects, wanted, starts, seed)
}

test "the search chooses the plain search's variants" (seed: Int, wanted: Wanted) {
  check_against_plain(samples.random_sample(seed).source(), wanted, 3, seed)
}

type ManyWanted = Int where 2 <= it <= 70

test "the search matches the plain one with many options, forbid lines and variants" (
  seed: Int,
  wanted: ManyWanted,
) {
  set_time_limit(120s)
  check_against_plain(samples.wide_sample(seed).source(), wanted, 1, seed)
}

test "the search matches the plain one when there are more starts than batches of them" {
  set_time_limit(120s)
  text = "choice a: x, y, z\nchoice b: x, y, z\nchoice c: x, y\nchoice d: x, y\ninteract c, d"
  check_against_plain(text, 9, each(257, 600), 1)
}

test "the search matches the plain one for the example, with enough variants and with too few" {
  set_time_limit(120s)
  check_against_plain(samples.example.utf8_lossy(), each(30, 18), 1, 1)
}
