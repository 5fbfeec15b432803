import ./effects { requested, row }
import ./model { Model }
import /test/plain
import /test/plain_selection
import /test/samples
import ./study_file

type Count = Int where 1 <= it <= 14

test "a variant is predicted just when its row adds nothing to the tested ones'" (
  seed: Int,
  count: Count,
  is_dependent: Bool,
) {
  sample = if is_dependent {
    samples.dependent_sample(seed)
  } else {
    samples.random_sample(seed, 4)
  }

  study = study_file.parse(sample.source())
  wanted = requested(study)
  allowed = plain_selection.allowed_variants(study)

  var rng = random.new(seed)
  tested = rng.sample(allowed, count)
  rows = tested.map(variant => row(study, wanted, variant))
  rank = plain.rank(rows)
  expect predicted(study, wanted, tested, Model.of(study, wanted, tested).span, Pool.of(study))
    == allowed.filter(variant => plain.rank(rows + [row(study, wanted, variant)]) == rank)
}
