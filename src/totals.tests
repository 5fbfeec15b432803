import random
import ./effects { requested, row }
import /test/samples
import ./study_file

test "each variant's total is that of its row" (seed: Int) {
  study = study_file.parse(samples.wide_sample(seed, 200).source())
  wanted = requested(study)
  var rng = random.new(seed)
  amounts: List<Int> = wanted.map(_ => rng.between(-(1 << 61), 1 << 61))
  totals = by_variant(study, wanted, amounts)
  expect totals.size == study.combination_count()
  for number, total in totals {
    var expected = i128(0)
    for column, is_one in row(study, wanted, Variant(u32(number))) {
      if is_one { expected += amounts[column] }
    }

    expect total == expected
  }
}
