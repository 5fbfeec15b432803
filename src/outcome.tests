import random
import ./effects { requested }
import ./plain
import /test/samples { Sample }
import ./sheet
import ./study_file

// A variant's options, visitors and orders.
type Arm { options: List<Int>, visitors: Int, orders: Int }

fn outcome_for(sample: Sample, arms: [Arm]) -> Outcome {
  study = study_file.parse(sample.source())
  var text = ",,visitors,orders,{study.choices.map(choice => copy choice.name).join(",")}\n"
  for arm in arms {
    text.add(",,{arm.visitors},{arm.orders},{arm.options.map(at => "o{at}").join(",")}\n")
  }

  Outcome.of(study, requested(study), sheet.read(study, text))
}

fn plain_row(sample: Sample, options: [Int]) -> List<Bool> {
  var row: List<Bool> = [true]
  for choice, count in sample.option_counts {
    for option in 1..count { row.push(options[choice] == option) }
  }

  for (a, b) in sample.interactions {
    for first in 1..sample.option_counts[a] {
      for second in 1..sample.option_counts[b] {
        row.push(options[a] == first and options[b] == second)
      }
    }
  }

  row
}

// Tests the current checkout and any others. Half the time the rates are coarse, so that many tie.
fn random_arms(sample: Sample, seed: Int) -> List<Arm> {
  var rng = random.new(seed)
  allowed = sample.allowed()
  is_coarse = rng.chance(0.5)
  ([copy allowed[0]] + rng.sample(allowed[1..], rng.between(1, 24))).map(options => {
    size = rng.between(1, 9) << rng.below(14)
    orders = if is_coarse { size * rng.between(1, 3) } else { rng.between(1, 4 * size - 1) }
    Arm { options, visitors: 4 * size, orders }
  })
}

test "the outcome is that of a plain fit" (seed: Int, is_dependent: Bool) {
  sample = if is_dependent {
    samples.dependent_sample(seed)
  } else {
    samples.random_sample(seed, 4)
  }

  if sample.allowed().size < 2 { return }

  arms = random_arms(sample, seed)
  outcome = outcome_for(sample, arms)
  rows = arms.map(arm => plain_row(sample, arm.options))
  for column, finding in outcome.findings {
    expect finding.is_separate() == plain.is_measurable(rows, column)
  }

  columns = plain.independent_columns(rows)
  measured = rows.map(row => columns.map(column => row[column]))
  weights = arms.map(arm => F64(arm.visitors))
  sizes = plain.fit(measured, weights, arms.map(arm => 100.0 * F64(arm.orders) / F64(arm.visitors)))
  for at in 1..columns.size {
    expect outcome.changes[columns[at]].is_near(sizes[at], 1e-9)

    :measured(variance, _) = outcome.findings[columns[at]] else panic("not measured")
    expect (variance / plain.variance(measured, weights, at)).is_near(1.0, 1e-6)
  }
}

fn free_choices(option_counts: [Int]) -> Sample {
  Sample { option_counts, forbidden: [], interactions: [] }
}

// Choice a takes the rate from a third to a half, and b does nothing.
test "variants with a few visitors are fitted exactly beside ones with billions, or refused" {
  large = each(1_000_000, 3_000_000_000, 90_000_000_000, 1 << 54)
  arms = [
    Arm { options: [0, 0], visitors: 3, orders: 1 },
    Arm { options: [0, 1], visitors: 3, orders: 1 },
    Arm { options: [1, 0], visitors: large, orders: large / 2 },
    Arm { options: [1, 1], visitors: large, orders: large / 2 },
  ]

  outcome = outcome_for(free_choices([2, 2]), arms) catch Refusal(:unstable) {
    expect large == 1 << 54
    return
  }

  expect outcome.changes[1].is_near(50.0 / 3.0, 1e-9) and outcome.changes[2].is_near(0.0, 1e-9)
}
