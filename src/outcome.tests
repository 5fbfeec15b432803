import math
import random
import ./effects { requested }
import ./normal
import /test/plain
import /test/printed { added_up_line }
import ./report
import /test/samples { Sample }
import ./sheet
import ./study_file

// A variant's options, visitors and orders.
type Arm { options: List<Int>, visitors: Int, orders: Int }

fn results_for(sample: Sample, arms: [Arm]) -> Results {
  study = study_file.parse(sample.source())
  var text = ",,visitors,orders,{study.choices.map(choice => copy choice.name).join(",")}\n"
  for arm in arms {
    text.add(",,{arm.visitors},{arm.orders},{arm.options.map(at => "o{at}").join(",")}\n")
  }

  sheet.read(study, text)
}

fn outcome_for(sample: Sample, arms: [Arm]) -> Outcome {
  study = study_file.parse(sample.source())
  Outcome.of(study, requested(study), results_for(sample, arms))
}

fn report_for(sample: Sample, arms: [Arm]) -> Text {
  study = study_file.parse(sample.source())
  report.write_outcome(
    study,
    requested(study),
    results_for(sample, arms),
    outcome_for(sample, arms),
  )
}

fn plain_row(sample: Sample, options: [Int]) -> List<Bool> {
  var row: List<Bool> = [true]
  for choice, count in sample.option_counts {
    for option in 1..count { row.push(options[choice] == option) }
  }

  for (a, b) in sample.interactions {
    for first in 1..sample.option_counts[a] {
      for second in 1..sample.option_counts[b] {
        row.push(options[a] == first and options[b] == second)
      }
    }
  }

  row
}

// Tests the current checkout and any others. Half the time the rates are coarse, so that many tie.
fn random_arms(sample: Sample, seed: Int) -> List<Arm> {
  var rng = random.new(seed)
  allowed = sample.allowed()
  is_coarse = rng.chance(0.5)
  ([copy allowed[0]] + rng.sample(allowed[1..], rng.between(1, 24))).map(options => {
    size = rng.between(1, 9) << rng.below(14)
    orders = if is_coarse { size * rng.between(1, 3) } else { rng.between(1, 4 * size - 1) }
    Arm { options, visitors: 4 * size, orders }
  })
}

test "the outcome is that of a plain fit" (seed: Int, is_dependent: Bool) {
  sample = if is_dependent {
    samples.dependent_sample(seed)
  } else {
    samples.random_sample(seed, 4)
  }

  if sample.allowed().size < 2 { return }

  arms = random_arms(sample, seed)
  outcome = outcome_for(sample, arms)
  rows = arms.map(arm => plain_row(sample, arm.options))
  for column, finding in outcome.findings {
    expect finding.is_separate() == plain.is_measurable(rows, column)
  }

  columns = plain.independent_columns(rows)
  measured = rows.map(row => columns.map(column => row[column]))
  weights = arms.map(arm => F64(arm.visitors))
  sizes = plain.fit(measured, weights, arms.map(arm => 100.0 * F64(arm.orders) / F64(arm.visitors)))
  for at in 1..columns.size {
    expect outcome.changes[columns[at]].is_near(sizes[at], 1e-9)

    :measured(variance, _) = outcome.findings[columns[at]] else panic("not measured")
    expect (variance / plain.variance(measured, weights, at)).is_near(1.0, 1e-6)
  }

  allowed = sample.allowed()
  predicted =
    allowed.filter(options => plain.rank(rows + [plain_row(sample, options)]) == columns.size)
  expect outcome.allowed_count == allowed.size and outcome.predicted_count == predicted.size

  rates = predicted.map(options => {
    ones = plain_row(sample, options)
    math.sum(List.filled_by(columns.size, at => sizes[at] * F64(Int(ones[columns[at]]))))
  })

  winner = plain_winner(predicted, rates)
  expect best_options(sample, outcome) == predicted[winner]
  expect outcome.gain.is_near(rates[winner] - rates[0], 1e-8)

  // The gain is a sum of the tested rates, each times what the fit would make of that rate alone.
  ones = plain_row(sample, predicted[winner])
  var variance = 0.0
  for at, weight in weights {
    alone = plain.fit(measured, weights, List.filled_by(arms.size, other => F64(Int(other == at))))
    var part = 0.0
    for k in 1..columns.size { part += alone[k] * F64(Int(ones[columns[k]])) }
    variance += part * part / weight
  }

  expect outcome.gain_variance.is_near(variance, 1e-7 * variance)
}

// `variants` is in order of the first choice's option, then the second's, and so on.
fn plain_winner(variants: [List<Int>], rates: [F64]) -> Int {
  for switches in 0..=variants[0].size {
    for at, options in variants {
      is_tied = rates.all(rate => rate - rates[at] <= 0.000001)
      if is_tied and options.count(option => option > 0) == switches { return at }
    }
  }

  panic("nothing ties with the highest")
}

fn best_options(sample: Sample, outcome: Outcome) -> List<Int> {
  study_file.parse(sample.source()).options_in(outcome.best).map(option => Int(option))
}

fn free_choices(option_counts: [Int]) -> Sample {
  Sample { option_counts, forbidden: [], interactions: [] }
}

// Choice a takes the rate from a third to a half, and b does nothing.
test "variants with a few visitors are fitted exactly beside ones with billions, or refused" {
  large = each(1_000_000, 3_000_000_000, 90_000_000_000, 1 << 54)
  arms = [
    Arm { options: [0, 0], visitors: 3, orders: 1 },
    Arm { options: [0, 1], visitors: 3, orders: 1 },
    Arm { options: [1, 0], visitors: large, orders: large / 2 },
    Arm { options: [1, 1], visitors: large, orders: large / 2 },
  ]

  outcome = outcome_for(free_choices([2, 2]), arms) catch Unusable(:unstable) {
    expect large == 1 << 54
    return
  }

  expect outcome.changes[1].is_near(50.0 / 3.0, 1e-9) and outcome.changes[2].is_near(0.0, 1e-9)
}

// With a billion visitors, ten orders are 0.000001 points.
test "a tie is measured from the highest rate, and includes its limit" {
  (extra_orders, expected) =
    each(([0, 10, 0], 0), ([0, 11, 0], 1), ([0, 8, 16], 1), ([0, 5, 16], 2))
  arms = List.filled_by(3, at => {
    Arm { options: [at], visitors: 1_000_000_000, orders: 30_000_000 + extra_orders[at] }
  })

  expect outcome_for(free_choices([3]), arms).best == Variant(u32(expected))
}

// With no real effects, an ordinary margin would be cleared several times as often.
test "pure chance seldom gives a gain that clears its margin, or a poor fit" {
  set_time_limit(120s)
  sample = free_choices([2, 2, 2, 2])
  study = study_file.parse(sample.source())
  var rng = random.new(1), cleared = 0, poor = 0
  for _ in 0..400 {
    results = results_for(sample, sample.allowed().map(options => {
      orders = (3000.0 + (3000.0 * 0.97).sqrt() * rng.normal()).round().to_int() else panic("NaN")
      Arm { options, visitors: 100_000, orders }
    }))

    outcome = Outcome.of(study, requested(study), results)
    printed = report.write_outcome(study, requested(study), results, outcome)
    cleared += printed.count("is clear") + printed.count("is in doubt")
    poor += printed.count("don't fit")
  }

  expect 1 <= cleared <= 20 and poor <= 4
}

// The variant that would close this chain into a ring has both of the options that raise the rate.
// It isn't predicted, but it seems to be modulo the prime.
test "a variant isn't named best because what it lacks is a multiple of the prime" {
  set_time_limit(120s)
  chain = samples.doubling_chain(61)
  tested = chain[..chain.size - 1]
  arms = tested.map(options => {
    Arm {
      options,
      visitors: 1000,
      orders: if options[0] == 1 or options[1] == 61 { 110 } else { 100 },
    }
  })

  expect outcome_for(samples.allowing_only(tested), arms).gain.is_near(1.0, 1e-9)
  expect outcome_for(samples.allowing_only(tested + [[1, 61, 61]]), arms) fails Unusable.unstable
}

// The rates follow from the effects, but for noise of up to four times what chance would add. Some
// variants only have a stray visitor or two.
fn noisy_arms(sample: Sample, edit rng: random.Rng) -> List<Arm> {
  allowed = sample.allowed()
  base = [0.005, 0.03, 0.4, 0.6, 0.97][rng.below(5)]
  sizes = List.filled_by(sample.effect_count() + 1, _ => base * (1.0 - base) * rng.normal() / 20.0)
  (noise, scale) = (4.0 * rng.float(), rng.below(20))
  ([copy allowed[0]] + rng.sample(allowed[1..], rng.between(1, 24))).map(options => {
    if options != allowed[0] and rng.chance(0.1) {
      return Arm { options, visitors: rng.between(1, 2), orders: rng.below(2) }
    }

    visitors = rng.between(2, 40) << scale
    mean = F64(visitors) * (base + plain_total(plain_row(sample, options), sizes))
    orders = mean + noise * rng.normal() * (F64(visitors) * base * (1.0 - base)).sqrt()
    Arm { options, visitors, orders: orders.round().to_int_clamped(1, visitors - 1) }
  })
}

fn plain_total(ones: [Bool], sizes: [F64]) -> F64 {
  math.sum(List.filled_by(ones.size, at => sizes[at] * F64(Int(ones[at]))))
}

fn plain_overall_rate(arms: [Arm]) -> F64 {
  100.0 * F64(arms.sum(arm => arm.orders)) / F64(arms.sum(arm => arm.visitors))
}

fn plain_fits_poorly(sample: Sample, arms: [Arm]) -> Bool {
  rows = arms.map(arm => plain_row(sample, arm.options))
  columns = plain.independent_columns(rows)
  measured = rows.map(row => columns.map(column => row[column]))
  rates = arms.map(arm => 100.0 * F64(arm.orders) / F64(arm.visitors))
  sizes = plain.fit(measured, arms.map(arm => F64(arm.visitors)), rates)

  var sum = 0.0
  for at, arm in arms {
    sum += F64(arm.visitors) * (rates[at] - plain_total(measured[at], sizes)).powi(2)
  }

  overall = plain_overall_rate(arms)
  spare = arms.size - 1 - columns.count(column => column > 0)
  spare > 0 and sum / (overall * (100.0 - overall)) > (F64(spare).sqrt() + 2.0).powi(2)
}

test "the report warns just when it should, and then no gain is clear" (seed: Int) {
  sample = samples.random_sample(seed, 4)
  if sample.allowed().size < 2 { return }

  var rng = random.new(seed)
  for _ in 0..5 {
    arms = noisy_arms(sample, edit rng)
    printed = report_for(sample, arms)
    fits_poorly = plain_fits_poorly(sample, arms)
    expect printed.count("\nWARNING: The tested rates don't fit.") == Int(fits_poorly)

    outcome = outcome_for(sample, arms)
    if not printed.contains("\nGain: ") {
      expect not printed.contains("too few visitors")
      continue
    }

    overall = plain_overall_rate(arms)
    margin = normal.upper_quantile(0.025 / F64(outcome.predicted_count - 1))
      * (overall * (100.0 - overall) * outcome.gain_variance).sqrt()
    is_thin = margin >= overall or margin >= 100.0 - overall
    expect printed.count("\nWARNING: The gain rests on too few visitors.\n") == Int(is_thin)

    if outcome.gain <= margin {
      expect printed.contains(", which could be chance. ")
    } else if fits_poorly or is_thin {
      expect printed.contains(", which is in doubt. ")
    } else {
      expect printed.contains(", which is clear. ")
    }
  }
}

// With 1,132 orders the figure is exactly 9, which is the limit for one spare variant.
test "a fit that's exactly on the limit isn't poor, whether few visitors buy or most" {
  (last, is_high) = (each(1131, 1132, 1133), each(false, true))
  arms = [([0, 0], 958), ([1, 0], 800), ([0, 1], 1110), ([1, 1], last)].map(((options, count)) => {
    Arm { options, visitors: 10_000, orders: if is_high { 10_000 - count } else { count } }
  })

  expect report_for(free_choices([2, 2]), arms).contains("don't fit") == (last > 1132)
}

test "rounding doesn't spoil a perfect fit, even with 2^56 visitors" {
  visitors = 1 << 54
  (base, step) = each((1, 1), (visitors / 3, visitors / 7), (visitors - 5, 1))
  arms = free_choices([2, 2]).allowed().map(options => {
    Arm { options, visitors, orders: base + step * (options[0] + 3 * options[1]) }
  })

  expect not report_for(free_choices([2, 2]), arms).contains("WARNING")
}

test "however the counts are spread over lines, the report only differs by saying so" (seed: Int) {
  sample = samples.random_sample(seed, 4)
  if sample.allowed().size < 2 { return }

  var rng = random.new(seed)
  var arms = noisy_arms(sample, edit rng)
  var lines = copy arms, spread = Set<Int>()
  for _ in 0..rng.below(6) {
    at = rng.below(arms.size)
    visitors = rng.between(1, 1000)
    line = if rng.chance(0.5) {
      copy lines[at]
    } else {
      Arm { ..lines[at], visitors, orders: rng.between(0, visitors) }
    }

    arms[at].visitors += line.visitors
    arms[at].orders += line.orders
    lines.push(line)
    spread.add(at)
  }

  for _ in 0..rng.below(6) {
    options = rng.choice(sample.allowed()) else panic("nothing is allowed")
    lines.push(Arm { options, visitors: 0, orders: 0 })
  }

  rng.shuffle(edit lines)
  var sections: List<Text> =
    report_for(sample, arms).split_text("\n\n").map(section => { "{section.trim_end()}\n" })

  expect sections[2].starts_with("BEST\n") and not sections[2].contains("added up")
  if not spread.is_empty() { sections[2].add(added_up_line("{spread.size}")) }
  expect report_for(sample, lines) == sections.join("\n")
}

test "the count of variants whose lines were added up has a thousands comma" {
  sample = free_choices([10, 10, 10])
  arms = sample.allowed().map(options => Arm { options, visitors: 100, orders: 3 })
  expect report_for(sample, arms + arms).ends_with(added_up_line("1,000"))
}
