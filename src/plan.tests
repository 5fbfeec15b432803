import random
import ./effects { requested, row }
import ./information { Information }
import /test/plain
import /test/samples
import ./study_file

fn plan_for(text: Str, variants: VariantCount, visitors: Visitors = 100_000) -> Plan {
  study = study_file.parse(text)
  make(study, requested(study), Request { variants, visitors, effort: Effort { starts: 2 } })
}

const two_choices = "choice a: off, on\nchoice b: off, on\n"

test "two changes that only come together can't be separated" {
  plan = plan_for(two_choices + "forbid a=on, b=off\nforbid a=off, b=on", 30)
  expect plan.variants.size == 2
  expect plan.findings[1] is :measured(_, includes) and includes == [2]
  expect plan.findings[2] == :unmeasured([1]) and plan.causes[2] == :forbidden_combinations
}

test "a forbidden pair has no interaction to measure, and that costs the others nothing" {
  plan = plan_for(two_choices + "forbid a=on, b=on\ninteract a, b", 30)
  expect plan.findings[1].is_separate() and plan.findings[2].is_separate()
  expect plan.findings[3] == :unmeasured([]) and plan.causes[3] == :forbidden_combinations
}

test "with too few variants, the last effects are left out so that the others stay separate" {
  plan = plan_for(samples.example.utf8_lossy(), 18)
  expect plan.variants_needed == 21
  expect plan.findings[..18].all(finding => finding.is_separate())
  expect plan.findings[18..].all(finding => finding == :unmeasured([]))
  expect plan.causes[18..].all(cause => cause == :too_few_variants)
}

test "an effect that an earlier one needs can't be left out, so the two are reported as mixed" {
  plan = plan_for(two_choices + "forbid a=on, b=off", 2)
  expect plan.findings[2] == :unmeasured([1]) and plan.causes[2] == :too_few_variants
}

test "an effect that no number of variants could measure is left out, where it can be" {
  text = """
    choice login: required, guest, social
    choice button: bottom, top, sticky
    choice coupon: field, link, none
    forbid login = social, coupon = field
    forbid login = required, button = sticky
    interact button, coupon
    interact login, button
    """

  // The last effect is login=social x button=sticky.
  plan = plan_for(text, 11)
  expect plan.findings.last() == :unmeasured([])
  expect plan.causes[plan.findings.size - 1] == :forbidden_combinations
}

test "the current checkout may be all that's allowed" {
  plan = plan_for("choice a: off, on\nforbid a=on", 30)
  expect plan.shares == [10_000] and plan.visitors == [100_000]
}

test "every variant needs two visitors, even if it's the only one" {
  expect plan_for(two_choices, 4, 3) fails Unplannable.too_few_visitors(8)
  expect plan_for("choice a: off, on\nforbid a=on", 30, 1) fails Unplannable.too_few_visitors(2)
}

type Wanted = Int where 2 <= it <= 24

test "an effect is called separate just when the variants can measure it" (
  seed: Int,
  wanted: Wanted,
) {
  text = samples.random_sample(seed).source()
  study = study_file.parse(text)
  plan = plan_for(text, wanted)
  rows = plan.variants.map(variant => row(study, requested(study), variant))
  for column, finding in plan.findings {
    expect finding.is_separate() == plain.is_measurable(rows, column)
  }

  // With as many variants as it says are needed, a shortage of them is never the cause.
  is_short = plan.causes.any(cause => cause is some(:too_few_variants | :too_few_and_mixed))
  expect is_short == (wanted < plan.variants_needed)
}

test "simulated experiments scatter as much as the plan says" {
  set_time_limit(120s)
  text = two_choices + "choice c: off, on\ninteract a, b\nforbid b=on, c=on"
  study = study_file.parse(text)
  plan = plan_for(text, 6, 600)
  rows = plan.variants.map(variant => row(study, requested(study), variant))
  information = Information.of(rows, plan.visitors.map(count => F64(count))) else panic("singular")

  // A fifth of visitors buy whatever they see, so every effect that's estimated is pure noise.
  runs = 2000
  var rng = random.new(1), squares = List.filled(plan.findings.size, 0.0)
  for _ in 0..runs {
    var estimates = List.filled(plan.findings.size, 0.0)
    for at, visitors in plan.visitors {
      var orders = 0.0
      for _ in 0..visitors { orders += F64(Int(rng.chance(0.2))) }
      for column, weight in information.solve(rows[at]) { estimates[column] += weight * orders }
    }

    for column, estimate in estimates { squares[column] += estimate * estimate }
  }

  for column in 1..plan.findings.size {
    :measured(variance, _) = plan.findings[column] else panic("not measured")
    expect (squares[column] / F64(runs) / (0.2 * 0.8 * variance)).is_near(1.0, 0.12)
  }
}

fn plan_for_only(variants: [List<Int>]) -> Plan {
  plan_for(samples.allowing_only(variants).source(), variants.size)
}

test "a study is refused if floats can't hold its margins" {
  chain = samples.doubling_chain(27) + [[1, 0, 0]]
  expect plan_for_only(samples.renumbered(chain, 1)) fails Unplannable.unstable
}

// Each variant of a chain has one option that those before it lack. So that option's effect is the
// variant's result, less the current checkout's and its other options' effects. This returns how
// much of each variant's result goes into each option's effect.
fn estimators(chain: [List<Int>]) -> Map<(Int, Int), List<F64>> {
  var found = Map<(Int, Int), List<F64>>()
  for at in 1..chain.size {
    var weights = List.filled_by(chain.size, k => F64(Int(k == at) - Int(k == 0)))
    picks = List.filled_by(3, choice => (choice, chain[at][choice])).filter(pick => pick.1 != 0)
    for pick in picks {
      known = found.get(pick) else continue
      for k, weight in known { weights[k] -= weight }
    }

    new = picks.first_where(pick => not found.has(pick)) else panic("no new option")
    found[new] = weights
  }

  found
}

test "however nearly inseparable the effects are, a plan's variances are right" {
  set_time_limit(120s)
  (steps, order) = (each(8, 14, 17, 20, 23, 26), each(0..6))
  var straight = samples.doubling_chain(steps)
  straight.insert(1, [1, 0, 0])
  chain = samples.renumbered(straight, order)
  plan = plan_for_only(chain) catch Unplannable(refusal) {
    expect refusal == :unstable and steps > 14
    return
  }

  study = study_file.parse(samples.allowing_only(chain).source())
  weights = estimators(chain)
  for column, effect in requested(study) {
    [pick] = effect.picks else continue
    var expected = 0.0
    for at, variant in plan.variants {
      link =
        chain.find(study.options_in(variant).map(option => Int(option))) else panic("forbidden")
      expected += weights[(pick.choice, pick.option)][link].powi(2) / F64(plan.visitors[at])
    }

    :measured(variance, _) = plan.findings[column] else panic("not measured")
    expect (variance / expected).is_near(1.0, 1e-4)
  }
}

// The last variant mixes c1=o62 with 2^61 - 1 times the first effect, which is 0 modulo the prime.
test "an effect isn't called separate because its mixture is a multiple of the prime" {
  set_time_limit(120s)
  expect plan_for_only(samples.doubling_chain(61) + [[62, 62, 1]]) fails Unplannable.unstable
}

// Closing a chain into a ring pins down every effect, and tying a new option to its ends pins down
// none. Either way, a difference of two powers of 2 turns up in the row reduction.
test "long chains and rings get the findings that exact fractions would" {
  set_time_limit(120s)
  (steps, is_ring) = (each(5, 31, 61, 62), each(true, false))
  variants = if is_ring {
    open = samples.doubling_chain(steps)
    samples.renumbered(open[..open.size - 1] + [[1, steps, steps]], steps)
  } else {
    samples.doubling_chain(steps) + [[steps + 1, steps + 1, each(1, 2)]]
  }

  plan = plan_for_only(variants) catch Unplannable(:unstable) {
    // The numbers are too small to reach the prime before then.
    expect steps >= 61
    return
  }

  expect plan.findings[1..].all(finding => finding.is_separate() == is_ring)
}
