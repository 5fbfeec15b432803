// The plan's report: its variants, its visitors and what it can't separate.
import random
import server/scenarios { CommandResult, run_command }
import /src/main {
  check_precision, digits_in, has_effect, refusal, table_below, too_few_visitors, with_tool,
}
import /test/plain
import /test/samples { Sample }

type Wanted = Int where 2 <= it <= 20
type Crowd = Int where 100 <= it <= 1_000_000
type ManyWanted = Int where 2 <= it <= 70
type LargeCrowd = Int where 1000 <= it <= 1_000_000

fn check_report(sample: Sample, wanted: Int, crowd: Int, rate: F64 = 3.0) {
  with_tool(() => {
    flags = "--starts 1 --variants {wanted} --visitors {crowd} --conversion {rate}"
    result = run_command("- {flags}", input: sample.source())
    expect result.exit_code == 0

    variants = table_below(result.stdout, "variant ")
    chosen = variants.map(cells => cells[3..].map(cell => digits_in(cell)))
    expect chosen.size == min(wanted, sample.allowed().size) and Set.of(chosen).size == chosen.size
    expect not chosen.any(options => sample.is_forbidden(options))
    expect chosen[0] == sample.option_counts.map(_ => 0)
    expect variants.sum(cells => digits_in(cells[1])) == 10_000
    expect variants.sum(cells => digits_in(cells[2])) == crowd
    expect variants.all(cells => 2 * digits_in(cells[1]) * variants.size >= 10_000)

    check_problems(result.stdout, sample, chosen)
    visitors = variants.map(cells => F64(digits_in(cells[2])))
    check_precision(result.stdout, sample, chosen, visitors, rate)
  })
}

// Each effect that has no margin is explained once, with the right cause and the right partners.
fn check_problems(output: Str, sample: Sample, chosen: [List<Int>]) {
  table = table_below(output, "effect ")
  names = table.map(cells => copy cells[0])
  allowed = sample.allowed().map(options => [true] + names.map(name => has_effect(options, name)))
  reachable = plain.independent_columns(allowed)

  var explained = List<Text>(), is_forbidden = false, is_short = false, is_final = false
  for line in output.replace(" x ", "*").lines() {
    if line.starts_with("Because") {
      is_forbidden = line.contains("forbidden")
      is_short = line.contains("too few")
      is_final = line.contains("wouldn't help")
      if not is_final { expect digits_in(line) == reachable.size }
    }

    problem = line.strip_prefix("  ") else continue
    name = problem.cut(' ').0
    explained.push(name)
    column = 1 + (names.find(name) else panic("no such effect"))

    // Too few variants are blamed if more would give it a margin, and forbid lines are if even all
    // the allowed variants couldn't measure it by itself.
    expect is_short == reachable.has(column)
    expect is_forbidden == not plain.is_measurable(allowed, column)

    // It's a combination of the effects that are named, and every one of those is needed.
    listed = problem.trim_suffix(".").cut_text(" from ").1 else ""
    partners = listed.replace(",", "").words().map(word => "{word}")
    expect rank_of(chosen, partners + [name]) == 1 + partners.size
    for partner in partners {
      expect rank_of(chosen, partners.filter(other => other != partner) + [name])
        == 1 + partners.size

      // If more variants wouldn't help, then even all that are allowed leave the two mixed.
      if is_final {
        others = reachable.filter(at => at == 0 or names[at - 1] != partner) + [column]
        expect plain.rank(allowed.map(marks => others.map(at => marks[at]))) == others.size
      }
    }
  }

  expect explained.sorted()
    == table.filter(cells => cells[1] == "-").map(cells => copy cells[0]).sorted()
}

fn rank_of(variants: [List<Int>], names: [Text]) -> Int {
  plain.rank(variants.map(options => [true] + names.map(name => has_effect(options, name))))
}

test "a printed plan keeps every rule" (seed: Int, wanted: Wanted, crowd: Crowd) with scenarios {
  check_report(samples.random_sample(seed), wanted, crowd)
}

test "a printed plan keeps every rule with many options, forbid lines and variants" (
  seed: Int,
  wanted: ManyWanted,
  crowd: LargeCrowd,
) with scenarios {
  set_time_limit(120s)
  check_report(samples.wide_sample(seed), wanted, crowd)
}

test "a printed plan keeps every rule when options depend on each other" (seed: Int, wanted: Wanted)
    with scenarios {
  check_report(samples.dependent_sample(seed), wanted, 100_000)
}

test "a printed plan keeps every rule at any rate, for small experiments and large" (
  seed: Int,
  wanted: Wanted,
) with scenarios {
  var rng = random.new(seed)
  crowd = rng.between(40, 80) << rng.below(12)
  check_report(samples.random_sample(seed), wanted, crowd, rate: F64(rng.between(2, 98)))
}

test "a study is refused until it has as many visitors as the refusal asks for" (
  seed: Int,
  wanted: Wanted,
) with scenarios {
  sample = samples.random_sample(seed)
  needed = 2 * min(wanted, sample.allowed().size)
  var rng = random.new(seed)
  with_tool(() => {
    for crowd in [rng.between(1, needed - 1), needed - 1] {
      expect run_command("- --variants {wanted} --visitors {crowd}", input: sample.source())
        == too_few_visitors(needed)
    }
  })

  check_report(sample, wanted, needed)
}

test "the example takes 60 visitors, however fewer would round" with scenarios {
  visitors = each(34, 43, 59, 60)
  with_tool(() => {
    result = run_command("- --starts 1 --visitors {visitors}", input: samples.example.utf8_lossy())
    expect if visitors < 60 { result == too_few_visitors(60) } else { result.exit_code == 0 }
  })
}

test "a study that allows only four variants takes eight visitors" with scenarios {
  study = "choice login: required, guest\nchoice steps: 1, 2\n"
  expected = """
    Test every allowed variant (4). Visitors in all: 8.
    Every requested effect can be measured separately.

    VARIANTS
    variant       share  visitors  login     steps
    1 (current)  25.00%         2  required  1
    2            25.00%         2  guest     1
    3            25.00%         2  required  2
    4            25.00%         2  guest     2

    PRECISION
    In percentage points, at a conversion rate of 3%. "margin" is for 95% confidence, and
    "detects" is the smallest effect that would clear it 80% of the time.
    effect       margin  detects
    login=guest  ±23.64    33.79
    steps=2      ±23.64    33.79
    With so few visitors, the figures are only rough where "detects" is 1.50 or more.

    """

  with_tool(() => {
    expect run_command("- --visitors 7", input: study) == too_few_visitors(8)
    expect run_command("- --visitors 8", input: study) == CommandResult { stdout: expected }
  })
}

test "the report names effects that can't be separated, and why" with scenarios {
  study = """
    choice login: required, guest
    choice cards: saved, typed
    choice badges: off, on
    forbid login = guest, cards = saved
    forbid login = required, cards = typed
    """

  with_tool(() => {
    output = run_command("-", input: study).stdout
    expect output.contains("WARNING: 2 of the 3 requested effects can't be measured separately.")
    expect output.contains(
      "more variants wouldn't help:\n  cards=typed can't be separated from login=guest.\n"
    )
    expect run_command("- --variants 2", input: study).stdout
      .contains("It takes at least 3:\n  badges=on ")
  })
}

test "the report doesn't say that more variants wouldn't separate effects when they would"
    with scenarios {
  study = """
    choice pages: three, one
    choice login: required, guest
    choice wallet: off, on
    forbid wallet = on, login = required
    forbid pages = one, wallet = off
    interact login, wallet
    """

  with_tool(() => {
    pair = "login=guest x wallet=on can't be separated from pages=one"
    expect not run_command("- --variants 4", input: study).stdout.contains(pair)

    output = run_command("- --variants 2", input: study).stdout
    expect output.contains(pair)
    expect not output.contains("more variants wouldn't help")
  })
}

test "the report doesn't promise that more variants would separate what none could" with scenarios {
  study = """
    choice badges: off, on
    choice login: required, guest
    choice cards: saved, typed
    forbid login = guest, cards = saved
    forbid login = required, cards = typed
    """

  with_tool(() => {
    expect run_command("- --variants 3", input: study).stdout
      .contains("cards=typed can't be separated from login=guest.")

    output = run_command("- --variants 2", input: study).stdout
    expect not output.contains("It takes at least")
    expect output.contains("would still leave these mixed with others:\n  login=guest ")
  })
}

test "effects are listed by cause, and those that no number of variants could measure come first"
    with scenarios {
  study = """
    choice pages: three, one
    choice login: required, guest
    choice wallet: off, on
    forbid wallet = on, login = required
    forbid pages = one, wallet = off
    interact login, wallet
    """

  expected = """
    Test 2 of the 4 allowed variants. Visitors in all: 100,000.
    WARNING: 4 of the 4 requested effects can't be measured separately. See the end.

    VARIANTS
    variant       share  visitors  pages  login     wallet
    1 (current)  50.00%    50,000  three  required  off
    2            50.00%    50,000  one    guest     on

    PRECISION
    In percentage points, at a conversion rate of 3%. "margin" is for 95% confidence, and
    "detects" is the smallest effect that would clear it 80% of the time.
    effect                   margin  detects
    pages=one                 ±0.21     0.30  only mixed with others: see the end
    login=guest                   -        -  can't be measured
    wallet=on                     -        -  can't be measured
    login=guest x wallet=on       -        -  can't be measured

    WHAT CAN'T BE SEPARATED
    Because of the forbidden combinations, though 4 variants would change what these are mixed with:
      login=guest x wallet=on can't be separated from pages=one.
    Because there are too few variants, though with 4 or more, the forbidden combinations would still leave these mixed with others:
      wallet=on can't be separated from pages=one.
    Because there are too few variants. It takes at least 4:
      login=guest can't be separated from pages=one.

    """

  with_tool(() => {
    expect run_command("- --variants 2", input: study) == CommandResult { stdout: expected }
  })
}

test "an effect that's in none of the variants is listed under its cause" with scenarios {
  study = """
    choice badges: off, on
    choice login: required, guest
    choice cards: saved, typed
    forbid login = guest, cards = saved
    forbid login = required, cards = typed
    """

  expected = """
    Test 2 of the 4 allowed variants. Visitors in all: 100,000.
    WARNING: 2 of the 3 requested effects can't be measured separately. See the end.

    VARIANTS
    variant       share  visitors  badges  login     cards
    1 (current)  50.00%    50,000  off     required  saved
    2            50.00%    50,000  on      required  saved

    PRECISION
    In percentage points, at a conversion rate of 3%. "margin" is for 95% confidence, and
    "detects" is the smallest effect that would clear it 80% of the time.
    effect       margin  detects
    badges=on     ±0.21     0.30
    login=guest       -        -  can't be measured
    cards=typed       -        -  can't be measured

    WHAT CAN'T BE SEPARATED
    Because of the forbidden combinations, so more variants wouldn't help:
      cards=typed is in none of the variants.
    Because there are too few variants, though with 3 or more, the forbidden combinations would still leave these mixed with others:
      login=guest is in none of the variants.

    """

  with_tool(() => {
    expect run_command("- --variants 2", input: study) == CommandResult { stdout: expected }
  })
}
