// These tests run the real main on a simulated machine, and look only at what it prints.
import random
import server/scenarios { CommandResult, run_command, write_file }
import /test/plain
import /test/samples { Sample }

fn with_tool(scene: fn()) { scenarios.run(main, autostart: false, scene) }

fn refusal(exit_code: u8, message: Str) -> CommandResult {
  CommandResult { exit_code, stderr: "checkouts: {message}\n" }
}

test "an A/B test has the textbook margin" with scenarios {
  // The standard error is 100 * sqrt(0.1 * 0.9 * (1/5000 + 1/5000)), or 0.6 points.
  expected = """
    Test every allowed variant (2). Visitors in all: 10,000.
    Every requested effect can be measured separately.

    VARIANTS
    variant       share  visitors  login
    1 (current)  50.00%     5,000  required
    2            50.00%     5,000  guest

    PRECISION
    In percentage points, at a conversion rate of 10%. "margin" is for 95% confidence, and
    "detects" is the smallest effect that would clear it 80% of the time.
    effect       margin  detects
    login=guest   ±1.18     1.68

    """

  with_tool(() => {
    result =
      run_command("- --visitors 10000 --conversion 10", input: "choice login: required, guest")
    expect result == CommandResult { stdout: expected }
  })
}

test "the report names effects that can't be separated, and why" with scenarios {
  study = """
    choice login: required, guest
    choice cards: saved, typed
    choice badges: off, on
    forbid login = guest, cards = saved
    forbid login = required, cards = typed
    """

  with_tool(() => {
    output = run_command("-", input: study).stdout
    expect output.contains("WARNING: 2 of the 3 requested effects can't be measured separately.")
    expect output.contains(
      "more variants wouldn't help:\n  cards=typed can't be separated from login=guest.\n"
    )
    expect run_command("- --variants 2", input: study).stdout
      .contains("It takes at least 3:\n  badges=on ")
  })
}

test "the report doesn't say that more variants wouldn't separate effects when they would"
    with scenarios {
  study = """
    choice pages: three, one
    choice login: required, guest
    choice wallet: off, on
    forbid wallet = on, login = required
    forbid pages = one, wallet = off
    interact login, wallet
    """

  with_tool(() => {
    pair = "login=guest x wallet=on can't be separated from pages=one"
    expect not run_command("- --variants 4", input: study).stdout.contains(pair)

    output = run_command("- --variants 2", input: study).stdout
    expect output.contains(pair)
    expect not output.contains("more variants wouldn't help")
  })
}

test "the report doesn't promise that more variants would separate what none could" with scenarios {
  study = """
    choice badges: off, on
    choice login: required, guest
    choice cards: saved, typed
    forbid login = guest, cards = saved
    forbid login = required, cards = typed
    """

  with_tool(() => {
    expect run_command("- --variants 3", input: study).stdout
      .contains("cards=typed can't be separated from login=guest.")

    output = run_command("- --variants 2", input: study).stdout
    expect not output.contains("It takes at least")
    expect output.contains("would still leave these mixed with others:\n  login=guest ")
  })
}

test "a tiny margin isn't printed as 0" with scenarios {
  with_tool(() => {
    result = run_command("- --visitors 100000000000000 --conversion 10", input: "choice a: x, y")
    expect result.stdout.contains("±0.000012")
  })
}

fn rough_line(limit: Str) -> Text {
  "With so few visitors, the figures are only rough where \"detects\" is {limit} or more.\n"
}

test "figures are called rough from where \"detects\" reaches half the rate, before rounding"
    with scenarios {
  (visitors, in_all, half, last_line) =
    each((4060, "4,060", "2,030", rough_line("1.50")), (4062, "4,062", "2,031", ""))
  expected = """
    Test every allowed variant (2). Visitors in all: {in_all}.
    Every requested effect can be measured separately.

    VARIANTS
    variant       share  visitors  login
    1 (current)  50.00%     {half}  required
    2            50.00%     {half}  guest

    PRECISION
    In percentage points, at a conversion rate of 3%. "margin" is for 95% confidence, and
    "detects" is the smallest effect that would clear it 80% of the time.
    effect       margin  detects
    login=guest   ±1.05     1.50
    {last_line}
    """

  with_tool(() => {
    expect run_command("- --visitors {visitors}", input: "choice login: required, guest\n")
      == CommandResult { stdout: expected }
  })
}

test "a mixed effect can be rough, and a high rate's limit is half of what's left" with scenarios {
  study = """
    choice login: required, guest
    choice cards: saved, typed
    forbid login = guest, cards = saved
    forbid login = required, cards = typed
    """

  expected = """
    Test every allowed variant (2). Visitors in all: 1,000.
    WARNING: 2 of the 2 requested effects can't be measured separately. See the end.

    VARIANTS
    variant       share  visitors  login     cards
    1 (current)  50.00%       500  required  saved
    2            50.00%       500  guest     typed

    PRECISION
    In percentage points, at a conversion rate of 90%. "margin" is for 95% confidence, and
    "detects" is the smallest effect that would clear it 80% of the time.
    effect       margin  detects
    login=guest   ±3.72     5.32  only mixed with others: see the end
    cards=typed       -        -  can't be measured
    With so few visitors, the figures are only rough where "detects" is 5.00 or more.

    WHAT CAN'T BE SEPARATED
    Because of the forbidden combinations, so more variants wouldn't help:
      cards=typed can't be separated from login=guest.

    """

  with_tool(() => {
    expect run_command("- --visitors 1000 --conversion 90", input: study)
      == CommandResult { stdout: expected }
  })
}

fn too_few_visitors(needed: Int) -> CommandResult {
  refusal(
    1,
    "there are too few visitors: it takes at least {needed}, which is two for each variant",
  )
}

test "the example takes 60 visitors, however fewer would round" with scenarios {
  visitors = each(34, 43, 59, 60)
  with_tool(() => {
    result = run_command("- --starts 1 --visitors {visitors}", input: samples.example.utf8_lossy())
    expect if visitors < 60 { result == too_few_visitors(60) } else { result.exit_code == 0 }
  })
}

test "a study that allows only four variants takes eight visitors" with scenarios {
  study = "choice login: required, guest\nchoice steps: 1, 2\n"
  expected = """
    Test every allowed variant (4). Visitors in all: 8.
    Every requested effect can be measured separately.

    VARIANTS
    variant       share  visitors  login     steps
    1 (current)  25.00%         2  required  1
    2            25.00%         2  guest     1
    3            25.00%         2  required  2
    4            25.00%         2  guest     2

    PRECISION
    In percentage points, at a conversion rate of 3%. "margin" is for 95% confidence, and
    "detects" is the smallest effect that would clear it 80% of the time.
    effect       margin  detects
    login=guest  ±23.64    33.79
    steps=2      ±23.64    33.79
    With so few visitors, the figures are only rough where "detects" is 1.50 or more.

    """

  with_tool(() => {
    expect run_command("- --visitors 7", input: study) == too_few_visitors(8)
    expect run_command("- --visitors 8", input: study) == CommandResult { stdout: expected }
  })
}

test "each refusal of a study or an option has its exit code" with scenarios {
  with_tool(() => {
    expect run_command("x") == refusal(2, `"x": no such file or folder`)
    expect run_command("-", input: "choice a: x, y\nforbid b = y")
      == refusal(1, `line 2: there's no choice "b"`)
    expect run_command("- --visitors 1", input: "choice a: x, y") == too_few_visitors(4)

    options = List.filled_by(1001, at => "o{at}").join(",")
    expect run_command("-", input: "choice a: {options}")
      == refusal(1, "the study has 1000 effects, and the limit is 999")

    for wrong in [
      "variants=1", "variants=1001", "visitors=0", "conversion=0", "conversion=100",
      "conversion=nan", "starts=0",
    ] {
      expect run_command("- --{wrong}", input: "choice a: x, y").exit_code == 2
    }
  })
}

test "a price isn't split in two at its comma" with scenarios {
  study = "choice minimum: $1,000, $2,500\nchoice login: required, guest\n"
  message = "line 1: a comma is between two digits: drop it from the number, or put a space after it if it separates options"
  with_tool(() => { expect run_command("-", input: study) == refusal(1, message) })
}

test "a comment after the options isn't read as more of them" with scenarios {
  line = each("choice a: x, y # new, untried", "choice a: x, y # new, 1,000 tried")
  with_tool(() => {
    expect run_command("-", input: "choice login: required, guest\n{line}\n")
      == refusal(1, "line 2: a comment needs a line of its own")
  })
}

test "a comment's own line may hold anything, and a name may have a #" with scenarios {
  study = """
    # Over $1,000 # a comment may hold anything
    choice field: design #2, PO #\u{20}
    choice steps: 1,two
    """

  expected = """
    Test every allowed variant (4). Visitors in all: 100,000.
    Every requested effect can be measured separately.

    VARIANTS
    variant       share  visitors  field      steps
    1 (current)  25.00%    25,000  design #2  1
    2            25.00%    25,000  PO #       1
    3            25.00%    25,000  design #2  two
    4            25.00%    25,000  PO #       two

    PRECISION
    In percentage points, at a conversion rate of 3%. "margin" is for 95% confidence, and
    "detects" is the smallest effect that would clear it 80% of the time.
    effect      margin  detects
    field=PO #   ±0.21     0.30
    steps=two    ±0.21     0.30

    """

  with_tool(() => {
    expect run_command("-", input: study) == CommandResult { stdout: expected }
  })
}

// The words of each line of a table, from below its heading to its last row.
fn table_below(output: Str, heading: Str) -> List<List<Text>> {
  lines = output.replace(" (current)", "").replace(" x ", "*").lines().map(line => "{line}")
  start = lines.find_where(line => line.starts_with(heading)) else panic("no such table")
  rest = lines[start + 1..]
  end = rest.find_where(line => line.is_empty() or line.starts_with("With so few")) else rest.size
  rest[..end].map(line => line.words().map(word => "{word}"))
}

fn digits_in(cell: Str) -> Int {
  cell.bytes.filter(byte => byte.is_digit()).parse_digits(10) else panic("no number")
}

// Whether a variant has an effect with a name such as c0=o1*c2=o1.
fn has_effect(options: [Int], name: Str) -> Bool {
  name.split('*').all(pick => {
    (choice, option) = pick.cut('=')
    options[digits_in(choice)] == digits_in(option else panic("no option"))
  })
}

type Wanted = Int where 2 <= it <= 20
type Crowd = Int where 100 <= it <= 1_000_000

test "a printed plan keeps every rule" (seed: Int, wanted: Wanted, crowd: Crowd) with scenarios {
  check_report(samples.random_sample(seed), wanted, crowd)
}

type ManyWanted = Int where 2 <= it <= 70
type LargeCrowd = Int where 1000 <= it <= 1_000_000

test "a printed plan keeps every rule with many options, forbid lines and variants" (
  seed: Int,
  wanted: ManyWanted,
  crowd: LargeCrowd,
) with scenarios {
  set_time_limit(120s)
  check_report(samples.wide_sample(seed), wanted, crowd)
}

test "a printed plan keeps every rule when options depend on each other" (seed: Int, wanted: Wanted)
    with scenarios {
  check_report(samples.dependent_sample(seed), wanted, 100_000)
}

test "a printed plan keeps every rule at any rate, for small experiments and large" (
  seed: Int,
  wanted: Wanted,
) with scenarios {
  var rng = random.new(seed)
  crowd = rng.between(40, 80) << rng.below(12)
  check_report(samples.random_sample(seed), wanted, crowd, rate: F64(rng.between(2, 98)))
}

test "a study is refused until it has as many visitors as the refusal asks for" (
  seed: Int,
  wanted: Wanted,
) with scenarios {
  sample = samples.random_sample(seed)
  needed = 2 * min(wanted, sample.allowed().size)
  var rng = random.new(seed)
  with_tool(() => {
    for crowd in [rng.between(1, needed - 1), needed - 1] {
      expect run_command("- --variants {wanted} --visitors {crowd}", input: sample.source())
        == too_few_visitors(needed)
    }
  })

  check_report(sample, wanted, needed)
}

fn check_report(sample: Sample, wanted: Int, crowd: Int, rate: F64 = 3.0) {
  with_tool(() => {
    flags = "--starts 1 --variants {wanted} --visitors {crowd} --conversion {rate}"
    result = run_command("- {flags}", input: sample.source())
    expect result.exit_code == 0

    variants = table_below(result.stdout, "variant ")
    chosen = variants.map(cells => cells[3..].map(cell => digits_in(cell)))
    expect chosen.size == min(wanted, sample.allowed().size) and Set.of(chosen).size == chosen.size
    expect not chosen.any(options => sample.is_forbidden(options))
    expect chosen[0] == sample.option_counts.map(_ => 0)
    expect variants.sum(cells => digits_in(cells[1])) == 10_000
    expect variants.sum(cells => digits_in(cells[2])) == crowd
    expect variants.all(cells => 2 * digits_in(cells[1]) * variants.size >= 10_000)

    check_problems(result.stdout, sample, chosen)
    visitors = variants.map(cells => F64(digits_in(cells[2])))
    check_precision(result.stdout, sample, chosen, visitors, rate)
  })
}

fn check_precision(output: Str, sample: Sample, chosen: [List<Int>], visitors: [F64], rate: F64) {
  lines = table_below(output, "effect ")
  expect lines.size == sample.effect_count()

  rows = chosen.map(options => [true] + lines.map(cells => has_effect(options, cells[0])))
  for at, cells in lines {
    has_note = cells.size > 3
    expect has_note == not plain.is_measurable(rows, at + 1)
  }

  is_tangled = plain.rank(rows) <= lines.size
  expect output.contains("WARNING") == is_tangled
  expect output.contains("WHAT CAN'T BE SEPARATED") == is_tangled

  measured = lines.filter(cells => cells[1] != "-")
  model = chosen.map(options => [true] + measured.map(cells => has_effect(options, cells[0])))
  limit = if rate <= 50.0 { rate / 2.0 } else { 50.0 - rate / 2.0 }
  var is_rough = false
  for at, cells in measured {
    margin = cells[1].trim_prefix("±").to_float() else panic("no margin")
    expected = 1.959964 * (rate * (100.0 - rate) * plain.variance(model, visitors, at + 1)).sqrt()
    expect margin.is_near(expected, 0.00501)

    detects = cells[2].to_float() else panic("no number")
    unrounded = expected * (1.959964 + 0.841621) / 1.959964
    expect detects.is_near(unrounded, 0.00501)
    if unrounded >= limit { is_rough = true }
  }

  expect output.count("rough") == Int(is_rough)
  section = output.split_text("\nWHAT CAN'T BE SEPARATED").first() else panic("no report")
  expect section.ends_with(rough_line(limit.to_fixed(2))) == is_rough
}

// The chance of each number of orders, from none up.
fn order_chances(visitors: Int, rate: F64) -> List<F64> {
  var log_chance = F64(visitors) * (1.0 - rate).ln()
  List.filled_by(visitors + 1, orders => {
    chance = log_chance.exp()
    log_chance += (F64(visitors - orders) / F64(orders + 1) * rate / (1.0 - rate)).ln()
    chance
  })
}

// This counts orders exactly, where the program has the normal approximation.
test "unless it's called rough, an A/B test finds the effect under \"detects\" over 75% of the time"
    with scenarios {
  (rate, arm) = (each(3.0, 20.0, 50.0, 90.0), each(50, 70, 150, 300, 600, 2100))
  with_tool(() => {
    output =
      run_command("- --visitors {2 * arm} --conversion {rate}", input: "choice a: x, y").stdout
    if output.contains("only rough") { return }

    cells = table_below(output, "effect ")[0]
    margin = cells[1].trim_prefix("±").to_float() else panic("no margin")
    detects = cells[2].to_float() else panic("no number")
    least_gap = (margin / 100.0 * F64(arm)).ceil().to_int() else panic("no gap")
    for (low, high) in [(rate, rate + detects), (rate - detects, rate)] {
      (worse, better) = (order_chances(arm, low / 100.0), order_chances(arm, high / 100.0))
      var found = 0.0, far_enough_behind = 0.0
      for orders in least_gap..=arm {
        far_enough_behind += worse[orders - least_gap]
        found += better[orders] * far_enough_behind
      }

      expect found > 0.75
    }
  })
}

fn rank_of(variants: [List<Int>], names: [Text]) -> Int {
  plain.rank(variants.map(options => [true] + names.map(name => has_effect(options, name))))
}

// Each effect that has no margin is explained once, with the right cause and the right partners.
fn check_problems(output: Str, sample: Sample, chosen: [List<Int>]) {
  table = table_below(output, "effect ")
  names = table.map(cells => copy cells[0])
  allowed = sample.allowed().map(options => [true] + names.map(name => has_effect(options, name)))
  reachable = plain.independent_columns(allowed)

  var explained = List<Text>(), is_forbidden = false, is_short = false, is_final = false
  for line in output.replace(" x ", "*").lines() {
    if line.starts_with("Because") {
      is_forbidden = line.contains("forbidden")
      is_short = line.contains("too few")
      is_final = line.contains("wouldn't help")
      if not is_final { expect digits_in(line) == reachable.size }
    }

    problem = line.strip_prefix("  ") else continue
    name = problem.cut(' ').0
    explained.push(name)
    column = 1 + (names.find(name) else panic("no such effect"))

    // Too few variants are blamed if more would give it a margin, and forbid lines are if even all
    // the allowed variants couldn't measure it by itself.
    expect is_short == reachable.has(column)
    expect is_forbidden == not plain.is_measurable(allowed, column)

    // It's a combination of the effects that are named, and every one of those is needed.
    listed = problem.trim_suffix(".").cut_text(" from ").1 else ""
    partners = listed.replace(",", "").words().map(word => "{word}")
    expect rank_of(chosen, partners + [name]) == 1 + partners.size
    for partner in partners {
      expect rank_of(chosen, partners.filter(other => other != partner) + [name])
        == 1 + partners.size

      // If more variants wouldn't help, then even all that are allowed leave the two mixed.
      if is_final {
        others = reachable.filter(at => at == 0 or names[at - 1] != partner) + [column]
        expect plain.rank(allowed.map(marks => others.map(at => marks[at]))) == others.size
      }
    }
  }

  expect explained.sorted()
    == table.filter(cells => cells[1] == "-").map(cells => copy cells[0]).sorted()
}

test "a sheet has the plan, with room for the results and its quotes doubled" with scenarios {
  study = """
    choice login: required, guest
    choice label: Pay, Say "Buy now"
    choice cards: saved, typed
    forbid login = guest, cards = saved
    """

  expected = [
    `variant,share,visitors,orders,login,label,cards`,
    `1,14.65,,,required,Pay,saved`,
    `2,14.65,,,required,"Say ""Buy now""",saved`,
    `3,20.70,,,required,Pay,typed`,
    `4,14.65,,,guest,Pay,typed`,
    `5,20.70,,,required,"Say ""Buy now""",typed`,
    `6,14.65,,,guest,"Say ""Buy now""",typed`,
  ]

  with_tool(() => {
    expect run_command("- --sheet", input: study)
      == CommandResult { stdout: expected.join("\n") + "\n" }
  })
}

test "a sheet has the report's variants and shares, and its warning goes to standard error" (
  seed: Int,
  wanted: Wanted,
) with scenarios {
  study = samples.random_sample(seed).source()
  with_tool(() => {
    printed = run_command("- --starts 1 --variants {wanted}", input: study).stdout
    result = run_command("- --starts 1 --variants {wanted} --sheet", input: study)
    expect result.exit_code == 0
    expect result.stdout.lines()[1..].map(line => "{line}")
      == table_below(printed, "variant ").map(cells => {
        "{cells[0]},{cells[1].trim_suffix("%")},,,{cells[3..].join(",")}"
      })

    heading = "WHAT CAN'T BE SEPARATED\n"
    expect result.stderr == match printed.cut_text(heading).1 {
      some(problems) => "{printed.lines()[1]}\n\n{heading}{problems}"
      none => ""
    }
  })
}

fn results_of(study: Str, filled: Str, flags: Str = "") -> CommandResult {
  write_file("results.csv", filled)
  run_command("- --results results.csv {flags}", input: study)
}

test "results are read from a spreadsheet's file, and the planning options change nothing"
    with scenarios {
  study = "choice login: required, guest\nchoice label: Pay, Say \"Buy now\"\n"
  lines = [
    "\u{feff}variant,share,visitors,orders,label,login",
    `1,25.00,6000,170,Pay,required`,
    `2,25.00, 10000 ,380,"Pay",guest`,
    `3,25.00,10000,250,"Say ""Buy now""",required`,
    `4,25.00,10000,310,"Say ""Buy now""",guest`,
    "",
    `week 2,,4000,130,Pay,required`,
    `,,,,,`,
  ]

  expected = """
    Results of 4 variants. Visitors in all: 40,000. Orders: 1,240.
    Every requested effect can be measured separately.

    EFFECTS
    In percentage points, at the overall rate of 3.10%.
    effect               change  margin  detects
    login=guest           +0.70   ±0.34     0.49  better
    label=Say "Buy now"   -0.60   ±0.34     0.49  worse

    BEST
    These results predict 4 of the 4 allowed variants.
    Switch to login=guest.
    Gain: +0.70 ±0.41, which is clear. This variant was tested.
    Lines were added up for 1 of the variants. Check that none is a repeat, and that the split never changed.

    """

  flags = each("", "--variants 2 --visitors 1 --conversion 50 --starts 9 --seed 4")
  with_tool(() => {
    expect results_of(study, lines.join("\r\n") + "\r\n", flags)
      == CommandResult { stdout: expected }
  })
}

test "results warn of effects that the tested variants can't separate" with scenarios {
  study = """
    choice login: required, guest
    choice cards: saved, typed
    choice badges: off, on
    choice upsell: on, off
    """

  filled = """
    variant,share,visitors,orders,login,cards,badges,upsell
    ,,20000,600,required,saved,off,on
    ,,20000,760,guest,typed,off,on
    ,,0,0,required,typed,off,on
    ,,20000,640,required,saved,on,on
    ,,0,0,required,saved,off,off
    """

  expected = """
    Results of 3 variants. Visitors in all: 60,000. Orders: 2,000.
    WARNING: 3 of the 4 requested effects can't be measured separately. See the end.

    EFFECTS
    In percentage points, at the overall rate of 3.33%.
    effect       change  margin  detects
    login=guest   +0.80   ±0.35     0.50  only mixed with others: see the end
    cards=typed       -       -        -  can't be measured
    badges=on     +0.20   ±0.35     0.50
    upsell=off        -       -        -  can't be measured

    BEST
    These results predict 4 of the 16 allowed variants.
    Switch to login=guest, cards=typed, badges=on.
    Gain: +1.00 ±0.74, which is clear. This variant wasn't tested.

    WHAT CAN'T BE SEPARATED
      cards=typed can't be separated from login=guest.
      upsell=off is in none of the variants.

    """

  with_tool(() => {
    expect results_of(study, filled) == CommandResult { stdout: expected }
  })
}

test "a few results from standard input are only rough" with scenarios {
  filled = "variant,share,visitors,orders,button\n,,500,20,bottom\n,,250,10,top\n,,500,12,sticky\n"
  expected = """
    Results of 3 variants. Visitors in all: 1,250. Orders: 42.
    Every requested effect can be measured separately.

    EFFECTS
    In percentage points, at the overall rate of 3.36%.
    effect         change  margin  detects
    button=top      +0.00   ±2.74     3.91
    button=sticky   -1.60   ±2.23     3.19
    With so few visitors, the figures are only rough where "detects" is 1.68 or more.

    BEST
    These results predict 3 of the 3 allowed variants.
    Keep the current checkout.

    """

  with_tool(() => {
    write_file("study.txt", "choice button: bottom, top, sticky\n")
    expect run_command("study.txt --results -", input: filled) == CommandResult { stdout: expected }
  })
}

test "each refusal of results has its exit code" with scenarios {
  study = "choice login: required, guest\nchoice cards: saved, typed\nforbid login = guest, cards = saved\n"
  heading = "variant,share,visitors,orders,login,cards\n"
  with_tool(() => {
    lines = "1,,1000,30,required,saved\n2,,1000,35,guest,typed\n3,,1000,40,guest,saved\n"
    expect results_of(study, heading + lines)
      == refusal(1, "sheet line 4: the study forbids this variant")

    others = "1,,0,0,required,saved\n2,,1000,35,guest,typed\n3,,1000,28,required,typed\n"
    expect results_of(study, heading + others)
      == refusal(1, "the results have no visitors for the current checkout")

    write_file("latin.csv", concat([heading, [u8(0xe9)]]))
    expect run_command("- --results latin.csv", input: study)
      == refusal(1, "sheet line 2: this isn't UTF-8 text")

    expect run_command("- --results x", input: study) == refusal(2, `"x": no such file or folder`)
    for wrong in ["- --results -", "- --sheet --results results.csv"] {
      result = run_command(wrong, input: study)
      expect result.exit_code == 2 and result.stdout.is_empty()
    }
  })
}

test "one visitor in 2^56 who differs from the rest is enough for a report" with scenarios {
  half = 1 << 55
  (first, second) = each((0, 1), (half - 1, half))
  with_tool(() => {
    result =
      results_of("choice a: x, y", ",,visitors,orders,a\n,,{half},{first},x\n,,{half},{second},y")
    expect table_below(result.stdout, "effect ")
      == [["a=y", "+0.0000000000000028", "±0.0000000000000054", "0.0000000000000078"]]
  })
}

test "the best may be untested, but not forbidden, and its gain may be chance" with scenarios {
  study = """
    choice login: required, guest
    choice button: bottom, top
    choice wallet: off, on
    forbid login = guest, wallet = on
    """

  filled = """
    variant,share,visitors,orders,login,button,wallet
    ,,20000,600,required,bottom,off
    ,,10000,350,guest,bottom,off
    ,,10000,320,required,top,off
    ,,10000,340,required,bottom,on
    """

  expected = """
    Results of 4 variants. Visitors in all: 50,000. Orders: 1,610.
    Every requested effect can be measured separately.

    EFFECTS
    In percentage points, at the overall rate of 3.22%.
    effect       change  margin  detects
    login=guest   +0.50   ±0.42     0.61  better
    button=top    +0.20   ±0.42     0.61
    wallet=on     +0.40   ±0.42     0.61

    BEST
    These results predict 6 of the 6 allowed variants.
    Switch to login=guest, button=top.
    Gain: +0.70 ±0.91, which could be chance. This variant wasn't tested.

    """

  with_tool(() => {
    expect results_of(study, filled) == CommandResult { stdout: expected }
  })
}

test "a tie goes to the fewest switches, and then to the earlier option" with scenarios {
  study = """
    choice login: required, guest
    choice button: bottom, top
    interact login, button
    """

  filled = """
    variant,share,visitors,orders,login,button
    ,,50000,1500,required,bottom
    ,,40000,1440,guest,bottom
    ,,25000,900,required,top
    ,,50000,1800,guest,top
    """

  expected = """
    Results of 4 variants. Visitors in all: 165,000. Orders: 5,640.
    Every requested effect can be measured separately.

    EFFECTS
    In percentage points, at the overall rate of 3.42%.
    effect                    change  margin  detects
    login=guest                +0.60   ±0.24     0.34  better
    button=top                 +0.60   ±0.28     0.39  better
    login=guest x button=top   -0.60   ±0.36     0.52  worse

    BEST
    These results predict 4 of the 4 allowed variants.
    Switch to button=top.
    Gain: +0.60 ±0.34, which is clear. This variant was tested.

    """

  with_tool(() => {
    expect results_of(study, filled) == CommandResult { stdout: expected }
  })
}

test "whole percents give the visitors and the margins" with scenarios {
  study = """
    choice login: required, guest, social
    choice button: bottom, top, sticky
    """

  expected = """
    Test 5 of the 9 allowed variants. Visitors in all: 50,000.
    Every requested effect can be measured separately.

    VARIANTS
    variant      share  visitors  login     button
    1 (current)    19%     9,500  required  bottom
    2              19%     9,500  guest     top
    3              13%     6,500  social    top
    4              26%    13,000  required  sticky
    5              23%    11,500  guest     sticky

    PRECISION
    In percentage points, at a conversion rate of 4.5%. "margin" is for 95% confidence, and
    "detects" is the smallest effect that would clear it 80% of the time.
    effect         margin  detects
    login=guest     ±0.52     0.74
    login=social    ±0.84     1.19
    button=top      ±0.79     1.12
    button=sticky   ±0.55     0.78

    """

  with_tool(() => {
    expect run_command(
      "- --variants 5 --visitors 50000 --conversion 4.5 --whole-percents",
      input: study,
    ) == CommandResult { stdout: expected }
  })
}

test "with whole percents, a sheet's shares have no decimals" with scenarios {
  study = """
    choice login: required, guest, social
    choice button: bottom, top, sticky
    """

  expected = """
    variant,share,visitors,orders,login,button
    1,19,,,required,bottom
    2,19,,,guest,top
    3,13,,,social,top
    4,26,,,required,sticky
    5,23,,,guest,sticky

    """

  with_tool(() => {
    expect run_command("- --variants 5 --whole-percents --sheet", input: study)
      == CommandResult { stdout: expected }
  })
}

test "with whole percents, a share of 14.50% becomes 15%" with scenarios {
  study = """
    choice login: required, guest, social
    choice button: bottom, top, sticky
    interact login, button
    """

  expected = """
    Test 8 of the 9 allowed variants. Visitors in all: 100,000.
    WARNING: 1 of the 8 requested effects can't be measured separately. See the end.

    VARIANTS
    variant      share  visitors  login     button
    1 (current)    22%    22,000  required  bottom
    2              15%    15,000  guest     bottom
    3              12%    12,000  social    bottom
    4              15%    15,000  required  top
    5               8%     8,000  guest     top
    6               8%     8,000  social    top
    7              12%    12,000  required  sticky
    8               8%     8,000  guest     sticky

    PRECISION
    In percentage points, at a conversion rate of 3%. "margin" is for 95% confidence, and
    "detects" is the smallest effect that would clear it 80% of the time.
    effect                        margin  detects
    login=guest                    ±0.35     0.51
    login=social                   ±0.38     0.54
    button=top                     ±0.35     0.51
    button=sticky                  ±0.38     0.54
    login=guest x button=top       ±0.58     0.83
    login=guest x button=sticky    ±0.60     0.86
    login=social x button=top      ±0.60     0.86
    login=social x button=sticky       -        -  can't be measured

    WHAT CAN'T BE SEPARATED
    Because there are too few variants. It takes at least 9:
      login=social x button=sticky is in none of the variants.

    """

  with_tool(() => {
    expect run_command("- --variants 8 --whole-percents", input: study)
      == CommandResult { stdout: expected }
  })
}

test "with whole percents and seven variants, a share of 7.15% becomes 8%" with scenarios {
  study = """
    choice login: required, guest, social
    choice button: bottom, top
    choice cards: saved, typed
    """

  expected = """
    Test 7 of the 12 allowed variants. Visitors in all: 10,000.
    Every requested effect can be measured separately.

    VARIANTS
    variant      share  visitors  login     button  cards
    1 (current)    22%     2,200  required  bottom  saved
    2               8%       800  guest     bottom  saved
    3              11%     1,100  guest     top     saved
    4              14%     1,400  social    top     saved
    5              11%     1,100  guest     bottom  typed
    6              14%     1,400  social    bottom  typed
    7              20%     2,000  required  top     typed

    PRECISION
    In percentage points, at a conversion rate of 3%. "margin" is for 95% confidence, and
    "detects" is the smallest effect that would clear it 80% of the time.
    effect        margin  detects
    login=guest    ±0.81     1.15
    login=social   ±0.82     1.17
    button=top     ±0.68     0.97
    cards=typed    ±0.68     0.97

    """

  with_tool(() => {
    expect run_command("- --variants 7 --visitors 10000 --whole-percents", input: study)
      == CommandResult { stdout: expected }
  })
}

test "whole percents are limited by the variants tested, and not those asked for" with scenarios {
  study = """
    choice login: required, guest, social
    choice button: bottom, top
    choice cards: saved, typed
    forbid login = guest, cards = saved
    interact login, button
    """

  expected = """
    Test every allowed variant (10). Visitors in all: 100,000.
    Every requested effect can be measured separately.

    VARIANTS
    variant      share  visitors  login     button  cards
    1 (current)    10%    10,000  required  bottom  saved
    2               7%     7,000  social    bottom  saved
    3               9%     9,000  required  top     saved
    4               6%     6,000  social    top     saved
    5              16%    16,000  required  bottom  typed
    6              15%    15,000  guest     bottom  typed
    7               9%     9,000  social    bottom  typed
    8              11%    11,000  required  top     typed
    9              11%    11,000  guest     top     typed
    10              6%     6,000  social    top     typed

    PRECISION
    In percentage points, at a conversion rate of 3%. "margin" is for 95% confidence, and
    "detects" is the smallest effect that would clear it 80% of the time.
    effect                     margin  detects
    login=guest                 ±0.36     0.51
    login=social                ±0.34     0.48
    button=top                  ±0.31     0.45
    cards=typed                 ±0.25     0.36
    login=guest x button=top    ±0.52     0.75
    login=social x button=top   ±0.51     0.73

    """

  with_tool(() => {
    expect run_command("- --variants 500 --whole-percents", input: study)
      == CommandResult { stdout: expected }
  })
}

test "whole percents take up to 100 variants, and too few visitors are refused first"
    with scenarios {
  set_time_limit(120s)
  names = ["guest", "wallet", "progress", "badges", "lookup", "coupon", "upsell"]
  study = names.map(name => "choice {name}: off, on\n").join("")
  with_tool(() => {
    for (wanted, tested) in [(101, 101), (1000, 128)] {
      flags = "--variants {wanted} --whole-percents"
      message = "the plan would test {tested} variants, and with whole percents the limit is 100"
      expect run_command("- {flags}", input: study) == refusal(1, message)
      expect run_command("- {flags} --sheet", input: study) == refusal(1, message)
      expect run_command("- {flags} --visitors {2 * tested - 1}", input: study)
        == too_few_visitors(2 * tested)
    }

    output = run_command("- --variants 100 --starts 1 --whole-percents", input: study).stdout
    expect table_below(output, "variant ").map(cells => copy cells[1])
      == List<Text>.filled(100, "1%")
  })
}

test "whole percents add up to 100% where rounding alone would make 104%" with scenarios {
  study = "choice a: x, y\nchoice b: x, y\nchoice c: x, y\n"
  with_tool(() => {
    output = run_command("- --whole-percents", input: study).stdout
    expect table_below(output, "variant ").map(cells => "{cells[1]} {cells[2]}")
      == List<Text>.filled(4, "13% 13,000") + List<Text>.filled(4, "12% 12,000")
  })
}

test "whole percents change nothing in results" with scenarios {
  study = "choice button: bottom, top, sticky\n"
  filled = """
    variant,share,visitors,orders,button
    ,,41200,1230,bottom
    ,,29350,905,top
    ,,29450,1042,sticky
    """

  expected = """
    Results of 3 variants. Visitors in all: 100,000. Orders: 3,177.
    Every requested effect can be measured separately.

    EFFECTS
    In percentage points, at the overall rate of 3.18%.
    effect         change  margin  detects
    button=top      +0.10   ±0.26     0.38
    button=sticky   +0.55   ±0.26     0.37  better

    BEST
    These results predict 3 of the 3 allowed variants.
    Switch to button=sticky.
    Gain: +0.55 ±0.30, which is clear. This variant was tested.

    """

  with_tool(() => {
    expect results_of(study, filled, "--whole-percents") == CommandResult { stdout: expected }
  })
}

test "the help lists --whole-percents" with scenarios {
  with_tool(() => {
    expect run_command("--help").stdout.contains("\n  --whole-percents ")
  })
}

test "with whole percents, the variants stay, the sheet agrees, and the margins follow the split" (
  seed: Int,
  wanted: Wanted,
) with scenarios {
  sample = samples.random_sample(seed)
  var rng = random.new(seed)
  crowd = max(rng.between(2, 80) << rng.below(12), 2 * wanted)
  command = "- --starts 1 --variants {wanted} --visitors {crowd}"
  with_tool(() => {
    before = table_below(run_command(command, input: sample.source()).stdout, "variant ")
    output = run_command("{command} --whole-percents", input: sample.source()).stdout
    variants = table_below(output, "variant ")
    expect variants.map(cells => copy cells[3..]) == before.map(cells => copy cells[3..])

    shares = variants.map(cells => cells[1].trim_suffix("%").to_int() else panic("not whole"))
    expect shares.sum() == 100 and shares.all(share => 2 * share * shares.size >= 100)

    visitors = variants.map(cells => digits_in(cells[2]))
    expect visitors.sum() == crowd
    for at, count in visitors { expect (100 * count - crowd * shares[at]).abs() < 100 }

    chosen = variants.map(cells => cells[3..].map(cell => digits_in(cell)))
    check_precision(output, sample, chosen, visitors.map(count => F64(count)), 3.0)

    printed = run_command("{command} --whole-percents --sheet", input: sample.source()).stdout
    expect printed.lines()[1..].map(line => "{line}") == List.filled_by(shares.size, at => {
      "{at + 1},{shares[at]},,,{variants[at][3..].join(",")}"
    })
  })
}

test "a gain is in doubt if the tested rates don't fit" with scenarios {
  study = "choice a: x, y\nchoice b: p, q\n"
  filled = """
    variant,share,visitors,orders,a,b
    1,,25000,750,x,p
    2,,25000,1250,y,p
    3,,25000,1250,x,q
    4,,5000,100,y,q
    """

  expected = """
    Results of 4 variants. Visitors in all: 80,000. Orders: 3,350.
    Every requested effect can be measured separately.

    EFFECTS
    In percentage points, at the overall rate of 4.19%.
    effect  change  margin  detects
    a=y      +0.75   ±0.30     0.43  better
    b=q      +0.75   ±0.30     0.43  better

    BEST
    These results predict 4 of the 4 allowed variants.
    Switch to a=y, b=q.
    Gain: +1.50 ±0.61, which is in doubt. This variant was tested.
    WARNING: The tested rates don't fit. Check the counts, and look for an unlisted interaction.

    """

  with_tool(() => {
    expect results_of(study, filled) == CommandResult { stdout: expected }
  })
}

test "a gain is still clear if the rates only just fit" with scenarios {
  study = "choice a: x, y\nchoice b: p, q\n"
  filled = """
    variant,share,visitors,orders,a,b
    1,,25000,750,x,p
    2,,25000,850,y,p
    3,,25000,850,x,q
    4,,25000,1125,y,q
    """

  expected = """
    Results of 4 variants. Visitors in all: 100,000. Orders: 3,575.
    Every requested effect can be measured separately.

    EFFECTS
    In percentage points, at the overall rate of 3.58%.
    effect  change  margin  detects
    a=y      +0.75   ±0.23     0.33  better
    b=q      +0.75   ±0.23     0.33  better

    BEST
    These results predict 4 of the 4 allowed variants.
    Switch to a=y, b=q.
    Gain: +1.50 ±0.40, which is clear. This variant was tested.

    """

  with_tool(() => {
    expect results_of(study, filled) == CommandResult { stdout: expected }
  })
}

const poor_fit_line =
  "WARNING: The tested rates don't fit. Check the counts, and look for an unlisted interaction.\n"

test "README.md's results are clear, and in doubt if a digit is dropped from a count"
    with scenarios {
  (count, ending) = each(
    (7796, "+1.21 ±0.71, which is clear. This variant was tested.\n"),
    (779, "+6.49 ±1.00, which is in doubt. This variant was tested.\n{poor_fit_line}"),
  )

  study = """
    choice login: required, guest
    choice button: bottom, top, sticky
    choice cards: saved, typed
    forbid login = guest, cards = saved
    interact login, button
    """

  filled = """
    variant,share,visitors,orders,login,button,cards
    1,21.67,21640,954,required,bottom,saved
    2,13.36,13271,595,required,top,saved
    3,13.36,13366,663,required,sticky,saved
    4,16.78,16821,829,guest,bottom,typed
    5,7.73,{count},312,required,top,typed
    6,9.68,9714,490,guest,top,typed
    7,7.73,7800,394,required,sticky,typed
    8,9.69,9610,540,guest,sticky,typed
    """

  with_tool(() => {
    expect results_of(study, filled).stdout.ends_with("\nGain: {ending}")
  })
}

test "one stray order doesn't give a clear gain" with scenarios {
  study = "choice a: x, y, z\n"
  filled = """
    variant,share,visitors,orders,a
    1,,50000,1500,x
    2,,50000,1800,y
    3,,1,1,z
    """

  expected = """
    Results of 3 variants. Visitors in all: 100,001. Orders: 3,301.
    Every requested effect can be measured separately.

    EFFECTS
    In percentage points, at the overall rate of 3.30%.
    effect  change  margin  detects
    a=y      +0.60   ±0.22     0.32  better
    a=z     +97.00  ±35.02    50.05  better
    With so few visitors, the figures are only rough where "detects" is 1.65 or more.

    BEST
    These results predict 3 of the 3 allowed variants.
    Switch to a=z.
    Gain: +97.00 ±40.05, which is in doubt. This variant was tested.
    WARNING: The gain rests on too few visitors.

    """

  with_tool(() => {
    expect results_of(study, filled) == CommandResult { stdout: expected }
  })
}

test "at a high rate, the few visitors who don't buy set the limit, and chance stays chance"
    with scenarios {
  study = "choice a: x, y\n"
  filled = """
    variant,share,visitors,orders,a
    1,,100,94,x
    2,,100,97,y
    """

  expected = """
    Results of 2 variants. Visitors in all: 200. Orders: 191.
    Every requested effect can be measured separately.

    EFFECTS
    In percentage points, at the overall rate of 95.50%.
    effect  change  margin  detects
    a=y      +3.00   ±5.75     8.21
    With so few visitors, the figures are only rough where "detects" is 2.25 or more.

    BEST
    These results predict 2 of the 2 allowed variants.
    Switch to a=y.
    Gain: +3.00 ±5.75, which could be chance. This variant was tested.
    WARNING: The gain rests on too few visitors.

    """

  with_tool(() => {
    expect results_of(study, filled) == CommandResult { stdout: expected }
  })
}

test "the report says when periods were added up, and the gain stays clear" with scenarios {
  study = "choice a: x, y\n"
  filled = """
    variant,share,visitors,orders,a
    1,90,45000,1350,x
    2,10,5000,140,y
    1,50,25000,1250,x
    2,50,25000,1200,y
    """

  expected = """
    Results of 2 variants. Visitors in all: 100,000. Orders: 3,940.
    Every requested effect can be measured separately.

    EFFECTS
    In percentage points, at the overall rate of 3.94%.
    effect  change  margin  detects
    a=y      +0.75   ±0.26     0.38  better

    BEST
    These results predict 2 of the 2 allowed variants.
    Switch to a=y.
    Gain: +0.75 ±0.26, which is clear. This variant was tested.
    Lines were added up for 2 of the variants. Check that none is a repeat, and that the split never changed.

    """

  with_tool(() => {
    expect results_of(study, filled) == CommandResult { stdout: expected }
  })
}

test "a poor fit and added lines can follow keeping the checkout, and empty lines don't count"
    with scenarios {
  study = "choice a: x, y\nchoice b: p, q\nchoice c: m, n\n"
  filled = """
    variant,share,visitors,orders,a,b,c
    1,,15000,600,x,p,m
    2,,25000,500,y,p,m
    3,,25000,500,x,q,m
    4,,25000,500,y,q,m
    1,,10000,400,x,p,m
    2,,0,0,y,p,m
    """

  expected = """
    Results of 4 variants. Visitors in all: 100,000. Orders: 2,500.
    WARNING: 1 of the 3 requested effects can't be measured separately. See the end.

    EFFECTS
    In percentage points, at the overall rate of 2.50%.
    effect  change  margin  detects
    a=y      -1.00   ±0.19     0.28  worse
    b=q      -1.00   ±0.19     0.28  worse
    c=n          -       -        -  can't be measured

    BEST
    These results predict 4 of the 8 allowed variants.
    Keep the current checkout.
    WARNING: The tested rates don't fit. Check the counts, and look for an unlisted interaction.
    Lines were added up for 1 of the variants. Check that none is a repeat, and that the split never changed.

    WHAT CAN'T BE SEPARATED
      c=n is in none of the variants.

    """

  with_tool(() => {
    expect results_of(study, filled) == CommandResult { stdout: expected }
  })
}

test "ditto marks don't lose a line" with scenarios {
  filled = "variant,share,visitors,orders,a\n1,33,1000,30,x\n2,\",1000,40,y\n3,\",1000,50,z\n"
  with_tool(() => {
    expect results_of("choice a: x, y, z\n", filled)
      == refusal(1, "sheet line 3: a quote isn't closed on this line")
  })
}

test "a conversion rate below 0.000001 is a wrong option" with scenarios {
  rate = each("1e-300", "0.00000099999")
  with_tool(() => {
    expect run_command("- --conversion {rate}", input: "choice a: x, y\n")
      == refusal(2, "--conversion: must be at least 0.000001 and below 100 (see --help)")
    expect table_below(
      run_command("- --conversion 0.000001", input: "choice a: x, y\n").stdout,
      "effect ",
    ) == [["a=y", "±0.00012", "0.00018"]]
  })
}

test "at any rate that's accepted, no figure is printed as zero" (seed: Int) with scenarios {
  var rng = random.new(seed)
  crowd = 4 << rng.below(55)
  with_tool(() => {
    tiny = "{rng.between(1, 9)}e-{rng.between(1, 330)}"
    small = "{rng.between(1, 9)}e-{rng.between(1, 9)}"
    for rate in [tiny, small, "99.{"9".repeat(rng.between(1, 16))}"] {
      result = run_command("- --visitors {crowd} --conversion {rate}", input: "choice a: x, y")
      if result.exit_code != 0 {
        value = rate.to_float() else panic("no number")
        expect result.exit_code == 2 and not (0.000001 <= value < 100.0)
        continue
      }

      figures = result.stdout.replace("±", "").words().filter_map(word => word.to_float())
      expect figures.size >= 2 and figures.all(figure => figure > 0.0)
    }
  })
}
