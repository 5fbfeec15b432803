// The plan's margins, and when they're called rough.
import random
import server/scenarios { CommandResult, run_command }
import /src/main { table_below, with_tool }
import /test/printed { rough_line }

// The chance of each number of orders, from none up.
fn order_chances(visitors: Int, rate: F64) -> List<F64> {
  var log_chance = F64(visitors) * (1.0 - rate).ln()
  List.filled_by(visitors + 1, orders => {
    chance = log_chance.exp()
    log_chance += (F64(visitors - orders) / F64(orders + 1) * rate / (1.0 - rate)).ln()
    chance
  })
}

test "an A/B test has the textbook margin" with scenarios {
  // The standard error is 100 * sqrt(0.1 * 0.9 * (1/5000 + 1/5000)), or 0.6 points.
  expected = """
    Test every allowed variant (2). Visitors in all: 10,000.
    Every requested effect can be measured separately.

    VARIANTS
    variant       share  visitors  login
    1 (current)  50.00%     5,000  required
    2            50.00%     5,000  guest

    PRECISION
    In percentage points, at a conversion rate of 10%. "margin" is for 95% confidence, and
    "detects" is the smallest effect that would clear it 80% of the time.
    effect       margin  detects
    login=guest   ±1.18     1.68

    """

  with_tool(() => {
    result =
      run_command("- --visitors 10000 --conversion 10", input: "choice login: required, guest")
    expect result == CommandResult { stdout: expected }
  })
}

test "a tiny margin isn't printed as 0" with scenarios {
  with_tool(() => {
    result = run_command("- --visitors 100000000000000 --conversion 10", input: "choice a: x, y")
    expect result.stdout.contains("±0.000012")
  })
}

test "at any rate that's accepted, no figure is printed as zero" (seed: Int) with scenarios {
  var rng = random.new(seed)
  crowd = 4 << rng.below(55)
  with_tool(() => {
    tiny = "{rng.between(1, 9)}e-{rng.between(1, 330)}"
    small = "{rng.between(1, 9)}e-{rng.between(1, 9)}"
    for rate in [tiny, small, "99.{"9".repeat(rng.between(1, 16))}"] {
      result = run_command("- --visitors {crowd} --conversion {rate}", input: "choice a: x, y")
      if result.exit_code != 0 {
        value = rate.to_float() else panic("no number")
        expect result.exit_code == 2 and not (0.000001 <= value < 100.0)
        continue
      }

      figures = result.stdout.replace("±", "").words().filter_map(word => word.to_float())
      expect figures.size >= 2 and figures.all(figure => figure > 0.0)
    }
  })
}

test "figures are called rough from where \"detects\" reaches half the rate, before rounding"
    with scenarios {
  (visitors, in_all, half, last_line) =
    each((4060, "4,060", "2,030", rough_line("1.50")), (4062, "4,062", "2,031", ""))
  expected = """
    Test every allowed variant (2). Visitors in all: {in_all}.
    Every requested effect can be measured separately.

    VARIANTS
    variant       share  visitors  login
    1 (current)  50.00%     {half}  required
    2            50.00%     {half}  guest

    PRECISION
    In percentage points, at a conversion rate of 3%. "margin" is for 95% confidence, and
    "detects" is the smallest effect that would clear it 80% of the time.
    effect       margin  detects
    login=guest   ±1.05     1.50
    {last_line}
    """

  with_tool(() => {
    expect run_command("- --visitors {visitors}", input: "choice login: required, guest\n")
      == CommandResult { stdout: expected }
  })
}

test "a mixed effect can be rough, and a high rate's limit is half of what's left" with scenarios {
  study = """
    choice login: required, guest
    choice cards: saved, typed
    forbid login = guest, cards = saved
    forbid login = required, cards = typed
    """

  expected = """
    Test every allowed variant (2). Visitors in all: 1,000.
    WARNING: 2 of the 2 requested effects can't be measured separately. See the end.

    VARIANTS
    variant       share  visitors  login     cards
    1 (current)  50.00%       500  required  saved
    2            50.00%       500  guest     typed

    PRECISION
    In percentage points, at a conversion rate of 90%. "margin" is for 95% confidence, and
    "detects" is the smallest effect that would clear it 80% of the time.
    effect       margin  detects
    login=guest   ±3.72     5.32  only mixed with others: see the end
    cards=typed       -        -  can't be measured
    With so few visitors, the figures are only rough where "detects" is 5.00 or more.

    WHAT CAN'T BE SEPARATED
    Because of the forbidden combinations, so more variants wouldn't help:
      cards=typed can't be separated from login=guest.

    """

  with_tool(() => {
    expect run_command("- --visitors 1000 --conversion 90", input: study)
      == CommandResult { stdout: expected }
  })
}

// This counts orders exactly, where the program has the normal approximation.
test "unless it's called rough, an A/B test finds the effect under \"detects\" over 75% of the time"
    with scenarios {
  (rate, arm) = (each(3.0, 20.0, 50.0, 90.0), each(50, 70, 150, 300, 600, 2100))
  with_tool(() => {
    output =
      run_command("- --visitors {2 * arm} --conversion {rate}", input: "choice a: x, y").stdout
    if output.contains("only rough") { return }

    cells = table_below(output, "effect ")[0]
    margin = cells[1].trim_prefix("±").to_float() else panic("no margin")
    detects = cells[2].to_float() else panic("no number")
    least_gap = (margin / 100.0 * F64(arm)).ceil().to_int() else panic("no gap")
    for (low, high) in [(rate, rate + detects), (rate - detects, rate)] {
      (worse, better) = (order_chances(arm, low / 100.0), order_chances(arm, high / 100.0))
      var found = 0.0, far_enough_behind = 0.0
      for orders in least_gap..=arm {
        far_enough_behind += worse[orders - least_gap]
        found += better[orders] * far_enough_behind
      }

      expect found > 0.75
    }
  })
}
