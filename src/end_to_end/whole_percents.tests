// The option --whole-percents.
import random
import server/scenarios { CommandResult, run_command }
import /src/main {
  check_precision, digits_in, refusal, results_of, table_below, too_few_visitors, with_tool,
}
import /test/samples

type Wanted = Int where 2 <= it <= 20

test "whole percents give the visitors and the margins" with scenarios {
  study = """
    choice login: required, guest, social
    choice button: bottom, top, sticky
    """

  expected = """
    Test 5 of the 9 allowed variants. Visitors in all: 50,000.
    Every requested effect can be measured separately.

    VARIANTS
    variant      share  visitors  login     button
    1 (current)    19%     9,500  required  bottom
    2              19%     9,500  guest     top
    3              13%     6,500  social    top
    4              26%    13,000  required  sticky
    5              23%    11,500  guest     sticky

    PRECISION
    In percentage points, at a conversion rate of 4.5%. "margin" is for 95% confidence, and
    "detects" is the smallest effect that would clear it 80% of the time.
    effect         margin  detects
    login=guest     ±0.52     0.74
    login=social    ±0.84     1.19
    button=top      ±0.79     1.12
    button=sticky   ±0.55     0.78

    """

  with_tool(() => {
    expect run_command(
      "- --variants 5 --visitors 50000 --conversion 4.5 --whole-percents",
      input: study,
    ) == CommandResult { stdout: expected }
  })
}

test "with whole percents, a sheet's shares have no decimals" with scenarios {
  study = """
    choice login: required, guest, social
    choice button: bottom, top, sticky
    """

  expected = """
    variant,share,visitors,orders,login,button
    1,19,,,required,bottom
    2,19,,,guest,top
    3,13,,,social,top
    4,26,,,required,sticky
    5,23,,,guest,sticky

    """

  with_tool(() => {
    expect run_command("- --variants 5 --whole-percents --sheet", input: study)
      == CommandResult { stdout: expected }
  })
}

test "with whole percents, a share of 14.50% becomes 15%" with scenarios {
  study = """
    choice login: required, guest, social
    choice button: bottom, top, sticky
    interact login, button
    """

  expected = """
    Test 8 of the 9 allowed variants. Visitors in all: 100,000.
    WARNING: 1 of the 8 requested effects can't be measured separately. See the end.

    VARIANTS
    variant      share  visitors  login     button
    1 (current)    22%    22,000  required  bottom
    2              15%    15,000  guest     bottom
    3              12%    12,000  social    bottom
    4              15%    15,000  required  top
    5               8%     8,000  guest     top
    6               8%     8,000  social    top
    7              12%    12,000  required  sticky
    8               8%     8,000  guest     sticky

    PRECISION
    In percentage points, at a conversion rate of 3%. "margin" is for 95% confidence, and
    "detects" is the smallest effect that would clear it 80% of the time.
    effect                        margin  detects
    login=guest                    ±0.35     0.51
    login=social                   ±0.38     0.54
    button=top                     ±0.35     0.51
    button=sticky                  ±0.38     0.54
    login=guest x button=top       ±0.58     0.83
    login=guest x button=sticky    ±0.60     0.86
    login=social x button=top      ±0.60     0.86
    login=social x button=sticky       -        -  can't be measured

    WHAT CAN'T BE SEPARATED
    Because there are too few variants. It takes at least 9:
      login=social x button=sticky is in none of the variants.

    """

  with_tool(() => {
    expect run_command("- --variants 8 --whole-percents", input: study)
      == CommandResult { stdout: expected }
  })
}

test "with whole percents and seven variants, a share of 7.15% becomes 8%" with scenarios {
  study = """
    choice login: required, guest, social
    choice button: bottom, top
    choice cards: saved, typed
    """

  expected = """
    Test 7 of the 12 allowed variants. Visitors in all: 10,000.
    Every requested effect can be measured separately.

    VARIANTS
    variant      share  visitors  login     button  cards
    1 (current)    22%     2,200  required  bottom  saved
    2               8%       800  guest     bottom  saved
    3              11%     1,100  guest     top     saved
    4              14%     1,400  social    top     saved
    5              11%     1,100  guest     bottom  typed
    6              14%     1,400  social    bottom  typed
    7              20%     2,000  required  top     typed

    PRECISION
    In percentage points, at a conversion rate of 3%. "margin" is for 95% confidence, and
    "detects" is the smallest effect that would clear it 80% of the time.
    effect        margin  detects
    login=guest    ±0.81     1.15
    login=social   ±0.82     1.17
    button=top     ±0.68     0.97
    cards=typed    ±0.68     0.97

    """

  with_tool(() => {
    expect run_command("- --variants 7 --visitors 10000 --whole-percents", input: study)
      == CommandResult { stdout: expected }
  })
}

test "whole percents add up to 100% where rounding alone would make 104%" with scenarios {
  study = "choice a: x, y\nchoice b: x, y\nchoice c: x, y\n"
  with_tool(() => {
    output = run_command("- --whole-percents", input: study).stdout
    expect table_below(output, "variant ").map(cells => "{cells[1]} {cells[2]}")
      == List<Text>.filled(4, "13% 13,000") + List<Text>.filled(4, "12% 12,000")
  })
}

test "with whole percents, the variants stay, the sheet agrees, and the margins follow the split" (
  seed: Int,
  wanted: Wanted,
) with scenarios {
  sample = samples.random_sample(seed)
  var rng = random.new(seed)
  crowd = max(rng.between(2, 80) << rng.below(12), 2 * wanted)
  command = "- --starts 1 --variants {wanted} --visitors {crowd}"
  with_tool(() => {
    before = table_below(run_command(command, input: sample.source()).stdout, "variant ")
    output = run_command("{command} --whole-percents", input: sample.source()).stdout
    variants = table_below(output, "variant ")
    expect variants.map(cells => copy cells[3..]) == before.map(cells => copy cells[3..])

    shares = variants.map(cells => cells[1].trim_suffix("%").to_int() else panic("not whole"))
    expect shares.sum() == 100 and shares.all(share => 2 * share * shares.size >= 100)

    visitors = variants.map(cells => digits_in(cells[2]))
    expect visitors.sum() == crowd
    for at, count in visitors { expect (100 * count - crowd * shares[at]).abs() < 100 }

    chosen = variants.map(cells => cells[3..].map(cell => digits_in(cell)))
    check_precision(output, sample, chosen, visitors.map(count => F64(count)), 3.0)

    printed = run_command("{command} --whole-percents --sheet", input: sample.source()).stdout
    expect printed.lines()[1..].map(line => "{line}") == List.filled_by(shares.size, at => {
      "{at + 1},{shares[at]},,,{variants[at][3..].join(",")}"
    })
  })
}

test "whole percents are limited by the variants tested, and not those asked for" with scenarios {
  study = """
    choice login: required, guest, social
    choice button: bottom, top
    choice cards: saved, typed
    forbid login = guest, cards = saved
    interact login, button
    """

  expected = """
    Test every allowed variant (10). Visitors in all: 100,000.
    Every requested effect can be measured separately.

    VARIANTS
    variant      share  visitors  login     button  cards
    1 (current)    10%    10,000  required  bottom  saved
    2               7%     7,000  social    bottom  saved
    3               9%     9,000  required  top     saved
    4               6%     6,000  social    top     saved
    5              16%    16,000  required  bottom  typed
    6              15%    15,000  guest     bottom  typed
    7               9%     9,000  social    bottom  typed
    8              11%    11,000  required  top     typed
    9              11%    11,000  guest     top     typed
    10              6%     6,000  social    top     typed

    PRECISION
    In percentage points, at a conversion rate of 3%. "margin" is for 95% confidence, and
    "detects" is the smallest effect that would clear it 80% of the time.
    effect                     margin  detects
    login=guest                 ±0.36     0.51
    login=social                ±0.34     0.48
    button=top                  ±0.31     0.45
    cards=typed                 ±0.25     0.36
    login=guest x button=top    ±0.52     0.75
    login=social x button=top   ±0.51     0.73

    """

  with_tool(() => {
    expect run_command("- --variants 500 --whole-percents", input: study)
      == CommandResult { stdout: expected }
  })
}

test "whole percents take up to 100 variants, and too few visitors are refused first"
    with scenarios {
  set_time_limit(120s)
  names = ["guest", "wallet", "progress", "badges", "lookup", "coupon", "upsell"]
  study = names.map(name => "choice {name}: off, on\n").join("")
  with_tool(() => {
    for (wanted, tested) in [(101, 101), (1000, 128)] {
      flags = "--variants {wanted} --whole-percents"
      message = "the plan would test {tested} variants, and with whole percents the limit is 100"
      expect run_command("- {flags}", input: study) == refusal(1, message)
      expect run_command("- {flags} --sheet", input: study) == refusal(1, message)
      expect run_command("- {flags} --visitors {2 * tested - 1}", input: study)
        == too_few_visitors(2 * tested)
    }

    output = run_command("- --variants 100 --starts 1 --whole-percents", input: study).stdout
    expect table_below(output, "variant ").map(cells => copy cells[1])
      == List<Text>.filled(100, "1%")
  })
}

test "whole percents change nothing in results" with scenarios {
  study = "choice button: bottom, top, sticky\n"
  filled = """
    variant,share,visitors,orders,button
    ,,41200,1230,bottom
    ,,29350,905,top
    ,,29450,1042,sticky
    """

  expected = """
    Results of 3 variants. Visitors in all: 100,000. Orders: 3,177.
    Every requested effect can be measured separately.

    EFFECTS
    In percentage points, at the overall rate of 3.18%.
    effect         change  margin  detects
    button=top      +0.10   ±0.26     0.38
    button=sticky   +0.55   ±0.26     0.37  better

    BEST
    These results predict 3 of the 3 allowed variants.
    Switch to button=sticky.
    Gain: +0.55 ±0.30, which is clear. This variant was tested.

    """

  with_tool(() => {
    expect results_of(study, filled, "--whole-percents") == CommandResult { stdout: expected }
  })
}

test "the help lists --whole-percents" with scenarios {
  with_tool(() => {
    expect run_command("--help").stdout.contains("\n  --whole-percents ")
  })
}

test "README.md's plan would round to 101%, so its largest share loses a point" with scenarios {
  expected = """
    Test 8 of the 9 allowed variants. Visitors in all: 50,000.
    Every requested effect can be measured separately.

    VARIANTS
    variant      share  visitors  login     button  cards
    1 (current)    21%    10,500  required  bottom  saved
    2              13%     6,500  required  top     saved
    3              13%     6,500  required  sticky  saved
    4              17%     8,500  guest     bottom  typed
    5               8%     4,000  required  top     typed
    6              10%     5,000  guest     top     typed
    7               8%     4,000  required  sticky  typed
    8              10%     5,000  guest     sticky  typed

    PRECISION
    In percentage points, at a conversion rate of 4.5%. "margin" is for 95% confidence, and
    "detects" is the smallest effect that would clear it 80% of the time.
    effect                       margin  detects
    login=guest                   ±0.83     1.18
    button=top                    ±0.60     0.86
    button=sticky                 ±0.60     0.86
    cards=typed                   ±0.58     0.83
    login=guest x button=top      ±0.94     1.35
    login=guest x button=sticky   ±0.94     1.35

    """

  with_tool(() => {
    expect run_command(
      "- --variants 8 --visitors 50000 --conversion 4.5 --whole-percents",
      input: samples.small.utf8_lossy(),
    ) == CommandResult { stdout: expected }
  })
}

test "a sheet in whole percents still sends its warning to standard error" with scenarios {
  expected = """
    variant,share,visitors,orders,login,button,cards
    1,42,,,required,bottom,saved
    2,29,,,required,top,saved
    3,29,,,guest,bottom,typed

    """

  with_tool(() => {
    result =
      run_command("- --variants 3 --whole-percents --sheet", input: samples.small.utf8_lossy())
    expect result.exit_code == 0 and result.stdout == expected
    expect result.stderr.starts_with("WARNING")
  })
}
