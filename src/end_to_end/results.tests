// The report on results: its effects, and the checkout that it names best.
import server/scenarios { CommandResult, run_command, write_file }
import /src/main { refusal, results_of, table_below, with_tool }
import /test/samples

test "results warn of effects that the tested variants can't separate" with scenarios {
  study = """
    choice login: required, guest
    choice cards: saved, typed
    choice badges: off, on
    choice upsell: on, off
    """

  filled = """
    variant,share,visitors,orders,login,cards,badges,upsell
    ,,20000,600,required,saved,off,on
    ,,20000,760,guest,typed,off,on
    ,,0,0,required,typed,off,on
    ,,20000,640,required,saved,on,on
    ,,0,0,required,saved,off,off
    """

  expected = """
    Results of 3 variants. Visitors in all: 60,000. Orders: 2,000.
    WARNING: 3 of the 4 requested effects can't be measured separately. See the end.

    EFFECTS
    In percentage points, at the overall rate of 3.33%.
    effect       change  margin  detects
    login=guest   +0.80   ±0.35     0.50  only mixed with others: see the end
    cards=typed       -       -        -  can't be measured
    badges=on     +0.20   ±0.35     0.50
    upsell=off        -       -        -  can't be measured

    BEST
    These results predict 4 of the 16 allowed variants.
    Switch to login=guest, cards=typed, badges=on.
    Gain: +1.00 ±0.74, which is clear. This variant wasn't tested.

    WHAT CAN'T BE SEPARATED
      cards=typed can't be separated from login=guest.
      upsell=off is in none of the variants.

    """

  with_tool(() => {
    expect results_of(study, filled) == CommandResult { stdout: expected }
  })
}

test "a few results from standard input are only rough" with scenarios {
  filled = "variant,share,visitors,orders,button\n,,500,20,bottom\n,,250,10,top\n,,500,12,sticky\n"
  expected = """
    Results of 3 variants. Visitors in all: 1,250. Orders: 42.
    Every requested effect can be measured separately.

    EFFECTS
    In percentage points, at the overall rate of 3.36%.
    effect         change  margin  detects
    button=top      +0.00   ±2.74     3.91
    button=sticky   -1.60   ±2.23     3.19
    With so few visitors, the figures are only rough where "detects" is 1.68 or more.

    BEST
    These results predict 3 of the 3 allowed variants.
    Keep the current checkout.

    """

  with_tool(() => {
    write_file("study.txt", "choice button: bottom, top, sticky\n")
    expect run_command("study.txt --results -", input: filled) == CommandResult { stdout: expected }
  })
}

test "one visitor in 2^56 who differs from the rest is enough for a report" with scenarios {
  half = 1 << 55
  (first, second) = each((0, 1), (half - 1, half))
  with_tool(() => {
    result =
      results_of("choice a: x, y", ",,visitors,orders,a\n,,{half},{first},x\n,,{half},{second},y")
    expect table_below(result.stdout, "effect ")
      == [["a=y", "+0.0000000000000028", "±0.0000000000000054", "0.0000000000000078"]]
  })
}

test "the best may be untested, but not forbidden, and its gain may be chance" with scenarios {
  study = """
    choice login: required, guest
    choice button: bottom, top
    choice wallet: off, on
    forbid login = guest, wallet = on
    """

  filled = """
    variant,share,visitors,orders,login,button,wallet
    ,,20000,600,required,bottom,off
    ,,10000,350,guest,bottom,off
    ,,10000,320,required,top,off
    ,,10000,340,required,bottom,on
    """

  expected = """
    Results of 4 variants. Visitors in all: 50,000. Orders: 1,610.
    Every requested effect can be measured separately.

    EFFECTS
    In percentage points, at the overall rate of 3.22%.
    effect       change  margin  detects
    login=guest   +0.50   ±0.42     0.61  better
    button=top    +0.20   ±0.42     0.61
    wallet=on     +0.40   ±0.42     0.61

    BEST
    These results predict 6 of the 6 allowed variants.
    Switch to login=guest, button=top.
    Gain: +0.70 ±0.91, which could be chance. This variant wasn't tested.

    """

  with_tool(() => {
    expect results_of(study, filled) == CommandResult { stdout: expected }
  })
}

test "a tie goes to the fewest switches, and then to the earlier option" with scenarios {
  study = """
    choice login: required, guest
    choice button: bottom, top
    interact login, button
    """

  filled = """
    variant,share,visitors,orders,login,button
    ,,50000,1500,required,bottom
    ,,40000,1440,guest,bottom
    ,,25000,900,required,top
    ,,50000,1800,guest,top
    """

  expected = """
    Results of 4 variants. Visitors in all: 165,000. Orders: 5,640.
    Every requested effect can be measured separately.

    EFFECTS
    In percentage points, at the overall rate of 3.42%.
    effect                    change  margin  detects
    login=guest                +0.60   ±0.24     0.34  better
    button=top                 +0.60   ±0.28     0.39  better
    login=guest x button=top   -0.60   ±0.36     0.52  worse

    BEST
    These results predict 4 of the 4 allowed variants.
    Switch to button=top.
    Gain: +0.60 ±0.34, which is clear. This variant was tested.

    """

  with_tool(() => {
    expect results_of(study, filled) == CommandResult { stdout: expected }
  })
}

test "a plan and results that floats can't be trusted for are refused in the same words"
    with scenarios {
  set_time_limit(120s)
  chain = samples.renumbered(samples.doubling_chain(27) + [[1, 0, 0]], 1)
  many = 1 << 54
  lopsided = ",,visitors,orders,a,b\n,,3,1,x,p\n,,3,1,x,q\n,,{many},9,y,p\n,,{many},9,y,q\n"
  expected =
    refusal(1, "the effects are too nearly inseparable for their precision to be worked out")
  with_tool(() => {
    study = samples.allowing_only(chain).source()
    expect run_command("- --starts 2 --variants {chain.size}", input: study) == expected
    expect results_of("choice a: x, y\nchoice b: p, q", lopsided) == expected
  })
}
