// The lines that may end BEST: a poor fit, too few visitors, and lines that were added up.
import server/scenarios { CommandResult }
import /src/main { results_of, with_tool }
import /test/printed { added_up_line, few_visitors_line, poor_fit_line }
import /test/samples

test "a gain is in doubt if the tested rates don't fit" with scenarios {
  study = "choice a: x, y\nchoice b: p, q\n"
  filled = """
    variant,share,visitors,orders,a,b
    1,,25000,750,x,p
    2,,25000,1250,y,p
    3,,25000,1250,x,q
    4,,5000,100,y,q
    """

  expected = """
    Results of 4 variants. Visitors in all: 80,000. Orders: 3,350.
    Every requested effect can be measured separately.

    EFFECTS
    In percentage points, at the overall rate of 4.19%.
    effect  change  margin  detects
    a=y      +0.75   ±0.30     0.43  better
    b=q      +0.75   ±0.30     0.43  better

    BEST
    These results predict 4 of the 4 allowed variants.
    Switch to a=y, b=q.
    Gain: +1.50 ±0.61, which is in doubt. This variant was tested.
    {poor_fit_line}
    """

  with_tool(() => {
    expect results_of(study, filled) == CommandResult { stdout: expected }
  })
}

test "a gain is still clear if the rates only just fit" with scenarios {
  study = "choice a: x, y\nchoice b: p, q\n"
  filled = """
    variant,share,visitors,orders,a,b
    1,,25000,750,x,p
    2,,25000,850,y,p
    3,,25000,850,x,q
    4,,25000,1125,y,q
    """

  expected = """
    Results of 4 variants. Visitors in all: 100,000. Orders: 3,575.
    Every requested effect can be measured separately.

    EFFECTS
    In percentage points, at the overall rate of 3.58%.
    effect  change  margin  detects
    a=y      +0.75   ±0.23     0.33  better
    b=q      +0.75   ±0.23     0.33  better

    BEST
    These results predict 4 of the 4 allowed variants.
    Switch to a=y, b=q.
    Gain: +1.50 ±0.40, which is clear. This variant was tested.

    """

  with_tool(() => {
    expect results_of(study, filled) == CommandResult { stdout: expected }
  })
}

test "README.md's results are clear, and in doubt if a digit is dropped from a count"
    with scenarios {
  (count, ending) = each(
    (7796, "+1.21 ±0.71, which is clear. This variant was tested.\n"),
    (779, "+6.49 ±1.00, which is in doubt. This variant was tested.\n{poor_fit_line}"),
  )

  filled = """
    variant,share,visitors,orders,login,button,cards
    1,21.67,21640,954,required,bottom,saved
    2,13.36,13271,595,required,top,saved
    3,13.36,13366,663,required,sticky,saved
    4,16.78,16821,829,guest,bottom,typed
    5,7.73,{count},312,required,top,typed
    6,9.68,9714,490,guest,top,typed
    7,7.73,7800,394,required,sticky,typed
    8,9.69,9610,540,guest,sticky,typed
    """

  with_tool(() => {
    expect results_of(samples.small.utf8_lossy(), filled).stdout.ends_with("\nGain: {ending}")
  })
}

test "one stray order doesn't give a clear gain" with scenarios {
  study = "choice a: x, y, z\n"
  filled = """
    variant,share,visitors,orders,a
    1,,50000,1500,x
    2,,50000,1800,y
    3,,1,1,z
    """

  expected = """
    Results of 3 variants. Visitors in all: 100,001. Orders: 3,301.
    Every requested effect can be measured separately.

    EFFECTS
    In percentage points, at the overall rate of 3.30%.
    effect  change  margin  detects
    a=y      +0.60   ±0.22     0.32  better
    a=z     +97.00  ±35.02    50.05  better
    With so few visitors, the figures are only rough where "detects" is 1.65 or more.

    BEST
    These results predict 3 of the 3 allowed variants.
    Switch to a=z.
    Gain: +97.00 ±40.05, which is in doubt. This variant was tested.
    {few_visitors_line}
    """

  with_tool(() => {
    expect results_of(study, filled) == CommandResult { stdout: expected }
  })
}

test "at a high rate, the few visitors who don't buy set the limit, and chance stays chance"
    with scenarios {
  study = "choice a: x, y\n"
  filled = """
    variant,share,visitors,orders,a
    1,,100,94,x
    2,,100,97,y
    """

  expected = """
    Results of 2 variants. Visitors in all: 200. Orders: 191.
    Every requested effect can be measured separately.

    EFFECTS
    In percentage points, at the overall rate of 95.50%.
    effect  change  margin  detects
    a=y      +3.00   ±5.75     8.21
    With so few visitors, the figures are only rough where "detects" is 2.25 or more.

    BEST
    These results predict 2 of the 2 allowed variants.
    Switch to a=y.
    Gain: +3.00 ±5.75, which could be chance. This variant was tested.
    {few_visitors_line}
    """

  with_tool(() => {
    expect results_of(study, filled) == CommandResult { stdout: expected }
  })
}

test "the report says when periods were added up, and the gain stays clear" with scenarios {
  study = "choice a: x, y\n"
  filled = """
    variant,share,visitors,orders,a
    1,90,45000,1350,x
    2,10,5000,140,y
    1,50,25000,1250,x
    2,50,25000,1200,y
    """

  expected = """
    Results of 2 variants. Visitors in all: 100,000. Orders: 3,940.
    Every requested effect can be measured separately.

    EFFECTS
    In percentage points, at the overall rate of 3.94%.
    effect  change  margin  detects
    a=y      +0.75   ±0.26     0.38  better

    BEST
    These results predict 2 of the 2 allowed variants.
    Switch to a=y.
    Gain: +0.75 ±0.26, which is clear. This variant was tested.
    {added_up_line("2")}
    """

  with_tool(() => {
    expect results_of(study, filled) == CommandResult { stdout: expected }
  })
}

test "a poor fit and added lines can follow keeping the checkout, and empty lines don't count"
    with scenarios {
  study = "choice a: x, y\nchoice b: p, q\nchoice c: m, n\n"
  filled = """
    variant,share,visitors,orders,a,b,c
    1,,15000,600,x,p,m
    2,,25000,500,y,p,m
    3,,25000,500,x,q,m
    4,,25000,500,y,q,m
    1,,10000,400,x,p,m
    2,,0,0,y,p,m
    """

  expected = """
    Results of 4 variants. Visitors in all: 100,000. Orders: 2,500.
    WARNING: 1 of the 3 requested effects can't be measured separately. See the end.

    EFFECTS
    In percentage points, at the overall rate of 2.50%.
    effect  change  margin  detects
    a=y      -1.00   ±0.19     0.28  worse
    b=q      -1.00   ±0.19     0.28  worse
    c=n          -       -        -  can't be measured

    BEST
    These results predict 4 of the 8 allowed variants.
    Keep the current checkout.
    {poor_fit_line}{added_up_line("1")}
    WHAT CAN'T BE SEPARATED
      c=n is in none of the variants.

    """

  with_tool(() => {
    expect results_of(study, filled) == CommandResult { stdout: expected }
  })
}

test "a poor fit, too few visitors and added lines are all reported, in that order" with scenarios {
  study = "choice a: x, y, z\nchoice b: p, q\n"
  filled = """
    variant,share,visitors,orders,a,b
    ,,15000,450,x,p
    ,,25000,1250,y,p
    ,,25000,1250,x,q
    ,,5000,100,y,q
    ,,3,1,z,p
    ,,10000,300,x,p
    """

  expected = """
    Results of 5 variants. Visitors in all: 80,003. Orders: 3,351.
    Every requested effect can be measured separately.

    EFFECTS
    In percentage points, at the overall rate of 4.19%.
    effect  change  margin  detects
    a=y      +0.75   ±0.30     0.43  better
    a=z     +29.71  ±22.67    32.40  better
    b=q      +0.75   ±0.30     0.43  better
    With so few visitors, the figures are only rough where "detects" is 2.09 or more.

    BEST
    These results predict 6 of the 6 allowed variants.
    Switch to a=z, b=q.
    Gain: +30.46 ±29.80, which is in doubt. This variant wasn't tested.
    {poor_fit_line}{few_visitors_line}{added_up_line("1")}
    """

  with_tool(() => {
    expect results_of(study, filled) == CommandResult { stdout: expected }
  })
}

test "a gain is clear if the fit is exactly on its limit" with scenarios {
  study = "choice a: x, y\nchoice b: p, q\n"
  filled = """
    variant,share,visitors,orders,a,b
    ,,10000,958,x,p
    ,,10000,800,y,p
    ,,10000,1110,x,q
    ,,10000,1132,y,q
    """

  expected = """
    Results of 4 variants. Visitors in all: 40,000. Orders: 4,000.
    Every requested effect can be measured separately.

    EFFECTS
    In percentage points, at the overall rate of 10.00%.
    effect  change  margin  detects
    a=y      -0.68   ±0.59     0.84  worse
    b=q      +2.42   ±0.59     0.84  better

    BEST
    These results predict 4 of the 4 allowed variants.
    Switch to b=q.
    Gain: +2.42 ±0.72, which is clear. This variant was tested.

    """

  with_tool(() => {
    expect results_of(study, filled) == CommandResult { stdout: expected }
  })
}
