// Printing a plan as a sheet, and reading a filled one.
import server/scenarios { CommandResult, run_command, write_file }
import /src/main { refusal, results_of, table_below, with_tool }
import /test/printed { added_up_line }
import /test/samples

type Wanted = Int where 2 <= it <= 20

test "a sheet has the plan, with room for the results and its quotes doubled" with scenarios {
  study = """
    choice login: required, guest
    choice label: Pay, Say "Buy now"
    choice cards: saved, typed
    forbid login = guest, cards = saved
    """

  expected = [
    `variant,share,visitors,orders,login,label,cards`,
    `1,14.65,,,required,Pay,saved`,
    `2,14.65,,,required,"Say ""Buy now""",saved`,
    `3,20.70,,,required,Pay,typed`,
    `4,14.65,,,guest,Pay,typed`,
    `5,20.70,,,required,"Say ""Buy now""",typed`,
    `6,14.65,,,guest,"Say ""Buy now""",typed`,
  ]

  with_tool(() => {
    expect run_command("- --sheet", input: study)
      == CommandResult { stdout: expected.join("\n") + "\n" }
  })
}

test "a sheet has the report's variants and shares, and its warning goes to standard error" (
  seed: Int,
  wanted: Wanted,
) with scenarios {
  study = samples.random_sample(seed).source()
  with_tool(() => {
    printed = run_command("- --starts 1 --variants {wanted}", input: study).stdout
    result = run_command("- --starts 1 --variants {wanted} --sheet", input: study)
    expect result.exit_code == 0
    expect result.stdout.lines()[1..].map(line => "{line}")
      == table_below(printed, "variant ").map(cells => {
        "{cells[0]},{cells[1].trim_suffix("%")},,,{cells[3..].join(",")}"
      })

    heading = "WHAT CAN'T BE SEPARATED\n"
    expect result.stderr == match printed.cut_text(heading).1 {
      some(problems) => "{printed.lines()[1]}\n\n{heading}{problems}"
      none => ""
    }
  })
}

test "results are read from a spreadsheet's file, and the planning options change nothing"
    with scenarios {
  study = "choice login: required, guest\nchoice label: Pay, Say \"Buy now\"\n"
  lines = [
    "\u{feff}variant,share,visitors,orders,label,login",
    `1,25.00,6000,170,Pay,required`,
    `2,25.00, 10000 ,380,"Pay",guest`,
    `3,25.00,10000,250,"Say ""Buy now""",required`,
    `4,25.00,10000,310,"Say ""Buy now""",guest`,
    "",
    `week 2,,4000,130,Pay,required`,
    `,,,,,`,
  ]

  expected = """
    Results of 4 variants. Visitors in all: 40,000. Orders: 1,240.
    Every requested effect can be measured separately.

    EFFECTS
    In percentage points, at the overall rate of 3.10%.
    effect               change  margin  detects
    login=guest           +0.70   ±0.34     0.49  better
    label=Say "Buy now"   -0.60   ±0.34     0.49  worse

    BEST
    These results predict 4 of the 4 allowed variants.
    Switch to login=guest.
    Gain: +0.70 ±0.41, which is clear. This variant was tested.
    {added_up_line("1")}
    """

  flags = each("", "--variants 2 --visitors 1 --conversion 50 --starts 9 --seed 4")
  with_tool(() => {
    expect results_of(study, lines.join("\r\n") + "\r\n", flags)
      == CommandResult { stdout: expected }
  })
}

test "each refusal of results has its exit code" with scenarios {
  study = "choice login: required, guest\nchoice cards: saved, typed\nforbid login = guest, cards = saved\n"
  heading = "variant,share,visitors,orders,login,cards\n"
  with_tool(() => {
    lines = "1,,1000,30,required,saved\n2,,1000,35,guest,typed\n3,,1000,40,guest,saved\n"
    expect results_of(study, heading + lines)
      == refusal(1, "sheet line 4: the study forbids this variant")

    others = "1,,0,0,required,saved\n2,,1000,35,guest,typed\n3,,1000,28,required,typed\n"
    expect results_of(study, heading + others)
      == refusal(1, "the results have no visitors for the current checkout")

    write_file("latin.csv", concat([heading, [u8(0xe9)]]))
    expect run_command("- --results latin.csv", input: study)
      == refusal(1, "sheet line 2: this isn't UTF-8 text")

    expect run_command("- --results x", input: study) == refusal(2, `"x": no such file or folder`)
    for wrong in ["- --results -", "- --sheet --results results.csv"] {
      result = run_command(wrong, input: study)
      expect result.exit_code == 2 and result.stdout.is_empty()
    }
  })
}

test "ditto marks don't lose a line" with scenarios {
  filled = "variant,share,visitors,orders,a\n1,33,1000,30,x\n2,\",1000,40,y\n3,\",1000,50,z\n"
  with_tool(() => {
    expect results_of("choice a: x, y, z\n", filled)
      == refusal(1, "sheet line 3: a quote isn't closed on this line")
  })
}

test "ditto marks around a lone CR don't lose a line" with scenarios {
  filled = "variant,share,visitors,orders,a\n1,,1000,30,x\n2,\",1000,40,y\r3,\",1000,50,z\n"
  with_tool(() => {
    expect results_of("choice a: x, y, z\n", filled)
      == refusal(1, "sheet line 3: a quote isn't closed on this line")
  })
}

test "a count that's too large is refused as too many visitors, or as too many orders"
    with scenarios {
  huge = each("{(1 << 56) + 1}", "9".repeat(30))
  heading = "variant,share,visitors,orders,a\n"
  with_tool(() => {
    expect results_of("choice a: x, y", "{heading},,{huge},1,x")
      == refusal(1, "the results have over 72,057,594,037,927,936 visitors")
    expect results_of("choice a: x, y", "{heading},,5,{huge},x")
      == refusal(1, "sheet line 2: there are more orders than visitors")
  })
}
