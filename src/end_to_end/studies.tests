// Reading a study, and the options on the command line.
import server/scenarios { CommandResult, run_command }
import /src/main { refusal, table_below, too_few_visitors, with_tool }

test "each refusal of a study or an option has its exit code" with scenarios {
  with_tool(() => {
    expect run_command("x") == refusal(2, `"x": no such file or folder`)
    expect run_command("-", input: "choice a: x, y\nforbid b = y")
      == refusal(1, `line 2: there's no choice "b"`)
    expect run_command("- --visitors 1", input: "choice a: x, y") == too_few_visitors(4)

    options = List.filled_by(1001, at => "o{at}").join(",")
    expect run_command("-", input: "choice a: {options}")
      == refusal(1, "the study has 1000 effects, and the limit is 999")

    for wrong in [
      "variants=1", "variants=1001", "visitors=0", "conversion=0", "conversion=100",
      "conversion=nan", "starts=0",
    ] {
      expect run_command("- --{wrong}", input: "choice a: x, y").exit_code == 2
    }
  })
}

test "a price isn't split in two at its comma" with scenarios {
  study = "choice minimum: $1,000, $2,500\nchoice login: required, guest\n"
  message = "line 1: a comma is between two digits: drop it from the number, or put a space after it if it separates options"
  with_tool(() => { expect run_command("-", input: study) == refusal(1, message) })
}

test "a comment after the options isn't read as more of them" with scenarios {
  line = each("choice a: x, y # new, untried", "choice a: x, y # new, 1,000 tried")
  with_tool(() => {
    expect run_command("-", input: "choice login: required, guest\n{line}\n")
      == refusal(1, "line 2: a comment needs a line of its own")
  })
}

test "a comment's own line may hold anything, and a name may have a #" with scenarios {
  study = """
    # Over $1,000 # a comment may hold anything
    choice field: design #2, PO #\u{20}
    choice steps: 1,two
    """

  expected = """
    Test every allowed variant (4). Visitors in all: 100,000.
    Every requested effect can be measured separately.

    VARIANTS
    variant       share  visitors  field      steps
    1 (current)  25.00%    25,000  design #2  1
    2            25.00%    25,000  PO #       1
    3            25.00%    25,000  design #2  two
    4            25.00%    25,000  PO #       two

    PRECISION
    In percentage points, at a conversion rate of 3%. "margin" is for 95% confidence, and
    "detects" is the smallest effect that would clear it 80% of the time.
    effect      margin  detects
    field=PO #   ±0.21     0.30
    steps=two    ±0.21     0.30

    """

  with_tool(() => {
    expect run_command("-", input: study) == CommandResult { stdout: expected }
  })
}

test "a conversion rate below 0.000001 is a wrong option" with scenarios {
  rate = each("1e-300", "0.00000099999")
  with_tool(() => {
    expect run_command("- --conversion {rate}", input: "choice a: x, y\n")
      == refusal(2, "--conversion: must be at least 0.000001 and below 100 (see --help)")
    expect table_below(
      run_command("- --conversion 0.000001", input: "choice a: x, y\n").stdout,
      "effect ",
    ) == [["a=y", "±0.00012", "0.00018"]]
  })
}

test "an interaction's effects count toward the limit on effects" with scenarios {
  options = List.filled_by(32, at => "o{at}").join(", ")
  with_tool(() => {
    expect run_command("-", input: "choice a: {options}\nchoice b: {options}\ninteract a, b\n")
      == refusal(1, "the study has 1023 effects, and the limit is 999")
  })
}

test "a mistake in the study as a whole has no line number" with scenarios {
  with_tool(() => {
    expect run_command("-", input: "# nothing")
      == refusal(1, "no choices: add a line like `choice login: required, guest`")
  })
}
