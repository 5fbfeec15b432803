test "every share is printed exactly" {
  for share in 0..=10_000 {
    expect share_with_percent_sign(share, is_whole: false) == "{(F64(share) / 100.0).to_fixed(2)}%"
  }

  for whole in 0..=100 {
    expect share_with_percent_sign(100 * whole, is_whole: true) == "{whole}%"
  }
}

fn precision_of(findings: [Finding], conversion: ConversionRate) -> Text {
  plan = Plan {
    variants: [],
    shares: [],
    visitors: [],
    findings,
    causes: [],
    allowed_count: 0,
    variants_needed: 0,
    whole_percents: false,
  }

  precision_table(findings.map(_ => "name"), plan, conversion)
}

test "any effect that just reaches the limit makes the figures rough, but the baseline doesn't" {
  // At a rate of 3%, this variance gives a "detects" of exactly 1.5.
  tie = 0.0009851036362511798
  expect Precision.of(:measured(tie, []), Rate { buying: 3.0, leaving: 97.0 })?.detects == 1.5

  var findings: List<Finding> = List.filled(4, Finding.measured(tie * 0.999999, []))
  column = each(0..4)
  findings[column] = :measured(tie, [])
  expect precision_of(findings, 3.0).ends_with(" is 1.50 or more.\n") == (column > 0)
}

test "a small limit shows two digits, as the table's figures do" {
  findings: List<Finding> = [:measured(1.0, []), :measured(1.0, [])]
  expect precision_of(findings, each(0.05, 99.95)).ends_with(" is 0.025 or more.\n")
}

test "a change has its margin's decimals, and a + if it rounds to zero" {
  expect signed(-0.004, 0.5) == "+0.00" and signed(-0.0, 0.5) == "+0.00"
  expect signed(-0.006, 0.5) == "-0.01" and signed(-0.004, 0.05) == "-0.004"
  expect signed(12.0, 0.0012) == "+12.0000"
}
